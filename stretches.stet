// Turns the ticks of the earlier passes into those of one that read branches which they skipped.
import ./ticks { Tick }

// The events that the pass added.
pub type Stretch { insertions: List<Insertion>, pub readonly total: Int }
  claim are_in_order(@insertions) and @total == total_of(@insertions, @insertions.size)

// `total` counts the events that were added after this tick, and after all earlier ones.
type Insertion { after: Tick, total: Int }

pub fn Stretch.new() -> Stretch {
  claim every tick: Tick {
    result.moved(tick) == tick and not result.inserts_after(tick)
  }

  Stretch { insertions: [], total: 0 }
}

pub fn Stretch.is_empty(self) -> Bool {
  claim if result {
    every tick: Tick { @moved(tick) == tick and not @inserts_after(tick) }
  }

  @insertions.is_empty()
}

// Adds `count` events just after a tick that's later than any so far.
pub fn Stretch.insert(edit self, after: Tick, count: Int) {
  require count >= 0, @insertions.is_empty() or @insertions[@insertions.size - 1].after < after

  // Every later tick moves on by that many, and the others stay where they were.
  claim every tick: Tick {
    @moved(tick) == (old self).moved(tick) + if tick > after { count } else { 0 }
  }

  claim every tick: Tick {
    @inserts_after(tick) == ((old self).inserts_after(tick) or tick == after)
  }

  claim every tick: Tick {
    if tick > after { @moved(tick) == tick + @total }
  }

  @total += count
  @insertions.push(Insertion { after, total: @total })
}

pub fn Stretch.cursor(self) -> Cursor {
  claim result.stretch == self and result.at == Tick.min_value()

  Cursor {
    ahead: @insertions,
    shift: 0,
    stretch: proof_only(self),
    at: proof_only(Tick.min_value()),
  }
}

// A place in a stretch, for ticks that are looked up in rising order.
pub type Cursor {
  ahead: [Insertion],
  shift: Int,
  pub readonly stretch: ProofOnly<Stretch>,
  pub readonly at: ProofOnly<Tick>,
}
  claim has_passed(@stretch.insertions, @at, @ahead, @shift)
  claim @ahead.is_empty() or @ahead[0].after >= @at

// Moves on to a tick, and returns what it has become.
pub inline fn Cursor.advance(edit self, tick: Tick) -> Tick {
  claim @stretch == old @stretch and @at == max(old @at, tick)
  claim if tick >= old @at { result == @stretch.moved(tick) }

  @at = proof_only(max(@at, tick))
  while @ahead is [next, ..] and next.after < tick {
    invariant has_passed(@stretch.insertions, @at, @ahead, @shift)

    @shift = next.total
    @ahead = @ahead[1..]
  }

  tick + @shift
}

// What a tick at or after the cursor's has become.
pub inline fn Cursor.peek(self, tick: Tick) -> Tick {
  claim if tick >= @at { result == @stretch.moved(tick) }

  if @ahead.is_empty() or @ahead[0].after >= tick { return tick + @shift }

  count = @ahead.partition_point(insertion => insertion.after < tick)
  tick + @ahead[count - 1].total
}

// Whether there's an insertion just after the cursor's tick, even one of no events.
pub inline fn Cursor.is_at_insertion(self, tick: Tick) -> Bool {
  claim if tick == @at { result == @stretch.inserts_after(tick) }

  @ahead.first()?.after == tick
}

// What a tick becomes.
pub spec fn Stretch.moved(self, tick: Int) -> Int { tick + shift_at(@insertions, tick) }

pub spec fn Stretch.inserts_after(self, tick: Int) -> Bool {
  any insertion in @insertions { insertion.after == tick }
}

// Events keep their order, and no two of them get the same tick.
pub proof fn order_is_kept(stretch: Stretch, earlier: Int, later: Int) {
  require earlier <= later
  claim earlier <= stretch.moved(earlier)
  claim stretch.moved(later) - stretch.moved(earlier) >= later - earlier
}

spec fn shift_at(insertions: [Insertion], tick: Int) -> Int {
  last = insertions.last() else return 0
  if last.after < tick { last.total } else { shift_at(insertions[..insertions.size - 1], tick) }
}

// How many events the first `count` insertions add.
spec fn total_of(insertions: [Insertion], count: Int) -> Int {
  insertions.get(count - 1)?.total else 0
}

spec fn are_in_order(insertions: [Insertion]) -> Bool {
  every later, insertion in insertions {
    insertion.total >= 0 and every earlier in 0..later {
      insertions[earlier].after < insertion.after and insertions[earlier].total <= insertion.total
    }
  }
}

// The insertions that aren't ahead are before this tick, and add up to `shift`.
spec fn has_passed(insertions: [Insertion], tick: Int, ahead: [Insertion], shift: Int) -> Bool {
  count = insertions.size - ahead.size
  count >= 0
    and ahead == insertions[count..]
    and shift == total_of(insertions, count)
    and (count == 0 or insertions[count - 1].after < tick)
}
