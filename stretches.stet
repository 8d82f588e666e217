// Turns the ticks of the earlier passes into those of one that read branches which they skipped.
import ./ticks { Tick }

// The events that the pass added.
pub type Stretch { insertions: List<Insertion>, pub readonly total: Int }

// `total` counts the events that were added after this tick, and after all earlier ones.
type Insertion { after: Tick, total: Int }

pub fn Stretch.new() -> Stretch { Stretch { insertions: [], total: 0 } }

pub fn Stretch.is_empty(self) -> Bool { @insertions.is_empty() }

// Adds `count` events just after a tick that's later than any so far.
pub fn Stretch.insert(edit self, after: Tick, count: Int) {
  @total += count
  @insertions.push(Insertion { after, total: @total })
}

pub fn Stretch.cursor(self) -> Cursor { Cursor { ahead: @insertions, shift: 0 } }

// A place in a stretch, for ticks that are looked up in rising order.
pub type Cursor { ahead: [Insertion], shift: Int }

// Moves on to a tick, and returns what it has become.
pub inline fn Cursor.advance(edit self, tick: Tick) -> Tick {
  while @ahead is [next, ..] and next.after < tick {
    @shift = next.total
    @ahead = @ahead[1..]
  }

  tick + @shift
}

// What a tick at or after the cursor's has become.
pub inline fn Cursor.peek(self, tick: Tick) -> Tick {
  if @ahead.is_empty() or @ahead[0].after >= tick { return tick + @shift }
  tick + @ahead[@ahead.partition_point(insertion => insertion.after < tick) - 1].total
}

// Whether there's an insertion just after the cursor's tick, even one of no events.
pub inline fn Cursor.is_at_insertion(self, tick: Tick) -> Bool { @ahead.first()?.after == tick }
