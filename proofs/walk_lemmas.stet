// Lemmas for the claims on the walk.

part of onewalk

proof fn only_watchers_skip(turn: Turn, audience: Seats, before: Seats, after: Seats) {
  require has_entered(turn, audience, before, after)
  claim turn.skipped & ~before == 0
}

proof fn entering_nests<Name: Key + Copy + Owned, Node, State: Owned, Result: Owned, Cell: Owned>(
  before: Caller<Name, Node, State, Result, Cell>,
  after: Caller<Name, Node, State, Result, Cell>,
  opening: Opening<Node>,
  kind: Int,
) {
  spec row_count = before.skips.row_count()

  require before.is_nested(), is_same_pass(before, after), after.skips.row_count() == row_count
  require identical(after.open, before.open + [opening])
  require after.back_turns == before.back_turns + opening.back,
    are_back_turns(opening.back, row_count)
  require after.back_starts
    == if row_count == 1 {
      before.back_starts
    } else {
      before.back_starts + [before.back_turns.size]
    }

  require every row in 0..row_count {
    has_entered(
      opening.turn(row),
      before.roster.audiences.in_row(kind, row),
      before.skips.watching(row),
      after.skips.watching(row),
    )
  }

  claim after.is_nested()

  starters = before.starters
  prove identical(after.open[..after.open.size - 1], before.open)
  prove every row in 0..row_count {
    opening.turn(row).skipped & ~watchers(before.open, starters, row) == 0
  } by {
    watching = before.skips.watching(row)
    only_watchers_skip(
      opening.turn(row),
      before.roster.audiences.in_row(kind, row),
      watching,
      after.skips.watching(row),
    )
  }

  prove after.back_turns[..before.back_turns.size] == before.back_turns
  prove after.back_turns[before.back_turns.size..] == opening.back
  prove are_stacked(after.open, starters, after.back_turns, after.back_starts)
}

proof fn innermost_is_stacked<Name: Key + Copy + Owned, Node, State: Owned, Result: Owned, Cell: Owned>(
  caller: Caller<Name, Node, State, Result, Cell>,
) {
  require caller.is_nested(), caller.open.size > 0
  claim if caller.skips.row_count() == 1 { caller.open[caller.open.size - 1].back.is_empty() }
  claim if caller.skips.row_count() > 1 {
    caller.back_starts.last() is some(start)
      and start <= caller.back_turns.size
      and caller.back_turns[start..] == caller.open[caller.open.size - 1].back
      and are_back_turns(caller.back_turns[start..], caller.skips.row_count())
  }
}

proof fn leaving_nests<Name: Key + Copy + Owned, Node, State: Owned, Result: Owned, Cell: Owned>(
  before: Caller<Name, Node, State, Result, Cell>,
  after: Caller<Name, Node, State, Result, Cell>,
) {
  spec row_count = before.skips.row_count()
  spec count = before.open.size - 1

  require before.is_nested(), is_same_pass(before, after), after.skips.row_count() == row_count
  require count >= 0, identical(after.open, before.open[..count])
  require if row_count == 1 {
    after.back_starts == before.back_starts and after.back_turns == before.back_turns
  } else {
    before.back_starts.last() is some(start)
      and start <= before.back_turns.size
      and after.back_starts == before.back_starts[..before.back_starts.size - 1]
      and after.back_turns == before.back_turns[..start]
  }

  require every row in 0..row_count {
    after.skips.watching(row) == before.skips.watching(row) | before.open[count].turn(row).skipped
  }

  claim after.is_nested()

  starters = before.starters
  prove every row in 0..row_count {
    after.skips.watching(row) == watchers(after.open, starters, row)
  } by {
    skipped = before.open[count].turn(row).skipped
    above = watchers(after.open, starters, row)
    prove skipped & ~above == 0
    prove (above & ~skipped) | skipped == above
  }
}

// What a step of the loop over a row's seats does to each bit.
proof fn lowest_bit(waiting: Seats, told: Seats, skipped: Seats) {
  spec at = waiting.trailing_zeros()

  require waiting != 0

  claim has_bit(waiting, at) and every bit in 0..64 {
    if bit < at { not has_bit(waiting, bit) }
  }

  claim every bit in 0..64 {
    has_bit(waiting & (waiting - 1), bit) == (has_bit(waiting, bit) and bit != at)
  }

  claim every bit in 0..64 {
    has_bit(skipped | (waiting & ~(waiting - 1)), bit) == (has_bit(skipped, bit) or bit == at)
  }

  claim every bit in 0..64 {
    has_bit(told & ~waiting, bit) == (has_bit(told, bit) and not has_bit(waiting, bit))
  }

  claim every bit in 0..64 {
    has_bit(told & ~(waiting & (waiting - 1)), bit)
      == (has_bit(told, bit) and (bit == at or not has_bit(waiting, bit)))
  }

  claim if skipped & waiting == 0 { not has_bit(skipped, at) }
}

// What's left of a row when its lowest seat fails.
proof fn lowest_bit_stays(waiting: Seats, ended: Seats) {
  spec at = waiting.trailing_zeros()
  spec left = waiting & ((waiting & ~(waiting - 1)) | ~ended)

  require waiting != 0

  claim left != 0 and left.trailing_zeros() == at
  claim every bit in 0..64 {
    has_bit(left, bit) == (has_bit(waiting, bit) and (bit == at or not has_bit(ended, bit)))
  }
}

proof fn one_more_call<Name: Key + Copy + Owned, Node>(
  seats: [Seat<Name>],
  first: History<Name, Node>,
  before: History<Name, Node>,
  after: History<Name, Node>,
  call: Call<Name, Node>,
  so_far: Turn,
  turn: Turn,
) {
  require adds_calls(seats, first, before, [(call.row, so_far)], call.event, call.node, call.depth)
  require identical(after.calls, before.calls + [call])
  require every seat in before.ended { after.ended.has(seat) }
  require call.is_about(seats, call.event, call.node, call.depth), call.is_in(call.row, turn)
  require every at in first.calls.size..before.calls.size { before.calls[at].bit < call.bit }
  require every bit in 0..64 {
    if has_bit(turn.told, bit) and not after.ended.has(call.row * row_size + bit) {
      has_bit(so_far.told, bit) or bit == call.bit
    }
  }

  require every bit in 0..call.bit {
    has_bit(turn.told, bit) == has_bit(so_far.told, bit)
      and has_bit(turn.skipped, bit) == has_bit(so_far.skipped, bit)
  }

  claim adds_calls(seats, first, after, [(call.row, turn)], call.event, call.node, call.depth)
}

proof fn one_more_reply<Name: Key + Copy + Owned, Node>(
  first: History<Name, Node>,
  before: History<Name, Node>,
  after: History<Name, Node>,
  call: Call<Name, Node>,
) {
  require ends_rightly(first, before), first.calls.size <= before.calls.size
  require identical(after.calls, before.calls + [call]), not call.had_ended
  require if call.is_done or call.is_failure { after.ended.has(call.seat()) }
  require every seat in before.ended { after.ended.has(seat) }
  require every seat in after.ended { before.ended.has(seat) or call.may_end(seat) }
  claim ends_rightly(first, after)
}

proof fn calls_join<Name: Key + Copy + Owned, Node>(
  seats: [Seat<Name>],
  first: History<Name, Node>,
  middle: History<Name, Node>,
  last: History<Name, Node>,
  earlier: [(Size, Turn)],
  later: [(Size, Turn)],
  event: Event,
  node: Node,
  depth: Int,
) {
  require adds_calls(seats, first, middle, earlier, event, node, depth)
  require adds_calls(seats, middle, last, later, event, node, depth)
  require ends_rightly(first, middle), ends_rightly(middle, last)
  require every a in earlier {
    every b in later { a.0 < b.0 }
  }

  claim adds_calls(seats, first, last, earlier + later, event, node, depth)
  claim ends_rightly(first, last)
}
