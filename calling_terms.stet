// Defines the terms that the claims on the walk use. None of this is compiled.

part of onewalk

// A node that has been entered, with the turn that each row had there.
spec data Opening<Node> { node: Node, depth: Int, front: Turn, back: List<(Size, Turn)> }

spec fn Opening.turn(self, row: Int) -> Turn {
  if row == 0 { @front } else { turn_in(@back, row) }
}

// The rule for skips: a check is watching unless it skipped a node that's still open.
spec fn watchers<Node>(open: [Opening<Node>], seat_count: Int, row: Int) -> Seats {
  last = open.last() else return skips.everyone(seat_count, row)
  watchers(open[..open.size - 1], seat_count, row) & ~last.turn(row).skipped
}

// The record of skips follows that rule, and the turns that will end them are kept.
spec fn Caller.is_nested(self) -> Bool {
  opaque
  seat_count = @roster.audiences.seat_count
  @skips.row_count() == skips.rows_for(seat_count)
    and (every row in 0..@skips.row_count() {
      @skips.watching(row) == watchers(@open, seat_count, row)
    })
    and are_stacked(@open, seat_count, @back_turns, @back_starts)
}

// Only watchers skipped each of these nodes, and the two lists hold the back rows' turns there.
spec fn are_stacked<Node>(
  open: [Opening<Node>],
  seat_count: Int,
  back_turns: [(Size, Turn)],
  back_starts: [Size],
) -> Bool {
  last = open.last() else return back_turns.is_empty() and back_starts.is_empty()
  above = open[..open.size - 1]
  row_count = skips.rows_for(seat_count)
  if any row in 0..row_count {
    last.turn(row).skipped & ~watchers(above, seat_count, row) != 0
  } {
    return false
  }

  if row_count == 1 {
    return are_stacked(above, seat_count, back_turns, back_starts)
  }

  start = back_starts.last() else return false
  start <= back_turns.size
    and back_turns[start..] == last.back
    and are_back_turns(last.back, row_count)
    and are_stacked(above, seat_count, back_turns[..start], back_starts[..back_starts.size - 1])
}

spec fn is_opening<Node>(opening: Opening<Node>, node: Node, depth: Int, front: Turn) -> Bool {
  identical(opening.node, node) and opening.depth == depth and opening.front == front
}

// One row has had its turn at entering a node. `before` and `after` are its watchers.
spec fn has_entered(turn: Turn, audience: Seats, before: Seats, after: Seats) -> Bool {
  turn.told == audience & before
    and turn.skipped & ~turn.told == 0
    and after == before & ~turn.skipped
}

spec fn have_resumed(before: Skips, turns: [(Size, Turn)], after: Skips) -> Bool {
  after.row_count() == before.row_count()
    and after.watching(0) == before.watching(0)
    and every row in 1..before.row_count() {
      after.watching(row) == before.watching(row) | turn_in(turns, row).skipped
    }
}

// A row that isn't listed had nobody to tell.
spec fn turn_in(turns: [(Size, Turn)], row: Int) -> Turn {
  claim if every listed in turns { listed.0 != row } { result == Turn { told: 0 } }

  last = turns.last() else return Turn { told: 0 }
  if last.0 == row { last.1 } else { turn_in(turns[..turns.size - 1], row) }
}

// The rows rise, from after the front row to before `end`.
spec fn are_back_turns(turns: [(Size, Turn)], end: Int) -> Bool {
  every later, turn in turns {
    0 < turn.0 < end and every earlier in 0..later { turns[earlier].0 < turn.0 }
  }
}

spec fn is_same_pass<Name: Key + Copy + Owned, Node, State: Owned, Result: Owned>(
  before: Caller<Name, Node, State, Result>,
  after: Caller<Name, Node, State, Result>,
) -> Bool {
  identical(after.roster, before.roster)
    and identical(after.findings.final_states, before.findings.final_states)
}

spec fn is_same_path<Name: Key + Copy + Owned, Node, State: Owned, Result: Owned>(
  before: Caller<Name, Node, State, Result>,
  after: Caller<Name, Node, State, Result>,
) -> Bool {
  identical(after.open, before.open)
    and after.back_turns == before.back_turns
    and after.back_starts == before.back_starts
}
