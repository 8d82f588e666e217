// Defines the terms that the claims on the walk use. None of this is compiled.

part of onewalk

// A node that has been entered, with the turn that each row had there.
spec data Opening<Node> { node: Node, depth: Int, front: Turn, back: List<(Size, Turn)> }

spec fn Opening.turn(self, row: Int) -> Turn {
  if row == 0 { @front } else { turn_in(@back, row) }
}

spec fn Opening.turns(self) -> [(Size, Turn)] { [(Size(0), @front)] + @back }

// What dispatch was given for the seat at this bit of a row, and how it replied.
spec data Call<Name: Key + Copy + Owned, Node> {
  row: Size,
  bit: Int,
  check: Name,
  sources: Map<Name, Source>,
  event: Event,
  node: Node,
  depth: Int,
  had_ended: Bool,
  skips: Bool,
  is_done: Bool,
  is_failure: Bool,
}

spec fn call_of<Name: Key + Copy + Owned, Node, State: Owned, Result: Owned>(
  row: Size,
  bit: Int,
  visit: Visit<Name, Node, State, Result>,
  reply: Reply<Result>?,
  ended: [Int],
) -> Call<Name, Node> {
  Call {
    row,
    bit,
    check: visit.check,
    sources: visit.sources,
    event: visit.event,
    node: visit.node,
    depth: visit.depth,
    had_ended: ended.has(row * row_size + bit),
    skips: reply is some(:skip | :give_and_skip(_)),
    is_done: reply is some(:done | :give_and_done(_)),
    is_failure: reply is none,
  }
}

// The calls so far, and the seats of this pass that have ended.
spec data History<Name: Key + Copy + Owned, Node> {
  calls: List<Call<Name, Node>>,
  ended: List<Int>,
}

spec fn Caller.history(self) -> History<Name, Node> {
  History { calls: @calls, ended: @skips.ended_seats }
}

spec fn Caller.has_called(
  self,
  before: History<Name, Node>,
  turns: [(Size, Turn)],
  event: Event,
  node: Node,
  depth: Int,
) -> Bool {
  adds_calls(@roster.seats, before, @history(), turns, event, node, depth)
    and ends_rightly(before, @history())
}

// There's one new call for each seat that these turns told, unless it has ended, in the order of
// the seats. It has that seat's name and access, and on entering, the turn says that it skipped
// just if it did.
spec fn adds_calls<Name: Key + Copy + Owned, Node>(
  seats: [Seat<Name>],
  before: History<Name, Node>,
  after: History<Name, Node>,
  turns: [(Size, Turn)],
  event: Event,
  node: Node,
  depth: Int,
) -> Bool {
  opaque
  start = before.calls.size
  calls = after.calls
  start <= calls.size
    and identical(calls[..start], before.calls)
    and (every later in start..calls.size {
      every earlier in start..later { calls[earlier].seat() < calls[later].seat() }
    })
    and (every at in start..calls.size {
      calls[at].is_about(seats, event, node, depth)
        and any turn in turns { calls[at].is_in(turn.0, turn.1) }
    })
    and every turn in turns {
      every bit in 0..row_size {
        if has_bit(turn.1.told, bit) and not after.ended.has(turn.0 * row_size + bit) {
          any at in start..calls.size { calls[at].row == turn.0 and calls[at].bit == bit }
        }
      }
    }
}

// No new call is for a seat that had ended. A seat ends for good when it's done or fails, and
// otherwise only when another fails.
spec fn ends_rightly<Name: Key + Copy + Owned, Node>(
  before: History<Name, Node>,
  after: History<Name, Node>,
) -> Bool {
  opaque
  start = before.calls.size
  calls = after.calls
  (every at in start..calls.size {
    not calls[at].had_ended
      and if calls[at].is_done or calls[at].is_failure {
        after.ended.has(calls[at].seat())
      } else {
        true
      }
  })
    and (every seat in before.ended { after.ended.has(seat) })
    and every seat in after.ended {
      before.ended.has(seat) or any at in start..calls.size { calls[at].may_end(seat) }
    }
}

spec fn Call.may_end(self, seat: Int) -> Bool { @is_failure or (@is_done and @seat() == seat) }

spec fn Call.seat(self) -> Int { @row * row_size + @bit }

spec fn Call.is_about(self, seats: [Seat<Name>], event: Event, node: Node, depth: Int) -> Bool {
  seats.get(@seat()) is some(seat)
    and identical(@check, seat.name)
    and identical(@sources, seat.sources)
    and @event == event
    and identical(@node, node)
    and @depth == depth
}

spec fn Call.is_in(self, row: Int, turn: Turn) -> Bool {
  @row == row
    and has_bit(turn.told, @bit)
    and (@event is :leave or @skips == has_bit(turn.skipped, @bit))
}

// The rule for skips: a check that began the pass watching still is, unless it skipped a node
// that's still open.
spec fn watchers<Node>(open: [Opening<Node>], starters: [Seats], row: Int) -> Seats {
  last = open.last() else return starters.get(row) else 0
  watchers(open[..open.size - 1], starters, row) & ~last.turn(row).skipped
}

// The record of skips follows that rule, and the turns that will end them are kept.
spec fn Caller.is_nested(self) -> Bool {
  opaque
  @skips.row_count() == skips.rows_for(@roster.audiences.seat_count)
    and @skips.row_count() == @starters.size
    and (every row in 0..@skips.row_count() {
      @skips.watching(row) == watchers(@open, @starters, row)
    })
    and are_stacked(@open, @starters, @back_turns, @back_starts)
}

// Only watchers skipped each of these nodes, and the two lists hold the back rows' turns there.
spec fn are_stacked<Node>(
  open: [Opening<Node>],
  starters: [Seats],
  back_turns: [(Size, Turn)],
  back_starts: [Size],
) -> Bool {
  last = open.last() else return back_turns.is_empty() and back_starts.is_empty()
  above = open[..open.size - 1]
  row_count = starters.size
  if any row in 0..row_count {
    last.turn(row).skipped & ~watchers(above, starters, row) != 0
  } {
    return false
  }

  if row_count == 1 {
    return last.back.is_empty() and are_stacked(above, starters, back_turns, back_starts)
  }

  start = back_starts.last() else return false
  start <= back_turns.size
    and back_turns[start..] == last.back
    and are_back_turns(last.back, row_count)
    and are_stacked(above, starters, back_turns[..start], back_starts[..back_starts.size - 1])
}

spec fn is_opening<Node>(opening: Opening<Node>, node: Node, depth: Int, front: Turn) -> Bool {
  identical(opening.node, node) and opening.depth == depth and opening.front == front
}

// One row has had its turn at entering a node. `before` and `after` are its watchers.
spec fn has_entered(turn: Turn, audience: Seats, before: Seats, after: Seats) -> Bool {
  turn.told == audience & before
    and turn.skipped & ~turn.told == 0
    and after == before & ~turn.skipped
}

spec fn have_resumed(before: Skips, turns: [(Size, Turn)], after: Skips) -> Bool {
  after.row_count() == before.row_count()
    and after.watching(0) == before.watching(0)
    and every row in 1..before.row_count() {
      after.watching(row) == before.watching(row) | turn_in(turns, row).skipped
    }
}

// A row that isn't listed had nobody to tell.
spec fn turn_in(turns: [(Size, Turn)], row: Int) -> Turn {
  claim if every listed in turns { listed.0 != row } { result == Turn { told: 0 } }

  last = turns.last() else return Turn { told: 0 }
  if last.0 == row { last.1 } else { turn_in(turns[..turns.size - 1], row) }
}

// The rows rise, from after the front row to before `end`.
spec fn are_back_turns(turns: [(Size, Turn)], end: Int) -> Bool {
  every later, turn in turns {
    0 < turn.0 < end and every earlier in 0..later { turns[earlier].0 < turn.0 }
  }
}

spec fn is_same_pass<Name: Key + Copy + Owned, Node, State: Owned, Result: Owned, Cell: Owned>(
  before: Caller<Name, Node, State, Result, Cell>,
  after: Caller<Name, Node, State, Result, Cell>,
) -> Bool {
  identical(after.roster, before.roster)
    and identical(after.lineup, before.lineup)
    and after.starters == before.starters
    and identical(after.findings.final_states, before.findings.final_states)
}

spec fn is_same_path<Name: Key + Copy + Owned, Node, State: Owned, Result: Owned, Cell: Owned>(
  before: Caller<Name, Node, State, Result, Cell>,
  after: Caller<Name, Node, State, Result, Cell>,
) -> Bool {
  identical(after.open, before.open)
    and after.back_turns == before.back_turns
    and after.back_starts == before.back_starts
}
