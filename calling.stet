// Tells the checks in a pass about one event, and acts on their replies.

part of onewalk

import hint

// What one run has found so far, and where it is. This is what a check's reads look at.
type Findings<State: Owned, Result: Owned> {
  // For each check that another needs.
  slots: List<Slot<State, Result>>,
  // The current node's span in this pass, so far.
  span: Span = Span { enter: 0, leave: 0, was_walked: true },
  // For each pass.
  trackers: List<Tracker>,
  trails: List<Trail>,
}

// What can be read of one check. It has a final state once its pass is over, if a check waits.
type Slot<State: Owned, Result: Owned> { journal: Journal<Result>, final_state: State? = none }

// The checks of one run, in one of its passes.
type Caller<Name: Key + Copy + Owned, State: Owned, Result: Owned> {
  roster: read Roster<Name>,
  states: Map<Name, State>,
  findings: Findings<State, Result>,
  skips: Skips,
  // For each node that's open, a turn for each of its kind's groups in the back rows.
  back_turns: List<Turn> = [],
}

// The seats in one row that were told of entering a node, and those of them that skipped it.
type Turn { told: Seats, skipped: Seats }

// Enters a node, and returns the front row's turn, which the walk keeps until it leaves.
inline fn Caller.enter<Name, State, Result, Node, E>(
  edit self,
  node: Node,
  kind: Size,
  depth: Size,
  dispatch: Dispatch<Name, Node, State, Result, E>,
) -> Turn fails E {
  turn = @enter_row(0, @roster.audiences.front(kind), node, depth, dispatch)
  if @skips.row_count() > 1 { @enter_back_rows(node, kind, depth, dispatch) }
  turn
}

inline fn Caller.leave<Name, State, Result, Node, E>(
  edit self,
  turn: Turn,
  node: Node,
  kind: Size,
  depth: Size,
  dispatch: Dispatch<Name, Node, State, Result, E>,
) fails E {
  @leave_row(0, turn, node, depth, dispatch)
  if @skips.row_count() > 1 { @leave_back_rows(node, kind, depth, dispatch) }
}

fn Caller.enter_back_rows<Name, State, Result, Node, E>(
  edit self,
  node: Node,
  kind: Size,
  depth: Size,
  dispatch: Dispatch<Name, Node, State, Result, E>,
) fails E {
  hint.no_inline()
  roster = @roster
  for group in roster.audiences.back(kind) {
    @back_turns.push(@enter_row(group.row, group.seats, node, depth, dispatch))
  }
}

fn Caller.leave_back_rows<Name, State, Result, Node, E>(
  edit self,
  node: Node,
  kind: Size,
  depth: Size,
  dispatch: Dispatch<Name, Node, State, Result, E>,
) fails E {
  hint.no_inline()
  roster = @roster
  groups = roster.audiences.back(kind)
  first = @back_turns.size - groups.size
  for at, group in groups {
    @leave_row(group.row, @back_turns[first + at], node, depth, dispatch)
  }

  @back_turns.truncate(first)
}

inline fn Caller.enter_row<Name, State, Result, Node, E>(
  edit self,
  row: Size,
  audience: Seats,
  node: Node,
  depth: Size,
  dispatch: Dispatch<Name, Node, State, Result, E>,
) -> Turn fails E {
  turn = @call(row, audience & @skips.watching(row), :enter, node, depth, dispatch)
  @skips.skip(row, turn.skipped)
  turn
}

// Those that entered a node are the ones that leave it, even if they skipped its children.
inline fn Caller.leave_row<Name, State, Result, Node, E>(
  edit self,
  row: Size,
  turn: Turn,
  node: Node,
  depth: Size,
  dispatch: Dispatch<Name, Node, State, Result, E>,
) fails E {
  @skips.resume(row, turn.skipped)
  _ = @call(row, turn.told, :leave, node, depth, dispatch)
}

// Calls each of these seats in order.
inline fn Caller.call<Name, State, Result, Node, E>(
  edit self,
  row: Size,
  told: Seats,
  event: Event,
  node: Node,
  depth: Size,
  dispatch: Dispatch<Name, Node, State, Result, E>,
) -> Turn fails E {
  roster = @roster
  seats = roster.seats[row * row_size..]
  var turn = Turn { told, skipped: 0 }, waiting = told
  while waiting != 0 {
    at = waiting.trailing_zeros()
    waiting &= waiting - 1
    seat = seats[at]
    visit = Visit {
      check: seat.name,
      event,
      node,
      depth,
      sources: seat.sources,
      findings: @findings,
    }

    reply = dispatch(visit, edit @states.value_at(seat.number))
    if reply is :skip | :give_and_skip(_) { turn.skipped |= u64(1) << at }
    if seat.slot is some(slot) {
      record(edit @findings.slots[slot].journal, event, @findings.span, reply)
    }
  }

  turn
}

fn record<Result: Owned>(
  edit journal: Journal<Result>,
  event: Event,
  span: Span,
  take reply: Reply<Result>,
) {
  result: Result? = match take reply {
    :give(given) | :give_and_skip(given) => given
    :go_on | :skip => none
  }

  match event {
    :enter => journal.enter(span.enter, result)
    :leave => journal.leave(span.enter, span.leave, result)
  }
}
