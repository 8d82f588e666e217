// Tells the checks in a pass about one event, and acts on their replies.

part of onewalk

import hint

// What one run has found so far, and where it is. This is what a check's reads look at.
type Findings<State: Owned, Result: Owned> {
  // For each check that another needs.
  slots: List<Slot<State, Result>>,
  // The current node's span so far, in the ticks of this pass and in those of the earlier ones.
  span: Span = Span { enter: 0, leave: 0 },
  earlier_span: Span = Span { enter: 0, leave: 0 },
}

// What can be read of one check. It has a final state once its pass is over, if a check waits.
type Slot<State: Owned, Result: Owned> { journal: Journal<Result>, final_state: State? = none }

// The checks of one run, in one of its passes.
type Caller<Name: Key + Copy + Owned, State: Owned, Result: Owned> {
  roster: read Roster<Name>,
  states: Map<Name, State>,
  findings: Findings<State, Result>,
  skips: Skips,
  // For each node that's open, a turn for each of its kind's groups in the back rows.
  back_turns: List<Turn> = [],
}

// The seats in one row that were told of entering a node, those that skipped it, and those that
// gave a result there that's kept.
type Turn { told: Seats, skipped: Seats = 0, gave: Seats = 0 }

// Enters a node, and returns the front row's turn, which the walk keeps until it leaves.
inline fn Caller.enter<Name, State, Result, Node, E>(
  edit self,
  node: Node,
  kind: Int,
  depth: Size,
  dispatch: Dispatch<Name, Node, State, Result, E>,
) -> Turn fails E {
  turn = @enter_row(0, @roster.audiences.front(kind), node, depth, dispatch)
  if @skips.row_count() > 1 { @enter_back_rows(node, kind, depth, dispatch) }
  turn
}

inline fn Caller.leave<Name, State, Result, Node, E>(
  edit self,
  turn: Turn,
  node: Node,
  kind: Int,
  depth: Size,
  dispatch: Dispatch<Name, Node, State, Result, E>,
) fails E {
  @leave_row(0, turn, node, depth, dispatch)
  if @skips.row_count() > 1 { @leave_back_rows(node, kind, depth, dispatch) }
}

fn Caller.enter_back_rows<Name, State, Result, Node, E>(
  edit self,
  node: Node,
  kind: Int,
  depth: Size,
  dispatch: Dispatch<Name, Node, State, Result, E>,
) fails E {
  hint.no_inline()
  roster = @roster
  for group in roster.audiences.back(kind) {
    @back_turns.push(@enter_row(group.row, group.seats, node, depth, dispatch))
  }
}

fn Caller.leave_back_rows<Name, State, Result, Node, E>(
  edit self,
  node: Node,
  kind: Int,
  depth: Size,
  dispatch: Dispatch<Name, Node, State, Result, E>,
) fails E {
  hint.no_inline()
  roster = @roster
  groups = roster.audiences.back(kind)
  first = @back_turns.size - groups.size
  for at, group in groups {
    @leave_row(group.row, @back_turns[first + at], node, depth, dispatch)
  }

  @back_turns.truncate(first)
}

inline fn Caller.enter_row<Name, State, Result, Node, E>(
  edit self,
  row: Size,
  audience: Seats,
  node: Node,
  depth: Size,
  dispatch: Dispatch<Name, Node, State, Result, E>,
) -> Turn fails E {
  turn = @call(row, audience & @skips.watching(row), :enter, node, depth, dispatch)
  @skips.skip(row, turn.skipped)
  turn
}

// Those that entered a node are the ones that leave it, even if they skipped its children.
inline fn Caller.leave_row<Name, State, Result, Node, E>(
  edit self,
  row: Size,
  turn: Turn,
  node: Node,
  depth: Size,
  dispatch: Dispatch<Name, Node, State, Result, E>,
) fails E {
  @skips.resume(row, turn.skipped)
  _ = @call(row, turn.told, :leave, node, depth, dispatch)
}

// Calls each of these seats in order.
inline fn Caller.call<Name, State, Result, Node, E>(
  edit self,
  row: Size,
  told: Seats,
  event: Event,
  node: Node,
  depth: Size,
  dispatch: Dispatch<Name, Node, State, Result, E>,
) -> Turn fails E {
  roster = @roster
  seats = roster.seats[row * row_size..]
  var turn = Turn { told }, waiting = told
  if waiting == 0 { return turn }

  // Only two fields of the visit change from one check to the next.
  var visit = @findings.visit(seats[0], event, node, depth)
  while waiting != 0 {
    seat = seats[waiting.trailing_zeros()]
    visit.check = seat.name
    visit.sources = seat.sources
    reply = dispatch(visit, edit @states.value_at(seat.number))
    if reply is not :go_on {
      hint.cold_path()
      bit = waiting & ~(waiting - 1)
      if reply is :skip | :give_and_skip(_) { turn.skipped |= bit }
      if seats[bit.trailing_zeros()].slot is some(slot)
          and take reply is :give(result) | :give_and_skip(result) {
        now = if event is :enter { @findings.span.enter } else { @findings.span.leave }
        @findings.slots[slot].journal.add(now, result)
        turn.gave |= bit
        visit = @findings.visit(seats[0], event, node, depth)
      }
    }

    waiting &= waiting - 1
  }

  turn
}

inline fn Findings.visit<State, Result, Name: Key + Copy + Owned, Node>(
  self,
  seat: Seat<Name>,
  event: Event,
  node: Node,
  depth: Size,
) -> Visit<Name, Node, State, Result> {
  Visit { check: seat.name, event, node, depth, sources: seat.sources, findings: self }
}

// Opens the results that were given on entering a node, as the walk goes below it.
inline fn Caller.descend(edit self, turn: Turn, kind: Int) {
  if turn.gave != 0 { @open(0, turn.gave) }
  if @skips.row_count() > 1 {
    @each_back_turn(kind, (edit caller, row, gave) => caller.open(row, gave))
  }
}

// Closes them again, before the node is left.
inline fn Caller.ascend(edit self, turn: Turn, kind: Int) {
  if turn.gave != 0 { @close(0, turn.gave) }
  if @skips.row_count() > 1 {
    @each_back_turn(kind, (edit caller, row, gave) => caller.close(row, gave))
  }
}

fn Caller.each_back_turn(
  edit self,
  kind: Int,
  act: fn(edit Caller<Name, State, Result>, Size, Seats),
) {
  hint.no_inline()
  roster = @roster
  groups = roster.audiences.back(kind)
  first = @back_turns.size - groups.size
  for at, group in groups {
    gave = @back_turns[first + at].gave
    act(edit self, group.row, gave)
  }
}

simd fn Caller.open(edit self, row: Size, seats: Seats) {
  hint.no_inline()
  now = @findings.span.enter
  @each_journal(row, seats, (edit journal) => journal.open(now))
}

simd fn Caller.close(edit self, row: Size, seats: Seats) {
  hint.no_inline()
  now = @findings.span.leave
  @each_journal(row, seats, (edit journal) => journal.close(now))
}

inline fn Caller.each_journal(edit self, row: Size, seats: Seats, act: fn(edit Journal<Result>)) {
  var waiting = seats
  while waiting != 0 {
    slot = @roster.seats[row * row_size + waiting.trailing_zeros()].slot
      else panic("only kept results are counted as given")
    act(edit @findings.slots[slot].journal)
    waiting &= waiting - 1
  }
}
