// Tells the checks in a pass about one event, and acts on their replies.

part of onewalk

// What one run has found so far, and where it is. This is what a check's reads look at.
type Findings<State: Owned, Result: Owned> {
  // These two have a slot for each check that another needs. It has a final state once its pass is
  // over, if a check waits.
  journals: List<Journal<Result>>,
  final_states: List<State?>,
  // The current node's span so far, in the ticks of this pass and in those of the earlier ones.
  span: Span = Span { enter: 0, leave: 0 },
  earlier_span: Span = Span { enter: 0, leave: 0 },
}

// The checks of one run, in one of its passes.
type Caller<Name: Key + Copy + Owned, State: Owned, Result: Owned> {
  roster: read Roster<Name>,
  states: Map<Name, State>,
  findings: Findings<State, Result>,
  skips: Skips,
  // The turns of the back rows at all the open nodes, and where each node's begin.
  back_turns: List<(Size, Turn)> = [],
  back_starts: List<Size> = [],
}
  claim every seat in @roster.seats { have_finished(seat.sources, @findings.final_states) }
  claim every method { is_same_pass(old self, self) }

// The seats in one row that were told of entering a node, those that skipped it, and those that
// gave a result there that's kept.
type Turn { told: Seats, skipped: Seats = 0, gave: Seats = 0 }

// Enters a node, and returns the front row's turn, which the walk keeps until it leaves.
inline fn Caller.enter<Name, State, Result, Node, E>(
  edit self,
  node: Node,
  kind: Int,
  depth: Size,
  dispatch: Dispatch<Name, Node, State, Result, E>,
) -> Turn fails E {
  turn = @enter_row(0, @roster.audiences.front(kind), node, depth, dispatch)
  if @has_back_rows() { @enter_back_rows(node, kind, depth, dispatch) }
  turn
}

inline fn Caller.leave<Name, State, Result, Node, E>(
  edit self,
  turn: Turn,
  node: Node,
  depth: Size,
  dispatch: Dispatch<Name, Node, State, Result, E>,
) fails E {
  @leave_row(0, turn, node, depth, dispatch)
  if @has_back_rows() { @leave_back_rows(node, depth, dispatch) }
}

inline fn Caller.has_back_rows(self) -> Bool { @skips.row_count() > 1 }

simd fn Caller.enter_back_rows<Name, State, Result, Node, E>(
  edit self,
  node: Node,
  kind: Int,
  depth: Size,
  dispatch: Dispatch<Name, Node, State, Result, E>,
) fails E {
  roster = @roster
  @back_starts.push(@back_turns.size)
  for group in roster.audiences.back(kind) {
    if group.seats & @skips.watching(group.row) == 0 { continue }
    @back_turns.push((group.row, @enter_row(group.row, group.seats, node, depth, dispatch)))
  }
}

simd fn Caller.leave_back_rows<Name, State, Result, Node, E>(
  edit self,
  node: Node,
  depth: Size,
  dispatch: Dispatch<Name, Node, State, Result, E>,
) fails E {
  start = @back_starts.pop() else panic("only a node that was entered is left")
  for at in start..@back_turns.size {
    (row, turn) = @back_turns[at]
    @leave_row(row, turn, node, depth, dispatch)
  }

  @back_turns.truncate(start)
}

inline fn Caller.enter_row<Name, State, Result, Node, E>(
  edit self,
  row: Size,
  audience: Seats,
  node: Node,
  depth: Size,
  dispatch: Dispatch<Name, Node, State, Result, E>,
) -> Turn fails E {
  turn = @call(row, audience & @skips.watching(row), :enter, node, depth, dispatch)
  @skips.skip(row, turn.skipped)
  turn
}

// Those that entered a node are the ones that leave it, even if they skipped its children.
inline fn Caller.leave_row<Name, State, Result, Node, E>(
  edit self,
  row: Size,
  turn: Turn,
  node: Node,
  depth: Size,
  dispatch: Dispatch<Name, Node, State, Result, E>,
) fails E {
  @skips.resume(row, turn.skipped)
  _ = @call(row, turn.told, :leave, node, depth, dispatch)
}

// Calls each of these seats in order.
inline fn Caller.call<Name, State, Result, Node, E>(
  edit self,
  row: Size,
  told: Seats,
  event: Event,
  node: Node,
  depth: Size,
  dispatch: Dispatch<Name, Node, State, Result, E>,
) -> Turn fails E {
  roster = @roster
  seats = roster.seats[row * row_size..]
  var turn = Turn { told }, waiting = told
  if waiting == 0 { return turn }

  // Only two fields of the visit change from one check to the next.
  var visit = @findings.visit(seats[0], event, node, depth)
  while waiting != 0 {
    seat = seats[waiting.trailing_zeros()]
    visit.check = seat.name
    visit.sources = seat.sources
    reply = dispatch(visit, edit @states.value_at(seat.number))
    if reply is not :go_on {
      bit = waiting & ~(waiting - 1)
      if reply is :skip | :give_and_skip(_) { turn.skipped |= bit }
      if seats[bit.trailing_zeros()].slot is some(slot)
          and take reply is :give(result) | :give_and_skip(result) {
        now = if event is :enter { @findings.span.enter } else { @findings.span.leave }
        @findings.journals[slot].add(now, result)
        turn.gave |= bit

        // The old visit borrowed the findings that have just changed.
        visit = @findings.visit(seats[0], event, node, depth)
      }
    }

    waiting &= waiting - 1
  }

  turn
}

inline fn Findings.visit<State, Result, Name: Key + Copy + Owned, Node>(
  self,
  seat: Seat<Name>,
  event: Event,
  node: Node,
  depth: Size,
) -> Visit<Name, Node, State, Result> {
  proved require have_finished(seat.sources, @final_states)

  Visit { check: seat.name, event, node, depth, sources: seat.sources, findings: self }
}

// Opens the results that were given on entering a node, as the walk goes below it.
inline fn Caller.descend(edit self, turn: Turn) {
  if turn.gave != 0 or @has_back_rows() { @open_results(turn.gave) }
}

// Closes them again, before the node is left.
inline fn Caller.ascend(edit self, turn: Turn) {
  if turn.gave != 0 or @has_back_rows() { @close_results(turn.gave) }
}

simd fn Caller.open_results(edit self, front: Seats) {
  now = @findings.span.enter
  @each_giver(front, (edit journal) => journal.open(now))
}

simd fn Caller.close_results(edit self, front: Seats) {
  now = @findings.span.leave
  @each_giver(front, (edit journal) => journal.close(now))
}

// Acts on the journal of each check that gave a result on entering the current node.
inline fn Caller.each_giver(edit self, front: Seats, act: fn(edit Journal<Result>)) {
  @each_journal(0, front, act)
  for at in (@back_starts.last() else return)..@back_turns.size {
    (row, turn) = @back_turns[at]
    @each_journal(row, turn.gave, act)
  }
}

inline fn Caller.each_journal(edit self, row: Size, seats: Seats, act: fn(edit Journal<Result>)) {
  var waiting = seats
  while waiting != 0 {
    seat = row * row_size + waiting.trailing_zeros()
    slot = @roster.seats[seat].slot else panic("only a result that's kept counts as given")
    act(edit @findings.journals[slot])
    waiting &= waiting - 1
  }
}

spec fn is_same_pass<Name: Key + Copy + Owned, State: Owned, Result: Owned>(
  before: Caller<Name, State, Result>,
  after: Caller<Name, State, Result>,
) -> Bool {
  identical(after.roster, before.roster)
    and identical(after.findings.final_states, before.findings.final_states)
}
