// Tells the checks in a pass about one event, and acts on their replies.

part of onewalk

// What one run has found so far, and where it is. This is what a check's reads look at.
type Findings<State: Owned, Result: Owned> {
  // These two have a slot for each check that another needs. It has a final state once its pass is
  // over, if a check waits.
  journals: List<Journal<Result>>,
  final_states: List<State?>,
  // The current node's span so far, in the ticks of this pass and in those of the earlier ones.
  span: Span = Span { enter: 0, leave: 0 },
  earlier_span: Span = Span { enter: 0, leave: 0 },
}

// The checks of one run, in one of its passes.
type Caller<Name: Key + Copy + Owned, Node, State: Owned, Result: Owned, Cell: Owned> {
  roster: read Roster<Name>,
  lineup: read Lineup,
  // The map that the run returns, so a cell is a check's bare state or a report that holds it.
  cells: Map<Name, Cell>,
  // The position there of each seat's cell.
  positions: [Size],
  findings: Findings<State, Result>,
  skips: Skips,
  endings: Endings = Endings.new(),
  // Those that the pass hasn't reached yet, with the soonest last.
  cutoffs: List<Cutoff> = [],
  // The turns of the back rows at all the open nodes, and where each node's begin.
  back_turns: List<(Size, Turn)> = [],
  back_starts: List<Size> = [],
  // The seats in each row that were watching when the pass began.
  starters: ProofOnly<List<Seats>>,
  // The nodes that have been entered and not yet left, from the top down.
  open: ProofOnly<List<Opening<Node>>> = proof_only([]),
  // Every call of dispatch so far. A claim can't see the calls of a function parameter, so `call`
  // notes each one here, and only tests show that the two agree.
  calls: ProofOnly<List<Call<Name, Node>>> = proof_only([]),
}
  claim every at, seat in @roster.seats {
    @skips.ended_seats.has(at) or have_finished(seat.sources, @findings.final_states)
  }
  claim every method { is_same_pass(old self, self) }

// The seats in one row that are told of a node unless they've ended, those that skipped it, and
// those that gave a result on entering it that's kept.
type Turn { told: Seats, skipped: Seats = 0, gave: Seats = 0 }

// Enters a node, and returns the front row's turn, which the walk keeps until it leaves.
inline fn Caller.enter<Name, Node, State, Result, Cell, E>(
  edit self,
  node: Node,
  kind: Int,
  depth: Size,
  dispatch: Dispatch<Name, Node, State, Result, Cell, E>,
) -> Turn fails E {
  proved require @is_nested()
  claim if succeeds { @is_nested() and @open.size == old @open.size + 1 }
  claim if succeeds { identical(@open[..@open.size - 1], old @open) }
  claim if succeeds { is_opening(@open[@open.size - 1], node, depth, result) }

  // Just those that care and are watching get a turn, and only they can start a skip.
  claim if succeeds {
    every row in 0..@skips.row_count() {
      has_entered(
        @open[@open.size - 1].turn(row),
        @roster.audiences.in_row(kind, row),
        (old @skips).watching(row),
        @skips.watching(row),
      )
    }
  }

  claim if succeeds {
    @has_called((old self).history(), @open[@open.size - 1].turns(), :enter, node, depth)
  }

  turn = @enter_row(0, @roster.audiences.front(kind), node, depth, dispatch)
  spec after_front = @history()
  if @has_back_rows() { @enter_back_rows(node, kind, depth, dispatch) }
  spec back = @back_turns[old @back_turns.size..]
  proof calls_join(
    @roster.seats,
    (old self).history(),
    after_front,
    @history(),
    [(0, turn)],
    back,
    :enter,
    node,
    depth,
  )
  @open = proof_only(@open + [Opening { node, depth, front: turn, back }])
  proof entering_nests(old self, self, Opening { node, depth, front: turn, back }, kind)
  turn
}

inline fn Caller.leave<Name, Node, State, Result, Cell, E>(
  edit self,
  turn: Turn,
  node: Node,
  depth: Size,
  dispatch: Dispatch<Name, Node, State, Result, Cell, E>,
) fails E {
  // Only the innermost open node is left, with the turn that it was entered with.
  proved require @is_nested() and @open.size > 0
  proved require is_opening(@open[@open.size - 1], node, depth, turn)

  // So the skips that began there end, and no others do.
  claim if succeeds {
    @is_nested() and identical(@open, (old @open)[..old @open.size - 1])
  }

  // The checks that are told are those that were told of entering it, unless they've ended.
  claim if succeeds {
    @has_called((old self).history(), (old @open)[@open.size].turns(), :leave, node, depth)
  }

  proof innermost_is_stacked(self)
  @leave_row(0, turn, node, depth, dispatch)
  spec after_front = @history()
  if @has_back_rows() { @leave_back_rows(node, depth, dispatch) }
  spec back = @open[@open.size - 1].back
  proof calls_join(
    @roster.seats,
    (old self).history(),
    after_front,
    @history(),
    [(0, turn)],
    back,
    :leave,
    node,
    depth,
  )
  @open = proof_only(@open[..@open.size - 1])
  proof leaving_nests(old self, self)
}

inline fn Caller.has_back_rows(self) -> Bool { @skips.row_count() > 1 }

simd fn Caller.enter_back_rows<Name, Node, State, Result, Cell, E>(
  edit self,
  node: Node,
  kind: Int,
  depth: Size,
  dispatch: Dispatch<Name, Node, State, Result, Cell, E>,
) fails E {
  spec start = old @back_turns.size

  proved require @skips.row_count() == skips.rows_for(@roster.audiences.seat_count)
  claim identical(@open, old @open)
  claim if succeeds { @back_starts == old @back_starts + [start] }
  claim if succeeds {
    (old @back_turns).is_prefix_of(@back_turns)
      and are_back_turns(@back_turns[start..], @skips.row_count())
  }

  claim if succeeds {
    @skips.row_count() == (old @skips).row_count()
      and @skips.watching(0) == (old @skips).watching(0)
  }

  claim if succeeds {
    every row in 1..@skips.row_count() {
      has_entered(
        turn_in(@back_turns[start..], row),
        @roster.audiences.in_row(kind, row),
        (old @skips).watching(row),
        @skips.watching(row),
      )
    }
  }

  claim if succeeds {
    @has_called((old self).history(), @back_turns[start..], :enter, node, depth)
  }

  roster = @roster
  @back_starts.push(@back_turns.size)
  groups = roster.audiences.back(kind)
  for at, group in groups {
    spec next_row = if at < groups.size { Int(groups[at].row) } else { @skips.row_count() }

    invariant (old @back_turns).is_prefix_of(@back_turns)
      and are_back_turns(@back_turns[start..], next_row)
    invariant @skips.row_count() == (old @skips).row_count()
      and @skips.watching(0) == (old @skips).watching(0)
    invariant every row in 1..@skips.row_count() {
      has_entered(
        turn_in(@back_turns[start..], row),
        if row < next_row { roster.audiences.in_row(kind, row) } else { 0 },
        (old @skips).watching(row),
        @skips.watching(row),
      )
    }

    if group.seats & @skips.watching(group.row) == 0 { continue }
    spec before = @history()
    turn = @enter_row(group.row, group.seats, node, depth, dispatch)
    proof calls_join(
      roster.seats,
      (old self).history(),
      before,
      @history(),
      @back_turns[start..],
      [(group.row, turn)],
      :enter,
      node,
      depth,
    )
    @back_turns.push((group.row, turn))
  }
}

simd fn Caller.leave_back_rows<Name, Node, State, Result, Cell, E>(
  edit self,
  node: Node,
  depth: Size,
  dispatch: Dispatch<Name, Node, State, Result, Cell, E>,
) fails E {
  proved require @back_starts.last() is some(first)
    and first <= @back_turns.size
    and are_back_turns(@back_turns[first..], @skips.row_count())

  spec first = (old @back_starts)[old @back_starts.size - 1]
  spec turns = (old @back_turns)[first..]

  claim identical(@open, old @open)
  claim if succeeds {
    @back_starts == (old @back_starts)[..old @back_starts.size - 1]
  }

  claim if succeeds { @back_turns == (old @back_turns)[..first] }
  claim if succeeds { have_resumed(old @skips, turns, @skips) }
  claim if succeeds {
    @has_called((old self).history(), turns, :leave, node, depth)
  }

  start = @back_starts.pop() else panic("only a node that was entered is left")
  for at in start..@back_turns.size {
    invariant have_resumed(old @skips, turns[..at - start], @skips)

    (row, turn) = @back_turns[at]
    spec before = @history()
    @leave_row(row, turn, node, depth, dispatch)
    proof calls_join(
      @roster.seats,
      (old self).history(),
      before,
      @history(),
      turns[..at - start],
      [(row, turn)],
      :leave,
      node,
      depth,
    )
  }

  @back_turns.truncate(start)
}

inline fn Caller.enter_row<Name, Node, State, Result, Cell, E>(
  edit self,
  row: Size,
  audience: Seats,
  node: Node,
  depth: Size,
  dispatch: Dispatch<Name, Node, State, Result, Cell, E>,
) -> Turn fails E {
  claim is_same_path(old self, self)
  claim if succeeds { skips.leaves_other_rows_alone(old @skips, @skips, row) }
  claim if succeeds {
    has_entered(result, audience, (old @skips).watching(row), @skips.watching(row))
  }

  claim if succeeds {
    @has_called((old self).history(), [(row, result)], :enter, node, depth)
  }

  turn = @call(row, audience & @skips.watching(row), :enter, node, depth, dispatch)
  @skips.skip(row, turn.skipped)
  turn
}

// Those that entered a node are the ones that leave it, even if they skipped its children.
inline fn Caller.leave_row<Name, Node, State, Result, Cell, E>(
  edit self,
  row: Size,
  turn: Turn,
  node: Node,
  depth: Size,
  dispatch: Dispatch<Name, Node, State, Result, Cell, E>,
) fails E {
  claim is_same_path(old self, self)
  claim skips.leaves_other_rows_alone(old @skips, @skips, row)
  claim @skips.watching(row) == (old @skips).watching(row) | turn.skipped
  claim if succeeds {
    @has_called((old self).history(), [(row, turn)], :leave, node, depth)
  }

  @skips.resume(row, turn.skipped)
  _ = @call(row, turn.told, :leave, node, depth, dispatch)
}

// Calls each of these seats in order, apart from those that have ended.
//
// This is the walk's hottest loop, and speed decides two things about its shape. The plainer
// forms cost the benchmarks up to 8%.
// - One visit does for all the seats. It borrows the findings, so it's made again after each step
//   that may edit them, and not once after all the steps.
// - Each step that needs the seat finds it again from its bit. Keeping it across dispatch takes a
//   register, and finding it before the match stops that merging with dispatch's own branches.
inline fn Caller.call<Name, Node, State, Result, Cell, E>(
  edit self,
  row: Size,
  told: Seats,
  event: Event,
  node: Node,
  depth: Size,
  dispatch: Dispatch<Name, Node, State, Result, Cell, E>,
) -> Turn fails E {
  claim is_same_path(old self, self) and skips.has_same_watchers(old @skips, @skips)
  claim if succeeds { result.told == told and result.skipped & ~told == 0 }
  claim if succeeds {
    @has_called((old self).history(), [(row, result)], event, node, depth)
  }

  var turn = Turn { told }, waiting = told & ~@skips.ended(row)
  if waiting == 0 { return turn }
  roster = @roster

  // These two are the same size, and saying so lets one guard do for both.
  positions = @positions[row * row_size..]
  seats = roster.seats[row * row_size..][..positions.size]

  var visit = @findings.visit(seats, waiting, event, node, depth)
  spec var next = 0
  while waiting != 0 {
    invariant waiting & ~told == 0 and turn.told == told and turn.skipped & ~told == 0
    invariant visit.event == event and identical(visit.node, node) and visit.depth == depth
    invariant identical(visit.findings.final_states, @findings.final_states)
    invariant is_same_pass(old self, self) and turn.skipped & waiting == 0
    invariant every bit in 0..64 {
      has_bit(waiting, bit)
        == (has_bit(told, bit) and bit >= next and not @skips.ended_seats.has(row * row_size + bit))
    }

    invariant old @calls.size <= @calls.size
      and every made in old @calls.size..@calls.size { @calls[made].bit < next }

    // Seats may end on the way, but that starts no skip and leaves no node.
    invariant skips.has_same_watchers(old @skips, @skips) and is_same_path(old self, self)

    invariant @has_called(
      (old self).history(),
      [(row, Turn { told: told & ~waiting, skipped: turn.skipped })],
      event,
      node,
      depth,
    )

    spec at = waiting.trailing_zeros()
    spec before = @history()
    spec so_far = Turn { told: told & ~waiting, skipped: turn.skipped }
    proof lowest_bit(waiting, told, turn.skipped)
    seat = lowest(seats, waiting)

    // The caller's claim says that this seat's waits are over, and the visit's claim needs that.
    prove have_finished(seat.sources, @findings.final_states)

    visit.check = seat.name
    visit.sources = seat.sources
    reply = dispatch(visit, edit @cells.value_at(lowest(positions, waiting)))
    spec call = call_of(row, at, visit, reply, @skips.ended_seats)
    @calls = proof_only(@calls + [call])
    if reply is not some(:go_on) {
      bit = waiting & ~(waiting - 1)
      match reply {
        some(:go_on | :give(_)) => {}
        some(:skip | :give_and_skip(_)) => turn.skipped |= bit
        some(:done | :give_and_done(_)) => {
          @set_done(row * row_size + bit.trailing_zeros())
          visit = @findings.visit(seats, bit, event, node, depth)
        }
        none => {
          @set_failed(row * row_size + bit.trailing_zeros(), @findings.now(event))

          // The seats that this cuts short aren't told of the event.
          proof lowest_bit_stays(waiting, @skips.ended(row))
          waiting &= bit | ~@skips.ended(row)
          proof lowest_bit(waiting, told, turn.skipped)
          visit = @findings.visit(seats, bit, event, node, depth)
        }
      }

      if take reply is some(:give(result) | :give_and_skip(result) | :give_and_done(result))
          and @lineup.slot_for_results(lowest(seats, bit)) is some(slot) {
        @findings.journals[slot].add(@findings.now(event), result)
        turn.gave |= bit
        visit = @findings.visit(seats, bit, event, node, depth)
      }
    }

    waiting &= waiting - 1
    spec next = at + 1
    proof one_more_reply((old self).history(), before, @history(), call)
    proof one_more_call(roster.seats, (old self).history(), before, @history(), call, so_far, Turn {
      told: told & ~waiting,
      skipped: turn.skipped,
    })
  }

  turn
}

// The item for the lowest of these seats, in a list that begins at their row.
inline fn lowest<Item>(items: [Item], bits: Seats) -> read Item { items[bits.trailing_zeros()] }

inline fn Findings.now(self, event: Event) -> Tick {
  if event is :enter { @span.enter } else { @span.leave }
}

// A visit for the lowest of these seats.
inline fn Findings.visit<State, Result, Name: Key + Copy + Owned, Node>(
  self,
  seats: [Seat<Name>],
  bits: Seats,
  event: Event,
  node: Node,
  depth: Size,
) -> Visit<Name, Node, State, Result> {
  proved require if seats.get(bits.trailing_zeros()) is some(first) {
    have_finished(first.sources, @final_states)
  }

  seat = lowest(seats, bits)
  Visit { check: seat.name, event, node, depth, sources: seat.sources, findings: self }
}

// Opens the results that were given on entering a node, as the walk goes below it.
inline fn Caller.descend(edit self, turn: Turn) {
  claim is_same_path(old self, self) and identical(@skips, old @skips)

  if turn.gave != 0 or @has_back_rows() { @open_results(turn.gave) }
}

// Closes them again, before the node is left.
inline fn Caller.ascend(edit self, turn: Turn) {
  claim is_same_path(old self, self) and identical(@skips, old @skips)

  if turn.gave != 0 or @has_back_rows() { @close_results(turn.gave) }
}

simd fn Caller.open_results(edit self, front: Seats) {
  claim is_same_path(old self, self) and identical(@skips, old @skips)

  now = @findings.span.enter
  @each_giver(front, (edit journal) => journal.open(now))
}

simd fn Caller.close_results(edit self, front: Seats) {
  claim is_same_path(old self, self) and identical(@skips, old @skips)

  now = @findings.span.leave
  @each_giver(front, (edit journal) => journal.close(now))
}

// Acts on the journal of each check that gave a result on entering the current node.
inline fn Caller.each_giver(edit self, front: Seats, act: fn(edit Journal<Result>)) {
  @each_journal(0, front, act)
  for at in (@back_starts.last() else return)..@back_turns.size {
    (row, turn) = @back_turns[at]
    @each_journal(row, turn.gave, act)
  }
}

inline fn Caller.each_journal(edit self, row: Size, seats: Seats, act: fn(edit Journal<Result>)) {
  var waiting = seats
  while waiting != 0 {
    seat = row * row_size + waiting.trailing_zeros()
    slot = @roster.seats[seat].slot else panic("only a result that's kept counts as given")
    act(edit @findings.journals[slot])
    waiting &= waiting - 1
  }
}
