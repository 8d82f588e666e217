// Begins and ends each pass of a run, and hands on to the later passes what it read.

part of onewalk

// A caller for a run that hasn't begun. It has no seats to call until `begin_pass`.
inline fn Plan.new_caller<Name, Kind, State, Node, Result: Owned, Cell: Owned>(
  self,
  lineup: Lineup,
  take cells: Map<Name, Cell>,
) -> Caller<Name, Node, State, Result, Cell> {
  from self, lineup

  roster = @passes[0]
  journals = @needed.map(_ => Journal<Result>.new())
  final_states = List<State?>.filled(@needed.size, none)
  proof waits_are_over(self, @all_on, 0, final_states)
  Caller {
    roster,
    lineup,
    cells,
    positions: [],
    findings: Findings { journals, final_states },
    skips: Skips.new(0),
    starters: proof_only([]),
  }
}

inline fn Plan.begin_pass<Name, Kind, State, Node, Result: Owned, Cell: Owned>(
  self,
  pass: Size,
  edit caller: Caller<Name, Node, State, Result, Cell>,
) {
  from self

  proved require pass < @passes.size and caller.is_between_passes()
  proved require caller.lineup.keeps_enough(@needs, @wanted, @pass_of)
  proved require @has_final_states(pass, caller.lineup, caller.findings.final_states)
  claim caller.is_nested() and caller.is_between_passes()
  claim every at: Size {
    caller.skips.ended_seats.has(at) == is_switched_off(@passes[pass].seats, at, caller.lineup.off)
  }

  claim identical(caller.lineup, old caller.lineup)
  claim identical(caller.findings.final_states, old caller.findings.final_states)

  proof waits_are_over(self, caller.lineup, pass, caller.findings.final_states)
  caller.roster = @passes[pass]
  caller.positions = caller.lineup.positions_by_seat[pass]
  caller.skips = @passes[pass].skips_for(caller.lineup.off)
  caller.starters = proof_only(caller.skips.watchers())
  caller.plan_cutoffs(@needs)
}

// How a pass's seats begin. A check that's off or has no kinds never watches, so nothing is read
// or kept for it. One that's off has also ended, where one with no kinds may yet be cut short.
fn Roster.skips_for(self, off: CheckSet) -> Skips {
  claim result.row_count() == skips.rows_for(@seats.size)

  // Each check that's off is marked as ended, and no other is. All the others are watching,
  // unless they have no kinds.
  claim every at: Size {
    result.ended_seats.has(at) == is_switched_off(@seats, at, off)
  }

  claim every at in 0..@seats.size {
    result.is_watching(at) == not (is_switched_off(@seats, at, off) or @idle.has(at))
  }

  var found = Skips.new(@seats.size)
  for at in @idle { found.leave_out(at) }
  if off.is_empty { return found }
  for at, seat in @seats {
    if off.has(seat.number) { found.switch_off(at) }
  }

  found
}

// `stretch` has the events that the pass added to those of the earlier ones.
inline fn Plan.end_pass<Name, Kind, State, Node, Result: Owned, Cell: Owned>(
  self,
  pass: Size,
  stretch: Stretch,
  edit caller: Caller<Name, Node, State, Result, Cell>,
  layout: any Layout<Cell, State>,
) {
  proved require pass < @passes.size
    and @has_final_states(pass, caller.lineup, caller.findings.final_states)
  claim @has_final_states(pass + 1, caller.lineup, caller.findings.final_states)
  claim is_same_path(old caller, caller) and identical(caller.lineup, old caller.lineup)
  claim have_moved(old caller, @passes[pass].awaited, @needed, layout, caller.findings.final_states)

  // Results that a later pass needs are kept.
  claim caller.findings.journals.size == old caller.findings.journals.size
  claim every slot, journal in old caller.findings.journals {
    if @needed.get(slot) is some(number)
        and caller.lineup.demands.get(number) is some(demand)
        and demand.last_pass > pass {
      identical(caller.findings.journals[slot], journal)
    }
  }

  // Blame goes to the soonest failure, so the earlier passes' have to be in this one's ticks.
  if not stretch.is_empty() { caller.endings.stretch(stretch, pass, @pass_of) }
  caller.settle(@needs)
  @set_states_aside(pass, edit caller, layout)

  // Results are dropped once nothing can read them, so memory doesn't grow with each pass.
  for slot in @passes[pass].prerequisites {
    if caller.lineup.demands[@needed[slot]].last_pass == pass {
      caller.findings.journals[slot] = Journal.new()
    }
  }
}

// Returns the outline for the next pass, with the nodes that this one was the first to read. Those
// added ticks, so the earlier passes' results are renumbered to match.
inline fn Plan.hand_on<Name, Kind, State, Node, Result: Owned, Cell: Owned>(
  self,
  take outline: Outline<Node>,
  stretch: Stretch,
  edit explorer: Explorer<Node>,
  edit caller: Caller<Name, Node, State, Result, Cell>,
) -> Outline<Node> {
  from outline, explorer

  pass = explorer.pass
  if pass == 0 { return explorer.finish() }
  if stretch.is_empty() or pass >= caller.lineup.last_pass { return outline }

  merged = outline.merged(explorer.finish(), stretch)
  for slot, number in @needed {
    if @pass_of[number] < pass { caller.findings.journals[slot].stretch(stretch) }
  }

  merged
}

// No node is open.
spec fn Caller.is_between_passes(self) -> Bool {
  @open.is_empty() and @back_turns.is_empty() and @back_starts.is_empty()
}

spec fn is_switched_off<Name: Key + Copy + Owned>(
  seats: [Seat<Name>],
  at: Int,
  off: CheckSet,
) -> Bool {
  seats.get(at) is some(seat) and off.has(seat.number)
}
