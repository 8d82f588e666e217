// Runs a plan on a tree.

part of onewalk

// Room for a path this long saves a small run from growing it several times.
const usual_depth = 32

// Runs every check on the tree below `root`, and returns each one's final state.
//
// `child_at(node, index)` returns a node's children in order from index 0, and then none. It and
// `kind_of` are asked about a node only in the first pass that needs the answer, so the tree
// mustn't change during the run. `dispatch` is called for each check on entering and on leaving
// each node that the check cares about, with that check's own state. If it fails, the run ends
// there with that failure, and `run_keeping_going` is the way to go on.
pub fn Plan.run<Name, Kind, State, Node, Result: Owned, E>(
  self,
  root: Node,
  kind_of: fn(Node) -> Kind,
  child_at: fn(Node, Int) -> read Node?,
  dispatch: fn(Visit<Name, Node, State, Result>, edit State) -> Reply<Result> fails E,
) -> Map<Name, State> fails E {
  // Copying the map is much cheaper than building one, but only a whole one can be copied.
  @walk_until_failure(@all_on, copy @starts, root, kind_of, child_at, dispatch)
}

// Is like `run`, but the checks named in `off` aren't called or returned. Before it asks anything
// about the tree, it refuses a name that no check has, or that a check which is left on needs.
pub fn Plan.run_without<Name, Kind, State, Node, Result: Owned, E>(
  self,
  off: [Name],
  root: Node,
  kind_of: fn(Node) -> Kind,
  child_at: fn(Node, Int) -> read Node?,
  dispatch: fn(Visit<Name, Node, State, Result>, edit State) -> Reply<Result> fails E,
) -> Map<Name, State> fails E | CannotSwitchOff<Name> {
  claim if succeeds { @can_switch_off(off) }

  if off.is_empty() { return @run(root, kind_of, child_at, dispatch) }
  lineup = @lineup_without(off)
  cells = @cells(lineup, (take start) => start)
  @walk_until_failure(lineup, cells, root, kind_of, child_at, dispatch)
}

fn Plan.walk_until_failure<Name, Kind, State, Node, Result: Owned, E>(
  self,
  lineup: Lineup,
  take cells: Map<Name, State>,
  root: Node,
  kind_of: fn(Node) -> Kind,
  child_at: fn(Node, Int) -> read Node?,
  dispatch: fn(Visit<Name, Node, State, Result>, edit State) -> Reply<Result> fails E,
) -> Map<Name, State> fails E {
  proved require lineup.keeps_enough(@needs, @wanted, @pass_of)

  (states, _) = @walk(
    lineup,
    cells,
    state => state,
    (edit state, take other) => replace(edit state, other),
    root,
    kind_of,
    child_at,
    (visit: Visit<Name, Node, State, Result>, edit state: State) => {
      some(dispatch(visit, edit state))
    },
  )

  states
}

// A cell for each check that's on, in the order given, with a copy of that check's start.
fn Plan.cells<Name, Kind, State, Cell: Owned>(
  self,
  lineup: Lineup,
  cell_of: pure fn(take State) -> Cell,
) -> Map<Name, Cell> {
  var cells = Map<Name, Cell>()
  cells.reserve(@starts.size)
  for number in 0..@starts.size {
    if not lineup.off.has(number) {
      cells[@starts.key_at(number)] = cell_of(@starts.value_at(number))
    }
  }

  cells
}

// Runs the passes in turn, and returns each check's cell, and which of them ended early.
fn Plan.walk<Name, Kind, State, Node, Result: Owned, Cell: Owned, E>(
  self,
  lineup: Lineup,
  take cells: Map<Name, Cell>,
  state_of: pure fn(Cell) -> read State,
  replace_state: pure fn(edit Cell, take State) -> State,
  root: Node,
  kind_of: fn(Node) -> Kind,
  child_at: fn(Node, Int) -> read Node?,
  dispatch: Dispatch<Name, Node, State, Result, Cell, E>,
) -> (Map<Name, Cell>, Endings) fails E {
  proved require lineup.keeps_enough(@needs, @wanted, @pass_of)

  // The first pass always asks the root's kind, so there has to be a check that will want it.
  if lineup.last_pass == no_pass { return (cells, Endings.new()) }

  first = @passes[0]
  journals = @needed.map(_ => Journal<Result>.new())
  final_states = List<State?>.filled(@needed.size, none)
  proof waits_are_over(self, lineup, 0, final_states)
  first_skips = first.skips_for(lineup.off)
  var caller = Caller<Name, Node, State, Result, Cell> {
    roster: first,
    lineup,
    cells,
    positions: lineup.positions_by_seat[0],
    findings: Findings { journals, final_states },
    starters: proof_only(first_skips.watchers()),
    skips: first_skips,
  }

  var explorer = Explorer<Node> { pass: 0, found: Outline.new(), path: [] }
  explorer.path.reserve(usual_depth)
  _ = @explore(edit caller, edit explorer, root, 0, 0, kind_of, child_at, dispatch)
  caller.settle(@needs)
  @end_pass(0, edit caller, state_of, replace_state)

  var outline = explorer.finish()
  for pass in 1..@passes.size {
    // The earlier passes have set their final states aside, and have left every node.
    invariant @has_final_states(pass, lineup, caller.findings.final_states)
    invariant caller.open.is_empty()
      and caller.back_turns.is_empty()
      and caller.back_starts.is_empty()

    proof waits_are_over(self, lineup, pass, caller.findings.final_states)
    caller.roster = @passes[pass]
    caller.positions = lineup.positions_by_seat[pass]
    caller.skips = @passes[pass].skips_for(lineup.off)
    caller.starters = proof_only(caller.skips.watchers())
    caller.plan_cutoffs(@needs)
    explorer.pass = pass
    stretch = @replay(edit caller, edit explorer, edit outline, kind_of, child_at, dispatch)
    if not stretch.is_empty() { caller.endings.stretch(stretch, pass, @pass_of) }
    caller.settle(@needs)
    @end_pass(pass, edit caller, state_of, replace_state)

    // The passes that are left need all that's known so far to be in the same ticks.
    if not stretch.is_empty() and pass < lineup.last_pass {
      outline = outline.merged(explorer.finish(), stretch)
      for slot, number in @needed {
        if @pass_of[number] < pass { caller.findings.journals[slot].stretch(stretch) }
      }
    }
  }

  for slot, final_state in take caller.findings.final_states {
    if take final_state is some(state) {
      _ = replace_state(edit caller.cells.value_at(lineup.position_of[@needed[slot]]), state)
    }
  }

  (take caller.cells, take caller.endings)
}

// Only the proof reads `_state_of`.
fn Plan.end_pass<Name, Kind, State, Node, Result: Owned, Cell: Owned>(
  self,
  pass: Size,
  edit caller: Caller<Name, Node, State, Result, Cell>,
  _state_of: pure fn(Cell) -> read State,
  replace_state: pure fn(edit Cell, take State) -> State,
) {
  proved require pass < @passes.size
    and @has_final_states(pass, caller.lineup, caller.findings.final_states)
  claim @has_final_states(pass + 1, caller.lineup, caller.findings.final_states)
  claim is_same_path(old caller, caller) and identical(caller.lineup, old caller.lineup)

  // Each slot gets the state of its own check, and no other slot changes.
  claim have_moved(
    old caller,
    @passes[pass].awaited,
    @needed,
    _state_of,
    caller.findings.final_states,
  )

  // Results that a later pass needs are kept.
  claim caller.findings.journals.size == old caller.findings.journals.size
  claim every slot, journal in old caller.findings.journals {
    if @needed.get(slot) is some(number)
        and caller.lineup.demands.get(number) is some(demand)
        and demand.last_pass > pass {
      identical(caller.findings.journals[slot], journal)
    }
  }

  roster = @passes[pass]

  // A state can't be read in the map while another is edited, so it's moved out until the end.
  for at, slot in roster.awaited {
    invariant have_moved(
      old caller,
      roster.awaited[..at],
      @needed,
      _state_of,
      caller.findings.final_states,
    )
    invariant every later in roster.awaited[at..] {
      if caller.lineup.is_awaited(@needed[later]) {
        is_same_at(caller.lineup.position_of[@needed[later]], old caller.cells, caller.cells)
      }
    }

    number = @needed[slot]
    if not caller.lineup.demands[number].is_awaited { continue }
    edit cell = caller.cells.value_at(caller.lineup.position_of[number])
    caller.findings.final_states[slot] = replace_state(edit cell, @starts.value_at(number))
  }

  // Results are dropped once nothing can read them, so memory doesn't grow with each pass.
  for slot in roster.prerequisites {
    if caller.lineup.demands[@needed[slot]].last_pass == pass {
      caller.findings.journals[slot] = Journal.new()
    }
  }
}

// Each check before this pass has its final state in its slot, if one that's on waits for it.
spec fn Plan.has_final_states(self, pass: Int, lineup: Lineup, final_states: [State?]) -> Bool {
  final_states.size == @needed.size and every slot, number in @needed {
    if @pass_of.get(number) is some(own)
        and own < pass
        and is_waited_for(@needs, number)
        and lineup.is_awaited(number) {
      final_states[slot] is not none
    }
  }
}

spec fn have_moved<Name: Key + Copy + Owned, Node, State: Owned, Result: Owned, Cell: Owned>(
  before: Caller<Name, Node, State, Result, Cell>,
  slots: [Size],
  needed: [Size],
  state_of: pure fn(Cell) -> read State,
  after: [State?],
) -> Bool {
  after.size == before.findings.final_states.size
    and needed.size == after.size
    and every slot, number in needed {
      if slots.has(slot) and before.lineup.is_awaited(number) {
        before.lineup.position_of[number] < before.cells.size
          and after[slot] is some(state)
          and identical(state, state_of(before.cells.value_at(before.lineup.position_of[number])))
      } else {
        identical(after[slot], before.findings.final_states[slot])
      }
    }
}

spec fn is_same_at<Name: Key, Cell>(
  position: Size,
  before: Map<Name, Cell>,
  after: Map<Name, Cell>,
) -> Bool {
  position >= before.size
    or (position < after.size and identical(after.value_at(position), before.value_at(position)))
}
