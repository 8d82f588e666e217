// Runs a plan on a tree.

part of onewalk

// Runs every check on the tree below `root`, and returns each one's final state.
//
// `child_at(node, index)` returns a node's children in order from index 0, and then none. It and
// `kind_of` are asked about a node only in the first pass that needs the answer, so the tree
// mustn't change during the run. `dispatch` is called for each check on entering and on leaving
// each node that the check cares about, with that check's own state. If it fails, the run ends
// there with that failure, and `run_keeping_going` is the way to go on.
pub fn Plan.run<Name, Kind, State, Node, Result: Owned, E>(
  self,
  root: Node,
  kind_of: fn(Node) -> Kind,
  child_at: fn(Node, Int) -> read Node?,
  dispatch: fn(Visit<Name, Node, State, Result>, edit State) -> Reply<Result> fails E,
) -> Map<Name, State> fails E {
  // Copying the map is much cheaper than building one, but only a whole one can be copied.
  @walk_until_failure(@all_on, copy @starts, root, kind_of, child_at, dispatch)
}

// Is like `run`, but the checks named in `off` aren't called or returned. Before it asks anything
// about the tree, it refuses a name that no check has, or that a check which is left on needs.
pub fn Plan.run_without<Name, Kind, State, Node, Result: Owned, E>(
  self,
  off: [Name],
  root: Node,
  kind_of: fn(Node) -> Kind,
  child_at: fn(Node, Int) -> read Node?,
  dispatch: fn(Visit<Name, Node, State, Result>, edit State) -> Reply<Result> fails E,
) -> Map<Name, State> fails E | CannotSwitchOff<Name> {
  claim if succeeds { @can_switch_off(off) }

  if off.is_empty() { return @run(root, kind_of, child_at, dispatch) }
  lineup = @lineup_without(off)
  cells: Map<Name, State> = @cells(lineup, BareStates<State> {})
  @walk_until_failure(lineup, cells, root, kind_of, child_at, dispatch)
}

fn Plan.walk_until_failure<Name, Kind, State, Node, Result: Owned, E>(
  self,
  lineup: Lineup,
  take cells: Map<Name, State>,
  root: Node,
  kind_of: fn(Node) -> Kind,
  child_at: fn(Node, Int) -> read Node?,
  dispatch: fn(Visit<Name, Node, State, Result>, edit State) -> Reply<Result> fails E,
) -> Map<Name, State> fails E {
  proved require lineup.keeps_enough(@needs, @wanted, @pass_of)

  (states, _) = @walk(
    lineup,
    cells,
    BareStates<State> {},
    root,
    kind_of,
    child_at,
    (visit: Visit<Name, Node, State, Result>, edit state: State) => {
      some(dispatch(visit, edit state))
    },
  )

  states
}

// Runs the passes in turn, and returns each check's cell, and which of them ended early.
fn Plan.walk<Name, Kind, State, Node, Result: Owned, Cell: Owned, E>(
  self,
  lineup: Lineup,
  take cells: Map<Name, Cell>,
  layout: any Layout<Cell, State>,
  root: Node,
  kind_of: fn(Node) -> Kind,
  child_at: fn(Node, Int) -> read Node?,
  dispatch: Dispatch<Name, Node, State, Result, Cell, E>,
) -> (Map<Name, Cell>, Endings) fails E {
  proved require lineup.keeps_enough(@needs, @wanted, @pass_of)

  // The first pass always asks the root's kind, so there has to be a check that will want it.
  if lineup.last_pass == no_pass { return (cells, Endings.new()) }

  var caller: Caller<Name, Node, State, Result, Cell> = @new_caller(lineup, cells)
  var explorer = Explorer<Node>.new(), outline = Outline<Node>.new()
  for pass in 0..@passes.size {
    // The earlier passes have set their final states aside, and have left every node.
    invariant @has_final_states(pass, lineup, caller.findings.final_states)
    invariant caller.is_between_passes() and explorer.path.is_empty()
    invariant identical(caller.lineup, lineup)

    @begin_pass(pass, edit caller)
    explorer.pass = pass
    var stretch = Stretch.new()
    if pass == 0 {
      _ = @explore(edit caller, edit explorer, root, 0, 0, kind_of, child_at, dispatch)
    } else {
      stretch = @replay(edit caller, edit explorer, edit outline, kind_of, child_at, dispatch)
    }

    @end_pass(pass, stretch, edit caller, layout)
    outline = @hand_on(outline, stretch, edit explorer, edit caller)
  }

  @put_states_back(take caller.findings.final_states, lineup, edit caller.cells, layout)
  (take caller.cells, take caller.endings)
}
