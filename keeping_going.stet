// Runs a plan so that a failure ends only the check that failed, and those that depend on it.

part of onewalk

// How a check ended.
pub type Outcome<Name, Failure> =
  // It reached the end of the tree, or said that it was done.
  | finished
  // Dispatch gave this failure when it was called for the check.
  | failed(Failure)
  // It needs the named check, directly or through others, and that one failed.
  | cut_short(Name)

pub Outcome<Name: Shown, Failure: Shown> is Shown {
  fn text(self) -> Text {
    match self {
      :finished => "finished"
      :failed(failure) => "failed: {failure}"
      :cut_short(name) => "cut short because {name} failed"
    }
  }
}

// A check's state as dispatch last left it, and how the check ended.
pub data Report<Name, State, Failure> { state: State, outcome: Outcome<Name, Failure> }

// Is like `run`, but goes on when `dispatch` fails, and returns a report for every check.
//
// A check that needs the whole tree of one that failed or was cut short is never called. One that
// needs it only from ancestors or descendants is cut short at the same event of the tree.
pub fn Plan.run_keeping_going<Name, Kind, State, Node, Result: Owned, E>(
  self,
  root: Node,
  kind_of: fn(Node) -> Kind,
  child_at: fn(Node, Int) -> read Node?,
  dispatch: fn(Visit<Name, Node, State, Result>, edit State) -> Reply<Result> fails E,
) -> Map<Name, Report<Name, State, E>> {
  @walk_keeping_going(@all_on, root, kind_of, child_at, dispatch)
}

// Is like `run_keeping_going`, but switches checks off, and refuses names, as `run_without` does.
pub fn Plan.run_keeping_going_without<Name, Kind, State, Node, Result: Owned, E>(
  self,
  off: [Name],
  root: Node,
  kind_of: fn(Node) -> Kind,
  child_at: fn(Node, Int) -> read Node?,
  dispatch: fn(Visit<Name, Node, State, Result>, edit State) -> Reply<Result> fails E,
) -> Map<Name, Report<Name, State, E>> fails CannotSwitchOff<Name> {
  claim succeeds == @can_switch_off(off)

  if off.is_empty() { return @run_keeping_going(root, kind_of, child_at, dispatch) }
  @walk_keeping_going(@lineup_without(off), root, kind_of, child_at, dispatch)
}

fn Plan.walk_keeping_going<Name, Kind, State, Node, Result: Owned, E>(
  self,
  lineup: Lineup,
  root: Node,
  kind_of: fn(Node) -> Kind,
  child_at: fn(Node, Int) -> read Node?,
  dispatch: fn(Visit<Name, Node, State, Result>, edit State) -> Reply<Result> fails E,
) -> Map<Name, Report<Name, State, E>> {
  proved require lineup.keeps_enough(@needs, @wanted, @pass_of)

  layout = Reports<Name, State, E> {}
  cells: Map<Name, Report<Name, State, E>> = @cells(lineup, layout)
  var (reports, endings) = @walk(
    lineup,
    cells,
    layout,
    root,
    kind_of,
    child_at,
    (visit: Visit<Name, Node, State, Result>, edit report: Report<Name, State, E>) => {
      some(dispatch(visit, edit report.state)) catch failure {
        report.outcome = :failed(failure)
        none
      }
    },
  )

  for number, ending in endings.by_check {
    if ending is :fault(fault) and fault.culprit != number and not lineup.off.has(number) {
      edit report = reports.value_at(lineup.position_of[number])
      report.outcome = :cut_short(@starts.key_at(fault.culprit))
    }
  }

  reports
}
