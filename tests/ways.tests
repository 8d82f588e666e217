// Makes any of a plan's four calls, and gives their answers in one shape.
import onewalk { Plan, Reply, Report, Visit }

pub type Way = until_failure | keeping_going

// Returns each check's name and report, in the order that the run gave them, and copies no state.
// With an `off`, even an empty one, it makes the call that switches checks off.
pub fn Way.reports<Name: Key + Copy + Owned, Kind: Key + Copy + Owned, State: Copy + Owned, Node, Result: Owned, E>(
  self,
  plan: Plan<Name, Kind, State>,
  off: [Name]?,
  root: Node,
  kind_of: fn(Node) -> Kind,
  child_at: fn(Node, Int) -> read Node?,
  dispatch: fn(Visit<Name, Node, State, Result>, edit State) -> Reply<Result> fails E,
) -> List<(Name, Report<Name, State, E>)> {
  if self is :until_failure {
    states = match off {
      some(names) => plan.run_without(names, root, kind_of, child_at, dispatch)
      none => plan.run(root, kind_of, child_at, dispatch)
    }

    var finished = List<(Name, Report<Name, State, E>)>()
    for (name, state) in take states.into_list() {
      finished.push((name, Report { state, outcome: :finished }))
    }

    return finished
  }

  reports = match off {
    some(names) => plan.run_keeping_going_without(names, root, kind_of, child_at, dispatch)
    none => plan.run_keeping_going(root, kind_of, child_at, dispatch)
  }

  reports.into_list()
}
