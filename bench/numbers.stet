// The load in load.stet, with checks and kinds named by numbers, and their roles in a table.
import onewalk { Reply }
import ./load { LintVisit, Tally, look_back, look_down, look_up }

pub const kinds = List.filled_by(load.kind_count, number => number)
pub const lints = List.filled_by(load.check_count, number => number)
const roles = lints.map(load.role_of)

type Visit = LintVisit<Int, Int>

pub fn dispatch(visit: Visit, edit tally: Tally) -> Reply<Int> {
  node = visit.node
  is_entering = visit.event is :enter
  match roles[visit.check] {
    :counts(skipped) => tally.count(is_entering, node.weight, node.kind == skipped)
    :gives => tally.give(is_entering, node.weight)
    :looks_up(other) => look_up(visit, other, edit tally)
    :looks_down(other) => look_down(visit, other, edit tally)
    :waits(other) => look_back(visit, other, edit tally)
  }
}

pub fn time(rounds: Int) {
  load.time(lints, kinds, rounds, (plan, document) => {
    plan.run(document, node => node.kind, (node, at) => node.children.get(at), dispatch)
  })
}

pub fn time_keeping_going(rounds: Int) {
  Console.print("Keeping going:")
  load.time_sums(lints, kinds, rounds, (plan, document) => {
    var sum = 0
    reports = plan.run_keeping_going(
      document,
      node => node.kind,
      (node, at) => node.children.get(at),
      dispatch,
    )
    for _, report in reports { sum += report.state.sum() }
    sum
  })
}

fn main() {
  time(load.rounds_asked())
  time_keeping_going(load.rounds_asked())
}
