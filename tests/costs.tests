// What a run asks the heap for. test/memory.stet has the largest cases, on the built program.
import onewalk { Check, Need, Plan, Reply, Visit }
import sim

data Halt {}

type Way = until_failure | keeping_going

// Returns the final states. The root is 0, and each node's kind is its number's last digit.
fn Way.run<State: Copy + Owned, Result: Owned>(
  self,
  plan: Plan<Int, Int, State>,
  off: [Int],
  child_at: fn(Int, Int) -> read Int?,
  dispatch: fn(Visit<Int, Int, State, Result>, edit State) -> Reply<Result> fails Halt,
) -> List<State> {
  if self is :until_failure {
    return plan.run_without(off, 0, node => node % 10, child_at, dispatch).values()
  }

  reports = plan.run_keeping_going_without(off, 0, node => node % 10, child_at, dispatch)
  reports.map((_, report) => report.state)
}

fn leaf_at(node: Int, at: Int, size: Int) -> Int? {
  if node == 0 and at + 1 < size { at + 1 } else { none }
}

fn count_and_give(visit: Visit<Int, Int, Int, Int>, edit count: Int) -> Reply<Int> fails Halt {
  if visit.event is :leave { return :go_on }
  count += 1
  :give(visit.node)
}

test "nothing is kept at each node for a check that's off" {
  way = each(Way.all)
  need = each(Need<Int>.whole_tree(0), :ancestors(0), :descendants(0))
  plan = Plan<Int, Int, Int>.new([
    Check { name: 0, kinds: :all_kinds, start: 0 },
    Check { name: 1, kinds: :all_kinds, needs: [need], start: 0 },
  ])

  var costs = List<Int>()
  for size in [10, 10_000] {
    costs.push(sim.bytes_allocated(() => {
      expect way.run(plan, [1], (node, at) => leaf_at(node, at, size), count_and_give) == [size]
    }))
  }

  expect costs[1] == costs[0]
}
