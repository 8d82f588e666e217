// Checks the peak memory of large runs. A peak never falls, so the smallest cases come first.
import onewalk { Check, Need, Plan, Reply, Visit }
import unix { Process }
import ./trees { leaf_at }

data WrongAnswer { case: Text }
data TooLarge { case: Text, megabytes: Int, limit: Int }
data BadNode {}

fn peak_megabytes() -> Int {
  :ok(_, _, bytes) = Process.resource_usage() else panic("a process can measure itself")
  bytes / 1_000_000
}

fn check_peak(case: Str, is_right: Bool, limit: Int) {
  if not is_right { fail WrongAnswer { case } }
  megabytes = peak_megabytes()
  Console.print("{case}: {megabytes} MB")
  if megabytes > limit { fail TooLarge { case, megabytes, limit } }
}

fn count_and_name(visit: Visit<Int, Int, Int, Text>, edit count: Int) -> Reply<Text> fails BadNode {
  if visit.event is :leave { return :go_on }
  count += 1
  :give("node {visit.node}")
}

fn only_reader_off(take need: Need<Int>, limit: Int) {
  size = 10_000_000
  plan = Plan<Int, Int, Int>.new([
    Check { name: 0, kinds: :all_kinds, start: 0 },
    Check { name: 1, kinds: :all_kinds, needs: [need], start: 0 },
  ])

  case = "{size.with_commas()} nodes, with the check that needs {need} off"
  counts = plan.run_without([1], 0, _ => 0, (node, at) => leaf_at(node, at, size), count_and_name)
  check_peak(case, counts.values() == [size], limit)
  reports = plan.run_keeping_going_without(
    [1],
    0,
    _ => 0,
    (node, at) => leaf_at(node, at, size),
    count_and_name,
  )

  check_peak("the same, keeping going", reports.map((_, report) => report.state) == [size], limit)
}

type Lines = List<Text>

fn keep_line(visit: Visit<Int, Int, Lines, Int>, edit lines: Lines) -> Reply<Int> fails BadNode {
  if visit.event is :enter {
    lines.push("check {visit.check} has something to say about {visit.node}")
  }

  :go_on
}

// These two return how many checks kept a line for each node, and drop the lines.
fn keep_lines(plan: Plan<Int, Int, Lines>, size: Int) -> Int {
  states = plan.run(0, _ => 0, (node, at) => leaf_at(node, at, size), keep_line)
  states.count((_, lines) => lines.size == size)
}

fn keep_lines_going(plan: Plan<Int, Int, Lines>, size: Int) -> Int {
  reports = plan.run_keeping_going(0, _ => 0, (node, at) => leaf_at(node, at, size), keep_line)
  reports.count((_, report) => report.state.size == size and report.outcome is :finished)
}

fn many_findings() {
  size = 100_000
  plan = Plan<Int, Int, Lines>.new(List.filled_by(60, name => {
    Check { name, kinds: :all_kinds, start: [] }
  }))

  // Any run after the first peaks a little higher, on a heap that's been used, so this does two.
  is_right = keep_lines(plan, size) == 60 and keep_lines(plan, size) == 60
  limit = peak_megabytes() * 11 / 10
  check_peak("60 checks that keep {size.with_commas()} lines each", is_right, limit)
  check_peak("the same, keeping going", keep_lines_going(plan, size) == 60, limit)
}

fn main() {
  limit = peak_megabytes() + 4
  only_reader_off(:whole_tree(0), limit)
  only_reader_off(:ancestors(0), limit)
  many_findings()
}
