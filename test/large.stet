// Runs the package at real sizes, checks the answers and prints how long each case takes.
import onewalk { Check, Need, Plan, Reply, Report, Visit }
import ./trees { leaf_at }

data Node { kind: Int, children: List<Node> }
data WrongAnswer { case: Text }
data BadNode {}

const kind_count = 30
const check_count = 60
const levels = 7
const fan_out = 8  // With `levels`, this makes 2.4 million nodes.
const chain_size = 1_000_000
const leaf_count = 999_999

// allow(deep-input): The depth is the constant `levels`.
fn grow(levels_left: Size, edit count: Int) -> Node {
  claim terminates

  count += 1
  kind = count * 7919 % 10_007 % kind_count
  var children = List<Node>()
  if levels_left > 0 {
    for _ in 0..fan_out { children.push(grow(levels_left - 1, edit count)) }
  }

  Node { kind, children }
}

fn kind_of(node: Node) -> Int { node.kind }
fn child_at(node: Node, index: Int) -> read Node? { node.children.get(index) }

// Each check counts the nodes of one kind, and skips those of another.
fn counted_kind(name: Int) -> Int { name % kind_count }
fn skipped_kind(name: Int) -> Int { (name + 1 + name / kind_count % 2) % kind_count }

fn counter(name: Int, take needs: List<Need<Int>>) -> Check<Int, Int, Int> {
  Check { name, kinds: :only([counted_kind(name), skipped_kind(name)]), needs, start: 0 }
}

fn count_nodes(visit: Visit<Int, Node, Int, Int>, edit count: Int) -> Reply<Int> {
  if visit.event is :leave { return :go_on }
  if visit.node.kind == skipped_kind(visit.check) { return :skip }
  count += 1
  :give(count)
}

// A run that keeps going takes a dispatch that could fail, though this one never does.
fn count_known_nodes(visit: Visit<Int, Node, Int, Int>, edit count: Int) -> Reply<Int> {
  if visit.node.kind >= kind_count { fail BadNode {} }
  count_nodes(visit, edit count)
}

// The same check, as one would write it without the package.
fn count_alone(node: Node, counted: Int, skipped: Int) -> Int {
  if node.kind == skipped { return 0 }
  Int(node.kind == counted) + node.children.sum(child => count_alone(child, counted, skipped))
}

fn timed<E>(case: Str, work: fn() -> Bool fails E) {
  start = Clock.monotonic()
  if not work() { fail WrongAnswer { case } }
  Console.print("{case}: {(Clock.monotonic() - start).ms()} ms")
}

fn wide_tree() {
  var node_count = 0, expected = List<Int>()
  tree = grow(levels, edit node_count)
  timed("{check_count} plain walks of {node_count.with_commas()} nodes", () => {
    expected =
      List.filled_by(check_count, name => count_alone(tree, counted_kind(name), skipped_kind(name)))
    expected.sum() > node_count
  })

  timed("the same checks in one pass", () => {
    plan = Plan.new(List.filled_by(check_count, name => counter(name, [])))
    plan.run(tree, kind_of, child_at, count_nodes).values() == expected
  })

  timed("the same pass, keeping going", () => {
    plan = Plan.new(List.filled_by(check_count, name => counter(name, [])))
    reports = plan.run_keeping_going(tree, kind_of, child_at, count_known_nodes)
    reports.map((_, report) => report.state) == expected
  })

  timed("the same pass, with the first three checks off", () => {
    plan = Plan.new(List.filled_by(check_count, name => counter(name, [])))
    plan.run_without([0, 1, 2], tree, kind_of, child_at, count_nodes).values() == expected[3..]
  })

  timed("the same checks, each waiting for the last", () => {
    plan = Plan.new(List.filled_by(check_count, name => counter(name, wait_for_last(name))))
    plan.run(tree, kind_of, child_at, count_nodes).values() == expected
  })
}

fn wait_for_last(name: Int) -> List<Need<Int>> {
  if name == 0 { [] } else { [:whole_tree(name - 1)] }
}

// Check 0 gives each node's number. The others count the nodes where they read it back rightly.
fn read_chain(visit: Visit<Int, Int, Int, Int>, edit count: Int) -> Reply<Int> {
  if visit.event is :enter { return :give(visit.node) }
  if visit.check == 0 { return :go_on }
  parent = visit.ancestors(0).first() else -1
  if parent == visit.node - 1 and visit.descendants(0).size == chain_size - 1 - visit.node {
    count += 1
  }

  :go_on
}

fn next_in_chain(node: Int, at: Int) -> Int? {
  if at == 0 and node + 1 < chain_size { node + 1 } else { none }
}

fn deep_tree() -> Bool {
  plan = Plan<Int, Int, Int>.new([
    Check { name: 0, kinds: :all_kinds, start: 0 },
    Check { name: 1, kinds: :all_kinds, needs: [:ancestors(0), :descendants(0)], start: 0 },
    Check { name: 2, kinds: :all_kinds, needs: [:whole_tree(0)], start: 0 },
  ])

  counts = plan.run(0, _ => 0, next_in_chain, read_chain)
  counts.values() == [0, chain_size, chain_size]
}

fn many_checks(count: Size) -> Bool {
  plan = Plan.new(List.filled_by(count, name => counter(name, wait_for_last(name))).reversed())
  counts = plan.run(Node { kind: 0, children: [] }, kind_of, child_at, count_nodes)
  plan.explain().lines().size == 2 * count - 1
    and counts.values().sum() == count.ceil_div(kind_count)
}

fn count_or_end(visit: Visit<Int, Int, Int, Int>, edit count: Int) -> Reply<Int> {
  if visit.event is :leave { return :go_on }
  if visit.check == 8 and visit.node == leaf_count { fail BadNode {} }
  count += 1
  if visit.check == 70 and visit.node == 3 { :done } else { :go_on }
}

fn seeing_all(name: Int, take needs: List<Need<Int>>) -> Check<Int, Int, Int> {
  Check { name, kinds: :all_kinds, needs, start: 0 }
}

fn two_end_early() -> Bool {
  plan = Plan.new(List.filled_by(100, at => seeing_all(at + 1, [])))
  reports =
    plan.run_keeping_going(0, _ => 0, (node, at) => leaf_at(node, at, 1 + leaf_count), count_or_end)
  reports[8] == Report { state: 999_999, outcome: :failed(BadNode {}) }
    and reports[70] == Report { state: 4, outcome: :finished }
    and reports.count((_, report) => report == Report { state: 1_000_000, outcome: :finished })
      == 98
}

// Each check gets further down than the last, so each pass leaves much of the path half read.
fn stop_partway_down(visit: Visit<Int, Int, Int, Int>, edit count: Int) -> Reply<Int> {
  count += 1
  if visit.node + 1 == (visit.check + 1) * chain_size / 2 { :done } else { :go_on }
}

fn deep_endings() -> Bool {
  plan = Plan.new(List.filled_by(3, name => seeing_all(name, wait_for_last(name))))
  counts = plan.run(0, _ => 0, next_in_chain, stop_partway_down)
  counts.values() == [chain_size / 2, chain_size, 2 * chain_size]
}

fn fail_at_once(_visit: Visit<Int, Int, Int, Int>, edit _count: Int) -> Reply<Int> {
  fail BadNode {}
}

// Each check needs the last. Half of them share the first pass, and the rest have one each.
fn many_cut_short(count: Size) -> Bool {
  plan = Plan.new(List.filled_by(count, name => {
    seeing_all(
      name,
      if 0 < name < count / 2 { [:ancestors(name - 1)] } else { wait_for_last(name) },
    )
  }))

  reports =
    plan.run_keeping_going(0, _ => 0, (node, at) => leaf_at(node, at, 1 + leaf_count), fail_at_once)
  reports.count((_, report) => report.outcome is :cut_short(0)) == count - 1
}

// Half of the checks share the first pass, and the rest have one each. The odd ones of the first
// half are off, and so is the last quarter.
fn many_off(count: Size) -> Bool {
  plan = Plan.new(List.filled_by(count, name => {
    needs: List<Need<Int>> = if name == count / 2 { [:whole_tree(0)] } else { wait_for_last(name) }
    counter(name, if name < count / 2 { [] } else { needs })
  }))

  names = List.filled_by(count, name => name)
  off = Set.of(names.filter(name => {
    if name < count / 2 { name % 2 == 1 } else { name >= count * 3 / 4 }
  }))

  on = names.filter(name => not off.has(name))
  expected = on.map(name => (name, Int(counted_kind(name) == 0)))
  leaf = Node { kind: 0, children: [] }
  counts = plan.run_without(off.keys(), leaf, kind_of, child_at, count_nodes)
  reports = plan.run_keeping_going_without(off.keys(), leaf, kind_of, child_at, count_known_nodes)
  counts.into_list() == expected and reports.map((name, report) => (name, report.state)) == expected
}

fn main() {
  wide_tree()
  timed("results read along a tree {chain_size.with_commas()} deep", deep_tree)
  timed("100,000 checks, each waiting for the last", () => many_checks(100_000))
  timed("100 checks on 1,000,000 nodes, of which one fails and one is done", two_end_early)
  timed("passes that end partway down a tree {chain_size.with_commas()} deep", deep_endings)
  timed("100,000 checks, cut short by the first", () => many_cut_short(100_000))
  timed("100,000 checks, of which half are off", () => many_off(100_000))
}
