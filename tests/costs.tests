// What a run asks the heap for. test/memory.stet has the largest cases, on the built program.
import onewalk { Check, Kinds, Need, Plan, Reply, Visit }
import random
import sim
import /test/trees { leaf_at }
import ./ways { Way }

data Halt {}

// Returns the final states. The root is 0, and each node's kind is its number's last digit.
fn Way.run<State: Copy + Owned, Result: Owned>(
  self,
  plan: Plan<Int, Int, State>,
  off: [Int],
  child_at: fn(Int, Int) -> read Int?,
  dispatch: fn(Visit<Int, Int, State, Result>, edit State) -> Reply<Result> fails Halt,
) -> List<State> {
  reports = @reports(plan, some(off), 0, node => node % 10, child_at, dispatch)
  var states = List<State>()
  for (_, report) in take reports { states.push(take report.state) }
  states
}

fn count_and_give(visit: Visit<Int, Int, Int, Int>, edit count: Int) -> Reply<Int> fails Halt {
  if visit.event is :leave { return :go_on }
  count += 1
  :give(visit.node)
}

test "nothing is kept at each node for a check that's off" {
  way = each(Way.all)
  need = each(Need<Int>.whole_tree(0), :ancestors(0), :descendants(0))
  plan = Plan<Int, Int, Int>.new([
    Check { name: 0, kinds: :all_kinds, start: 0 },
    Check { name: 1, kinds: :all_kinds, needs: [need], start: 0 },
  ])

  var costs = List<Int>()
  for size in [10, 10_000] {
    var counts = List<Int>()
    costs.push(sim.bytes_allocated(() => {
      counts = way.run(plan, [1], (node, at) => leaf_at(node, at, size), count_and_give)
    }))

    expect counts == [size]
  }

  expect costs[1] == costs[0]
}

type Counter = Check<Int, Int, Int>

// Up to eight checks, each of which needs only lower ones, and a list that can be switched off.
fn random_checks(edit rng: random.Rng) -> (List<Counter>, List<Int>) {
  var checks = List<Counter>(), off = List<Int>()
  for name in 0..2 + rng.below(7) {
    needs = List.filled_by(min(name, rng.below(3)), _ => {
      other = rng.below(name)
      [Need<Int>.ancestors(other), :descendants(other), :whole_tree(other)][rng.below(3)]
    })

    listed = List.filled_by(rng.below(5), _ => rng.below(10))
    kinds: Kinds<Int> = if rng.below(2) == 0 { :all_kinds } else { :only(listed) }
    checks.push(Check { name, kinds, needs, start: 0 })
    if rng.below(4) == 0 or needs.any(need => off.has(need.prerequisite())) { off.push(name) }
  }

  (checks, off)
}

// The nodes are numbered level by level, and each has `width` children until there are `size`.
fn child_in(node: Int, at: Int, width: Int, size: Int) -> Int? {
  child = node * width + at + 1
  if at < width and child < size { child } else { none }
}

// Some checks skip nothing, and the others skip the nodes of one kind.
fn give_or_skip(visit: Visit<Int, Int, Int, Int>, edit count: Int) -> Reply<Int> fails Halt {
  count += 1
  if visit.node % 10 == visit.check * 7 % 15 + 1 { :give_and_skip(count) } else { :give(count) }
}

// What a run takes on a large document, beyond what it takes on a lone root.
fn Way.growth(self, checks: [Counter], off: [Int], width: Int) -> Int {
  plan = Plan.new(checks)
  costs = [1, 500].map(size => sim.bytes_allocated(() => {
    _ = @run(plan, off, (node, at) => child_in(node, at, width, size), give_or_skip)
  }))

  costs[1] - costs[0]
}

test "a document costs as much with checks off as it does a plan of the others" (seed: u32) {
  var rng = random.new(seed)
  (checks, off) = random_checks(edit rng)
  others = checks.filter(check => not off.has(check.name))
  for way in Way.all {
    for width in [1, 3, 500] {
      expect way.growth(checks, off, width) == way.growth(others, [], width)
    }
  }
}

test "a later pass doesn't stop at the nodes that only a check that's off cares about" {
  way = each(Way.all)
  on: List<Counter> = [
    Check { name: 0, kinds: :only([2]), start: 0 },
    Check { name: 1, kinds: :only([3]), needs: [:whole_tree(0)], start: 0 },
    Check { name: 2, kinds: :only([0, 1, 2, 8, 9]), needs: [:whole_tree(1)], start: 0 },
  ]

  late = Counter { name: 3, kinds: :all_kinds, needs: [:whole_tree(0)], start: 0 }
  expect way.growth(on + [late], [3], 1) == way.growth(on, [], 1)
}

// A pass that's wide at all takes a word for each level, so that's in both of these.
test "whole rows of checks that are off cost nothing at each level of a deep document" {
  way = each(Way.all)
  checks = List.filled_by(300, name => Counter { name, kinds: :all_kinds, start: 0 })
  off = checks.map(check => check.name).filter(name => name != 2)
  expect way.growth(checks, off, 1) == way.growth(checks[..65], off[..64], 1)
}

// Lists the check that gave each result which hasn't been dropped.
port Givers {
  add(check: Int)
  remove(check: Int)
  list() -> List<Int>
}

type GiverList { checks: List<Int> = [] }

GiverList is Givers {
  fn add(edit self, check: Int) { @checks.push(check) }
  fn remove(edit self, check: Int) { @checks.retain(other => other != check) }
  fn list(self) -> List<Int> { @checks }
}

unique type Token { check: Int } cleanup Givers.remove(check)

test "results are held only while a check that's on may still read them" (seed: u32)
    with Givers = GiverList {} {
  var rng = random.new(seed)
  (checks, off) = random_checks(edit rng)
  plan = Plan.new(checks)
  passes = plan.passes().map(pass => pass.checks.filter(name => not off.has(name)))
  for way in Way.all {
    _ = way.run(
      plan,
      off,
      (_, _) => none,
      (visit: Visit<Int, Int, Int, Token>, edit _state: Int) => {
        pass = passes.find_where(names => names.has(visit.check)) else fail Halt {}
        needs = passes[pass..].flat_map(names => names).flat_map(name => checks[name].needs)
        expect Givers.list().all(giver => needs.any(need => need.prerequisite() == giver))
        if visit.event is :leave { return :go_on }
        Givers.add(visit.check)
        :give(Token { check: visit.check })
      },
    )
  }
}

type Words = List<Text>

fn words(count: Size) -> Words { List.filled_by(count, at => "word {at}") }

fn add_word(visit: Visit<Int, Int, Words, Int>, edit kept: Words) -> Reply<Int> fails Halt {
  if visit.event is :enter and visit.node == 0 { kept.push("new") }
  :go_on
}

fn Way.cost(self, plan: Plan<Int, Int, Words>, off: [Int]) -> Int {
  sim.bytes_allocated(() => {
    _ = @run(plan, off, (node, at) => leaf_at(node, at, 50), add_word)
  })
}

test "the starting state of a check that's off isn't copied, and is there for the next run" {
  way = each(Way.all)
  plans = [0, 50_000].map(count => Plan<Int, Int, Words>.new([
    Check { name: 0, kinds: :all_kinds, start: [] },
    Check { name: 1, kinds: :all_kinds, start: words(count) },
  ]))

  expect way.cost(plans[1], [1]) == way.cost(plans[0], [1])
  states = way.run(plans[1], [], (node, at) => leaf_at(node, at, 50), add_word)
  expect states.map(state => state.size) == [1, 50_001]
}

fn plan_for_words(checks: [Counter], start_of: fn(Int) -> Words) -> Plan<Int, Int, Words> {
  Plan.new(checks.map(check => {
    Check { name: check.name, kinds: check.kinds, needs: check.needs, start: start_of(check.name) }
  }))
}

// What a run takes for one check's starting state, beyond what it takes if that's empty.
fn Way.cost_of_start(self, checks: [Counter], off: [Int], name: Int) -> Int {
  costs = [0, 20].map(count => {
    plan = plan_for_words(checks, other => words(if other == name { count } else { 0 }))
    sim.bytes_allocated(() => {
      _ = @run(
        plan,
        off,
        (_, _) => none,
        (_: Visit<Int, Int, Words, Int>, edit _kept: Words) => { Reply<Int>.go_on },
      )
    })
  })

  costs[1] - costs[0]
}

test "each starting state costs as much with checks off as in a plan of the others" (seed: u32) {
  var rng = random.new(seed)
  (checks, off) = random_checks(edit rng)
  others = checks.filter(check => not off.has(check.name))
  for way in Way.all {
    for check in checks {
      expect way.cost_of_start(checks, off, check.name) <= way.cost_of_start(others, [], check.name)
    }
  }
}

// A check keeps a line at each event. Some are done at node 3, and some fail there if they may.
fn keep_line(
  visit: Visit<Int, Int, Words, Int>,
  edit lines: Words,
  line: Str,
  may_fail: Bool,
) -> Reply<Int> fails Halt {
  lines.push(line)
  if visit.node != 3 { return :go_on }
  if may_fail and visit.check % 3 == 0 { fail Halt {} }
  if visit.check % 3 == 1 { :done } else { :go_on }
}

test "a run never copies what a check has kept, however that check ends" (seed: u32) {
  var rng = random.new(seed)
  (checks, some_off) = random_checks(edit rng)
  plan = plan_for_words(checks, _ => [])
  for way in Way.all {
    for off in [some_off, []] {
      var states = List<Words>()
      costs = ["-".repeat(100), "-".repeat(200)].map(line => sim.bytes_allocated(() => {
        states = way.run(
          plan,
          off,
          (node, at) => leaf_at(node, at, 6),
          (visit: Visit<Int, Int, Words, Int>, edit lines: Words) => {
            keep_line(visit, edit lines, line, way is :keeping_going)
          },
        )
      }))

      // Each line is copied once, by its check.
      expect costs[1] - costs[0] == 100 * states.sum(lines => lines.size)
    }
  }
}
