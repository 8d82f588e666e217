// Compares shared walks with a plain model, in which each check has a recursive walk to itself
// after its prerequisites have had theirs. The model calls nothing of the package's.
import onewalk { CannotSwitchOff, Check, Kinds, Need, Outcome, Plan, Reply, Visit }
import random

// A node's path has a letter for each step down from the root, so an ancestor's is a prefix of it.
// At a trap, checks often fail or are done, so that several end at one event.
data Node { path: Text, kind: Int, children: List<Node>, is_trap: Bool = false }

// A check's state is a line for each event, with all that it could read there.
type Lines = List<Text>
type RandomCheck = Check<Int, Int, Lines>

const kind_count = 4
const most_checks = 7

fn random_tree(edit rng: random.Rng, path: Str, levels: Int) -> Node {
  var children = List<Node>()
  if levels > 0 {
    for letter in "abc".first_bytes(rng.below(4)).chars {
      children.push(random_tree(edit rng, "{path}{letter}", levels - 1))
    }
  }

  Node { path, kind: rng.below(kind_count), children }
}

fn set_traps(edit rng: random.Rng, edit node: Node, odds: Int) {
  node.is_trap = rng.below(odds) == 0
  for edit child in node.children { set_traps(edit rng, edit child, odds) }
}

// The checks are named 0, 1, 2 and so on. Each needs only lower ones, so there's no circle.
fn random_checks(edit rng: random.Rng) -> List<RandomCheck> {
  var checks = List<RandomCheck>()
  for name in 0..1 + rng.below(most_checks) {
    var needs = List<Need<Int>>(), listed = List<Int>()
    for _ in 0..min(name, rng.below(4)) {
      other = rng.below(name)
      needs.push(
        [Need<Int>.ancestors(other), :descendants(other), :whole_tree(other)][rng.below(3)]
      )
    }

    for _ in 0..rng.below(5) { listed.push(rng.below(kind_count)) }
    kinds: Kinds<Int> = if rng.below(3) == 0 { :all_kinds } else { :only(listed) }
    checks.push(Check { name, kinds, needs, start: ["start {name}"] })
  }

  checks
}

data Trapped { line: Text }

// What a check does depends on all that it has seen, so one wrong read changes its later skips.
fn respond(edit lines: Lines, take line: Text, is_trap: Bool) -> Reply<Int> {
  lines.push(line)
  choice = fingerprint(lines.last_items(2)) + lines.size
  if is_trap {
    match choice % 7 {
      0 | 1 => fail Trapped { line }
      2 => return :done
      3 => return :give_and_done(choice)
      else => {}
    }
  }

  match choice % 10 {
    0 => :skip
    1 => :give_and_skip(choice)
    2..=6 => :give(choice)
    else => :go_on
  }
}

fn fingerprint(lines: [Text]) -> Int {
  var sum = 0
  for line in lines {
    for byte in line.bytes { sum = (sum * 31 + byte) % 9973 }
  }

  sum
}

// Tries every way to read from every check, whether or not it's needed. A refusal is written as x.
fn dispatch(visit: Visit<Int, Node, Lines, Int>, edit lines: Lines) -> Reply<Int> {
  var line = "{visit.check} {visit.event} /{visit.node.path} {visit.depth}"
  for other in 0..most_checks {
    line.add(("{visit.ancestors(other).map(result => Int(result))}") catch _ { "x" })
    line.add(("{visit.descendants(other)}") catch _ { "x" })
    line.add(("<{visit.on_entering(other) else -1}>") catch _ { "x" })
    line.add(("<{visit.on_leaving(other) else -1}>") catch _ { "x" })
    line.add(("<{fingerprint(visit.final_state(other))}>") catch _ { "x" })
  }

  respond(edit lines, line, visit.node.is_trap)
}

data Given { path: Text, is_leaving: Bool, result: Int }

// Every event of the tree has a number, from 0, whoever skips it. Before the root is -1.
data Blame { event: Int, culprit: Int }

data Solo {
  lines: Lines,
  given: List<Given> = [],
  event: Int = -1,
  // When the check will be cut short, unless it has ended by then.
  doom: Blame? = none,
  // These are set as it ends early. One that's done has no blame.
  outcome: Outcome<Int, Trapped>? = none,
  blame: Blame? = none,
}

fn is_above(upper: Str, lower: Str) -> Bool { lower.starts_with(upper) and lower != upper }

fn model_line(check: RandomCheck, node: Node, is_leaving: Bool, done: [Solo]) -> Text {
  event = if is_leaving { "leave" } else { "enter" }
  var line = "{check.name} {event} /{node.path} {node.path.size}"
  for other in 0..most_checks {
    waited = check.needs.has(:whole_tree(other))
    up = check.needs.has(:ancestors(other))
    down = check.needs.has(:descendants(other))
    if not (waited or up or down) {
      line.add("xxxxx")
      continue
    }

    given = done[other].given
    above = given.filter(it => is_above(it.path, node.path) and not it.is_leaving).reversed()
    below = given.filter(it => is_above(node.path, it.path))
    entering = given.first_where(it => it.path == node.path and not it.is_leaving)?.result
    leaving = given.first_where(it => it.path == node.path and it.is_leaving)?.result
    line.add(if waited or up { "{above.map(it => it.result)}" } else { "x" })
    line.add(if waited or (down and is_leaving) { "{below.map(it => it.result)}" } else { "x" })
    line.add("<{entering else -1}>")
    line.add(if waited or is_leaving { "<{leaving else -1}>" } else { "x" })
    line.add(if waited { "<{fingerprint(done[other].lines)}>" } else { "x" })
  }

  line
}

// Gives the check one event, if it cares, and returns whether it skips.
fn Solo.tell(edit self, check: RandomCheck, node: Node, is_leaving: Bool, done: [Solo]) -> Bool {
  if check.kinds is :only(kinds) and not kinds.has(node.kind) { return false }
  line = model_line(check, node, is_leaving, done)
  reply = respond(edit @lines, line, node.is_trap) catch failure {
    @outcome = :failed(failure)
    @blame = Blame { event: @event, culprit: check.name }
    return false
  }

  if reply is :done | :give_and_done(_) { @outcome = :finished }
  if reply is :give(result) | :give_and_skip(result) | :give_and_done(result) {
    @given.push(Given { path: node.path, is_leaving, result })
  }

  reply is :skip | :give_and_skip(_)
}

// Moves on to the tree's next event, and returns whether the check is still going.
fn Solo.advance(edit self) -> Bool {
  @event += 1
  if @outcome is none and @doom is some(doom) and doom.event <= @event {
    @outcome = :cut_short(doom.culprit)
    @blame = doom
  }

  @outcome is none
}

fn Solo.walk(edit self, check: RandomCheck, node: Node, done: [Solo], is_hidden: Bool = false) {
  skips = @advance() and not is_hidden and @tell(check, node, false, done)
  for child in node.children { @walk(check, child, done, is_hidden or skips) }
  if @advance() and not is_hidden { _ = @tell(check, node, true, done) }
}

test "every check sees and reads what it would alone, after its prerequisites" (seed: u32) {
  var rng = random.new(seed)
  tree = random_tree(edit rng, "", 5)
  var checks = random_checks(edit rng), done = List<Solo>()
  for check in checks {
    var solo = Solo { lines: check.start }
    solo.walk(check, tree, done)
    done.push(solo)
  }

  rng.shuffle(edit checks)
  states =
    Plan.new(checks).run(tree, node => node.kind, (node, at) => node.children.get(at), dispatch)
  expect states.size == done.size
  for name, solo in done { expect states[name] == solo.lines }
}

// `order` has the checks' names in the order given.
fn doom_of(check: RandomCheck, done: [Solo], order: [Int]) -> Blame? {
  var dooms = List<Blame>()
  for other, solo in done {
    blame = solo.blame else continue
    if check.needs.has(:whole_tree(other)) { dooms.push(Blame { ..blame, event: -1 }) }
    if check.needs.has(:ancestors(other)) or check.needs.has(:descendants(other)) {
      dooms.push(blame)
    }
  }

  dooms.min_by(doom => (doom.event, order.find(doom.culprit) else panic("it was given")))
}

fn run_each_alone(checks: [RandomCheck], tree: Node, order: [Int]) -> List<Solo> {
  var done = List<Solo>()
  for check in checks {
    var solo = Solo { lines: check.start, doom: doom_of(check, done, order) }
    solo.walk(check, tree, done)
    done.push(solo)
  }

  done
}

test "every check ends as it would alone, when checks fail and are done" (seed: u32) {
  var rng = random.new(seed), tree = random_tree(edit rng, "", 4)
  odds = 2 + rng.below(12)
  set_traps(edit rng, edit tree, odds)
  checks = random_checks(edit rng)
  var order = checks.map(check => check.name)
  rng.shuffle(edit order)
  done = run_each_alone(checks, tree, order)
  plan = Plan.new(order.map(name => checks[name]))
  reports =
    plan.run_keeping_going(tree, node => node.kind, (node, at) => node.children.get(at), dispatch)
  expect reports.keys() == order
  for name, solo in done {
    expect reports[name].state == solo.lines
    expect reports[name].outcome == (solo.outcome else :finished)
  }
}

fn refusal_of(checks: [RandomCheck], order: [Int], off: [Int]) -> CannotSwitchOff<Int>? {
  if off.first_where(name => not order.has(name)) is some(name) { return :unknown(name) }
  for name in order.filter(name => not off.has(name)) {
    need = checks[name].needs.first_where(need => off.has(need.prerequisite())) else continue
    return :needed(need.prerequisite(), name)
  }

  none
}

test "whatever is off in this run or was in the last, the others end as they would alone" (
  seed: u32,
) {
  var rng = random.new(seed), tree = random_tree(edit rng, "", 3)
  set_traps(edit rng, edit tree, 10)
  checks = random_checks(edit rng)
  var order = checks.map(check => check.name)
  rng.shuffle(edit order)
  done = run_each_alone(checks, tree, order)
  plan = Plan.new(order.map(name => checks[name]))
  for count in [1, 3, 0, 2, 6, 1, 0] {
    off = List.filled_by(count, _ => rng.below(checks.size + 1))
    reports = plan.run_keeping_going_without(
      off,
      tree,
      node => node.kind,
      (node, at) => node.children.get(at),
      dispatch,
    ) catch refusal {
      expect refusal == refusal_of(checks, order, off)
      continue
    }

    expect refusal_of(checks, order, off) is none
    expect reports.keys() == order.filter(name => not off.has(name))
    for name, report in reports {
      expect report.state == done[name].lines
      expect report.outcome == (done[name].outcome else :finished)
    }
  }
}

// The most needs for the whole tree along any chain of needs from this check.
fn longest_wait(checks: [RandomCheck], name: Int) -> Int {
  waits = checks[name].needs.map(need => match need {
    :whole_tree(other) => longest_wait(checks, other) + 1
    :ancestors(other) | :descendants(other) => longest_wait(checks, other)
  })

  waits.max() else 0
}

test "a check is only as late as its needs force, and its reasons are just those needs" (
  seed: u32,
) {
  var rng = random.new(seed)
  checks = random_checks(edit rng)
  var shuffled = copy checks
  rng.shuffle(edit shuffled)
  passes = Plan.new(shuffled).passes()
  expect passes.flat_map(pass => pass.checks).sorted() == checks.map(check => check.name)
  for at, pass in passes {
    expect not pass.checks.is_empty()
    expect pass.reasons.all(it => pass.checks.has(it.check) and checks[it.check].needs.has(it.need))
    for name in pass.checks {
      expect longest_wait(checks, name) == at
      for need in checks[name].needs {
        var with_one_need = copy checks
        with_one_need[name].needs = [need]
        forces = at > 0 and longest_wait(with_one_need, name) == at
        expect pass.reasons.count(it => it.check == name and it.need == need) == Int(forces)
      }
    }
  }
}
