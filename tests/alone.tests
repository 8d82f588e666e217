// Compares shared walks with a plain model, in which each check has a recursive walk to itself
// after its prerequisites have had theirs. The model calls nothing of the package's.
import onewalk { Check, Kinds, Need, Plan, Reply, Visit }
import random

// A node's path has a letter for each step down from the root, so an ancestor's is a prefix of it.
data Node { path: Text, kind: Int, children: List<Node> }

// A check's state is a line for each event, with all that it could read there.
type Lines = List<Text>
type RandomCheck = Check<Int, Int, Lines>

const kind_count = 4
const most_checks = 7

fn random_tree(edit rng: random.Rng, path: Str, levels: Int) -> Node {
  var children = List<Node>()
  if levels > 0 {
    for letter in "abc".first_bytes(rng.below(4)).chars {
      children.push(random_tree(edit rng, "{path}{letter}", levels - 1))
    }
  }

  Node { path, kind: rng.below(kind_count), children }
}

// The checks are named 0, 1, 2 and so on. Each needs only lower ones, so there's no circle.
fn random_checks(edit rng: random.Rng) -> List<RandomCheck> {
  var checks = List<RandomCheck>()
  for name in 0..1 + rng.below(most_checks) {
    var needs = List<Need<Int>>(), listed = List<Int>()
    for _ in 0..min(name, rng.below(4)) {
      other = rng.below(name)
      needs.push(
        [Need<Int>.ancestors(other), :descendants(other), :whole_tree(other)][rng.below(3)]
      )
    }

    for _ in 0..rng.below(5) { listed.push(rng.below(kind_count)) }
    kinds: Kinds<Int> = if rng.below(3) == 0 { :all_kinds } else { :only(listed) }
    checks.push(Check { name, kinds, needs, start: ["start {name}"] })
  }

  checks
}

// What a check does depends on all that it has seen, so one wrong read changes its later skips.
fn respond(edit lines: Lines, take line: Text) -> Reply<Int> {
  lines.push(line)
  choice = fingerprint(lines.last_items(2)) + lines.size
  match choice % 10 {
    0 => :skip
    1 => :give_and_skip(choice)
    2..=6 => :give(choice)
    else => :go_on
  }
}

fn fingerprint(lines: [Text]) -> Int {
  var sum = 0
  for line in lines {
    for byte in line.bytes { sum = (sum * 31 + byte) % 9973 }
  }

  sum
}

// Tries every way to read from every check, whether or not it's needed. A refusal is written as x.
fn dispatch(visit: Visit<Int, Node, Lines, Int>, edit lines: Lines) -> Reply<Int> {
  var line = "{visit.check} {visit.event} /{visit.node.path} {visit.depth}"
  for other in 0..most_checks {
    line.add(("{visit.ancestors(other).map(result => Int(result))}") catch _ { "x" })
    line.add(("{visit.descendants(other)}") catch _ { "x" })
    line.add(("<{visit.on_entering(other) else -1}>") catch _ { "x" })
    line.add(("<{visit.on_leaving(other) else -1}>") catch _ { "x" })
    line.add(("<{fingerprint(visit.final_state(other))}>") catch _ { "x" })
  }

  respond(edit lines, line)
}

data Given { path: Text, is_leaving: Bool, result: Int }
data Solo { lines: Lines, given: List<Given> = [] }

fn is_above(upper: Str, lower: Str) -> Bool { lower.starts_with(upper) and lower != upper }

fn model_line(check: RandomCheck, node: Node, is_leaving: Bool, done: [Solo]) -> Text {
  event = if is_leaving { "leave" } else { "enter" }
  var line = "{check.name} {event} /{node.path} {node.path.size}"
  for other in 0..most_checks {
    waited = check.needs.has(:whole_tree(other))
    up = check.needs.has(:ancestors(other))
    down = check.needs.has(:descendants(other))
    if not (waited or up or down) {
      line.add("xxxxx")
      continue
    }

    given = done[other].given
    above = given.filter(it => is_above(it.path, node.path) and not it.is_leaving).reversed()
    below = given.filter(it => is_above(node.path, it.path))
    entering = given.first_where(it => it.path == node.path and not it.is_leaving)?.result
    leaving = given.first_where(it => it.path == node.path and it.is_leaving)?.result
    line.add(if waited or up { "{above.map(it => it.result)}" } else { "x" })
    line.add(if waited or (down and is_leaving) { "{below.map(it => it.result)}" } else { "x" })
    line.add("<{entering else -1}>")
    line.add(if waited or is_leaving { "<{leaving else -1}>" } else { "x" })
    line.add(if waited { "<{fingerprint(done[other].lines)}>" } else { "x" })
  }

  line
}

// Gives the check one event, if it cares, and returns whether it skips.
fn Solo.tell(edit self, check: RandomCheck, node: Node, is_leaving: Bool, done: [Solo]) -> Bool {
  if check.kinds is :only(kinds) and not kinds.has(node.kind) { return false }
  reply = respond(edit @lines, model_line(check, node, is_leaving, done))
  if reply is :give(result) | :give_and_skip(result) {
    @given.push(Given { path: node.path, is_leaving, result })
  }

  reply is :skip | :give_and_skip(_)
}

fn Solo.walk(edit self, check: RandomCheck, node: Node, done: [Solo]) {
  if not @tell(check, node, false, done) {
    for child in node.children { @walk(check, child, done) }
  }

  _ = @tell(check, node, true, done)
}

test "every check sees and reads what it would alone, after its prerequisites" (seed: u32) {
  var rng = random.new(seed)
  tree = random_tree(edit rng, "", 5)
  var checks = random_checks(edit rng), done = List<Solo>()
  for check in checks {
    var solo = Solo { lines: check.start }
    solo.walk(check, tree, done)
    done.push(solo)
  }

  rng.shuffle(edit checks)
  states =
    Plan.new(checks).run(tree, node => node.kind, (node, at) => node.children.get(at), dispatch)
  expect states.size == done.size
  for name, solo in done { expect states[name] == solo.lines }
}

// The most needs for the whole tree along any chain of needs from this check.
fn longest_wait(checks: [RandomCheck], name: Int) -> Int {
  waits = checks[name].needs.map(need => match need {
    :whole_tree(other) => longest_wait(checks, other) + 1
    :ancestors(other) | :descendants(other) => longest_wait(checks, other)
  })

  waits.max() else 0
}

test "a check is only as late as its needs force, and its reasons are just those needs" (
  seed: u32,
) {
  var rng = random.new(seed)
  checks = random_checks(edit rng)
  var shuffled = copy checks
  rng.shuffle(edit shuffled)
  passes = Plan.new(shuffled).passes()
  expect passes.flat_map(pass => pass.checks).sorted() == checks.map(check => check.name)
  for at, pass in passes {
    expect not pass.checks.is_empty()
    expect pass.reasons.all(it => pass.checks.has(it.check) and checks[it.check].needs.has(it.need))
    for name in pass.checks {
      expect longest_wait(checks, name) == at
      for need in checks[name].needs {
        var with_one_need = copy checks
        with_one_need[name].needs = [need]
        forces = at > 0 and longest_wait(with_one_need, name) == at
        expect pass.reasons.count(it => it.check == name and it.need == need) == Int(forces)
      }
    }
  }
}
