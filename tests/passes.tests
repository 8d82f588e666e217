// What carries over from one event, pass or run to the next, on the tree r(a(a1, a2), b(b1), c).
import onewalk { Check, Plan, Reply }
import ./seven_nodes { Events, Node, NodeVisit, QuestionList, Questions }
import ./seven_nodes { Script, all_fourteen, asked, check, child_at, every_question, kind_of }
import ./seven_nodes { note, run, run_with }
import ./ways { Way }

with Questions = QuestionList {}

fn skip_on_leaving(visit: NodeVisit, edit events: Events) -> Reply<Int> {
  call = note(visit, edit events)
  if call == "B -r" { expect visit.descendants("A") == [1] }
  if call == "A -a" { return :give_and_skip(1) }
  if call.starts_with("A -") { :skip } else { :go_on }
}

test "a skip on leaving hides nothing, and the result that comes with it is kept" {
  way = each(Way.all)
  plan = Plan.new([check("A"), check("B", [:descendants("A")])])
  expect run_with(way, plan, [], skip_on_leaving) == ["A {all_fourteen}", "B {all_fourteen}"]
}

test "with a check off, the others are called in the plan's order and returned in the order given" {
  way = each(Way.all)
  plan = Plan.new([check("X", [:ancestors("B")]), check("A"), check("B")])
  expect plan.explain() == "pass 1: B, X, A"

  var calls = List<Text>()
  lines = run_with(way, plan, ["X"], (visit, edit events) => {
    call = note(visit, edit events)
    calls.push(call)
    Script {}.reply(call)
  })

  expect lines == ["A {all_fourteen}", "B {all_fourteen}"]
  expect calls == all_fourteen.words().list().flat_map(event => ["B {event}", "A {event}"].list())
}

test "a pass whose check has no kinds leaves the unread branches to the next, if that's on" {
  way = each(Way.all)
  idle = Check { ..check("B", [:whole_tree("A")]), kinds: :only([]) }
  plan = Plan.new([check("A"), idle, check("C", [:whole_tree("B")])])
  script = Script { done_at: ["A +a1"] }
  expect plan.passes().size == 3
  if each(true, false) {
    expect run(way, plan, [], script) == ["A +r +a +a1", "B ", "C {all_fourteen}"]
    expect asked() == every_question
  } else {
    expect run(way, plan, ["C"], script) == ["A +r +a +a1", "B "]
    expect asked() == "r r.0 a a.0 a1"
  }
}

test "a final state returns to its own check, though one is off and the one that waited fails" {
  first = Check { ..check("A"), start: ["start"] }
  plan = Plan.new([check("X"), first, check("B", [:whole_tree("A")])])
  for _ in 0..2 {
    expect run(:keeping_going, plan, ["X"], Script { fail_at: ["B +b"] })
      == ["A start {all_fourteen}", "B +r +a +a1 -a1 +a2 -a2 -a +b, failed: bad link"]
  }
}

fn just_note(visit: NodeVisit, edit events: Events) -> Reply<Int> {
  _ = note(visit, edit events)
  :go_on
}

test "a check can run the same plan on a branch, while a final state is set aside" {
  way = each(Way.all)
  plan = Plan.new([check("A"), check("B", [:whole_tree("A")])])
  var inner = List<Text>()
  outer = run_with(way, plan, [], (visit, edit events) => {
    call = note(visit, edit events)
    if call == "B +a" {
      states = plan.run(Node.b, kind_of, child_at, just_note)
      inner = states.map((name, told) => "{name} {told.join(" ")}")
    }

    Script {}.reply(call)
  })

  expect inner == ["A +b +b1 -b1 -b", "B +b +b1 -b1 -b"]
  expect outer == ["A {all_fourteen}", "B {all_fourteen}"]
}

fn read_without_need(visit: NodeVisit, edit events: Events) -> Reply<Int> {
  if note(visit, edit events) == "B -a" { _ = visit.descendants("A") }
  :go_on
}

test "a refused read cuts short the checks that need the one that made it" {
  plan = Plan.new([check("A"), check("B", [:ancestors("A")]), check("C", [:descendants("B")])])
  expect run_with(:keeping_going, plan, [], read_without_need) == [
    "A {all_fourteen}",
    "B +r +a +a1 -a1 +a2 -a2 -a, failed: B can't read the results from descendants of A without a "
      + "need for :whole_tree, or :descendants when leaving",
    "C +r +a +a1 -a1 +a2 -a2, cut short because B failed",
  ]
}

test "a later pass whose first 64 checks are off reads the branch that the first pass skipped" {
  way = each(Way.all)
  names = List.filled_by(70, at => "{at + 1}")
  plan = Plan.new([check("W")] + names.map(name => check(name, [:whole_tree("W")])))
  expect run(way, plan, names[..64], Script { skip_at: ["W +r", "70 +a"] })
    == ["W +r -r"]
      + names[64..69].map(name => "{name} {all_fourteen}")
      + ["70 +r +a -a +b +b1 -b1 -b +c -c -r"]
  expect asked() == every_question
}
