// Runs with some checks switched off, on the tree r(a(a1, a2), b(b1), c).
import onewalk { CannotSwitchOff, Check, Need, Plan, Reply, Visit }
import ./seven_nodes { BadLink, EventPlan, Events, Node, NodeVisit, QuestionList, Questions }
import ./seven_nodes { Script, all_fourteen, asked, check, child_at, every_question, kind_of }
import ./seven_nodes { note, run, run_with }
import ./ways { Way }

with Questions = QuestionList {}

fn seeing_all(names: [Text]) -> List<Text> { names.map(name => "{name} {all_fourteen}") }

test "checks that are off aren't called or returned, and are back in the next run" {
  way = each(Way.all)
  plan = Plan.new([check("A"), check("B"), check("C")])
  expect run(way, plan, ["B"]) == seeing_all(["A", "C"])
  expect run(way, plan, ["C", "A", "C"]) == seeing_all(["B"])
  expect run(way, plan, []) == seeing_all(["A", "B", "C"])
}

test "a branch isn't read for a check that's off" {
  way = each(Way.all)
  plan = Plan.new([check("A"), check("B")])
  expect run(way, plan, ["B"], Script { skip_at: ["A +a"] })
    == ["A +r +a -a +b +b1 -b1 -b +c -c -r"]
  expect asked() == "r r.0 a r.1 b b.0 b1 b1.0 b.1 r.2 c c.0 r.3"
}

test "a later pass whose checks are off asks nothing, and stays in the plan" {
  way = each(Way.all)
  plan = Plan.new([check("A"), check("B", [:whole_tree("A")])])
  (passes, explanation) = (plan.passes(), plan.explain())
  expect run(way, plan, ["B"], Script { skip_at: ["A +r"] }) == ["A +r -r"]
  expect asked() == "r"
  expect passes.size == 2 and plan.passes() == passes and plan.explain() == explanation
}

test "a run with every check off asks nothing" {
  way = each(Way.all)
  plan = Plan.new([check("A"), check("B", [:whole_tree("A")])])
  (passes, explanation) = (plan.passes(), plan.explain())
  expect run(way, plan, ["A", "B"]).is_empty() and asked() == ""
  expect passes.size == 2 and plan.passes() == passes and plan.explain() == explanation
}

test "a check with no kinds doesn't have the tree read when it's off" {
  way = each(Way.all)
  plan = Plan.new([Check { ..check("A"), kinds: :only([]) }, check("B")])
  expect run(way, plan, ["A"], Script { done_at: ["B +a"] }) == ["B +r +a"]
  expect asked() == "r r.0 a"
}

test "a check that would fail can be switched off, along with one that needs it" {
  way = each(Way.all)
  plan = Plan.new([check("A"), check("B", [:ancestors("A")]), check("C")])
  script = Script { fail_at: ["A +a2"] }
  expect run(way, plan, ["A", "B"], script) == seeing_all(["C"])
  expect asked() == every_question
}

test "a failure doesn't bring back a check that's off, as one that was cut short" {
  need = each(Need<Text>.ancestors("A"), :whole_tree("A"))
  plan = Plan.new([check("A"), check("B", [need]), check("C")])
  script = Script { fail_at: ["A +a2"] }
  expect run(:keeping_going, plan, ["B"], script)
    == ["A +r +a +a1 -a1 +a2, failed: bad link", "C {all_fourteen}"]
  expect run(:until_failure, plan, ["B"], script) fails BadLink { call: "A +a2" }
}

test "outcomes and blame stay with their checks when an earlier one is off" {
  plan = Plan.new([check("X"), check("A"), check("B", [:ancestors("A")]), check("C")])
  expect run(:keeping_going, plan, ["X"], Script { fail_at: ["A +a"] })
    == ["A +r +a, failed: bad link", "B +r, cut short because A failed", "C {all_fourteen}"]
}

fn never_called(visit: NodeVisit, edit _events: Events) -> Reply<Int> fails BadLink {
  panic("{visit.check} was called")
}

// Returns what the refusal prints as. It has to be the same in both ways, and to come first.
fn refusal(plan: EventPlan, off: [Text]) -> Text {
  _ = plan.run_keeping_going_without(off, Node.r, kind_of, child_at, never_called) catch refused {
    _ = plan.run_without(
      off, Node.r, kind_of, child_at, never_called,
    ) catch CannotSwitchOff(again) {
      expect again == refused and asked() == ""
      return "{refused}"
    }

    return "only refused when keeping going"
  }

  "not refused when keeping going"
}

test "the first name that isn't among the checks is refused" {
  plan = Plan.new([check("A"), check("B")])
  expect refusal(plan, ["B", "Z", "Y"]) == "can't switch off Z, which isn't among the checks"
}

test "a plan with no checks refuses any name, and runs without any" {
  way = each(Way.all)
  plan = EventPlan.new([])
  expect refusal(plan, ["A"]) == "can't switch off A, which isn't among the checks"
  expect run(way, plan, []).is_empty() and asked() == ""
}

test "a check can't be switched off while one that needs it is on" {
  way = each(Way.all)
  need = each(Need<Text>.ancestors("A"), :descendants("A"), :whole_tree("A"))
  plan = Plan.new([check("B", [need]), check("A"), check("C", [:ancestors("B")])])
  expect refusal(plan, ["A"]) == "can't switch off A, which B needs"
  expect refusal(plan, ["A", "C"]) == "can't switch off A, which B needs"
  expect refusal(plan, ["A", "B"]) == "can't switch off B, which C needs"
  expect run(way, plan, ["B", "C"]) == seeing_all(["A"])
}

test "an unknown name is refused first, and then the first need of the first check that's on" {
  plan = Plan.new([
    check("A"),
    check("B"),
    check("C", [:whole_tree("B"), :ancestors("A")]),
    check("D", [:ancestors("A")]),
  ])

  expect refusal(plan, ["A", "Z"]) == "can't switch off Z, which isn't among the checks"
  expect refusal(plan, ["A", "B"]) == "can't switch off B, which C needs"
  expect refusal(plan, ["B", "A"]) == "can't switch off B, which C needs"
}

fn count_entered(visit: Visit<Int, Node, Int, Int>, edit count: Int) -> Reply<Int> fails BadLink {
  if visit.event is :enter { count += 1 }
  :go_on
}

test "checks can be off on either side of the 64th" {
  names = List.filled_by(100, at => at + 1)
  plan = Plan<Int, Node, Int>.new(names.map(name => Check { name, kinds: :all_kinds, start: 0 }))
  off = [1, 64, 65, 100]
  expected = names.filter(name => not off.has(name)).map(name => (name, 7))
  expect expected.size == 96
  expect plan.run_without(off, Node.r, kind_of, child_at, count_entered).into_list() == expected

  reports = plan.run_keeping_going_without(off, Node.r, kind_of, child_at, count_entered)
  expect reports.map((name, report) => (name, report.state)) == expected
  expect reports.all((_, report) => report.outcome is :finished)
}

fn names_of(results: [Int]) -> Text { results.map(result => "{Node.all[result]}").join(" ") }

// A gives each node on entering it. B and C keep only what they read at one event.
fn give_and_read(visit: NodeVisit, edit events: Events) -> Reply<Int> {
  is_entering = visit.event is :enter
  match (visit.check, visit.node) {
    ("A", node) => {
      _ = note(visit, edit events)
      if is_entering { return :give(Int(node)) }
    }
    ("B", :a) if is_entering => events.push(names_of(visit.descendants("A")))
    ("C", :a1) if is_entering => events.push(names_of(visit.ancestors("A").map(it => it)))
    else => {}
  }

  :go_on
}

test "a check's results are still there for those that are left on" {
  way = each(Way.all)
  plan = Plan.new([check("A"), check("B", [:whole_tree("A")]), check("C", [:ancestors("A")])])
  (a, b, c) = ("A {all_fourteen}", "B a1 a2", "C a r")
  expect run_with(way, plan, ["B"], give_and_read) == [a, c]
  expect run_with(way, plan, ["C"], give_and_read) == [a, b]
  expect run_with(way, plan, ["B", "C"], give_and_read) == [a]
  expect run_with(way, plan, [], give_and_read) == [a, b, c]
}
