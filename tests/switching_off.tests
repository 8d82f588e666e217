// Runs with some checks switched off, on the tree r(a(a1, a2), b(b1), c).
import onewalk { Check, Need, Plan, Reply, Visit }
import ./seven_nodes { BadLink, Events, Node, NodeVisit, QuestionList, Questions, Script }
import ./seven_nodes { all_fourteen, check, child_at, every_question, kind_of, note }

with Questions = QuestionList {}

fn asked() -> Text { Questions.asked.join(" ") }

type EventPlan = Plan<Text, Node, Events>

// Returns each check's name and events. A check that's off mustn't be called.
fn run(plan: EventPlan, off: [Text], script: Script = Script {}) -> List<Text> {
  states = plan.run_without(
    off,
    Node.r,
    kind_of,
    child_at,
    (visit: NodeVisit, edit events: Events) => {
      expect not off.has(visit.check)
      script.reply(note(visit, edit events))
    },
  )

  states.map((name, events) => "{name} {events.join(" ")}")
}

fn seeing_all(names: [Text]) -> List<Text> { names.map(name => "{name} {all_fourteen}") }

test "checks that are off aren't called or returned, and are back in the next run" {
  plan = Plan.new([check("A"), check("B"), check("C")])
  expect run(plan, ["B"]) == seeing_all(["A", "C"])
  expect run(plan, ["C", "A", "C"]) == seeing_all(["B"])
  expect run(plan, []) == seeing_all(["A", "B", "C"])
}

test "a branch isn't read for a check that's off" {
  plan = Plan.new([check("A"), check("B")])
  expect run(plan, ["B"], Script { skip_at: ["A +a"] }) == ["A +r +a -a +b +b1 -b1 -b +c -c -r"]
  expect asked() == "r r.0 a r.1 b b.0 b1 b1.0 b.1 r.2 c c.0 r.3"
}

test "a later pass whose checks are off asks nothing, and stays in the plan" {
  plan = Plan.new([check("A"), check("B", [:whole_tree("A")])])
  (passes, explanation) = (plan.passes(), plan.explain())
  expect run(plan, ["B"], Script { skip_at: ["A +r"] }) == ["A +r -r"]
  expect asked() == "r"
  expect passes.size == 2 and plan.passes() == passes and plan.explain() == explanation
}

test "a run with every check off asks nothing" {
  plan = Plan.new([check("A"), check("B", [:whole_tree("A")])])
  (passes, explanation) = (plan.passes(), plan.explain())
  expect run(plan, ["A", "B"]).is_empty() and asked() == ""
  expect passes.size == 2 and plan.passes() == passes and plan.explain() == explanation
}

test "a check with no kinds doesn't have the tree read when it's off" {
  plan = Plan.new([Check { ..check("A"), kinds: :only([]) }, check("B")])
  expect run(plan, ["A"], Script { done_at: ["B +a"] }) == ["B +r +a"]
  expect asked() == "r r.0 a"
}

test "a check that would fail can be switched off, along with one that needs it" {
  plan = Plan.new([check("A"), check("B", [:ancestors("A")]), check("C")])
  script = Script { fail_at: ["A +a2"] }
  expect run(plan, ["A", "B"], script) == seeing_all(["C"])
  expect asked() == every_question
  expect run(plan, ["B"], script) fails BadLink { call: "A +a2" }
}

// Returns what the refusal prints as. No check may be called, and nothing may be asked.
fn refusal(plan: EventPlan, off: [Text]) -> Text {
  _ = plan.run_without(off, Node.r, kind_of, child_at, (visit: NodeVisit, edit _: Events) => {
    panic("{visit.check} was called")
  }) catch refused {
    expect asked() == ""
    return "{refused}"
  }

  "not refused"
}

test "the first name that isn't among the checks is refused" {
  plan = Plan.new([check("A"), check("B")])
  expect refusal(plan, ["B", "Z", "Y"]) == "can't switch off Z, which isn't among the checks"
}

test "a plan with no checks refuses any name, and runs without any" {
  plan = EventPlan.new([])
  expect refusal(plan, ["A"]) == "can't switch off A, which isn't among the checks"
  expect run(plan, []).is_empty() and asked() == ""
}

test "a check can't be switched off while one that needs it is on" {
  need = each(Need<Text>.ancestors("A"), :descendants("A"), :whole_tree("A"))
  plan = Plan.new([check("B", [need]), check("A"), check("C", [:ancestors("B")])])
  expect refusal(plan, ["A"]) == "can't switch off A, which B needs"
  expect refusal(plan, ["A", "C"]) == "can't switch off A, which B needs"
  expect refusal(plan, ["A", "B"]) == "can't switch off B, which C needs"
  expect run(plan, ["B", "C"]) == seeing_all(["A"])
}

test "an unknown name is refused first, and then the first need of the first check that's on" {
  plan = Plan.new([
    check("A"),
    check("B"),
    check("C", [:whole_tree("B"), :ancestors("A")]),
    check("D", [:ancestors("A")]),
  ])

  expect refusal(plan, ["A", "Z"]) == "can't switch off Z, which isn't among the checks"
  expect refusal(plan, ["A", "B"]) == "can't switch off B, which C needs"
  expect refusal(plan, ["B", "A"]) == "can't switch off B, which C needs"
}

fn count_entered(visit: Visit<Int, Node, Int, Int>, edit count: Int) -> Reply<Int> {
  if visit.event is :enter { count += 1 }
  :go_on
}

test "checks can be off on either side of the 64th" {
  names = List.filled_by(100, at => at + 1)
  plan = Plan<Int, Node, Int>.new(names.map(name => Check { name, kinds: :all_kinds, start: 0 }))
  off = [1, 64, 65, 100]
  counts = plan.run_without(off, Node.r, kind_of, child_at, count_entered)
  expect counts.size == 96
  expect counts.into_list() == names.filter(name => not off.has(name)).map(name => (name, 7))
}
