// Checks whose list of kinds is empty, on the tree r(a(a1, a2), b(b1), c).
import onewalk { Check, Need, Plan, Reply, Visit }
import ./seven_nodes { Events, Node, NodeVisit, QuestionList, Questions, Script }
import ./seven_nodes { asked, check, note, run, run_with }
import ./ways { Way }

with Questions = QuestionList {}

fn idle(name: Str, take needs: List<Need<Text>> = []) -> Check<Text, Node, Events> {
  Check { ..check(name, needs), kinds: :only([]) }
}

test "a check with no kinds doesn't keep the walk going, in any pass" {
  way = each(Way.all)
  needs: List<Need<Text>> = if each(false, true) { [:whole_tree("A")] } else { [] }
  plan = Plan.new([check("A"), idle("B", needs)])
  expect run(way, plan, [], Script { done_at: ["A +r"] }) == ["A +r", "B "]
  expect asked() == "r"
}

test "nothing is asked if no check that's on has kinds" {
  way = each(Way.all)
  expect run(way, Plan.new([check("A"), idle("B")]), ["A"]) == ["B "]
  expect run(way, Plan.new([idle("A"), idle("B", [:whole_tree("A")])]), []) == ["A ", "B "]
  expect run(way, Plan.new([idle("A"), check("B", [:whole_tree("A")])]), ["B"]) == ["A "]
  expect asked() == ""
}

test "a check with no kinds keeps its pass, and doesn't have a skipped branch read" {
  way = each(Way.all)
  plan = Plan.new([idle("A"), check("B", [:whole_tree("A")])])
  expect plan.passes().size == 2
  expect run(way, plan, [], Script { skip_at: ["B +a"] })
    == ["A ", "B +r +a -a +b +b1 -b1 -b +c -c -r"]
  expect asked() == "r r.0 a r.1 b b.0 b1 b1.0 b.1 r.2 c c.0 r.3"
}

fn read_final_state(visit: NodeVisit, edit events: Events) -> Reply<Int> {
  _ = note(visit, edit events)
  events.extend(visit.final_state("A"))
  :done
}

test "a check with no kinds ends with its starting state, which others can read" {
  way = each(Way.all)
  plan = Plan.new([Check { ..idle("A"), start: ["start"] }, check("B", [:whole_tree("A")])])
  expect run_with(way, plan, [], read_final_state) == ["A start", "B +r start"]
}

test "a check with no kinds is cut short, and passes that on" {
  plan = Plan.new([
    check("A"),
    idle("B", [:ancestors("A")]),
    check("C", [:ancestors("B")]),
    check("D", [:whole_tree("B")]),
  ])

  expect run(:keeping_going, plan, [], Script { fail_at: ["A +a2"] }) == [
    "A +r +a +a1 -a1 +a2, failed: bad link",
    "B , cut short because A failed",
    "C +r +a +a1 -a1, cut short because A failed",
    "D , cut short because A failed",
  ]
}

fn count_to_three(visit: Visit<Int, Int, Int, Int>, edit count: Int) -> Reply<Int> {
  if visit.event is :enter { count += 1 }
  if count == 3 { :done } else { :go_on }
}

test "a run on a tree with no end returns once the checks that have kinds are done" {
  last = each(1, 63, 64, 130)
  plan = Plan<Int, Int, Int>.new(List.filled_by(131, name => {
    Check { name, kinds: if name == last { :all_kinds } else { :only([]) }, start: 0 }
  }))

  counts = plan.run(0, _ => 0, (node, _) => node + 1, count_to_three)
  expect counts[last] == 3 and counts.values().sum() == 3
}
