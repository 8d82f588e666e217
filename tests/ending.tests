// Checks that end early, on the tree r(a(a1, a2), b(b1), c).
import onewalk { Check, Need, Plan, Reply, Undeclared }
import ./seven_nodes { BadLink, EventPlan, Events, Node, NodeVisit, QuestionList, Questions }
import ./seven_nodes { Script, all_fourteen, asked, check, child_at, every_question, kind_of }
import ./seven_nodes { note, run, run_with }
import ./ways { Way }

with Questions = QuestionList {}

test "a check that's done at any event is never called again, and the others go on" {
  way = each(Way.all)
  events = all_fourteen.words().list()
  last = each(0..14)
  expect run(way, Plan.new([check("A"), check("B")]), [], Script { done_at: ["A {events[last]}"] })
    == ["A {events[..=last].join(" ")}", "B {all_fourteen}"]
}

// A gives 1 at +r, and at +a gives 2 and is done. B and C say what they should read of that.
fn give_and_be_done(visit: NodeVisit, edit events: Events) -> Reply<Int> {
  match note(visit, edit events) {
    "A +r" => return :give(1)
    "A +a" => return :give_and_done(2)
    "B +a2" | "C +a2" => expect visit.ancestors("A").map(result => Int(result)) == [2, 1]
    "B +b1" | "C +b1" => expect visit.ancestors("A").map(result => Int(result)) == [1]
    "C +r" => expect visit.final_state("A") == ["+r", "+a"]
    else => {}
  }

  :go_on
}

test "a check that's done has its results and its final state read as usual" {
  way = each(Way.all)
  plan = Plan.new([check("A"), check("B", [:ancestors("A")]), check("C", [:whole_tree("A")])])
  expect run_with(way, plan, [], give_and_be_done)
    == ["A +r +a", "B {all_fourteen}", "C {all_fourteen}"]
}

test "a pass asks nothing more once all its checks have ended" {
  way = each(Way.all)
  plan = Plan.new([Check { ..check("A"), kinds: :only([:a1]) }])
  expect run(way, plan, [], Script { done_at: ["A +a1"] }) == ["A +a1"]
  expect asked() == "r r.0 a a.0 a1"
}

test "a later pass reads on from where an earlier one ended, and asks nothing twice" {
  way = each(Way.all)
  plan = Plan.new([Check { ..check("A"), kinds: :only([:a1]) }, check("B", [:whole_tree("A")])])
  expect run(way, plan, [], Script { done_at: ["A +a1"] }) == ["A +a1", "B {all_fourteen}"]
  expect asked() == every_question
}

test "the rest of a branch isn't read if all the remaining checks skip it" {
  way = each(Way.all)
  script = Script { skip_at: ["B +a"], done_at: ["A +a1"] }
  expect run(way, Plan.new([check("A"), check("B")]), [], script)
    == ["A +r +a +a1", "B +r +a -a +b +b1 -b1 -b +c -c -r"]
  expect asked() == "r r.0 a a.0 a1 r.1 b b.0 b1 b1.0 b.1 r.2 c c.0 r.3"
}

test "each of three passes reads on from wherever the others ended" {
  way = each(Way.all)
  events = all_fourteen.words().list()
  (first, second) = (each(0..14), each(0..14))
  plan = Plan.new([check("A"), check("B", [:whole_tree("A")]), check("C", [:whole_tree("B")])])
  script = Script { done_at: ["A {events[first]}", "B {events[second]}"] }
  expect run(way, plan, [], script)
    == ["A {events[..=first].join(" ")}", "B {events[..=second].join(" ")}", "C {all_fourteen}"]
  expect asked() == every_question
}

test "a failure ends only its own check, if the run keeps going" {
  plan = Plan.new([check("A"), check("B")])
  script = Script { fail_at: ["A +a2"] }
  expect run(:keeping_going, plan, [], script)
    == ["A +r +a +a1 -a1 +a2, failed: bad link", "B {all_fourteen}"]
  expect run(:until_failure, plan, [], script) fails BadLink { call: "A +a2" }
}

test "a failure cuts short the checks that need it, directly or through others" {
  plan = Plan.new([
    check("A"),
    check("B", [:ancestors("A")]),
    check("C", [:descendants("B")]),
    check("D", [:whole_tree("A")]),
    check("E", [:ancestors("D")]),
  ])

  expect run(:keeping_going, plan, [], Script { fail_at: ["A -a"] }) == [
    "A +r +a +a1 -a1 +a2 -a2 -a, failed: bad link",
    "B +r +a +a1 -a1 +a2 -a2, cut short because A failed",
    "C +r +a +a1 -a1 +a2 -a2, cut short because A failed",
    "D , cut short because A failed",
    "E , cut short because A failed",
  ]

  expect asked() == "r r.0 a a.0 a1 a1.0 a.1 a2 a2.0 a.2"
}

test "a check is cut short at the same event in any pass, even if it's skipping" {
  plan = Plan.new([
    check("A"),
    check("W"),
    check("B", [:ancestors("A"), :whole_tree("W")]),
    check("C", [:whole_tree("W")]),
    check("D", [:descendants("A"), :whole_tree("C")]),
    check("S", [:ancestors("A")]),
  ])

  script = Script { fail_at: ["A +b1"], skip_at: ["A +a", "W +r", "S +r"] }
  expect run(:keeping_going, plan, [], script) == [
    "A +r +a -a +b +b1, failed: bad link",
    "W +r -r",
    "B +r +a +a1 -a1 +a2 -a2 -a +b, cut short because A failed",
    "C {all_fourteen}",
    "D +r +a +a1 -a1 +a2 -a2 -a +b, cut short because A failed",
    "S +r, cut short because A failed",
  ]
}

test "a check that's done counts as finished, and each run starts afresh" {
  plan = Plan.new([check("A"), check("B", [:ancestors("A")]), check("C", [:whole_tree("A")])])
  for is_broken in [false, true, false] {
    reports = plan.run_keeping_going(
      Node.r,
      kind_of,
      child_at,
      (visit: NodeVisit, edit events: Events) => {
        if is_broken { fail BadLink { call: note(visit, edit events) } }
        give_and_be_done(visit, edit events)
      },
    )

    expect reports.all((_, report) => (report.outcome is :finished) != is_broken)
    states = reports.map((_, report) => report.state.join(" "))
    expect states == if is_broken { ["+r", "", ""] } else { ["+r +a", all_fourteen, all_fourteen] }
  }
}

test "a check that was done or had failed before its prerequisite failed keeps that outcome" {
  plan = Plan.new([
    check("A"),
    check("B", [:ancestors("A")]),
    check("C", [:whole_tree("B")]),
    check("D", [:ancestors("A")]),
  ])

  script = Script { fail_at: ["A +b", "D +a"], done_at: ["B -a1"] }
  expect run(:keeping_going, plan, [], script) == [
    "A +r +a +a1 -a1 +a2 -a2 -a +b, failed: bad link",
    "B +r +a +a1 -a1",
    "C {all_fourteen}",
    "D +r +a, failed: bad link",
  ]
}

test "the failure to blame is the one that cuts a check short soonest, and then the first given" {
  plan = Plan.new([
    check("X"),
    check("Y"),
    check("Z"),
    check("B", [:ancestors("Y"), :ancestors("X")]),
    check("C", [:ancestors("X"), :ancestors("Z")]),
    check("D", [:ancestors("Z"), :whole_tree("Y")]),
  ])

  expect run(:keeping_going, plan, [], Script { fail_at: ["X +b", "Y +b", "Z +a"] })[3..] == [
    "B +r +a +a1 -a1 +a2 -a2 -a, cut short because X failed",
    "C +r, cut short because Z failed",
    "D , cut short because Y failed",
  ]
}

test "a plan with no checks has no reports" {
  expect run(:keeping_going, EventPlan.new([]), []).is_empty() and asked() == ""
}

test "a failure isn't blamed through a check that another had already cut short" {
  plan = Plan.new([
    check("X"),
    check("Z"),
    check("B", [:ancestors("X"), :ancestors("Z")]),
    check("D", [:whole_tree("B")]),
  ])
  expect run(:keeping_going, plan, [], Script { fail_at: ["X +b", "Z +a"] })[3]
    == "D , cut short because Z failed"
}

test "a check that cares about no node is cut short even by a failure at the last event" {
  needs: List<Need<Text>> = if each(true, false) { [:whole_tree("W")] } else { [] }
  idle = Check { ..check("B", needs + [:ancestors("A")]), kinds: :only([]) }
  plan = Plan.new([idle, check("A"), check("W")])
  expect run(:keeping_going, plan, [], Script { fail_at: ["A -r"] })[0]
    == "B , cut short because A failed"
}

test "a refused read is a failure of the check that made it" {
  plan = Plan.new([check("A"), check("B")])
  reports = plan.run_keeping_going(
    Node.r,
    kind_of,
    child_at,
    (visit: NodeVisit, edit events: Events) => {
      if note(visit, edit events) == "B +a" { _ = visit.final_state("A") }
      :go_on
    },
  )

  expect reports["A"].outcome is :finished
  expect reports["B"].outcome
    == :failed(Undeclared<Text> { check: "B", other: "A", reading: :final_state })
}

test "failures in two passes are compared by their events, though only one pass read a branch" {
  events = all_fourteen.words().list()
  (x, y) = (each(6..14), each(0..14))
  needs: List<Need<Text>> = if each(true, false) { [:whole_tree("V")] } else { [] }
  plan = Plan.new([
    check("B", needs + [:ancestors("Y"), :ancestors("X")]),
    check("X"),
    check("W"),
    check("Y", [:whole_tree("W")]),
    check("V", [:whole_tree("W")]),
  ])

  script = Script { fail_at: ["X {events[x]}", "Y {events[y]}"], skip_at: ["X +a", "W +r", "V +r"] }
  told = events[..min(x, y)].join(" ")
  culprit = if x <= y { "X" } else { "Y" }
  expect run(:keeping_going, plan, [], script)[0] == "B {told}, cut short because {culprit} failed"
}
