// Checks that end early, on the tree r(a(a1, a2), b(b1), c).
import onewalk { Check, Need, Plan, Reply, Undeclared }
import ./seven_nodes { BadLink, Events, Node, NodeVisit, QuestionList, Questions, Script }
import ./seven_nodes { all_fourteen, asked, check, child_at, every_question, kind_of, note }

with Questions = QuestionList {}

// Runs the checks in the way that ends at the first failure, and returns their events.
fn run<E>(
  take checks: List<Check<Text, Node, Events>>,
  reply: fn(Str, NodeVisit) -> Reply<Int> fails E,
) -> List<Text> {
  states = Plan.new(checks)
    .run(Node.r, kind_of, child_at, (visit: NodeVisit, edit events: Events) => {
      reply(note(visit, edit events), visit)
    })

  states.map((_, events) => events.join(" "))
}

test "a check that's done at any event is never called again, and the others go on" {
  events = all_fourteen.words().list()
  last = each(0..14)
  states = run([check("A"), check("B")], (call, _) => {
    if call == "A {events[last]}" { :done } else { :go_on }
  })

  expect states == [events[..=last].join(" "), all_fourteen]
}

// A gives 1 at +r, and at +a gives 2 and is done. B and C say what they should read of that.
fn give_and_be_done(call: Str, visit: NodeVisit) -> Reply<Int> {
  match call {
    "A +r" => return :give(1)
    "A +a" => return :give_and_done(2)
    "B +a2" | "C +a2" => expect visit.ancestors("A").map(result => Int(result)) == [2, 1]
    "B +b1" | "C +b1" => expect visit.ancestors("A").map(result => Int(result)) == [1]
    "C +r" => expect visit.final_state("A") == ["+r", "+a"]
    else => {}
  }

  :go_on
}

test "a check that's done has its results and its final state read as usual" {
  checks = [check("A"), check("B", [:ancestors("A")]), check("C", [:whole_tree("A")])].list()
  expect run(checks, give_and_be_done) == ["+r +a", all_fourteen, all_fourteen]
}

fn done_at_a1(call: Str, _visit: NodeVisit) -> Reply<Int> {
  if call == "A +a1" { :done } else { :go_on }
}

test "a pass asks nothing more once all its checks have ended" {
  expect run([Check { ..check("A"), kinds: :only([:a1]) }], done_at_a1) == ["+a1"]
  expect asked() == "r r.0 a a.0 a1"
}

test "a later pass reads on from where an earlier one ended, and asks nothing twice" {
  checks = [Check { ..check("A"), kinds: :only([:a1]) }, check("B", [:whole_tree("A")])].list()
  expect run(checks, done_at_a1) == ["+a1", all_fourteen]
  expect asked() == every_question
}

test "the rest of a branch isn't read if all the remaining checks skip it" {
  states = run([check("A"), check("B")], (call, visit) => {
    if call == "B +a" { :skip } else { done_at_a1(call, visit) }
  })

  expect states == ["+r +a +a1", "+r +a -a +b +b1 -b1 -b +c -c -r"]
  expect asked() == "r r.0 a a.0 a1 r.1 b b.0 b1 b1.0 b.1 r.2 c c.0 r.3"
}

test "each of three passes reads on from wherever the others ended" {
  events = all_fourteen.words().list()
  (first, second) = (each(0..14), each(0..14))
  checks = [check("A"), check("B", [:whole_tree("A")]), check("C", [:whole_tree("B")])].list()
  states = run(checks, (call, _) => {
    if call == "A {events[first]}" or call == "B {events[second]}" { :done } else { :go_on }
  })

  expect states == [events[..=first].join(" "), events[..=second].join(" "), all_fourteen]
  expect asked() == every_question
}

// Runs the checks in the way that keeps going, and returns each one's outcome and events.
fn keep_going(take checks: List<Check<Text, Node, Events>>, script: Script) -> List<Text> {
  plan = Plan.new(checks)
  reports = plan.run_keeping_going(
    Node.r,
    kind_of,
    child_at,
    (visit: NodeVisit, edit events: Events) => { script.reply(note(visit, edit events)) },
  )

  for name, report in reports {
    if report.outcome is :failed(failure) {
      expect failure.call == "{name} {report.state[report.state.size - 1]}"
    }
  }

  reports.map((name, report) => "{name} {report.outcome} [{report.state.join(" ")}]")
}

test "a failure ends only its own check, if the run keeps going" {
  checks = [check("A"), check("B")].list()
  script = Script { fail_at: ["A +a2"] }
  expect keep_going(checks, script)
    == ["A failed: bad link [+r +a +a1 -a1 +a2]", "B finished [{all_fourteen}]"]
  expect run(checks, (call, _) => script.reply(call)) fails BadLink { call: "A +a2" }
}

test "a failure cuts short the checks that need it, directly or through others" {
  checks = [
    check("A"),
    check("B", [:ancestors("A")]),
    check("C", [:descendants("B")]),
    check("D", [:whole_tree("A")]),
    check("E", [:ancestors("D")]),
  ].list()

  expect keep_going(checks, Script { fail_at: ["A -a"] }) == [
    "A failed: bad link [+r +a +a1 -a1 +a2 -a2 -a]",
    "B cut short because A failed [+r +a +a1 -a1 +a2 -a2]",
    "C cut short because A failed [+r +a +a1 -a1 +a2 -a2]",
    "D cut short because A failed []",
    "E cut short because A failed []",
  ]

  expect asked() == "r r.0 a a.0 a1 a1.0 a.1 a2 a2.0 a.2"
}

test "a check is cut short at the same event in any pass, even if it's skipping" {
  checks = [
    check("A"),
    check("W"),
    check("B", [:ancestors("A"), :whole_tree("W")]),
    check("C", [:whole_tree("W")]),
    check("D", [:descendants("A"), :whole_tree("C")]),
    check("S", [:ancestors("A")]),
  ].list()

  expect keep_going(checks, Script { fail_at: ["A +b1"], skip_at: ["A +a", "W +r", "S +r"] }) == [
    "A failed: bad link [+r +a -a +b +b1]",
    "W finished [+r -r]",
    "B cut short because A failed [+r +a +a1 -a1 +a2 -a2 -a +b]",
    "C finished [{all_fourteen}]",
    "D cut short because A failed [+r +a +a1 -a1 +a2 -a2 -a +b]",
    "S cut short because A failed [+r]",
  ]
}

test "a check that's done counts as finished, and each run starts afresh" {
  plan = Plan.new([check("A"), check("B", [:ancestors("A")]), check("C", [:whole_tree("A")])])
  for is_broken in [false, true, false] {
    reports = plan.run_keeping_going(
      Node.r,
      kind_of,
      child_at,
      (visit: NodeVisit, edit events: Events) => {
        call = note(visit, edit events)
        if is_broken { fail BadLink { call } }
        give_and_be_done(call, visit)
      },
    )

    expect reports.all((_, report) => (report.outcome is :finished) != is_broken)
    states = reports.map((_, report) => report.state.join(" "))
    expect states == if is_broken { ["+r", "", ""] } else { ["+r +a", all_fourteen, all_fourteen] }
  }
}

test "a check that was done or had failed before its prerequisite failed keeps that outcome" {
  checks = [
    check("A"),
    check("B", [:ancestors("A")]),
    check("C", [:whole_tree("B")]),
    check("D", [:ancestors("A")]),
  ].list()

  expect keep_going(checks, Script { fail_at: ["A +b", "D +a"], done_at: ["B -a1"] }) == [
    "A failed: bad link [+r +a +a1 -a1 +a2 -a2 -a +b]",
    "B finished [+r +a +a1 -a1]",
    "C finished [{all_fourteen}]",
    "D failed: bad link [+r +a]",
  ]
}

test "the failure to blame is the one that cuts a check short soonest, and then the first given" {
  checks = [
    check("X"),
    check("Y"),
    check("Z"),
    check("B", [:ancestors("Y"), :ancestors("X")]),
    check("C", [:ancestors("X"), :ancestors("Z")]),
    check("D", [:ancestors("Z"), :whole_tree("Y")]),
  ].list()

  expect keep_going(checks, Script { fail_at: ["X +b", "Y +b", "Z +a"] })[3..] == [
    "B cut short because X failed [+r +a +a1 -a1 +a2 -a2 -a]",
    "C cut short because Z failed [+r]",
    "D cut short because Y failed []",
  ]
}

test "a plan with no checks has no reports" {
  expect keep_going([], Script {}).is_empty() and asked() == ""
}

test "a failure isn't blamed through a check that another had already cut short" {
  checks = [
    check("X"),
    check("Z"),
    check("B", [:ancestors("X"), :ancestors("Z")]),
    check("D", [:whole_tree("B")]),
  ].list()
  expect keep_going(checks, Script { fail_at: ["X +b", "Z +a"] })[3]
    == "D cut short because Z failed []"
}

test "a check that cares about no node is cut short even by a failure at the last event" {
  needs: List<Need<Text>> = if each(true, false) { [:whole_tree("W")] } else { [] }
  idle = Check { ..check("B", needs + [:ancestors("A")]), kinds: :only([]) }
  expect keep_going([idle, check("A"), check("W")], Script { fail_at: ["A -r"] })[0]
    == "B cut short because A failed []"
}

test "a refused read is a failure of the check that made it" {
  plan = Plan.new([check("A"), check("B")])
  reports = plan.run_keeping_going(
    Node.r,
    kind_of,
    child_at,
    (visit: NodeVisit, edit events: Events) => {
      if note(visit, edit events) == "B +a" { _ = visit.final_state("A") }
      :go_on
    },
  )

  expect reports["A"].outcome is :finished
  expect reports["B"].outcome
    == :failed(Undeclared<Text> { check: "B", other: "A", reading: :final_state })
}

test "failures in two passes are compared by their events, though only one pass read a branch" {
  events = all_fourteen.words().list()
  (x, y) = (each(6..14), each(0..14))
  needs: List<Need<Text>> = if each(true, false) { [:whole_tree("V")] } else { [] }
  checks = [
    check("B", needs + [:ancestors("Y"), :ancestors("X")]),
    check("X"),
    check("W"),
    check("Y", [:whole_tree("W")]),
    check("V", [:whole_tree("W")]),
  ].list()

  script = Script { fail_at: ["X {events[x]}", "Y {events[y]}"], skip_at: ["X +a", "W +r", "V +r"] }
  culprit = if x <= y { "X" } else { "Y" }
  expect keep_going(checks, script)[0]
    == "B cut short because {culprit} failed [{events[..min(x, y)].join(" ")}]"
}
