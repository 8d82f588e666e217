import onewalk { Check, Need, Plan, Reason }

fn check(name: Str, take needs: List<Need<Text>> = []) -> Check<Text, Int, Int> {
  Check { name, kinds: :all_kinds, needs, start: 0 }
}

fn names_by_pass(plan: Plan<Text, Int, Int>) -> List<List<Text>> {
  plan.passes().map(pass => pass.checks)
}

fn refusal_text(take checks: List<Check<Text, Int, Int>>) -> Text {
  _ = Plan.new(checks) catch refusal { return "{refusal}" }
  "accepted"
}

test "sixty checks that need nothing share one pass" {
  names = List.filled_by(60, number => "check {number}")
  expect names_by_pass(Plan.new(names.map(name => check(name)))) == [names]
}

test "no checks take no passes" { expect Plan<Text, Int, Int>.new([]).passes().is_empty() }

test "needs for ancestors and descendants only change the order within a pass" {
  plan = Plan.new([check("a", [:ancestors("b")]), check("b", [:descendants("c")]), check("c")])
  expect names_by_pass(plan) == [["c", "b", "a"]]
}

test "checks that wait for the whole tree share the earliest pass they can" {
  plan = Plan.new([
    check("report", [:whole_tree("links"), :whole_tree("anchors")]),
    check("links", [:whole_tree("anchors")]),
    check("unused", [:whole_tree("anchors")]),
    check("anchors"),
  ])

  expect names_by_pass(plan) == [["anchors"], ["links", "unused"], ["report"]]
}

test "a circle is refused, whatever kinds of need make it" {
  back = each(Need<Text>.ancestors("b"), :descendants("b"), :whole_tree("b"))
  forth = each(Need<Text>.ancestors("c"), :descendants("c"), :whole_tree("c"))
  checks = [check("a", [:ancestors("b")]), check("b", [forth]), check("c", [back])].list()
  expect Plan.new(checks) fails :circular(["b", "c"])
  expect refusal_text(checks) == "the needs are circular: b needs c needs b"
}

test "a check can't need itself" {
  expect refusal_text([check("a", [:ancestors("a")])]) == "the needs are circular: a needs a"
}

test "a name that's used twice, or a need for no check, is refused" {
  expect refusal_text([check("a"), check("b"), check("a")]) == "two checks are named a"
  expect refusal_text([check("a", [:descendants("z")])])
    == "a needs z, which isn't among the checks"
}

test "a repeated name is reported before a need for no check, and that before a circle" {
  faulty = [check("a", [:ancestors("a")]), check("b", [:ancestors("z")]), check("b")].list()
  expect Plan.new(faulty) fails :duplicate("b")
  expect Plan.new(copy faulty[..2]) fails :missing("b", "z")
}

test "an extra pass lists the needs that force it, and no others" {
  plan = Plan.new([
    check("anchors"),
    check("words"),
    check("links", [:ancestors("words"), :whole_tree("anchors"), :whole_tree("anchors")]),
    check("broken", [:descendants("links")]),
    check("marks", [:ancestors("broken")]),
    check("report", [:whole_tree("anchors"), :whole_tree("broken"), :whole_tree("marks")]),
  ])

  expect plan.passes()[0].reasons.is_empty()
  expect plan.passes()[2].reasons == [
    Reason<Text> { check: "report", need: :whole_tree("broken") },
    Reason<Text> { check: "report", need: :whole_tree("marks") },
  ]

  expect plan.explain() == """
    pass 1: anchors, words
    pass 2: links, broken, marks
      links waits for anchors to finish the whole tree
      broken reads the results of links from descendants, so it can't run sooner
      marks reads the results of broken from ancestors, so it can't run sooner
    pass 3: report
      report waits for broken to finish the whole tree
      report waits for marks to finish the whole tree
    """
}

test "a single pass needs no reason" {
  expect Plan.new([check("a", [:ancestors("b")]), check("b")]).explain() == "pass 1: b, a"
}
