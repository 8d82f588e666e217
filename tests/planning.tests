import onewalk { Check, Need, Plan }

fn check(name: Str, take needs: List<Need<Text>> = []) -> Check<Text, Int, Int> {
  Check { name, kinds: :all_kinds, needs, start: 0 }
}

fn refusal_text(take checks: List<Check<Text, Int, Int>>) -> Text {
  _ = Plan.new(checks) catch refusal { return "{refusal}" }
  "accepted"
}

test "sixty checks that need nothing share one pass" {
  names = List.filled_by(60, number => "check {number}")
  expect Plan.new(names.map(name => check(name))).passes() == [names]
}

test "no checks take no passes" { expect Plan<Text, Int, Int>.new([]).passes().is_empty() }

test "needs for ancestors and descendants only change the order within a pass" {
  plan = Plan.new([check("a", [:ancestors("b")]), check("b", [:descendants("c")]), check("c")])
  expect plan.passes() == [["c", "b", "a"]]
}

test "checks that wait for the whole tree share the earliest pass they can" {
  plan = Plan.new([
    check("report", [:whole_tree("links"), :whole_tree("anchors")]),
    check("links", [:whole_tree("anchors")]),
    check("unused", [:whole_tree("anchors")]),
    check("anchors"),
  ])

  expect plan.passes() == [["anchors"], ["links", "unused"], ["report"]]
}

test "a circle is refused, whatever kinds of need make it" {
  back = each(Need<Text>.ancestors("b"), :descendants("b"), :whole_tree("b"))
  forth = each(Need<Text>.ancestors("c"), :descendants("c"), :whole_tree("c"))
  checks = [check("a", [:ancestors("b")]), check("b", [forth]), check("c", [back])].list()
  expect Plan.new(checks) fails :circular(["b", "c"])
  expect refusal_text(checks) == "the needs are circular: b needs c needs b"
}

test "a check can't need itself" {
  expect refusal_text([check("a", [:ancestors("a")])]) == "the needs are circular: a needs a"
}

test "a name that's used twice, or a need for no check, is refused" {
  expect refusal_text([check("a"), check("b"), check("a")]) == "two checks are named a"
  expect refusal_text([check("a", [:descendants("z")])])
    == "a needs z, which isn't among the checks"
}
