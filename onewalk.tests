// Nothing that a check can see shows when results are dropped, so this looks inside the plan.
test "a check's results are dropped after the last pass that needs them" {
  plan = Plan<Int, Int, Int>.new([
    Check { name: 0, kinds: :all_kinds, start: 0 },
    Check { name: 1, kinds: :all_kinds, start: 0 },
    Check { name: 2, kinds: :all_kinds, needs: [:ancestors(1)], start: 0 },
    Check { name: 3, kinds: :all_kinds, needs: [:whole_tree(2)], start: 0 },
    Check { name: 4, kinds: :all_kinds, needs: [:whole_tree(3), :descendants(0)], start: 0 },
  ])

  dropped = plan.passes.map(roster => roster.expiring.map(slot => plan.needed[slot]).sorted())
  expect dropped == [[1], [2], [0, 3]]
}
