// This looks inside the plan, and tests/costs.tests watches the results of real runs.
test "a check's results are dropped after the last pass that needs them" {
  plan = Plan<Int, Int, Int>.new([
    Check { name: 0, kinds: :all_kinds, start: 0 },
    Check { name: 1, kinds: :all_kinds, start: 0 },
    Check { name: 2, kinds: :all_kinds, needs: [:ancestors(1)], start: 0 },
    Check { name: 3, kinds: :all_kinds, needs: [:whole_tree(2)], start: 0 },
    Check { name: 4, kinds: :all_kinds, needs: [:whole_tree(3), :descendants(0)], start: 0 },
  ])

  dropped = List.filled_by(plan.passes.size, pass => {
    prerequisites = plan.passes[pass].prerequisites.map(slot => plan.needed[slot])
    prerequisites.filter(number => plan.all_on.demands[number].last_pass == pass).sorted()
  })

  expect dropped == [[1], [2], [0, 3]]
}
