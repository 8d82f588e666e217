fn follows(prerequisite: Size) -> Dependency { Dependency { prerequisite, waits: false } }
fn waits_for(prerequisite: Size) -> Dependency { Dependency { prerequisite, waits: true } }

test "checks that need nothing share the first pass, in the order given" {
  expect schedule([[], [], []]) == Schedule { order: [0, 1, 2], pass_of: [0, 0, 0] }
}

test "only waiting adds a pass, and a check that follows one that waits goes with it" {
  found = schedule([[follows(1)], [waits_for(2)], [], [follows(2)]])
  expect found == Schedule { order: [2, 1, 0, 3], pass_of: [1, 1, 0, 0] }
}

// The lowest passes that satisfy every need, found by raising them until nothing changes.
fn passes_by_raising(needs: [List<Dependency>]) -> List<Int> {
  var passes = List.filled(needs.size, 0)
  for _ in needs {
    for check, list in needs {
      for need in list {
        if passes[check] < passes[need.prerequisite] { passes[check] += 1 }
        if need.waits and passes[check] == passes[need.prerequisite] { passes[check] += 1 }
      }
    }
  }

  passes
}

// Whether some check can follow needs for as many steps as there are checks, which takes a circle.
fn has_circle(needs: [List<Dependency>]) -> Bool {
  var can_go_on = List.filled(needs.size, true)
  for _ in needs {
    can_go_on = needs.map(list => list.any(need => can_go_on[need.prerequisite]))
  }

  can_go_on.has(true)
}

test "every possible set of needs among three checks is scheduled or refused rightly" {
  for code in 0..3.pow(9) {
    var needs = List.filled(3, List<Dependency>())
    for pair in 0..9 {
      digit = code / 3.pow(pair) % 3
      if digit > 0 {
        needs[pair / 3].push(Dependency { prerequisite: pair % 3, waits: digit == 2 })
      }
    }

    found = schedule(needs) catch circle {
      expect not circle.checks.is_empty()
      for at, check in circle.checks {
        next = circle.checks[(at + 1) % circle.checks.size]
        expect needs[check].any(need => need.prerequisite == next)
      }

      continue
    }

    expect not has_circle(needs)
    expect found.pass_of.map(pass => Int(pass)) == passes_by_raising(needs)
    expect found.order.sorted() == [0, 1, 2]
    for at, check in found.order {
      expect needs[check].all(need => found.order[..at].has(need.prerequisite))
    }
  }
}
