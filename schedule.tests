import graph

fn follows(prerequisite: Size) -> Dependency { Dependency { prerequisite, waits: false } }
fn waits_for(prerequisite: Size) -> Dependency { Dependency { prerequisite, waits: true } }

test "checks that need nothing share the first pass, in the order given" {
  expect schedule([[], [], []]) == Schedule { order: [0, 1, 2], pass_of: [0, 0, 0] }
}

test "only waiting adds a pass, and a check that follows one that waits goes with it" {
  found = schedule([[follows(1)], [waits_for(2)], [], [follows(2)]])
  expect found == Schedule { order: [2, 1, 0, 3], pass_of: [1, 1, 0, 0] }
}

// The lowest passes that satisfy every need, found by raising them until nothing changes.
fn passes_by_raising(needs: [List<Dependency>]) -> List<Int> {
  var passes = List.filled(needs.size, 0)
  for _ in needs {
    for check, list in needs {
      for need in list {
        if passes[check] < passes[need.prerequisite] { passes[check] += 1 }
        if need.waits and passes[check] == passes[need.prerequisite] { passes[check] += 1 }
      }
    }
  }

  passes
}

// Whether some check can follow needs for as many steps as there are checks, which takes a circle.
fn has_circle(needs: [List<Dependency>]) -> Bool {
  var can_go_on = List.filled(needs.size, true)
  for _ in needs {
    can_go_on = needs.map(list => list.any(need => can_go_on[need.prerequisite]))
  }

  can_go_on.has(true)
}

test "every possible set of needs among three checks is scheduled or refused rightly" {
  for code in 0..3.pow(9) {
    var needs = List.filled(3, List<Dependency>())
    for pair in 0..9 {
      digit = code / 3.pow(pair) % 3
      if digit > 0 {
        needs[pair / 3].push(Dependency { prerequisite: pair % 3, waits: digit == 2 })
      }
    }

    found = schedule(needs) catch circle {
      expect not circle.checks.is_empty()
      for at, check in circle.checks {
        next = circle.checks[(at + 1) % circle.checks.size]
        expect needs[check].any(need => need.prerequisite == next)
      }

      continue
    }

    expect not has_circle(needs)
    expect found.pass_of.map(pass => Int(pass)) == passes_by_raising(needs)
    expect found.order.sorted() == [0, 1, 2]
    for at, check in found.order {
      expect needs[check].all(need => found.order[..at].has(need.prerequisite))
    }
  }
}

// The order decides which check is called first, so it shouldn't change by accident.
test "the order is the graph library's, and so is whether there is one" (pairs: List<(u8, u8)>) {
  for can_circle in [true, false] {
    edges = pairs
      .map(((from, to)) => (Int(from % 12), Int(to % 12)))
      .filter(((from, to)) => can_circle or from * 5 % 12 > to * 5 % 12)
    var needs = List.filled(12, List<Dependency>())
    for (from, to) in edges { needs[from].push(follows(to)) }
    network = graph.Graph.from_edges(12, edges) else panic("the edges are in range")
    order = network.reverse_toposort() catch _ {
      expect schedule(needs) fails Circle { .. }
      continue
    }

    expect schedule(needs).order == order.map(check => Size(check))
  }
}

test "of several circles, the first that the search meets is reported" {
  expect schedule([[follows(0), follows(1)], [follows(0)]]) fails Circle { checks: [0] }
}
