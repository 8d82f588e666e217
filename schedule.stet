// Decides which pass each check runs in. Checks are just numbers here, so none of this depends on
// the user's types.
import graph

// One check's need for another. If it waits, the other has to finish in an earlier pass.
pub data Dependency { prerequisite: Size, waits: Bool }

// `order` lists the checks so that each comes after its prerequisites, and `pass_of` gives each
// check's pass, counting from 0.
pub data Schedule { order: List<Size>, pass_of: List<Size> }

// Each of these checks needs the next, and the last needs the first.
pub data Circle { checks: List<Size> }

// Puts each check in the earliest pass that it can run in. `needs` has a list for each check.
pub fn schedule(needs: [List<Dependency>]) -> Schedule fails Circle {
  require needs.all(list => list.all(need => need.prerequisite < needs.size))

  claim if succeeds { runs_prerequisites_first(needs, result.order) }
  claim if succeeds { meets_needs(needs, result.pass_of) }
  claim if succeeds { is_earliest(needs, result.pass_of) }
  claim if succeeds {
    every check in 0..needs.size { is_explained(needs, result.pass_of, check) }
  }

  // Checks that could only wait on one another are never accepted.
  claim every group: List<Size> {
    if is_stuck(needs, group) { fails }
  }

  order = dependency_order(needs)
  prove every group: List<Size> { not is_stuck(needs, group) } by {
    stuck_checks_are_never_reached(needs, order, group, order.size)
    prove if is_stuck(needs, group) { order[..order.size].has(group[0]) and group.has(group[0]) }
  }

  Schedule { pass_of: earliest_passes(needs, order), order }
}

// Whether this need of `check` is enough to keep it out of all earlier passes, and there are some.
pub fn Dependency.holds_back(self, check: Size, pass_of: [Size]) -> Bool {
  claim result == (pass_of[check] != 0 and is_just_met(self, pass_of[check], pass_of))

  pass_of[check] > 0 and @earliest_pass(pass_of) == pass_of[check]
}

// The earliest pass that this one need allows.
fn Dependency.earliest_pass(self, pass_of: [Size]) -> Size { pass_of[@prerequisite] + Int(@waits) }

fn dependency_order(needs: [List<Dependency>]) -> List<Size> fails Circle {
  proved require names_only_checks(needs)
  claim if succeeds { runs_prerequisites_first(needs, result) }

  edges = edges_of(needs)
  network = graph.Graph.from_edges(needs.size, edges) else panic("over 2^30 checks or needs")
  order = network.reverse_toposort() catch cycle {
    fail Circle { checks: cycle.nodes.map(check => Size(check)) }
  }

  prove every at, check in order {
    every need in needs[check] {
      any before in 0..at { Int(order[before]) == need.prerequisite }
    }
  }

  order.map(check => Size(check))
}

fn edges_of(needs: [List<Dependency>]) -> List<(Int, Int)> {
  claim every check, list in needs {
    every need in list { result.has((check, need.prerequisite)) }
  }

  var edges = List<(Int, Int)>()
  for check, list in needs {
    edges.append(list.map(need => (check, Int(need.prerequisite))))
  }

  edges
}

fn earliest_passes(needs: [List<Dependency>], order: [Size]) -> List<Size> {
  proved require names_only_checks(needs), runs_prerequisites_first(needs, order)
  claim meets_needs(needs, result)
  claim is_earliest(needs, result)
  claim every check in 0..needs.size { is_explained(needs, result, check) }

  var pass_of = List<Size>.filled(needs.size, 0)
  for at, check in order {
    invariant every done in order[..at] {
      every need in needs[done] { is_met(need, pass_of[done], pass_of) }
    }

    invariant every done in order[..at] { is_explained(needs, pass_of, done) }

    // Every check starts in the first pass, and is only raised as far as any schedule has to.
    invariant is_earliest(needs, pass_of)

    pass = first_pass_that_meets(needs[check], pass_of)
    prove if order[..at].has(check) { pass == pass_of[check] }
    pass_of[check] = pass
  }

  pass_of
}

fn first_pass_that_meets(needs: [Dependency], pass_of: [Size]) -> Size {
  proved require every need in needs { need.prerequisite < pass_of.size }
  claim every need in needs { is_met(need, result, pass_of) }
  claim result == 0 or any need in needs { is_just_met(need, result, pass_of) }

  var pass: Size = 0
  for need in needs { pass = max(pass, need.earliest_pass(pass_of)) }

  pass
}

// The claims above are written in terms of these definitions, which are never compiled.

spec fn names_only_checks(needs: [List<Dependency>]) -> Bool {
  every list in needs {
    every need in list { need.prerequisite < needs.size }
  }
}

// The order has every check, with no room for a repeat, and each comes after its prerequisites.
spec fn runs_prerequisites_first(needs: [List<Dependency>], order: [Size]) -> Bool {
  order.size == needs.size
    and (every check in 0..needs.size { order.has(check) })
    and every at, check in order {
      check < needs.size and every need in needs[check] { order[..at].has(need.prerequisite) }
    }
}

// A check in this pass is no earlier than its prerequisite, and is later if it waits for it.
spec fn is_met(need: Dependency, pass: Int, pass_of: [Size]) -> Bool {
  need.prerequisite < pass_of.size
    and if need.waits {
      pass_of[need.prerequisite] < pass
    } else {
      pass_of[need.prerequisite] <= pass
    }
}

// The need is met in this pass, and wouldn't be in the one before.
spec fn is_just_met(need: Dependency, pass: Int, pass_of: [Size]) -> Bool {
  is_met(need, pass, pass_of) and not is_met(need, pass - 1, pass_of)
}

spec fn meets_needs(needs: [List<Dependency>], pass_of: [Size]) -> Bool {
  pass_of.size == needs.size and every check, list in needs {
    every need in list { is_met(need, pass_of[check], pass_of) }
  }
}

// No way of meeting the needs runs any check sooner.
spec fn is_earliest(needs: [List<Dependency>], pass_of: [Size]) -> Bool {
  pass_of.size == needs.size and every other: List<Size> {
    if meets_needs(needs, other) {
      every check, pass in pass_of { pass <= other[check] }
    }
  }
}

// The check is in the first pass, or has a need that keeps it out of the one before its own.
spec fn is_explained(needs: [List<Dependency>], pass_of: [Size], check: Int) -> Bool {
  pass_of.size == needs.size
    and 0 <= check < needs.size
    and (pass_of[check] == 0
      or any need in needs[check] { is_just_met(need, pass_of[check], pass_of) })
}

// Each of these checks needs one of them, as those in a circle do.
spec fn is_stuck(needs: [List<Dependency>], group: [Size]) -> Bool {
  group.size > 0 and every check in group {
    check < needs.size and any need in needs[check] { group.has(need.prerequisite) }
  }
}

proof fn stuck_checks_are_never_reached(
  needs: [List<Dependency>],
  order: [Size],
  group: [Size],
  count: Size,
) {
  require runs_prerequisites_first(needs, order), count <= order.size
  claim if is_stuck(needs, group) {
    every check in order[..count] { not group.has(check) }
  }

  if count > 0 {
    stuck_checks_are_never_reached(needs, order, group, count - 1)
  }
}
