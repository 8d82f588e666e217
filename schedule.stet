// Decides which pass each check runs in. Checks are just numbers here, so none of this depends on
// the user's types.

// One check's need for another. If it waits, the other has to finish in an earlier pass.
pub data Dependency { prerequisite: Size, waits: Bool }

// `order` lists the checks so that each comes after its prerequisites, and `pass_of` gives each
// check's pass, counting from 0.
pub data Schedule { order: List<Size>, pass_of: List<Size> }

// Each of these checks needs the next, and the last needs the first.
pub data Circle { checks: List<Size> }

// Puts each check in the earliest pass that it can run in. `needs` has a list for each check.
pub fn schedule(needs: [List<Dependency>]) -> Schedule fails Circle {
  require needs.all(list => list.all(need => need.prerequisite < needs.size))

  claim if succeeds { runs_prerequisites_first(needs, result.order) }
  claim if succeeds { meets_needs(needs, result.pass_of) }
  claim if succeeds { is_earliest(needs, result.pass_of) }
  claim if succeeds {
    every check in 0..needs.size { is_explained(needs, result.pass_of, check) }
  }

  // Checks that could only wait on one another are never accepted.
  claim every group: List<Size> {
    if is_stuck(needs, group) { fails }
  }

  // Nothing else is refused, since a refusal holds a circle that's really there.
  claim if fails Circle(circle) { is_circle(needs, circle.checks) }

  order = dependency_order(needs)
  prove every group: List<Size> { not is_stuck(needs, group) } by {
    stuck_checks_are_never_reached(needs, order, group, order.size)
    prove if is_stuck(needs, group) { order[..order.size].has(group[0]) and group.has(group[0]) }
  }

  Schedule { pass_of: earliest_passes(needs, order), order }
}

// Whether this need of `check` is enough to keep it out of all earlier passes, and there are some.
pub fn Dependency.holds_back(self, check: Size, pass_of: [Size]) -> Bool {
  claim result == (pass_of[check] != 0 and is_just_met(self, pass_of[check], pass_of))

  pass_of[check] > 0 and @earliest_pass(pass_of) == pass_of[check]
}

// The earliest pass that this one need allows.
fn Dependency.earliest_pass(self, pass_of: [Size]) -> Size { pass_of[@prerequisite] + Int(@waits) }

// How far the search for an order has got with a check.
type Mark = unseen | on_path | ordered

// Searches depth first, from each check in turn. The graph library finds the same order, but claims
// nothing about the cycle that it fails with.
fn dependency_order(needs: [List<Dependency>]) -> List<Size> fails Circle {
  proved require names_only_checks(needs)
  claim if succeeds { runs_prerequisites_first(needs, result) }
  claim if fails Circle(circle) { is_circle(needs, circle.checks) }
  claim terminates
  claim never panics

  var marks = List<Mark>.filled(needs.size, :unseen), order = List<Size>(), path = List<Size>()

  // How many of each check's needs are known to be for ordered checks.
  var met = List<Size>.filled(needs.size, 0)
  for root in 0..needs.size {
    invariant path.is_empty() and is_searching(needs, marks, met, order, path)

    if marks[root] is :ordered { continue }
    marks[root] = :on_path
    path.push(root)
    while path.last() is some(check) {
      invariant is_searching(needs, marks, met, order, path)
      invariant every done in 0..root { marks[done] is :ordered }
      invariant marks[root] is not :unseen
      decreases (marks.count(mark => mark is :unseen), path.size, needs_left(needs, met, path))

      need = needs[check].get(met[check]) else {
        marks[check] = :ordered
        order.push(check)
        path.truncate(path.size - 1)
        continue
      }

      match marks[need.prerequisite] {
        :ordered => met[check] += 1
        :unseen => {
          marks[need.prerequisite] = :on_path
          path.push(need.prerequisite)
        }
        :on_path => {
          start = path.find(need.prerequisite) else panic("it's marked as on the path")
          fail Circle { checks: copy path[start..] }
        }
      }
    }
  }

  order
}

fn earliest_passes(needs: [List<Dependency>], order: [Size]) -> List<Size> {
  proved require names_only_checks(needs), runs_prerequisites_first(needs, order)
  claim meets_needs(needs, result)
  claim is_earliest(needs, result)
  claim every check in 0..needs.size { is_explained(needs, result, check) }

  var pass_of = List<Size>.filled(needs.size, 0)
  for at, check in order {
    invariant every done in order[..at] {
      every need in needs[done] { is_met(need, pass_of[done], pass_of) }
    }

    invariant every done in order[..at] { is_explained(needs, pass_of, done) }

    // Every check starts in the first pass, and is only raised as far as any schedule has to.
    invariant is_earliest(needs, pass_of)

    pass = first_pass_that_meets(needs[check], pass_of)
    pass_of[check] = pass
  }

  pass_of
}

fn first_pass_that_meets(needs: [Dependency], pass_of: [Size]) -> Size {
  proved require every need in needs { need.prerequisite < pass_of.size }
  claim every need in needs { is_met(need, result, pass_of) }
  claim result == 0 or any need in needs { is_just_met(need, result, pass_of) }

  var pass: Size = 0
  for need in needs { pass = max(pass, need.earliest_pass(pass_of)) }

  pass
}

// The claims above are written in terms of these definitions, which are never compiled.

pub spec fn names_only_checks(needs: [List<Dependency>]) -> Bool {
  every list in needs {
    every need in list { need.prerequisite < needs.size }
  }
}

// The order has every check once, and each comes after its prerequisites.
pub spec fn runs_prerequisites_first(needs: [List<Dependency>], order: [Size]) -> Bool {
  order.size == needs.size
    and order.all_distinct(check => check)
    and (every check in 0..needs.size { order.has(check) })
    and every at, check in order {
      check < needs.size and every need in needs[check] { order[..at].has(need.prerequisite) }
    }
}

pub spec fn has_need(needs: [List<Dependency>], check: Int, prerequisite: Int) -> Bool {
  0 <= check < needs.size and any need in needs[check] { need.prerequisite == prerequisite }
}

// Each of these checks needs the next, and none is there twice.
spec fn is_chain(needs: [List<Dependency>], checks: [Size]) -> Bool {
  checks.all_distinct(check => check)
    and every at in 1..checks.size { has_need(needs, checks[at - 1], checks[at]) }
}

pub spec fn is_circle(needs: [List<Dependency>], checks: [Size]) -> Bool {
  checks.size > 0
    and is_chain(needs, checks)
    and has_need(needs, checks[checks.size - 1], checks[0])
}

// The marks agree with the order so far and with the path, which follows needs.
spec fn is_searching(
  needs: [List<Dependency>],
  marks: [Mark],
  met: [Size],
  order: [Size],
  path: [Size],
) -> Bool {
  marks.size == needs.size
    and met.size == needs.size
    and order.size == marks.count(mark => mark is :ordered)
    and order.all_distinct(check => check)
    and (every check in order { check < needs.size and marks[check] is :ordered })
    and (every check, mark in marks {
      if mark is :ordered { order.has(check) }
    })
    and (every check, mark in marks {
      if mark is :on_path { path.has(check) }
    })
    and (every check in path { check < needs.size and marks[check] is :on_path })
    and is_chain(needs, path)
    and (every check, list in needs {
      every at, need in list {
        if at < met[check] { order.has(need.prerequisite) }
      }
    })
    and every at, check in order {
      check < needs.size and every need in needs[check] { order[..at].has(need.prerequisite) }
    }
}

spec fn needs_left(needs: [List<Dependency>], met: [Size], path: [Size]) -> Int {
  check = path.last() else return 0
  if check < needs.size and check < met.size { max(needs[check].size - met[check], 0) } else { 0 }
}

// A check in this pass is no earlier than its prerequisite, and is later if it waits for it.
pub spec fn is_met(need: Dependency, pass: Int, pass_of: [Size]) -> Bool {
  need.prerequisite < pass_of.size
    and if need.waits {
      pass_of[need.prerequisite] < pass
    } else {
      pass_of[need.prerequisite] <= pass
    }
}

// The need is met in this pass, and wouldn't be in the one before.
pub spec fn is_just_met(need: Dependency, pass: Int, pass_of: [Size]) -> Bool {
  is_met(need, pass, pass_of) and not is_met(need, pass - 1, pass_of)
}

pub spec fn meets_needs(needs: [List<Dependency>], pass_of: [Size]) -> Bool {
  pass_of.size == needs.size and every check, list in needs {
    every need in list { is_met(need, pass_of[check], pass_of) }
  }
}

// No way of meeting the needs runs any check sooner.
pub spec fn is_earliest(needs: [List<Dependency>], pass_of: [Size]) -> Bool {
  pass_of.size == needs.size and every other: List<Size> {
    if meets_needs(needs, other) {
      every check, pass in pass_of { pass <= other[check] }
    }
  }
}

// The check is in the first pass, or has a need that keeps it out of the one before its own.
pub spec fn is_explained(needs: [List<Dependency>], pass_of: [Size], check: Int) -> Bool {
  pass_of.size == needs.size
    and 0 <= check < needs.size
    and (pass_of[check] == 0
      or any need in needs[check] { is_just_met(need, pass_of[check], pass_of) })
}

// Each of these checks needs one of them, as those in a circle do.
pub spec fn is_stuck(needs: [List<Dependency>], group: [Size]) -> Bool {
  group.size > 0 and every check in group {
    check < needs.size and any need in needs[check] { group.has(need.prerequisite) }
  }
}

proof fn stuck_checks_are_never_reached(
  needs: [List<Dependency>],
  order: [Size],
  group: [Size],
  count: Size,
) {
  require runs_prerequisites_first(needs, order), count <= order.size
  claim if is_stuck(needs, group) {
    every check in order[..count] { not group.has(check) }
  }

  if count > 0 {
    stuck_checks_are_never_reached(needs, order, group, count - 1)
  }
}
