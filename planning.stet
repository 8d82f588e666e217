// Turns the checks that a user declares into a plan.

part of onewalk

// Checks that have been grouped into passes. One plan can be run on any number of trees.
pub type Plan<Name: Key + Copy + Owned, Kind: Key + Copy + Owned, State: Copy + Owned> {
  checks: List<Check<Name, Kind, State>>,
  // A check's number is its index in `checks`.
  numbers: Map<Name, Size>,
  // Each check's needs, with numbers in place of names.
  needs: List<List<Dependency>>,
  pass_of: List<Size>,
  // The numbers of the checks in each pass, in the order that they're called at each event.
  passes: List<List<Size>>,
}

// Groups the checks into as few passes as their needs allow. They can be given in any order.
pub fn Plan.new(take checks: List<Check<Name, Kind, State>>) -> Plan<Name, Kind, State>
    fails Refusal<Name> {
  var numbers = Map<Name, Size>()
  for number, check in checks {
    if numbers.has(check.name) { fail :duplicate(check.name) }
    numbers[check.name] = number
  }

  needs = checks.map(check => dependencies(check.name, check.needs, numbers))
  found = schedule.schedule(needs) catch circle {
    fail :circular(circle.checks.map(number => checks[number].name))
  }

  var passes = List<List<Size>>()
  for number in found.order {
    pass = found.pass_of[number]
    passes.grow_to(pass + 1, [])
    passes[pass].push(number)
  }

  Plan { checks, numbers, needs, pass_of: found.pass_of, passes }
}

fn dependencies<Name: Key + Copy + Owned>(
  check: Name,
  needs: [Need<Name>],
  numbers: Map<Name, Size>,
) -> List<Dependency> fails Refusal<Name> {
  var found = List<Dependency>()
  for need in needs {
    prerequisite = numbers.get(need.prerequisite()) else fail :missing(check, need.prerequisite())
    found.push(Dependency { prerequisite, waits: need is :whole_tree(_) })
  }

  found
}
