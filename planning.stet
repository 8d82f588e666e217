// Turns the checks that a user declares into a plan.

part of onewalk

// Checks that have been grouped into passes. One plan can be run on any number of trees.
pub type Plan<Name: Key + Copy + Owned, Kind: Key + Copy + Owned, State: Copy + Owned> {
  // A check's number is its index in this list.
  checks: List<Check<Name, Kind, State>>,
  // Each check's needs, with numbers in place of names.
  needs: List<List<Dependency>>,
  pass_of: List<Size>,
  passes: List<Roster<Kind>>,
  // Each check's prerequisites, by name.
  sources: List<Map<Name, Source>>,
}

// A prerequisite, as the check that needs it sees it.
type Source { number: Size, waits: Bool }

// The checks that share a pass. `checks` has the number of the check in each seat, and seats are
// called in order at each event.
type Roster<Kind: Key + Copy + Owned> { checks: List<Size>, audiences: Audiences<Kind> }

fn Roster.new() -> Roster<Kind> { Roster { checks: [], audiences: Audiences.new() } }

fn Roster.seat(edit self, number: Size, kinds: Kinds<Kind>) {
  @checks.push(number)
  match kinds {
    :all_kinds => @audiences.seat_for_all()
    :only(some_kinds) => @audiences.seat_for(some_kinds)
  }
}

// Groups the checks into as few passes as their needs allow. They can be given in any order.
pub fn Plan.new(take checks: List<Check<Name, Kind, State>>) -> Plan<Name, Kind, State>
    fails Refusal<Name> {
  var numbers = Map<Name, Size>()
  for number, check in checks {
    if numbers.has(check.name) { fail :duplicate(check.name) }
    numbers[check.name] = number
  }

  needs = checks.map(check => dependencies(check.name, check.needs, numbers))
  found = schedule.schedule(needs) catch circle {
    fail :circular(circle.checks.map(number => checks[number].name))
  }

  var passes = List<Roster<Kind>>()
  for number in found.order {
    pass = found.pass_of[number]
    passes.grow_to(pass + 1, Roster.new())
    passes[pass].seat(number, checks[number].kinds)
  }

  sources = checks.map(check => sources_of(check.needs, numbers))
  Plan { checks, needs, pass_of: found.pass_of, passes, sources }
}

fn dependencies<Name: Key + Copy + Owned>(
  check: Name,
  needs: [Need<Name>],
  numbers: Map<Name, Size>,
) -> List<Dependency> fails Refusal<Name> {
  var found = List<Dependency>()
  for need in needs {
    prerequisite = numbers.get(need.prerequisite()) else fail :missing(check, need.prerequisite())
    found.push(Dependency { prerequisite, waits: need is :whole_tree(_) })
  }

  found
}

fn sources_of<Name: Key + Copy + Owned>(
  needs: [Need<Name>],
  numbers: Map<Name, Size>,
) -> Map<Name, Source> {
  var sources = Map<Name, Source>()
  for need in needs {
    name = need.prerequisite()
    edit source = sources.get_or_insert(name, Source { number: numbers[name], waits: false })
    if need is :whole_tree(_) { source.waits = true }
  }

  sources
}
