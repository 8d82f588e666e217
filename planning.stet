// Turns the checks that a user declares into a plan.

part of onewalk

// Checks that have been grouped into passes. One plan can be run on any number of trees.
pub type Plan<Name: Key + Copy + Owned, Kind: Key + Copy + Owned, State: Copy + Owned> {
  // A check's number is its index in this list.
  checks: List<Check<Name, Kind, State>>,
  // Each check's needs, with numbers in place of names.
  needs: List<List<Dependency>>,
  pass_of: List<Size>,
  passes: List<Roster<Kind>>,
  // Each check's prerequisites, by name.
  sources: List<Map<Name, Source>>,
  // Whether another check needs this one. If none does, its results aren't kept.
  is_needed: List<Bool>,
}

// A prerequisite, as the check that needs it sees it. It has no earlier pass if they share one.
type Source { number: Size, earlier_pass: Size?, access: Access = Access {} }

// The checks that share a pass. `checks` has the number of the check in each seat, and seats are
// called in order at each event.
type Roster<Kind: Key + Copy + Owned> {
  checks: List<Size>,
  audiences: Audiences<Kind>,
  // The earlier passes that have prerequisites of these checks.
  tracked_passes: Set<Size> = Set(),
  // The last of the later passes that track this one, if any do.
  last_tracked_by: Size? = none,
}

fn Roster.new() -> Roster<Kind> { Roster { checks: [], audiences: Audiences.new() } }

fn Roster.seat(edit self, number: Size, kinds: Kinds<Kind>) {
  @checks.push(number)
  match kinds {
    :all_kinds => @audiences.seat_for_all()
    :only(some_kinds) => @audiences.seat_for(some_kinds)
  }
}

// Groups the checks into as few passes as their needs allow. They can be given in any order.
pub fn Plan.new(take checks: List<Check<Name, Kind, State>>) -> Plan<Name, Kind, State>
    fails Refusal<Name> {
  var numbers = Map<Name, Size>()
  for number, check in checks {
    if numbers.has(check.name) { fail :duplicate(check.name) }
    numbers[check.name] = number
  }

  needs = checks.map(check => dependencies(check.name, check.needs, numbers))
  found = schedule.schedule(needs) catch circle {
    fail :circular(circle.checks.map(number => checks[number].name))
  }

  var passes = List<Roster<Kind>>()
  for number in found.order {
    pass = found.pass_of[number]
    passes.grow_to(pass + 1, Roster.new())
    passes[pass].seat(number, checks[number].kinds)
  }

  sources = List.filled(checks.size, Map<Name, Source>())
  is_needed = List.filled(checks.size, false)
  var plan = Plan { checks, needs, pass_of: found.pass_of, passes, sources, is_needed }
  for number in found.order { plan.connect(number) }
  plan
}

fn dependencies<Name: Key + Copy + Owned>(
  check: Name,
  needs: [Need<Name>],
  numbers: Map<Name, Size>,
) -> List<Dependency> fails Refusal<Name> {
  var found = List<Dependency>()
  for need in needs {
    prerequisite = numbers.get(need.prerequisite()) else fail :missing(check, need.prerequisite())
    found.push(Dependency { prerequisite, waits: need is :whole_tree(_) })
  }

  found
}

// Gives a check its source for each prerequisite, and has that one's results kept for it.
fn Plan.connect(edit self, number: Size) {
  pass = @pass_of[number]
  for at, need in @checks[number].needs {
    other = @needs[number][at].prerequisite
    earlier_pass: Size? = if @pass_of[other] < pass { @pass_of[other] } else { none }
    edit source =
      @sources[number].get_or_insert(need.prerequisite(), Source { number: other, earlier_pass })
    match need {
      :ancestors(_) => source.access.ancestors = true
      :descendants(_) => source.access.descendants = true
      :whole_tree(_) => source.access.whole_tree = true
    }

    @is_needed[other] = true
    if earlier_pass is some(earlier) {
      @passes[pass].tracked_passes.add(earlier)
      @passes[earlier].last_tracked_by = max(@passes[earlier].last_tracked_by else pass, pass)
    }
  }
}
