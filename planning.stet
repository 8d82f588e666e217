// Turns the checks that a user declares into a plan.

part of onewalk

// Checks that have been grouped into passes. One plan can be run on any number of trees.
pub type Plan<Name: Key + Copy + Owned, Kind: Key + Copy + Owned, State: Copy + Owned> {
  // Each check's name and starting state. A check's number is its position here.
  starts: Map<Name, State>,
  // Each check's needs, as declared and then with numbers in place of names.
  declared: List<List<Need<Name>>>,
  needs: List<List<Dependency>>,
  pass_of: List<Size>,
  passes: List<Roster<Name>>,
  // The kinds that any check names, which are numbered in this order from 1. All others are 0.
  kinds: Map<Kind, ()>,
  // The last pass that cares about each kind, by number.
  last_pass_of: List<Size>,
  // The numbers of the checks that others need. Only these have a slot in a run's findings.
  needed: List<Size>,
}
  // The needs that were scheduled are those that were declared.
  claim are_numbered(@declared, @needs, @starts)
  claim schedule.meets_needs(@needs, @pass_of) and schedule.is_earliest(@needs, @pass_of)
  claim every number in 0..@needs.size { schedule.is_explained(@needs, @pass_of, number) }

// The checks that share a pass. Seats are called in order at each event.
type Roster<Name: Key + Copy + Owned> {
  seats: List<Seat<Name>>,
  audiences: Audiences,
  // The slots of the checks here that a later pass waits for.
  awaited: List<Size> = [],
  // The slots whose results no pass after this one reads.
  expiring: List<Size> = [],
}

// All that the walk has to know to call a check. If it has no slot, its results aren't kept.
type Seat<Name: Key + Copy + Owned> {
  name: Name,
  number: Size,
  slot: Size?,
  sources: Map<Name, Source>,
}

// A prerequisite, as the check that needs it sees it. It's earlier unless they share a pass.
type Source { slot: Size, is_earlier: Bool, access: Access = Access {} }

// What the other checks, taken together, want from one that they need.
type Demand { last_pass: Size = 0, is_awaited: Bool = false }

fn Roster.new() -> Roster<Name> { Roster { seats: [], audiences: Audiences.new() } }

// Groups the checks into as few passes as their needs allow. They can be given in any order.
pub fn Plan.new(take checks: List<Check<Name, Kind, State>>) -> Plan<Name, Kind, State>
    fails Refusal<Name> {
  claim if succeeds { has_starts(checks, result.starts) }
  claim if succeeds {
    every number, check in checks { result.declared[number] == check.needs }
  }

  // Checks that could only wait on one another are never accepted.
  claim every group: List<Name> {
    if are_stuck(checks, group) { fails }
  }

  // Every refusal is true of the checks, so sound ones are always accepted.
  claim if fails :duplicate(name) { is_repeated(checks, name) }
  claim if fails :missing(check, name) {
    has_need(checks, check, name) and not has_check(checks, name)
  }

  claim if fails :circular(names) { is_circle(checks, names) }

  starts = starts_of(checks)
  declared = checks.map(check => check.needs)
  var needs = List<List<Dependency>>()
  for number, check in checks {
    invariant needs.size == number
    invariant every done in 0..number { is_numbered(declared[done], needs[done], starts) }

    needs.push(dependencies(check.name, check.needs, starts))
  }

  found = schedule_by_name(checks, needs, starts)
  demands = demands_of(needs, found.pass_of)
  needed = demands.keys()
  var seating = Seating<Name, Kind> { passes: [], kinds: Map(), last_pass_of: [0] }
  for number in found.order {
    pass = found.pass_of[number]
    seating.passes.grow_to(pass + 1, Roster.new())
    sources = sources_of(declared[number], needs[number], pass, found.pass_of, demands)
    seat = Seat { name: checks[number].name, number, slot: slot_of(number, demands), sources }
    seating.seat(pass, seat, checks[number].kinds)
  }

  // A check that cares about the kinds that nobody names cares about all the others too.
  last_for_all = seating.last_pass_of[0]
  for edit last_pass in seating.last_pass_of { last_pass = max(last_pass, last_for_all) }
  for edit roster in seating.passes { roster.audiences.finish(seating.kinds.size + 1) }
  for slot, number in needed {
    demand = demands[number]
    seating.passes[demand.last_pass].expiring.push(slot)
    if demand.is_awaited { seating.passes[found.pass_of[number]].awaited.push(slot) }
  }

  Seating { passes, kinds, last_pass_of } = take seating
  Plan { starts, declared, needs, pass_of: found.pass_of, passes, kinds, last_pass_of, needed }
}

// The parts of a plan that grow as each check is seated.
type Seating<Name: Key + Copy + Owned, Kind: Key + Copy + Owned> {
  passes: List<Roster<Name>>,
  kinds: Map<Kind, ()>,
  last_pass_of: List<Size>,
}

fn starts_of<Name: Key + Copy + Owned, Kind, State: Copy + Owned>(
  checks: [Check<Name, Kind, State>],
) -> Map<Name, State> fails Refusal<Name> {
  claim if succeeds { has_starts(checks, result) }
  claim if fails { fails :duplicate(_) }
  claim if fails :duplicate(name) { is_repeated(checks, name) }

  var starts = Map<Name, State>()
  for number, check in checks {
    invariant has_starts(checks[..number], starts)

    if starts.has(check.name) { fail :duplicate(check.name) }
    starts[check.name] = check.start
  }

  starts
}

fn dependencies<Name: Key + Copy + Owned, State>(
  check: Name,
  needs: [Need<Name>],
  starts: Map<Name, State>,
) -> List<Dependency> fails Refusal<Name> {
  claim if succeeds { is_numbered(needs, result, starts) }
  claim if fails { fails :missing(_, _) }
  claim if fails :missing(needer, name) {
    needer == check and names_any(needs, name) and not starts.has(name)
  }

  var found = List<Dependency>()
  for at, need in needs {
    invariant is_numbered(needs[..at], found, starts)

    name = need.prerequisite()
    prerequisite = starts.position(name) else fail :missing(check, name)
    found.push(Dependency { prerequisite, waits: need is :whole_tree(_) })
  }

  found
}

// Schedules the checks, and says of a circle what their names are.
fn schedule_by_name<Name: Key + Copy + Owned, Kind, State>(
  checks: [Check<Name, Kind, State>],
  needs: [List<Dependency>],
  _starts: Map<Name, State>,
) -> schedule.Schedule fails Refusal<Name> {
  proved require has_starts(checks, _starts), needs.size == checks.size
  proved require every number, check in checks { is_numbered(check.needs, needs[number], _starts) }
  claim if succeeds {
    schedule.runs_prerequisites_first(needs, result.order)
      and schedule.meets_needs(needs, result.pass_of)
      and schedule.is_earliest(needs, result.pass_of)
      and every check in 0..needs.size { schedule.is_explained(needs, result.pass_of, check) }
  }

  claim every group: List<Name> {
    if are_stuck(checks, group) { fails }
  }

  claim if fails { fails :circular(_) }
  claim if fails :circular(names) { is_circle(checks, names) }

  prove every group: List<Name> {
    if are_stuck(checks, group) { schedule.is_stuck(needs, numbers_of(group, _starts)) }
  }

  schedule.schedule(needs) catch circle {
    fail :circular(circle.checks.map(number => checks[number].name))
  }
}

// The demand on each check that's needed, by number. Its position in this map is its slot.
fn demands_of(needs: [List<Dependency>], pass_of: [Size]) -> Map<Size, Demand> {
  var demands = Map<Size, Demand>()
  for number, list in needs {
    for need in list {
      edit demand = demands.get_or_insert(need.prerequisite, Demand {})
      demand.last_pass = max(demand.last_pass, pass_of[number])
      if need.waits { demand.is_awaited = true }
    }
  }

  demands
}

fn slot_of(number: Size, demands: Map<Size, Demand>) -> Size? { try demands.position(number) }

// Finds a check's source for each prerequisite.
fn sources_of<Name: Key + Copy + Owned>(
  declared: [Need<Name>],
  needs: [Dependency],
  pass: Size,
  pass_of: [Size],
  demands: Map<Size, Demand>,
) -> Map<Name, Source> {
  var sources = Map<Name, Source>()
  for at, need in declared {
    other = needs[at].prerequisite
    slot = slot_of(other, demands) else panic("every need makes a demand")
    is_earlier = pass_of[other] < pass
    edit source = sources.get_or_insert(need.prerequisite(), Source { slot, is_earlier })
    match need {
      :ancestors(_) => source.access.ancestors = true
      :descendants(_) => source.access.descendants = true
      :whole_tree(_) => source.access.whole_tree = true
    }
  }

  sources
}

fn Seating.seat(edit self, pass: Size, take seat: Seat<Name>, kinds: Kinds<Kind>) {
  edit roster = @passes[pass]
  roster.seats.push(seat)
  match kinds {
    :all_kinds => {
      roster.audiences.seat_for_all()
      @last_pass_of[0] = max(@last_pass_of[0], pass)
    }
    :only(named) => {
      var numbers = List<Int>()
      for kind in named { numbers.push(@kinds.position_or_insert(kind, ()) + 1) }
      @last_pass_of.grow_to(@kinds.size + 1, 0)
      for number in numbers { @last_pass_of[number] = max(@last_pass_of[number], pass) }
      roster.audiences.seat_for(numbers)
    }
  }
}

inline fn Plan.number_of(self, kind: Kind) -> Int { (@kinds.position(kind) else -1) + 1 }
