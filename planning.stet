// Turns the checks that a user declares into a plan.

part of onewalk

// Checks that have been grouped into passes. One plan can be run on any number of trees.
pub type Plan<Name: Key + Copy + Owned, Kind: Key + Copy + Owned, State: Copy + Owned> {
  // Each check's name and starting state. A check's number is its position here.
  starts: Map<Name, State>,
  // Each check's needs, as declared and then with numbers in place of names.
  declared: List<List<Need<Name>>>,
  needs: List<List<Dependency>>,
  pass_of: List<Size>,
  passes: List<Roster<Name>>,
  // The kinds that any check names, which are numbered in this order from 1. All others are 0.
  kinds: Map<Kind, ()>,
  // The last pass that cares about each kind, by number.
  last_pass_of: List<Size>,
  // The numbers of the checks that others need. Only these have a slot in a run's findings.
  needed: List<Size>,
}

// The checks that share a pass. Seats are called in order at each event.
type Roster<Name: Key + Copy + Owned> {
  seats: List<Seat<Name>>,
  audiences: Audiences,
  // The slots of the checks here that a later pass waits for.
  awaited: List<Size> = [],
  // The slots whose results no pass after this one reads.
  expiring: List<Size> = [],
}

// All that the walk has to know to call a check. If it has no slot, its results aren't kept.
type Seat<Name: Key + Copy + Owned> {
  name: Name,
  number: Size,
  slot: Size?,
  sources: Map<Name, Source>,
}

// A prerequisite, as the check that needs it sees it. It's earlier unless they share a pass.
type Source { slot: Size, is_earlier: Bool, access: Access = Access {} }

// What the other checks, taken together, want from one that they need.
type Demand { last_pass: Size = 0, is_awaited: Bool = false }

fn Roster.new() -> Roster<Name> { Roster { seats: [], audiences: Audiences.new() } }

// Groups the checks into as few passes as their needs allow. They can be given in any order.
pub fn Plan.new(take checks: List<Check<Name, Kind, State>>) -> Plan<Name, Kind, State>
    fails Refusal<Name> {
  var starts = Map<Name, State>()
  for check in checks {
    if starts.has(check.name) { fail :duplicate(check.name) }
    starts[check.name] = check.start
  }

  needs = checks.map(check => dependencies(check.name, check.needs, starts))
  found = schedule.schedule(needs) catch circle {
    fail :circular(circle.checks.map(number => checks[number].name))
  }

  demands = demands_of(needs, found.pass_of)
  declared = checks.map(check => check.needs)
  needed = demands.keys()
  var plan = Plan<Name, Kind, State> {
    starts,
    declared,
    needs,
    pass_of: found.pass_of,
    passes: [],
    kinds: Map(),
    last_pass_of: [0],
    needed,
  }

  for number in found.order {
    pass = found.pass_of[number]
    plan.passes.grow_to(pass + 1, Roster.new())
    sources = plan.sources_of(number, demands)
    seat = Seat { name: checks[number].name, number, slot: slot_of(number, demands), sources }
    plan.seat(pass, seat, checks[number].kinds)
  }

  // A check that cares about the kinds that nobody names cares about all the others too.
  last_for_all = plan.last_pass_of[0]
  for edit last_pass in plan.last_pass_of { last_pass = max(last_pass, last_for_all) }
  for edit roster in plan.passes { roster.audiences.finish(plan.kinds.size + 1) }
  for slot, number in plan.needed {
    demand = demands[number]
    plan.passes[demand.last_pass].expiring.push(slot)
    if demand.is_awaited { plan.passes[found.pass_of[number]].awaited.push(slot) }
  }

  plan
}

fn dependencies<Name: Key + Copy + Owned, State>(
  check: Name,
  needs: [Need<Name>],
  starts: Map<Name, State>,
) -> List<Dependency> fails Refusal<Name> {
  var found = List<Dependency>()
  for need in needs {
    name = need.prerequisite()
    prerequisite = starts.position(name) else fail :missing(check, name)
    found.push(Dependency { prerequisite, waits: need is :whole_tree(_) })
  }

  found
}

// The demand on each check that's needed, by number. Its position in this map is its slot.
fn demands_of(needs: [List<Dependency>], pass_of: [Size]) -> Map<Size, Demand> {
  var demands = Map<Size, Demand>()
  for number, list in needs {
    for need in list {
      edit demand = demands.get_or_insert(need.prerequisite, Demand {})
      demand.last_pass = max(demand.last_pass, pass_of[number])
      if need.waits { demand.is_awaited = true }
    }
  }

  demands
}

fn slot_of(number: Size, demands: Map<Size, Demand>) -> Size? { try demands.position(number) }

// Finds a check's source for each prerequisite.
fn Plan.sources_of(self, number: Size, demands: Map<Size, Demand>) -> Map<Name, Source> {
  var sources = Map<Name, Source>()
  for at, need in @declared[number] {
    other = @needs[number][at].prerequisite
    slot = slot_of(other, demands) else panic("every need makes a demand")
    is_earlier = @pass_of[other] < @pass_of[number]
    edit source = sources.get_or_insert(need.prerequisite(), Source { slot, is_earlier })
    match need {
      :ancestors(_) => source.access.ancestors = true
      :descendants(_) => source.access.descendants = true
      :whole_tree(_) => source.access.whole_tree = true
    }
  }

  sources
}

fn Plan.seat(edit self, pass: Size, take seat: Seat<Name>, kinds: Kinds<Kind>) {
  edit roster = @passes[pass]
  roster.seats.push(seat)
  match kinds {
    :all_kinds => {
      roster.audiences.seat_for_all()
      @last_pass_of[0] = max(@last_pass_of[0], pass)
    }
    :only(named) => {
      var numbers = List<Int>()
      for kind in named { numbers.push(@kinds.position_or_insert(kind, ()) + 1) }
      @last_pass_of.grow_to(@kinds.size + 1, 0)
      for number in numbers { @last_pass_of[number] = max(@last_pass_of[number], pass) }
      roster.audiences.seat_for(numbers)
    }
  }
}

inline fn Plan.number_of(self, kind: Kind) -> Int { (@kinds.position(kind) else -1) + 1 }
