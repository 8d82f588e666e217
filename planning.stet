// Turns the checks that a user declares into a plan.

part of onewalk

// Checks that have been grouped into passes. One plan can be run on any number of trees.
pub type Plan<Name: Key + Copy + Owned, Kind: Key + Copy + Owned, State: Copy + Owned> {
  // Each check's name and starting state. A check's number is its position here.
  starts: Map<Name, State>,
  // Each check's needs, as declared and then with numbers in place of names.
  declared: List<List<Need<Name>>>,
  needs: List<List<Dependency>>,
  pass_of: List<Size>,
  passes: List<Roster<Name>>,
  // The kinds that any check names, which are numbered in this order from 1. All others are 0.
  kinds: Map<Kind, ()>,
  // Each check's kinds, with numbers in their place.
  wanted: List<Kinds<Int>>,
  // The numbers of the checks that others need. Only these have a slot in a run's findings.
  needed: List<Size>,
  all_on: Lineup,
}
  // The needs that were scheduled are those that were declared.
  claim are_numbered(@declared, @needs, @starts)
  claim schedule.meets_needs(@needs, @pass_of) and schedule.is_earliest(@needs, @pass_of)
  claim every number in 0..@needs.size { schedule.is_explained(@needs, @pass_of, number) }
  // Each check has one seat, in its own pass and after its prerequisites, and no pass is empty.
  claim every number, pass in @pass_of {
    pass < @passes.size and is_seated(@passes[pass].seats, number)
  }
  claim every pass, roster in @passes { is_seating(roster.seats, pass, @needs, @pass_of) }
  // A check is told of just the kinds that it asked for.
  claim every roster in @passes { tells_rightly(roster.audiences, roster.seats, @wanted) }
  claim every roster in @passes { lists_idle(roster.idle, roster.seats, @wanted) }
  // Each seat has its check's name, and just the access that the check declared.
  claim every roster in @passes {
    every seat in roster.seats { is_wired(seat, @declared, @starts, @pass_of, @needed) }
  }
  claim every roster in @passes { lists_dependents(roster.dependents, roster.seats) }
  // A final state is set aside when its check's pass ends.
  claim @needed.all_distinct(number => number)
  claim every pass, roster in @passes {
    are_awaited(roster.awaited, pass, @needs, @pass_of, @needed)
  }
  // Results outlive their readers, and earlier passes outline the kinds that later ones care about.
  claim @all_on.outlined_until.size == @kinds.size + 1
  claim @all_on.off.is_empty and @all_on.keeps_enough(@needs, @wanted, @pass_of)

// The checks that share a pass. Seats are called in order at each event.
type Roster<Name: Key + Copy + Owned> {
  seats: List<Seat<Name>>,
  audiences: Audiences,
  // The seats of the checks that have no kinds.
  idle: List<Size>,
  // The slots of the checks here that a later pass waits for.
  awaited: List<Size>,
  // The slots of the checks that those here need.
  prerequisites: List<Size>,
  // The seats that need each check here, by that check's slot.
  dependents: Map<Size, List<Size>>,
}

// All that the walk has to know to call a check. It has a slot if any check in the plan needs it.
// Whether its results are kept there depends on who is on, so ask `Lineup.slot_for_results`.
type Seat<Name: Key + Copy + Owned> {
  name: Name,
  number: Size,
  slot: Size?,
  sources: Map<Name, Source>,
}

// A prerequisite, as the check that needs it sees it. It's earlier unless they share a pass.
type Source { slot: Size, is_earlier: Bool, access: Access = Access {} }

// Groups the checks into as few passes as their needs allow. They can be given in any order.
pub fn Plan.new(take checks: List<Check<Name, Kind, State>>) -> Plan<Name, Kind, State>
    fails Refusal<Name> {
  claim if succeeds { has_starts(checks, result.starts) }
  claim if succeeds {
    every number, check in checks { result.declared[number] == check.needs }
  }

  // Each check's kinds are recorded just as it gave them.
  claim if succeeds { are_wanted(checks, result.wanted, result.kinds) }

  // Checks that could only wait on one another are never accepted.
  claim every group: List<Name> {
    if are_stuck(checks, group) { fails }
  }

  // Every refusal is true of the checks, so sound ones are always accepted.
  claim if fails :duplicate(name) { is_repeated(checks, name) }
  claim if fails :missing(check, name) {
    has_need(checks, check, name) and not has_check(checks, name)
  }

  claim if fails :circular(names) { is_circle(checks, names) }

  starts = starts_of(checks)
  declared = checks.map(check => check.needs)
  var needs = List<List<Dependency>>()
  for number, check in checks {
    invariant needs.size == number

    needs.push(dependencies(check.name, check.needs, starts))
  }

  found = schedule_by_name(checks, needs, starts)
  slots = slots_of(needs)
  needed = slots.keys()
  kinds = kinds_of(checks)
  wanted = wanted_by(checks, kinds)
  seating = seats_by_pass(declared, needs, starts, found, slots)
  awaited = awaited_by_pass(needs, found.pass_of, seating.size, needed)
  spec seated = seating
  var passes = List<Roster<Name>>()
  for pass, seats in take seating {
    invariant passes.size == pass
    invariant every done, roster in passes {
      identical(roster.seats, seated[done]) and roster.awaited == awaited[done]
    }

    audiences = audiences_of(seats, wanted, kinds.size + 1)
    idle = idle_seats(seats, wanted)
    dependents = dependents_of(seats)
    prerequisites = prerequisites_of(seats)
    passes.push(Roster {
      seats,
      audiences,
      idle,
      awaited: awaited[pass],
      prerequisites,
      dependents,
    })
  }

  all_on = lineup_of(CheckSet.new(), passes, needs, wanted, found.pass_of, kinds.size + 1)
  Plan { starts, declared, needs, pass_of: found.pass_of, passes, kinds, wanted, needed, all_on }
}

fn starts_of<Name: Key + Copy + Owned, Kind, State: Copy + Owned>(
  checks: [Check<Name, Kind, State>],
) -> Map<Name, State> fails Refusal<Name> {
  claim if succeeds { has_starts(checks, result) }
  claim if fails { fails :duplicate(_) }
  claim if fails :duplicate(name) { is_repeated(checks, name) }

  var starts = Map<Name, State>()
  for number, check in checks {
    invariant has_starts(checks[..number], starts)

    if starts.has(check.name) { fail :duplicate(check.name) }
    starts[check.name] = check.start
  }

  starts
}

fn dependencies<Name: Key + Copy + Owned, State>(
  check: Name,
  needs: [Need<Name>],
  starts: Map<Name, State>,
) -> List<Dependency> fails Refusal<Name> {
  claim if succeeds { is_numbered(needs, result, starts) }
  claim if fails { fails :missing(_, _) }
  claim if fails :missing(needer, name) {
    needer == check and names_any(needs, name) and not starts.has(name)
  }

  var found = List<Dependency>()
  for need in needs {
    name = need.prerequisite()
    prerequisite = starts.position(name) else fail :missing(check, name)
    found.push(Dependency { prerequisite, waits: need is :whole_tree(_) })
  }

  found
}

// Schedules the checks, and names those in a circle. Only the proof reads `_starts`.
fn schedule_by_name<Name: Key + Copy + Owned, Kind, State>(
  checks: [Check<Name, Kind, State>],
  needs: [List<Dependency>],
  _starts: Map<Name, State>,
) -> schedule.Schedule fails Refusal<Name> {
  proved require has_starts(checks, _starts), needs.size == checks.size
  proved require every number, check in checks { is_numbered(check.needs, needs[number], _starts) }
  claim if succeeds {
    schedule.runs_prerequisites_first(needs, result.order)
      and schedule.meets_needs(needs, result.pass_of)
      and schedule.is_earliest(needs, result.pass_of)
      and every check in 0..needs.size { schedule.is_explained(needs, result.pass_of, check) }
  }

  claim every group: List<Name> {
    if are_stuck(checks, group) { fails }
  }

  claim if fails { fails :circular(_) }
  claim if fails :circular(names) { is_circle(checks, names) }

  prove every group: List<Name> {
    if are_stuck(checks, group) { schedule.is_stuck(needs, numbers_of(group, _starts)) }
  }

  schedule.schedule(needs) catch circle {
    names = circle.checks.map(number => checks[number].name)
    prove every at in 1..names.size { has_need(checks, names[at - 1], names[at]) } by {
      need_has_names(checks, needs, _starts, circle.checks[at - 1], circle.checks[at])
    }

    fail :circular(names)
  }
}

// The numbers of the checks that are needed. Each one's position in this map is its slot.
fn slots_of(needs: [List<Dependency>]) -> Map<Size, ()> {
  var slots = Map<Size, ()>()
  for list in needs {
    for need in list { _ = slots.position_or_insert(need.prerequisite, ()) }
  }

  slots
}

// For each pass, the slots that are awaited from it.
fn awaited_by_pass(
  needs: [List<Dependency>],
  pass_of: [Size],
  pass_count: Size,
  needed: [Size],
) -> List<List<Size>> {
  proved require pass_of.size == needs.size
  claim result.size == pass_count
  claim every pass, slots in result { are_awaited(slots, pass, needs, pass_of, needed) }

  is_awaited = waited_for(needs)
  var awaited = List.filled(pass_count, List<Size>())
  for slot, number in needed {
    if is_awaited[number] { awaited[pass_of[number]].push(slot) }
  }

  awaited
}

// Whether some check waits for each one, by number.
fn waited_for(needs: [List<Dependency>]) -> List<Bool> {
  claim result.size == needs.size
  claim every list in needs { are_waits_flagged(list, result) }

  var flags = List.filled(needs.size, false)
  for list in needs {
    for need in list {
      if need.waits { flags[need.prerequisite] = true }
    }
  }

  flags
}

// Gives each check a seat in its pass, in the schedule's order.
fn seats_by_pass<Name: Key + Copy + Owned, State>(
  declared: [List<Need<Name>>],
  needs: [List<Dependency>],
  starts: Map<Name, State>,
  found: schedule.Schedule,
  slots: Map<Size, ()>,
) -> List<List<Seat<Name>>> {
  spec pass_of = found.pass_of

  proved require are_numbered(declared, needs, starts)
  proved require schedule.runs_prerequisites_first(needs, found.order)
  proved require schedule.meets_needs(needs, pass_of)
  proved require every number in 0..needs.size { schedule.is_explained(needs, pass_of, number) }
  claim every number, pass in pass_of { pass < result.size and is_seated(result[pass], number) }
  claim every pass, seats in result { is_seating(seats, pass, needs, pass_of) }
  claim every seats in result {
    every seat in seats { is_wired(seat, declared, starts, pass_of, slots.keys()) }
  }

  var passes = List<List<Seat<Name>>>()
  for at, number in found.order {
    invariant every done in found.order[..at] {
      pass_of[done] < passes.size and is_seated(passes[pass_of[done]], done)
    }

    invariant every seats in passes {
      every seat in seats { found.order[..at].has(seat.number) }
    }

    invariant every pass, seats in passes { is_seating(seats, pass, needs, pass_of) }

    pass = found.pass_of[number]
    prove pass <= passes.size
    sources = sources_of(declared[number], needs[number], starts, pass, found.pass_of, slots)
    seat = Seat { name: starts.key_at(number), number, slot: slot_of(number, slots), sources }
    passes.grow_to(pass + 1, [])
    passes[pass].push(seat)
  }

  passes
}

fn slot_of(number: Size, slots: Map<Size, ()>) -> Size? { try slots.position(number) }

// Finds a check's source for each prerequisite.
fn sources_of<Name: Key + Copy + Owned, State>(
  declared: [Need<Name>],
  needs: [Dependency],
  starts: Map<Name, State>,
  pass: Size,
  pass_of: [Size],
  slots: Map<Size, ()>,
) -> Map<Name, Source> {
  proved require is_numbered(declared, needs, starts), pass_of.size == starts.size
  claim are_sources(result, declared, pass, starts, pass_of, slots.keys())

  var sources = Map<Name, Source>()
  for at, need in declared {
    invariant are_sources(sources, declared[..at], pass, starts, pass_of, slots.keys())

    other = needs[at].prerequisite
    slot = slot_of(other, slots) else panic("every check that's needed has a slot")
    is_earlier = pass_of[other] < pass
    edit source = sources.get_or_insert(starts.key_at(other), Source { slot, is_earlier })
    match need {
      :ancestors(_) => source.access.ancestors = true
      :descendants(_) => source.access.descendants = true
      :whole_tree(_) => source.access.whole_tree = true
    }
  }

  sources
}

fn prerequisites_of<Name: Key + Copy + Owned>(seats: [Seat<Name>]) -> List<Size> {
  var slots = Set<Size>()
  for seat in seats {
    for _, source in seat.sources { slots.add(source.slot) }
  }

  slots.keys()
}

fn dependents_of<Name: Key + Copy + Owned>(seats: [Seat<Name>]) -> Map<Size, List<Size>> {
  claim lists_dependents(result, seats)

  var dependents = Map<Size, List<Size>>()
  for at, seat in seats {
    invariant lists_dependents(dependents, seats[..at])

    spec before = dependents
    for _, source in seat.sources {
      invariant every slot: Size, other: Size {
        is_dependent(dependents, slot, other)
          == (is_dependent(before, slot, other)
            or (other == at and any name, done in seat.sources {
              not _rest.has(name) and done.slot == slot and not done.is_earlier
            }))
      }

      if not source.is_earlier { dependents.get_or_insert(source.slot, []).push(at) }
    }
  }

  dependents
}

fn kinds_of<Name, Kind: Key + Copy + Owned, State>(
  checks: [Check<Name, Kind, State>],
) -> Map<Kind, ()> {
  claim has_named_kinds(checks, result)

  var kinds = Map<Kind, ()>()
  for check in checks {
    :only(named) = check.kinds else continue
    for kind in named { _ = kinds.position_or_insert(kind, ()) }
  }

  kinds
}

inline fn number_of<Kind: Key>(kind: Kind, kinds: Map<Kind, ()>) -> Int {
  (kinds.position(kind) else -1) + 1
}

fn kind_numbers<Kind: Key>(named: [Kind], kinds: Map<Kind, ()>) -> List<Int> {
  proved require every kind in named { kinds.has(kind) }
  claim every kind: Kind { result.has(number_of(kind, kinds)) == named.has(kind) }

  named.map(kind => number_of(kind, kinds))
}

fn wanted_by<Name, Kind: Key, State>(
  checks: [Check<Name, Kind, State>],
  kinds: Map<Kind, ()>,
) -> List<Kinds<Int>> {
  proved require has_named_kinds(checks, kinds)
  claim are_wanted(checks, result, kinds)

  var wanted = List<Kinds<Int>>()
  for check in checks {
    wanted.push(match check.kinds {
      :all_kinds => :all_kinds
      :only(named) => :only(kind_numbers(named, kinds))
    })
  }

  wanted
}

fn idle_seats<Name: Key + Copy + Owned>(seats: [Seat<Name>], wanted: [Kinds<Int>]) -> List<Size> {
  claim lists_idle(result, seats, wanted)

  var idle = List<Size>()
  for at, seat in seats {
    if wanted[seat.number] is :only([]) { idle.push(at) }
  }

  idle
}

fn audiences_of<Name: Key + Copy + Owned>(
  seats: [Seat<Name>],
  wanted: [Kinds<Int>],
  kind_count: Size,
) -> Audiences {
  claim tells_rightly(result, seats, wanted)

  var audiences = Audiences.new()
  for at, seat in seats {
    invariant tells_rightly(audiences, seats[..at], wanted)

    match wanted[seat.number] {
      :all_kinds => audiences.seat_for_all()
      :only(kinds) => audiences.seat_for(kinds)
    }
  }

  audiences.finish(kind_count)
  audiences
}
