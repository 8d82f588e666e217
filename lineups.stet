// Works out what a run has to keep for the checks that are on, so that it keeps nothing for the
// rest.

part of onewalk

// The checks that are on in a run, and what they want kept. A plan has one with all of them on.
type Lineup {
  // The numbers of the checks that are off.
  off: CheckSet,
  // Each check's position, by number. One that's off has no cell, so its entry means nothing.
  position_of: List<Size>,
  // The same by pass and then by seat, for calling checks quickly.
  positions_by_seat: List<List<Size>>,
  // The demand on each check, by number.
  demands: List<Demand>,
  // For each kind, by number, the last pass that wants such nodes from the outline.
  outlined_until: List<LastPass>,
  // The last pass that may read the tree, which is the last to have a check with kinds.
  last_pass: LastPass,
}
  claim @position_of.size == @demands.size and are_apart(@position_of, @off)
  claim every number, demand in @demands { not (demand.is_awaited and @off.has(number)) }

// The last pass to do something, or `no_pass` if none does. That comes before every real pass, so
// the walk can ask whether a later pass wants something with a single comparison.
type LastPass = Int
const no_pass = -1

// What the checks that are on, taken together, want from another: its results until `last_pass`,
// and its final state if it's awaited.
type Demand { last_pass: LastPass = no_pass, is_awaited: Bool = false }

// All the arguments but `off` are the plan's own.
fn lineup_of<Name: Key + Copy + Owned>(
  take off: CheckSet,
  passes: [Roster<Name>],
  needs: [List<Dependency>],
  wanted: [Kinds<Int>],
  pass_of: [Size],
  kind_count: Size,
) -> Lineup {
  proved require needs.size == pass_of.size, wanted.size == pass_of.size
  proved require every number, list in needs {
    off.has(number) or every need in list { not off.has(need.prerequisite) }
  }

  claim identical(result.off, old off) and result.outlined_until.size == kind_count
  claim result.keeps_enough(needs, wanted, pass_of)
  claim result.keeps_no_more(needs, wanted, pass_of)

  position_of = positions_of(off, pass_of.size)
  Lineup {
    positions_by_seat: passes.map(roster => roster.seats.map(seat => position_of[seat.number])),
    demands: demands_of(off, needs, pass_of),
    outlined_until: outlined_until(off, wanted, pass_of, kind_count),
    last_pass: last_reading_pass(off, wanted, pass_of),
    position_of,
    off,
  }
}

// A check's position is the count of those before it that are on.
fn positions_of(off: CheckSet, check_count: Size) -> List<Size> {
  claim result.size == check_count and are_apart(result, off)

  var position_of = List<Size>.filled(check_count, 0), next: Size = 0
  for number in 0..check_count {
    invariant every done in 0..number { off.has(done) or position_of[done] < next }

    position_of[number] = next
    if not off.has(number) { next += 1 }
  }

  position_of
}

fn demands_of(off: CheckSet, needs: [List<Dependency>], pass_of: [Size]) -> List<Demand> {
  proved require needs.size == pass_of.size
  claim result.size == needs.size and are_real(result, off, needs, pass_of)
  claim every number, list in needs {
    off.has(number) or are_demanded(list, pass_of[number], result)
  }

  var demands = List.filled(needs.size, Demand {})
  for number, list in needs {
    if list.is_empty() or off.has(number) { continue }
    add_demands(edit demands, list, pass_of[number])
  }

  demands
}

inline fn add_demands(edit demands: List<Demand>, needs: [Dependency], pass: Size) {
  claim are_added(old demands, needs, pass, demands) and are_demanded(needs, pass, demands)

  for need in needs {
    edit demand = demands[need.prerequisite]
    demand.last_pass = max(demand.last_pass, pass)
    if need.waits { demand.is_awaited = true }
  }
}

// The first pass reads the tree itself, so it wants nothing from the outline.
fn outlined_until(
  off: CheckSet,
  wanted: [Kinds<Int>],
  pass_of: [Size],
  kind_count: Size,
) -> List<LastPass> {
  proved require wanted.size == pass_of.size
  claim result.size == kind_count and are_cared_for(result, off, wanted, pass_of)
  claim every number, pass in pass_of {
    off.has(number) or is_outlined(wanted[number], pass, result)
  }

  var until = List<LastPass>.filled(kind_count, no_pass), for_all_kinds = no_pass
  for number, pass in pass_of {
    invariant every done in 0..number {
      off.has(done)
        or is_outlined(wanted[done], pass_of[done], until)
        or (wanted[done] is :all_kinds and pass_of[done] <= for_all_kinds)
    }

    if pass == 0 or off.has(number) { continue }
    match wanted[number] {
      :all_kinds => for_all_kinds = max(for_all_kinds, pass)
      :only(kinds) => add_kinds(edit until, kinds, pass)
    }
  }

  if for_all_kinds != no_pass {
    for edit last in until { last = max(last, for_all_kinds) }
  }

  until
}

inline fn add_kinds(edit until: List<LastPass>, kinds: [Int], pass: Size) {
  claim until.size == old until.size and every kind, last in old until {
    until[kind] == if kinds.has(kind) { max(last, pass) } else { last }
  }

  for kind in kinds { until[kind] = max(until[kind], pass) }
}

fn last_reading_pass(off: CheckSet, wanted: [Kinds<Int>], pass_of: [Size]) -> LastPass {
  proved require wanted.size == pass_of.size
  claim result == no_pass or reads_in(result, off, wanted, pass_of)
  claim every number, pass in pass_of {
    off.has(number) or wanted[number] is :only([]) or pass <= result
  }

  var last = no_pass
  for number, pass in pass_of {
    if pass > last and not off.has(number) and wanted[number] is not :only([]) { last = pass }
  }

  last
}

// The slot that a seat's results are kept in, if a check that's on needs them. Most seats have no
// slot at all, which is the quicker thing to find out.
inline fn Lineup.slot_for_results<Name: Key + Copy + Owned>(self, seat: Seat<Name>) -> Size? {
  if seat.slot is some(slot) and @demands[seat.number].last_pass != no_pass { slot } else { none }
}
