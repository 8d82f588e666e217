// Works out what a run has to keep for the checks that are on, so that it keeps nothing for the
// rest.

part of onewalk

// The checks that are on in a run, and what they want kept. A plan has one with all of them on.
type Lineup {
  // A flag for each check by number, or empty if all are on.
  is_off: List<Bool>,
  // The position of each check that's on among the others that are, by number.
  position_of: List<Size>,
  // The same for each pass, by seat.
  seated: List<List<Size>>,
  // The demand on each check, by number.
  demands: List<Demand>,
  // The last pass that cares about each kind, by number.
  last_pass_of: List<Size>,
  // The last pass that may read the tree, which is the last to have a check with kinds.
  last_pass: Int,
}

// What the checks that are on, taken together, want from another.
type Demand { last_pass: Int = no_pass, is_awaited: Bool = false }

// This stands for the last pass to do something, if none does.
const no_pass = -1

inline fn is_on(is_off: [Bool], number: Int) -> Bool { is_off.is_empty() or not is_off[number] }

// `seating` has the numbers of each pass's checks, by seat.
fn lineup_of(
  take is_off: List<Bool>,
  seating: [List<Size>],
  needs: [List<Dependency>],
  wanted: [Kinds<Int>],
  pass_of: [Size],
  kind_count: Size,
) -> Lineup {
  var lineup = Lineup {
    is_off,
    position_of: List.filled(pass_of.size, 0),
    seated: [],
    demands: List.filled(pass_of.size, Demand {}),
    last_pass_of: List.filled(kind_count, 0),
    last_pass: no_pass,
  }

  var position: Size = 0, last_for_all: Size = 0
  for number, pass in pass_of {
    if not is_on(lineup.is_off, number) { continue }
    lineup.position_of[number] = position
    position += 1
    if wanted[number] is not :only([]) { lineup.last_pass = max(lineup.last_pass, pass) }
    add_demands(edit lineup.demands, needs[number], pass)
    if pass == 0 { continue }
    match wanted[number] {
      :all_kinds => last_for_all = max(last_for_all, pass)
      :only(kinds) => add_kinds(edit lineup.last_pass_of, kinds, pass)
    }
  }

  if last_for_all > 0 {
    for edit last in lineup.last_pass_of { last = max(last, last_for_all) }
  }

  position_of = lineup.position_of[..]
  lineup.seated = seating.map(numbers => numbers.map(number => position_of[number]))
  lineup
}

inline fn add_demands(edit demands: List<Demand>, needs: [Dependency], pass: Size) {
  for need in needs {
    edit demand = demands[need.prerequisite]
    demand.last_pass = max(demand.last_pass, pass)
    if need.waits { demand.is_awaited = true }
  }
}

inline fn add_kinds(edit last_pass_of: List<Size>, kinds: [Int], pass: Size) {
  for kind in kinds { last_pass_of[kind] = max(last_pass_of[kind], pass) }
}

// Each check that's on has what it needs until its pass is over, and has its kinds noted for it.
spec fn Lineup.keeps_enough(
  self,
  needs: [List<Dependency>],
  wanted: [Kinds<Int>],
  pass_of: [Size],
) -> Bool {
  needs.size == pass_of.size and wanted.size == pass_of.size and every number, pass in pass_of {
    @is_off.get(number) == true
      or (are_demanded(needs[number], pass, @demands)
        and is_noted(wanted[number], pass, @last_pass_of)
        and (wanted[number] is :only([]) or pass <= @last_pass))
  }
}

// The demands cover these needs of a check in this pass.
spec fn are_demanded(needs: [Dependency], pass: Int, demands: [Demand]) -> Bool {
  every need in needs {
    demands.get(need.prerequisite) is some(demand)
      and demand.last_pass >= pass
      and (demand.is_awaited or not need.waits)
  }
}

// None of these kinds is listed with an earlier pass than this one.
spec fn is_noted(kinds: Kinds<Int>, pass: Int, last_pass_of: [Size]) -> Bool {
  every kind, last in last_pass_of {
    if cares(kinds, kind) { pass <= last }
  }
}

spec fn Lineup.is_awaited(self, number: Int) -> Bool { @demands.get(number)?.is_awaited == true }
