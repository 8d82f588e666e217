// Works out what a run has to keep for the checks that are on, so that it keeps nothing for the
// rest.

part of onewalk

// The checks that are on in a run, and what they want kept. A plan has one with all of them on.
type Lineup {
  // A flag for each check by number, or empty if all are on.
  is_off: List<Bool>,
  // The demand on each check, by number.
  demands: List<Demand>,
  // The last pass that cares about each kind, by number.
  last_pass_of: List<Size>,
  // The last pass that may read the tree.
  last_pass: Int,
}

// What the checks that are on, taken together, want from another.
type Demand { last_pass: Int = no_pass, is_awaited: Bool = false }

// This stands for the last pass to do something, if none does.
const no_pass = -1

inline fn is_on(is_off: [Bool], number: Int) -> Bool { is_off.is_empty() or not is_off[number] }

fn lineup_of(
  take is_off: List<Bool>,
  needs: [List<Dependency>],
  wanted: [Kinds<Int>],
  pass_of: [Size],
  kind_count: Size,
) -> Lineup {
  demands = demands_of(is_off, needs, pass_of)
  last_pass_of = last_passes(is_off, wanted, pass_of, kind_count)
  var last_pass = no_pass
  for number, pass in pass_of {
    if is_on(is_off, number) { last_pass = max(last_pass, pass) }
  }

  Lineup { is_off, demands, last_pass_of, last_pass }
}

fn demands_of(is_off: [Bool], needs: [List<Dependency>], pass_of: [Size]) -> List<Demand> {
  var demands = List.filled(needs.size, Demand {})
  for number, list in needs {
    if not is_on(is_off, number) { continue }
    for need in list {
      edit demand = demands[need.prerequisite]
      demand.last_pass = max(demand.last_pass, pass_of[number])
      if need.waits { demand.is_awaited = true }
    }
  }

  demands
}

// The last pass that cares about each kind, by number.
fn last_passes(
  is_off: [Bool],
  wanted: [Kinds<Int>],
  pass_of: [Size],
  kind_count: Size,
) -> List<Size> {
  var last_pass_of = List<Size>.filled(kind_count, 0), last_for_all: Size = 0
  for number, pass in pass_of {
    if pass == 0 or not is_on(is_off, number) { continue }
    match wanted[number] {
      :all_kinds => last_for_all = max(last_for_all, pass)
      :only(kinds) => for kind in kinds { last_pass_of[kind] = max(last_pass_of[kind], pass) }
    }
  }

  for edit last in last_pass_of { last = max(last, last_for_all) }

  last_pass_of
}

// Each check that's on has what it needs until its pass is over, and has its kinds noted for it.
spec fn Lineup.keeps_enough(
  self,
  needs: [List<Dependency>],
  wanted: [Kinds<Int>],
  pass_of: [Size],
) -> Bool {
  needs.size == pass_of.size and wanted.size == pass_of.size and every number, pass in pass_of {
    @is_off.get(number) == true
      or (are_demanded(needs[number], pass, @demands)
        and is_noted(wanted[number], pass, @last_pass_of)
        and pass <= @last_pass)
  }
}

// The demands cover these needs of a check in this pass.
spec fn are_demanded(needs: [Dependency], pass: Int, demands: [Demand]) -> Bool {
  every need in needs {
    demands.get(need.prerequisite) is some(demand)
      and demand.last_pass >= pass
      and (demand.is_awaited or not need.waits)
  }
}

// None of these kinds is listed with an earlier pass than this one.
spec fn is_noted(kinds: Kinds<Int>, pass: Int, last_pass_of: [Size]) -> Bool {
  every kind, last in last_pass_of {
    if cares(kinds, kind) { pass <= last }
  }
}
