// Works out what a run has to keep for the checks that are on, so that it keeps nothing for the
// rest.

part of onewalk

// The checks that are on in a run, and what they want kept. A plan has one with all of them on.
type Lineup {
  // A flag for each check by number, or empty if all are on.
  is_off: List<Bool>,
  // The position of each check that's on among the others that are, by number.
  position_of: List<Size>,
  // The same for each pass, by seat.
  seated: List<List<Size>>,
  // The demand on each check, by number.
  demands: List<Demand>,
  // The last pass that cares about each kind, by number.
  last_pass_of: List<Size>,
  // The last pass that may read the tree, which is the last to have a check with kinds.
  last_pass: Int,
}
  claim @position_of.size == @demands.size and are_apart(@position_of, @is_off)
  claim every number, demand in @demands { not (demand.is_awaited and is_flagged(@is_off, number)) }

// What the checks that are on, taken together, want from another.
type Demand { last_pass: Int = no_pass, is_awaited: Bool = false }

// This stands for the last pass to do something, if none does.
const no_pass = -1

inline fn is_on(is_off: [Bool], number: Int) -> Bool { is_off.is_empty() or not is_off[number] }

// `seating` has the numbers of each pass's checks, by seat.
fn lineup_of(
  take is_off: List<Bool>,
  seating: [List<Size>],
  needs: [List<Dependency>],
  wanted: [Kinds<Int>],
  pass_of: [Size],
  kind_count: Size,
) -> Lineup {
  proved require needs.size == pass_of.size, wanted.size == pass_of.size
  proved require every number, list in needs {
    is_flagged(is_off, number) or every need in list { not is_flagged(is_off, need.prerequisite) }
  }

  claim result.is_off == old is_off and result.last_pass_of.size == kind_count
  claim result.keeps_enough(needs, wanted, pass_of)
  claim result.keeps_no_more(needs, wanted, pass_of)

  var position_of = List<Size>.filled(pass_of.size, 0), position: Size = 0
  var demands = List.filled(pass_of.size, Demand {})
  var last_pass_of = List<Size>.filled(kind_count, 0), last_for_all: Size = 0, last_pass = no_pass
  for number, pass in pass_of {
    invariant every done in 0..number {
      is_flagged(is_off, done)
        or (position_of[done] < position
          and are_demanded(needs[done], pass_of[done], demands)
          and (wanted[done] is :only([]) or pass_of[done] <= last_pass)
          and if wanted[done] is :all_kinds {
            pass_of[done] <= last_for_all
          } else {
            is_noted(wanted[done], pass_of[done], last_pass_of)
          })
    }

    invariant last_for_all == 0 or any done in 0..number {
      not is_flagged(is_off, done) and pass_of[done] == last_for_all and wanted[done] is :all_kinds
    }

    if not is_on(is_off, number) { continue }
    position_of[number] = position
    position += 1
    if wanted[number] is not :only([]) { last_pass = max(last_pass, pass) }
    add_demands(edit demands, needs[number], pass)
    if pass == 0 { continue }
    match wanted[number] {
      :all_kinds => last_for_all = max(last_for_all, pass)
      :only(kinds) => add_kinds(edit last_pass_of, kinds, pass)
    }
  }

  if last_for_all > 0 {
    for edit last in last_pass_of { last = max(last, last_for_all) }
  }

  seated = seating.map(numbers => numbers.map(number => position_of[number]))
  Lineup { is_off, position_of, seated, demands, last_pass_of, last_pass }
}

inline fn add_demands(edit demands: List<Demand>, needs: [Dependency], pass: Size) {
  claim are_added(old demands, needs, pass, demands) and are_demanded(needs, pass, demands)

  for need in needs {
    edit demand = demands[need.prerequisite]
    demand.last_pass = max(demand.last_pass, pass)
    if need.waits { demand.is_awaited = true }
  }
}

inline fn add_kinds(edit last_pass_of: List<Size>, kinds: [Int], pass: Size) {
  claim last_pass_of.size == old last_pass_of.size and every kind, last in old last_pass_of {
    last_pass_of[kind] == if kinds.has(kind) { max(last, pass) } else { last }
  }

  for kind in kinds { last_pass_of[kind] = max(last_pass_of[kind], pass) }
}
