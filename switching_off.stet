// Decides which checks are off in one run, from the names that a user gives.

part of onewalk

// Why a run can't switch some checks off.
pub type CannotSwitchOff<Name> =
  // No check has this name.
  | unknown(Name)
  // The first check is needed by the second, which would be left on.
  | needed(Name, Name)

pub CannotSwitchOff<Name: Shown> is Shown {
  fn text(self) -> Text {
    match self {
      :unknown(name) => "can't switch off {name}, which isn't among the checks"
      :needed(name, check) => "can't switch off {name}, which {check} needs"
    }
  }
}

fn Plan.lineup_without(self, off: [Name]) -> Lineup fails CannotSwitchOff<Name> {
  claim succeeds == @can_switch_off(off)
  claim if succeeds { are_numbers_of(off, @starts, result.off) }
  claim if succeeds { result.keeps_enough(@needs, @wanted, @pass_of) }
  claim if succeeds { result.keeps_no_more(@needs, @wanted, @pass_of) }

  lineup_of(@numbers_off(off), @passes, @needs, @wanted, @pass_of, @kinds.size + 1)
}

// The numbers of the checks to switch off, if that can be done.
fn Plan.numbers_off(self, off: [Name]) -> CheckSet fails CannotSwitchOff<Name> {
  claim succeeds == @can_switch_off(off)

  // Just the checks that are named are off, whatever the list's order or repeats.
  claim if succeeds { are_numbers_of(off, @starts, result) }

  // No check is left to read the results of one that never runs.
  claim if succeeds {
    every number, needs in @needs {
      result.has(number) or every need in needs { not result.has(need.prerequisite) }
    }
  }

  // Every refusal is true, and the first unknown name is the one that's given.
  claim if fails :unknown(name) { off.first_where(it => not @starts.has(it)) == name }
  claim if fails :needed(name, check) {
    off.all(it => @starts.has(it))
      and off.has(name)
      and not off.has(check)
      and @starts.position(check) is some(number)
      and names_any(@declared[number], name)
  }

  numbers = numbers_for(off, @starts)
  for number, needs in @needs {
    if needs.is_empty() or numbers.has(number) { continue }
    for at, need in needs {
      if numbers.has(need.prerequisite) {
        prove names_any(@declared[number], @starts.key_at(need.prerequisite)) by {
          prove is_for(@declared[number][at], @starts.key_at(need.prerequisite))
        }

        fail :needed(@starts.key_at(need.prerequisite), @starts.key_at(number))
      }
    }
  }

  numbers
}

fn numbers_for<Name: Key + Copy + Owned, State>(names: [Name], starts: Map<Name, State>) -> CheckSet
    fails CannotSwitchOff<Name> {
  claim succeeds == every name in names { starts.has(name) }
  claim if succeeds { are_numbers_of(names, starts, result) }
  claim if fails { fails :unknown(_) }
  claim if fails :unknown(name) { names.first_where(it => not starts.has(it)) == name }

  var numbers = CheckSet.new(starts.size)
  for name in names { numbers.add(starts.position(name) else fail :unknown(name)) }

  numbers
}

spec fn are_numbers_of<Name: Key, State>(
  names: [Name],
  starts: Map<Name, State>,
  numbers: CheckSet,
) -> Bool {
  every number: Size {
    numbers.has(number) == (number < starts.size and names.has(starts.key_at(number)))
  }
}

// Each name is a check's, and no check that's left on has declared a need for any of them.
spec fn Plan.can_switch_off(self, off: [Name]) -> Bool {
  (every name in off { @starts.has(name) }) and every number, needs in @declared {
    off.has(@starts.key_at(number)) or every name in off { not names_any(needs, name) }
  }
}
