// Decides which checks are off in one run, from the names that a user gives.

part of onewalk

// Why a run can't switch some checks off.
pub type CannotSwitchOff<Name> =
  // No check has this name.
  | unknown(Name)
  // The first check is needed by the second, which would be left on.
  | needed(Name, Name)

pub CannotSwitchOff<Name: Shown> is Shown {
  fn text(self) -> Text {
    match self {
      :unknown(name) => "can't switch off {name}, which isn't among the checks"
      :needed(name, check) => "can't switch off {name}, which {check} needs"
    }
  }
}

// Whether each check is off, by number.
fn Plan.switches(self, off: [Name]) -> List<Bool> fails CannotSwitchOff<Name> {
  var is_off = List.filled(@starts.size, false)
  for name in off {
    is_off[@starts.position(name) else fail :unknown(name)] = true
  }

  for number, needs in @needs {
    if is_off[number] { continue }
    for need in needs {
      if is_off[need.prerequisite] {
        fail :needed(@starts.key_at(need.prerequisite), @starts.key_at(number))
      }
    }
  }

  is_off
}

// Ends the seats of the checks that are off, before their pass begins. Like any that have ended,
// they aren't called, and don't keep the pass reading.
fn Caller.switch_off(edit self, is_off: [Bool]) {
  if is_off.is_empty() { return }
  for at, seat in @roster.seats {
    if is_off[seat.number] { _ = @skips.end(at) }
  }
}
