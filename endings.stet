// Records which checks in a run have ended early, and decides who is cut short, when and by whom.
// Checks are just numbers here, in the order that they were given.
import ./schedule { Dependency }
import ./stretches { Stretch }
import ./ticks { Tick }

// This is before every event, and no stretch moves it.
pub const before_root = -1

// A check is told of nothing more from the event `at`, because `culprit` failed. That's the check
// itself, unless it was cut short.
pub data Fault { at: Tick, culprit: Size }

pub type Ending = done | fault(Fault)

// A check that isn't here is still going, or reached the end.
pub type Endings { pub readonly by_check: Map<Size, Ending> }

pub fn Endings.new() -> Endings { Endings { by_check: Map() } }

pub fn Endings.set_done(edit self, check: Size) { @by_check[check] = :done }

pub fn Endings.set_failed(edit self, check: Size, at: Tick) {
  @by_check[check] = :fault(Fault { at, culprit: check })
}

pub fn Endings.fault_of(self, check: Size) -> Fault? {
  if @by_check.get(check) is some(:fault(fault)) { fault } else { none }
}

// Of the faults so far, the one that cuts short a check with these needs, unless it ends sooner.
pub fn Endings.first_fault(self, needs: [Dependency]) -> Fault? {
  var first: Fault? = none
  for need in needs {
    cause = @fault_of(need.prerequisite) else continue
    fault = Fault { at: if need.waits { before_root } else { cause.at }, culprit: cause.culprit }
    if first is some(other) and (other.at, other.culprit) <= (fault.at, fault.culprit) { continue }
    first = fault
  }

  first
}

// Finds the blame for a check whose pass is over, once its prerequisites have been settled. That
// can't be done as it's cut short, since another check may yet fail at the same event.
pub fn Endings.settle(edit self, check: Size, needs: [Dependency]) {
  if not @by_check.has(check) and @first_fault(needs) is some(fault) {
    @by_check[check] = :fault(fault)
  }
}

// Moves the faults of the checks before this pass into its ticks.
pub fn Endings.stretch(edit self, stretch: Stretch, pass: Size, pass_of: [Size]) {
  cursor = stretch.cursor()
  for check, edit ending in @by_check {
    if pass_of[check] < pass and edit ending is :fault(fault) { fault.at = cursor.peek(fault.at) }
  }
}
