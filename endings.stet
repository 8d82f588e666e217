// Records which checks in a run have ended early, and decides who is cut short, when and by whom.
// Checks are just numbers here, in the order that they were given.
import ./schedule { Dependency }
import ./stretches { Stretch }
import ./ticks { Tick }

// This is before every event, and no stretch moves it.
pub const before_root = -1

// A check is told of nothing more from the event `at`, because `culprit` failed. That's the check
// itself, unless it was cut short.
pub data Fault { at: Tick, culprit: Size }

pub type Ending = done | fault(Fault)

// A check that isn't here is still going, or reached the end.
pub type Endings { pub readonly by_check: Map<Size, Ending> }
  // Only a check that has itself failed is ever blamed.
  claim every _, ending in @by_check {
    if ending is :fault(fault) {
      @by_check.get(fault.culprit) is some(:fault(own)) and own.culprit == fault.culprit
    }
  }

pub fn Endings.new() -> Endings { Endings { by_check: Map() } }

pub fn Endings.set_done(edit self, check: Size) {
  require not @by_check.has(check)

  @by_check[check] = :done
}

pub fn Endings.set_failed(edit self, check: Size, at: Tick) {
  require not @by_check.has(check)

  @by_check[check] = :fault(Fault { at, culprit: check })
}

pub fn Endings.fault_of(self, check: Size) -> Fault? {
  if @by_check.get(check) is some(:fault(fault)) { fault } else { none }
}

// Of the faults so far, the one that cuts short a check with these needs, unless it ends sooner.
pub fn Endings.first_fault(self, needs: [Dependency]) -> Fault? {
  // A check is cut short just if a prerequisite failed or was cut short, and never too late.
  claim (result is none) == every need in needs { @fault_of(need.prerequisite) is none }
  claim if result is some(first) { @is_soonest(first, needs) }

  var first: Fault? = none
  for at, need in needs {
    invariant (first is none) == every done in needs[..at] { @fault_of(done.prerequisite) is none }
    invariant if first is some(so_far) { @is_soonest(so_far, needs[..at]) }

    cause = @fault_of(need.prerequisite) else continue
    fault = Fault { at: if need.waits { before_root } else { cause.at }, culprit: cause.culprit }
    if first is some(other) and (other.at, other.culprit) <= (fault.at, fault.culprit) { continue }
    first = fault
  }

  first
}

// Finds the blame for a check whose pass is over, once its prerequisites have been settled. That
// can't be done as it's cut short, since another check may yet fail at the same event.
pub fn Endings.settle(edit self, check: Size, needs: [Dependency]) {
  // A check that had ended keeps its outcome, and so do all the others.
  claim every other: Size {
    if other != check or (old @by_check).has(check) {
      @by_check.get(other) == (old @by_check).get(other)
    }
  }

  claim if not (old @by_check).has(check) { @fault_of(check) == (old self).first_fault(needs) }

  if not @by_check.has(check) and @first_fault(needs) is some(fault) {
    @by_check[check] = :fault(fault)
  }
}

// Moves the faults of the checks before this pass into its ticks.
pub fn Endings.stretch(edit self, stretch: Stretch, pass: Size, pass_of: [Size]) {
  cursor = stretch.cursor()
  for check, edit ending in @by_check {
    if pass_of[check] < pass and edit ending is :fault(fault) { fault.at = cursor.peek(fault.at) }
  }
}

// One of these needs brings this fault, and none brings a sooner one, or one as soon whose culprit
// was given earlier. A need for the whole tree brings its fault before tick 0, which is the root's.
spec fn Endings.is_soonest(self, fault: Fault, needs: [Dependency]) -> Bool {
  (any need in needs {
    @fault_of(need.prerequisite) is some(cause)
      and fault.culprit == cause.culprit
      and fault.at == if need.waits { -1 } else { cause.at }
  })
    and every need in needs {
      if @fault_of(need.prerequisite) is some(cause) {
        at = if need.waits { -1 } else { cause.at }
        fault.at < at or (fault.at == at and fault.culprit <= cause.culprit)
      }
    }
}
