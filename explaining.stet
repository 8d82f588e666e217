// Tells the user what a plan's passes are, and why it takes that many.

part of onewalk

// One walk of the tree. `checks` is in the order that they're called at each event. The first pass
// has no reasons, and a later one has at least one for each of its checks.
pub data Pass<Name> { checks: List<Name>, reasons: List<Reason<Name>> }

// A need that keeps a check out of all earlier passes. Either it's for the whole tree, from a check
// in the pass just before, or it's for a check that's in this pass for reasons of its own.
pub data Reason<Name> { check: Name, need: Need<Name> }

pub Reason<Name: Shown> is Shown {
  fn text(self) -> Text {
    match @need {
      :whole_tree(name) => "{@check} waits for {name} to finish the whole tree"
      :ancestors(name) =>
        "{@check} reads the results of {name} from ancestors, so it can't run sooner"
      :descendants(name) =>
        "{@check} reads the results of {name} from descendants, so it can't run sooner"
    }
  }
}

// The passes, in the order that they run.
pub fn Plan.passes(self) -> List<Pass<Name>> {
  claim result.size == @passes.size
  claim every at, pass in result {
    pass.checks == @passes[at].seats.map(seat => seat.name)
      and lists_reasons(self, pass.reasons, @passes[at].seats)
  }

  // Every check outside the first pass is explained.
  claim every at, pass in result { at == 0 or explains_each_check(pass) }

  List.filled_by(@passes.size, at => @describe(at))
}

fn Plan.describe(self, at: Size) -> Pass<Name> {
  claim result.checks == @passes[at].seats.map(seat => seat.name)
  claim lists_reasons(self, result.reasons, @passes[at].seats)
  claim at == 0 or explains_each_check(result)

  seats = @passes[at].seats
  reasons = seats.flat_map(seat => @reasons_for(seat.name, seat.number))
  prove every seat in seats {
    if at > 0 {
      any reason in reasons { reason.check == seat.name }
    }
  } by {
    prove reasons.has(@reasons_for(seat.name, seat.number)[0])
  }

  Pass { checks: seats.map(seat => seat.name), reasons }
}

fn Plan.reasons_for(self, check: Name, number: Size) -> List<Reason<Name>> {
  claim every reason in result { reason.check == check and @is_forced_by(number, reason.need) }
  claim every need: Need<Name> {
    if @is_forced_by(number, need) { result.has(Reason { check, need }) }
  }

  claim if @pass_of[number] > 0 { result.size > 0 }

  var seen = Set<Need<Name>>(), reasons = List<Reason<Name>>()
  for at, need in @declared[number] {
    invariant every reason in reasons {
      reason.check == check and @is_forced_by(number, reason.need)
    }

    invariant every listed in seen { reasons.has(Reason { check, need: listed }) }
    invariant every done in 0..at {
      if @pass_of[number] > 0
          and schedule.is_just_met(@needs[number][done], @pass_of[number], @pass_of) {
        seen.has(@declared[number][done])
      }
    }

    if @needs[number][at].holds_back(number, @pass_of) and seen.add(need) {
      reasons.push(Reason { check, need })
    }
  }

  reasons
}

// The passes as text for a person, with a line for each pass and an indented one for each reason.
pub fn Plan.explain<Name: Shown, Kind, State>(self) -> Text {
  var lines = List<Text>()
  for at, pass in @passes() {
    lines.push("pass {at + 1}: {pass.checks.map(name => "{name}").join(", ")}")
    for reason in pass.reasons { lines.push("  {reason}") }
  }

  lines.join("\n")
}

// The check declared this need, which is met in the check's pass and wouldn't be in the one before.
spec fn Plan.is_forced_by(self, number: Int, need: Need<Name>) -> Bool {
  0 <= number < @declared.size and @pass_of[number] > 0 and any at, declared in @declared[number] {
    declared == need and schedule.is_just_met(@needs[number][at], @pass_of[number], @pass_of)
  }
}

// The reasons are all the needs that force these seats into their pass, and no others.
spec fn lists_reasons<Name: Key + Copy + Owned, Kind: Key + Copy + Owned, State: Copy + Owned>(
  plan: Plan<Name, Kind, State>,
  reasons: [Reason<Name>],
  seats: [Seat<Name>],
) -> Bool {
  (every reason in reasons {
    any seat in seats {
      seat.name == reason.check and plan.is_forced_by(seat.number, reason.need)
    }
  })
    and every seat in seats {
      every need: Need<Name> {
        if plan.is_forced_by(seat.number, need) { reasons.has(Reason { check: seat.name, need }) }
      }
    }
}

spec fn explains_each_check<Name: Key>(pass: Pass<Name>) -> Bool {
  every check in pass.checks {
    any reason in pass.reasons { reason.check == check }
  }
}
