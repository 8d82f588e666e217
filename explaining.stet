// Tells the user what a plan's passes are, and why it takes that many.

part of onewalk

// One walk of the tree. `checks` is in the order that they're called at each event. The first pass
// has no reasons, and a later one has at least one for each of its checks.
pub data Pass<Name> { checks: List<Name>, reasons: List<Reason<Name>> }

// A need that keeps a check out of all earlier passes. Either it's for the whole tree, from a check
// in the pass just before, or it's for a check that's in this pass for reasons of its own.
pub data Reason<Name> { check: Name, need: Need<Name> }

pub Reason<Name: Shown> is Shown {
  fn text(self) -> Text {
    match @need {
      :whole_tree(name) => "{@check} waits for {name} to finish the whole tree"
      :ancestors(name) =>
        "{@check} reads the results of {name} from ancestors, so it can't run sooner"
      :descendants(name) =>
        "{@check} reads the results of {name} from descendants, so it can't run sooner"
    }
  }
}

// The passes, in the order that they run.
pub fn Plan.passes(self) -> List<Pass<Name>> {
  @passes.map(pass => Pass {
    checks: pass.seats.map(seat => seat.name),
    reasons: pass.seats.flat_map(seat => @reasons_for(seat.name, seat.number)),
  })
}

fn Plan.reasons_for(self, check: Name, number: Size) -> List<Reason<Name>> {
  var seen = Set<Need<Name>>(), reasons = List<Reason<Name>>()
  for at, need in @declared[number] {
    if @needs[number][at].holds_back(number, @pass_of) and seen.add(need) {
      reasons.push(Reason { check, need })
    }
  }

  reasons
}

// The passes as text for a person, with a line for each pass and an indented one for each reason.
pub fn Plan.explain<Name: Shown, Kind, State>(self) -> Text {
  var lines = List<Text>()
  for at, pass in @passes() {
    lines.push("pass {at + 1}: {pass.checks.map(name => "{name}").join(", ")}")
    for reason in pass.reasons { lines.push("  {reason}") }
  }

  lines.join("\n")
}
