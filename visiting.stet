// What the user's dispatch function is given.

part of onewalk

pub type Event = enter | leave

// One event, for one check, and its way to read what its prerequisites found. A read that the
// check's needs don't cover fails, even if the answer happens to be ready, so that the way checks
// are grouped into passes never shows.
pub type Visit<Name: Key + Copy + Owned, Node, State: Owned> {
  pub readonly check: read Name,
  pub readonly event: Event,
  pub readonly node: read Node,
  // How many ancestors the node has, whatever their kinds.
  pub readonly depth: Size,
  sources: read Map<Name, Source>,
  finished: [State?],
}

// What a check does about an event. `skip` hides the node's descendants from this check alone, and
// the check still leaves the node. On leaving, there's nothing left to skip.
pub type Reply = go_on | skip

// A check tried to read something of another's that its needs don't cover.
pub data Undeclared<Name> { check: Name, other: Name }

pub Undeclared<Name: Shown> is Shown {
  fn text(self) -> Text {
    "{@check} can't read the final state of {@other} without a need for :whole_tree"
  }
}

// A prerequisite's state after it has seen the whole tree. This takes a need for `:whole_tree`.
pub fn Visit.final_state(self, name: Name) -> read State fails Undeclared<Name> {
  from self

  source = @sources.get(name) else fail Undeclared { check: @check, other: name }
  if not source.waits { fail Undeclared { check: @check, other: name } }
  @finished[source.number] else panic("a check that's waited for is in an earlier pass")
}
