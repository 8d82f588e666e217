// What the user's dispatch function is given.

part of onewalk

pub type Event = enter | leave

// One event, for one check.
pub type Visit<Name, Node> {
  pub readonly check: read Name,
  pub readonly event: Event,
  pub readonly node: read Node,
  // How many ancestors the node has, whatever their kinds.
  pub readonly depth: Size,
}

// What a check does about an event. `skip` hides the node's descendants from this check alone, and
// the check still leaves the node. On leaving, there's nothing left to skip.
pub type Reply = go_on | skip
