// Finds, during one pass, where an earlier pass was when it met the same node. Nodes have no ids,
// and the two passes may leave out different branches, so their own counts of events don't line up.
import ./ticks { Tick }

// When a pass entered and left a node. If it never got there, both ticks are when it left the
// ancestor whose children it skipped.
pub data Span { enter: Tick, leave: Tick, was_walked: Bool }

// The shape of what a pass walked. For each tick, it has the tick at which that node was left.
pub type Trail { left_at: List<Tick> }

pub fn Trail.new() -> Trail { Trail { left_at: [] } }

// Records the next event, which is about the node that was entered at `entered`. That's this very
// tick if the event is entering it.
pub fn Trail.record(edit self, entered: Tick) {
  now = @left_at.size
  @left_at.push(now)
  @left_at[entered] = now
}

// A later pass's place on a trail. It relies on each pass walking all of a node's children or none.
pub type Tracker { next: Tick, path: List<Span> }

pub fn Tracker.new() -> Tracker { Tracker { next: 0, path: [] } }

// Moves to the next child of the current node, or at first to the root.
pub fn Tracker.enter(edit self, trail: Trail) {
  if trail.left_at.get(@next) is some(leave) and leave > @next {
    @path.push(Span { enter: @next, leave, was_walked: true })
    @next += 1
  } else {
    @path.push(Span { enter: @next, leave: @next, was_walked: false })
  }
}

// Moves back to the parent, past whatever the earlier pass walked here and this one didn't.
pub fn Tracker.leave(edit self) {
  span = @path.pop() else panic("only a node that was entered is left")
  if span.was_walked { @next = span.leave + 1 }
}

pub fn Tracker.span(self) -> Span { @path.last() else panic("a span is only read at a node") }
