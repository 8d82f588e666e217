// Runs a plan on a tree.

part of onewalk

// What one run has found so far.
type Findings<State: Owned, Result: Owned> {
  // For each check that another needs.
  slots: List<Slot<State, Result>>,
  // For each pass.
  trackers: List<Tracker>,
  trails: List<Trail>,
}

// What can be read of one check. It has a final state once its pass is over, if a check waits.
type Slot<State: Owned, Result: Owned> { journal: Journal<Result>, final_state: State? = none }

// A node that has been entered and not yet left.
type Frame<Node> { node: read Node, audience: Size, entered: Tick, next_child: Size = 0 }

// Runs every check on the tree below `root`, and returns each one's final state.
//
// `child_at(node, index)` returns a node's children in order from index 0, and then none. It and
// `kind_of` have to give the same answers in every pass. `dispatch` is called for each check on
// entering and on leaving each node that the check cares about, with that check's own state. If it
// fails, the run ends there with that failure.
pub fn Plan.run<Name, Kind, State, Node, Result: Owned, E>(
  self,
  root: Node,
  kind_of: fn(Node) -> Kind,
  child_at: fn(Node, Int) -> read Node?,
  dispatch: fn(Visit<Name, Node, State, Result>, edit State) -> Reply<Result> fails E,
) -> Map<Name, State> fails E {
  // Copying the map is much cheaper than building one, so the checks keep their states in it.
  var states = copy @starts
  var findings = Findings<State, Result> {
    slots: @needed.map(_ => Slot<State, Result> { journal: Journal.new() }),
    trackers: @passes.map(_ => Tracker.new()),
    trails: @passes.map(_ => Trail.new()),
  }

  for pass, roster in @passes {
    @walk(pass, edit states, edit findings, root, kind_of, child_at, dispatch)

    // A state can't be read in the map while another is edited, so it's moved out until the end.
    for slot in roster.awaited {
      number = @needed[slot]
      findings.slots[slot].final_state =
        replace(edit states.value_at(number), @starts.value_at(number))
    }

    // Results are dropped once nothing can read them, so memory doesn't grow with each pass.
    for slot in roster.expiring { findings.slots[slot].journal = Journal.new() }
    for earlier in roster.tracked_passes {
      if @passes[earlier].last_tracked_by == pass { findings.trails[earlier] = Trail.new() }
    }
  }

  for slot, number in @needed {
    if findings.slots[slot].final_state.take() is some(state) { states.value_at(number) = state }
  }

  states
}

// Runs one pass. The path is kept in a list, and not on the call stack, so that no tree is too
// deep.
fn Plan.walk<Name, Kind, State, Node, Result: Owned, E>(
  self,
  pass: Size,
  edit states: Map<Name, State>,
  edit findings: Findings<State, Result>,
  root: Node,
  kind_of: fn(Node) -> Kind,
  child_at: fn(Node, Int) -> read Node?,
  dispatch: fn(Visit<Name, Node, State, Result>, edit State) -> Reply<Result> fails E,
) fails E {
  roster = @passes[pass]
  var skipping = Skips.new(roster.seats.size)
  var path = List<Frame<Node>>(), arriving: read Node? = root, now: Tick = 0
  for earlier in roster.tracked_passes { findings.trackers[earlier] = Tracker.new() }

  // Each turn is one event: entering the node that's arriving, or else leaving the innermost one.
  loop {
    event: Event = if arriving is none { :leave } else { :enter }
    if arriving is some(node) {
      path.push(Frame { node, audience: roster.audiences.find(kind_of(node)), entered: now })
      for earlier in roster.tracked_passes {
        findings.trackers[earlier].enter(findings.trails[earlier])
      }
    }

    depth = path.size - 1
    frame = path[depth]
    span = Span { enter: frame.entered, leave: now, was_walked: true }
    if roster.last_tracked_by is not none { findings.trails[pass].record(frame.entered) }

    for seat in roster.audiences.seats(frame.audience) {
      // A check only skips at a node that it's told of, so it's in the audience for leaving it.
      if event is :leave { skipping.leave(seat, depth) }
      if not skipping.is_watching(seat) { continue }

      sitter = roster.seats[seat]
      visit = Visit {
        check: sitter.name,
        event,
        node: frame.node,
        depth,
        span,
        sources: sitter.sources,
        findings,
      }

      reply = dispatch(visit, edit states.value_at(sitter.number))
      if event is :enter and reply is :skip | :give_and_skip(_) { skipping.skip(seat, depth) }
      if sitter.slot is some(slot) {
        record(edit findings.slots[slot].journal, event, span, reply)
      }
    }

    if event is :leave {
      path.truncate(depth)
      for earlier in roster.tracked_passes { findings.trackers[earlier].leave() }
    }

    edit parent = path.last() else break
    arriving = none
    if skipping.is_anyone_watching() { arriving = child_at(parent.node, parent.next_child) }
    parent.next_child += 1
    now += 1
  }
}

fn record<Result: Owned>(
  edit journal: Journal<Result>,
  event: Event,
  span: Span,
  take reply: Reply<Result>,
) {
  result: Result? = match take reply {
    :give(given) | :give_and_skip(given) => given
    :go_on | :skip => none
  }

  match event {
    :enter => journal.enter(span.enter, result)
    :leave => journal.leave(span.enter, span.leave, result)
  }
}
