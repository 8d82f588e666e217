// Runs a plan on a tree.

part of onewalk

// A node that has been entered and not yet left.
type Frame<Node> { node: read Node, kind: Size, entered: Tick, turn: Turn, next_child: Size }

// Runs every check on the tree below `root`, and returns each one's final state.
//
// `child_at(node, index)` returns a node's children in order from index 0, and then none. It and
// `kind_of` have to give the same answers in every pass. `dispatch` is called for each check on
// entering and on leaving each node that the check cares about, with that check's own state. If it
// fails, the run ends there with that failure.
pub fn Plan.run<Name, Kind, State, Node, Result: Owned, E>(
  self,
  root: Node,
  kind_of: fn(Node) -> Kind,
  child_at: fn(Node, Int) -> read Node?,
  dispatch: fn(Visit<Name, Node, State, Result>, edit State) -> Reply<Result> fails E,
) -> Map<Name, State> fails E {
  first = @passes.first() else return Map()
  findings = Findings<State, Result> {
    slots: @needed.map(_ => Slot<State, Result> { journal: Journal.new() }),
    trackers: @passes.map(_ => Tracker.new()),
    trails: @passes.map(_ => Trail.new()),
  }

  // Copying the map is much cheaper than building one, so the checks keep their states in it.
  var caller = Caller { roster: first, states: copy @starts, findings, skips: Skips.new(0) }
  for pass, roster in @passes {
    caller.roster = roster
    caller.skips = Skips.new(roster.seats.size)
    @walk(pass, edit caller, root, kind_of, child_at, dispatch)

    // A state can't be read in the map while another is edited, so it's moved out until the end.
    for slot in roster.awaited {
      number = @needed[slot]
      caller.findings.slots[slot].final_state =
        replace(edit caller.states.value_at(number), @starts.value_at(number))
    }

    // Results are dropped once nothing can read them, so memory doesn't grow with each pass.
    for slot in roster.expiring { caller.findings.slots[slot].journal = Journal.new() }
    for earlier in roster.tracked_passes {
      if @passes[earlier].last_tracked_by == pass { caller.findings.trails[earlier] = Trail.new() }
    }
  }

  for slot, number in @needed {
    if caller.findings.slots[slot].final_state.take() is some(state) {
      caller.states.value_at(number) = state
    }
  }

  take caller.states
}

// Runs one pass. The path is kept in a list, and not on the call stack, so that no tree is too
// deep.
fn Plan.walk<Name, Kind, State, Node, Result: Owned, E>(
  self,
  pass: Size,
  edit caller: Caller<Name, State, Result>,
  root: Node,
  kind_of: fn(Node) -> Kind,
  child_at: fn(Node, Int) -> read Node?,
  dispatch: Dispatch<Name, Node, State, Result, E>,
) fails E {
  roster = @passes[pass]
  var path = List<Frame<Node>>(), arriving: read Node? = root, now: Tick = 0
  for earlier in roster.tracked_passes { caller.findings.trackers[earlier] = Tracker.new() }

  // Each turn is one event: entering the node that's arriving, or else leaving the innermost one.
  loop {
    if arriving is some(node) {
      for earlier in roster.tracked_passes {
        caller.findings.trackers[earlier].enter(caller.findings.trails[earlier])
      }

      if roster.last_tracked_by is not none { caller.findings.trails[pass].record(now) }
      caller.findings.span = Span { enter: now, leave: now, was_walked: true }
      kind = @number_of(kind_of(node))
      turn = caller.enter(node, kind, path.size, dispatch)
      caller.descend(turn, kind)
      path.push(Frame { node, kind, entered: now, turn, next_child: 0 })
    } else {
      frame = path.pop() else panic("only a node that was entered is left")
      if roster.last_tracked_by is not none { caller.findings.trails[pass].record(frame.entered) }
      caller.findings.span = Span { enter: frame.entered, leave: now, was_walked: true }
      caller.ascend(frame.turn, frame.kind)
      caller.leave(frame.turn, frame.node, frame.kind, path.size, dispatch)
      for earlier in roster.tracked_passes { caller.findings.trackers[earlier].leave() }
    }

    edit parent = path.last() else break
    arriving = none
    if caller.skips.is_anyone_watching() { arriving = child_at(parent.node, parent.next_child) }
    parent.next_child += 1
    now += 1
  }
}
