// Runs a plan on a tree.

part of onewalk

// What one run has found so far.
type Findings<State: Owned, Result: Owned> {
  // For each check.
  finished: List<State?>,
  journals: List<Journal<Result>>,
  // For each pass.
  trackers: List<Tracker>,
  trails: List<Trail>,
}

// Frees all that a pass recorded, apart from its checks' final states.
fn Findings.forget(edit self, pass: Size, checks: [Size]) {
  @trackers[pass] = Tracker.new()
  @trails[pass] = Trail.new()
  for number in checks { @journals[number] = Journal.new() }
}

// A node that has been entered and not yet left.
type Frame<Node> { node: read Node, audience: Size, entered: Tick, next_child: Size = 0 }

// Runs every check on the tree below `root`, and returns each one's final state.
//
// `child_at(node, index)` returns a node's children in order from index 0, and then none. It and
// `kind_of` have to give the same answers in every pass. `dispatch` is called for each check on
// entering and on leaving each node that the check cares about, with that check's own state. If it
// fails, the run ends there with that failure.
pub fn Plan.run<Name, Kind, State, Node, Result: Owned, E>(
  self,
  root: Node,
  kind_of: fn(Node) -> Kind,
  child_at: fn(Node, Int) -> read Node?,
  dispatch: fn(Visit<Name, Node, State, Result>, edit State) -> Reply<Result> fails E,
) -> Map<Name, State> fails E {
  var findings = Findings<State, Result> {
    finished: List<State?>.filled(@checks.size, none),
    journals: @checks.map(_ => Journal<Result>.new()),
    trackers: @passes.map(_ => Tracker.new()),
    trails: @passes.map(_ => Trail.new()),
  }

  for pass, roster in @passes {
    @walk(pass, edit findings, root, kind_of, child_at, dispatch)

    // Results are dropped once nothing can read them, so memory doesn't grow with each pass.
    if roster.last_tracked_by is none { findings.forget(pass, roster.checks) }
    for earlier in roster.tracked_passes {
      tracked = @passes[earlier]
      if tracked.last_tracked_by == pass { findings.forget(earlier, tracked.checks) }
    }
  }

  var by_name = Map<Name, State>()
  for number, state in take findings.finished {
    by_name[@checks[number].name] = state else panic("every check is in a pass")
  }

  by_name
}

// Runs one pass. The path is kept in a list, and not on the call stack, so that no tree is too
// deep.
fn Plan.walk<Name, Kind, State, Node, Result: Owned, E>(
  self,
  pass: Size,
  edit findings: Findings<State, Result>,
  root: Node,
  kind_of: fn(Node) -> Kind,
  child_at: fn(Node, Int) -> read Node?,
  dispatch: fn(Visit<Name, Node, State, Result>, edit State) -> Reply<Result> fails E,
) fails E {
  roster = @passes[pass]
  var states = roster.checks.map(number => @checks[number].start)
  var skipping = Skips.new(roster.checks.size)
  var path = List<Frame<Node>>(), arriving: read Node? = root, now: Tick = 0
  for earlier in roster.tracked_passes { findings.trackers[earlier] = Tracker.new() }

  // Each turn is one event: entering the node that's arriving, or else leaving the innermost one.
  loop {
    event: Event = if arriving is none { :leave } else { :enter }
    if arriving is some(node) {
      path.push(Frame { node, audience: roster.audiences.find(kind_of(node)), entered: now })
      for earlier in roster.tracked_passes {
        findings.trackers[earlier].enter(findings.trails[earlier])
      }
    }

    depth = path.size - 1
    frame = path[depth]
    span = Span { enter: frame.entered, leave: now, was_walked: true }
    if roster.last_tracked_by is not none { findings.trails[pass].record(frame.entered) }

    for seat in roster.audiences.seats(frame.audience) {
      // A check only skips at a node that it's told of, so it's in the audience for leaving it.
      if event is :leave { skipping.leave(seat, depth) }
      if not skipping.is_watching(seat) { continue }

      number = roster.checks[seat]
      visit = Visit {
        check: @checks[number].name,
        event,
        node: frame.node,
        depth,
        span,
        sources: @sources[number],
        findings,
      }

      reply = dispatch(visit, edit states[seat])
      if event is :enter and reply is :skip | :give_and_skip(_) { skipping.skip(seat, depth) }
      if @is_needed[number] { record(edit findings.journals[number], event, span, reply) }
    }

    if event is :leave {
      path.truncate(depth)
      for earlier in roster.tracked_passes { findings.trackers[earlier].leave() }
    }

    edit parent = path.last() else break
    arriving = none
    if skipping.is_anyone_watching() { arriving = child_at(parent.node, parent.next_child) }
    parent.next_child += 1
    now += 1
  }

  for seat, state in take states { findings.finished[roster.checks[seat]] = state }
}

fn record<Result: Owned>(
  edit journal: Journal<Result>,
  event: Event,
  span: Span,
  take reply: Reply<Result>,
) {
  result: Result? = match take reply {
    :give(given) | :give_and_skip(given) => given
    :go_on | :skip => none
  }

  match event {
    :enter => journal.enter(span.enter, result)
    :leave => journal.leave(span.enter, span.leave, result)
  }
}
