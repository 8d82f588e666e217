// Runs a plan on a tree.

part of onewalk

// A node that has been entered and not yet left.
type Frame<Node> { node: read Node, audience: Size, next_child: Size }

// Runs every check on the tree below `root`, and returns each one's final state.
//
// `child_at(node, index)` returns a node's children in order from index 0, and then none. It and
// `kind_of` have to give the same answers in every pass. `dispatch` is called for each check on
// entering and on leaving each node that the check cares about, with that check's own state. If it
// fails, the run ends there with that failure.
pub fn Plan.run<Name, Kind, State, Node, E>(
  self,
  root: Node,
  kind_of: fn(Node) -> Kind,
  child_at: fn(Node, Int) -> read Node?,
  dispatch: fn(Visit<Name, Node, State>, edit State) -> Reply fails E,
) -> Map<Name, State> fails E {
  var finished = List<State?>.filled(@checks.size, none)
  for pass in @passes {
    states = @walk(pass, finished, root, kind_of, child_at, dispatch)
    for seat, state in take states { finished[pass.checks[seat]] = state }
  }

  var by_name = Map<Name, State>()
  for number, state in take finished {
    by_name[@checks[number].name] = state else panic("every check is in a pass")
  }

  by_name
}

// Runs one pass, and returns the final state for each of its seats. The path is kept in a list, and
// not on the call stack, so that no tree is too deep.
fn Plan.walk<Name, Kind, State, Node, E>(
  self,
  pass: Roster<Kind>,
  finished: [State?],
  root: Node,
  kind_of: fn(Node) -> Kind,
  child_at: fn(Node, Int) -> read Node?,
  dispatch: fn(Visit<Name, Node, State>, edit State) -> Reply fails E,
) -> List<State> fails E {
  var states = pass.checks.map(number => @checks[number].start)
  var skipping = Skips.new(pass.checks.size)
  var path = List<Frame<Node>>(), arriving: read Node? = root
  loop {
    event: Event = if arriving is some(node) {
      path.push(Frame { node, audience: pass.audiences.find(kind_of(node)), next_child: 0 })
      :enter
    } else {
      :leave
    }

    depth = path.size - 1
    frame = path[depth]
    for seat in pass.audiences.seats(frame.audience) {
      // A check only skips at a node that it's told of, so it's in the audience for leaving it.
      if event is :leave { skipping.leave(seat, depth) }
      if not skipping.is_watching(seat) { continue }

      number = pass.checks[seat]
      visit = Visit {
        check: @checks[number].name,
        event,
        node: frame.node,
        depth,
        sources: @sources[number],
        finished,
      }

      reply = dispatch(visit, edit states[seat])
      if reply is :skip and event is :enter { skipping.skip(seat, depth) }
    }

    if event is :leave { path.truncate(depth) }
    edit parent = path.last() else return states
    arriving = if skipping.is_anyone_watching() {
      child_at(parent.node, parent.next_child)
    } else {
      none
    }

    parent.next_child += 1
  }
}
