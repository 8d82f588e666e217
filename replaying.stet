// Runs a pass after the first, from the outline that the earlier ones left. It only goes back to
// the tree for a branch that they all skipped, or that they ended before.

part of onewalk

// A node of the outline that has been entered and not yet left. `entered` is in this pass's ticks,
// and `leave` is in the outline's.
type Stop { entry: Int, entered: Tick, leave: Tick, turn: Turn }

// Returns how the ticks were stretched by the branches that this pass was the first to read. The
// outline isn't changed, but only an `edit` parameter's nodes can be kept without borrowing it.
simd fn Plan.replay<Name, Kind, State, Node, Result: Owned, Cell: Owned, E>(
  self,
  edit caller: Caller<Name, Node, State, Result, Cell>,
  edit explorer: Explorer<Node>,
  edit outline: Outline<Node>,
  kind_of: fn(Node) -> Kind,
  child_at: fn(Node, Int) -> read Node?,
  dispatch: Dispatch<Name, Node, State, Result, Cell, E>,
) -> Stretch fails E {
  proved require caller.is_nested() and caller.open.is_empty() and explorer.path.is_empty()
  claim is_same_pass(old caller, caller)

  // Every node that's entered is left, so each skip ends.
  claim if succeeds {
    caller.is_nested() and caller.open.is_empty() and explorer.path.is_empty()
  }

  audiences = @passes[explorer.pass].audiences

  // The seats that aren't watching yet are left out, so the pass needn't stop at their kinds.
  front = caller.skips.watching(0)
  has_back_rows = caller.skips.has_active_back_rows()
  var path = List<Stop>(), stretch = Stretch.new()
  path.reserve(usual_depth)
  for start in 0..outline.size() by 64 {
    // The path has just the open nodes, each with the turn that will end its skips.
    invariant caller.is_nested() and are_open(path, outline, caller.open)

    if caller.skips.remaining == 0 { break }

    // These entries can all be passed over if they're in a branch that everyone is skipping.
    if not caller.skips.is_anyone_active() {
      last = outline.place(min(start + 64, outline.size()) - 1)
      if last.enter < path[path.size - 1].leave { continue }
    }

    var waiting = if has_back_rows {
      outline.sift(start, _ => true)
    } else {
      outline.sift(start, kind => audiences.front(kind) & front != 0)
    }

    while waiting != 0 {
      entry = start + waiting.trailing_zeros()
      waiting &= waiting - 1
      node = outline.entries[entry].node
      place = outline.place(entry)
      caller.leave_through(place.enter - 1, outline, edit path, stretch.total, dispatch)
      caller.reach(place.enter)

      entered = place.enter + stretch.total
      if not place.is_rest() {
        caller.findings.span = Span { enter: entered, leave: entered + 1 }
        caller.findings.earlier_span = Span { enter: place.enter, leave: place.leave }
        turn = caller.enter(node, place.kind, place.depth, dispatch)
        if place.leave == place.enter + 1 and not place.is_cut {
          caller.reach(place.leave)
          caller.leave(turn, node, place.depth, dispatch)
          continue
        }

        caller.descend(turn)
        path.push(Stop { entry, entered, leave: place.leave, turn })
      }

      if place.is_cut and caller.skips.is_anyone_active() {
        caller.findings.earlier_span = Span { enter: place.leave, leave: place.leave }
        var now = entered + 1, at = place.first_child
        while child_at(node, at) is some(child) {
          now = @explore(
            edit caller,
            edit explorer,
            child,
            place.depth + 1,
            now,
            kind_of,
            child_at,
            dispatch,
          )
          at += 1
          if not caller.skips.is_anyone_active() {
            now = explorer.found.add_rest(node, place.depth, at, now)
            break
          }
        }

        stretch.insert(place.enter, now - (entered + 1))
      }
    }
  }

  caller.leave_through(Int.max_value(), outline, edit path, stretch.total, dispatch)
  stretch
}

// Leaves each node on the path that ends by this tick of the outline's. This pass's own ticks
// are ahead of those by `shift`.
inline fn Caller.leave_through<Name, Node, State, Result, Cell, E>(
  edit self,
  tick: Tick,
  outline: Outline<Node>,
  edit path: List<Stop>,
  shift: Int,
  dispatch: Dispatch<Name, Node, State, Result, Cell, E>,
) fails E {
  proved require @is_nested() and are_open(path, outline, @open)
  claim if succeeds { @is_nested() and are_open(path, outline, @open) }
  claim path.is_prefix_of(old path) and every stop in (old path)[path.size..] { stop.leave <= tick }
  claim if succeeds { path.last() is none or path[path.size - 1].leave > tick }

  while path.last() is some(stop) and stop.leave <= tick {
    invariant @is_nested() and are_open(path, outline, @open) and is_same_pass(old self, self)

    place = outline.place(stop.entry)
    @findings.span = Span { enter: stop.entered, leave: place.leave + shift }
    @findings.earlier_span = Span { enter: place.enter, leave: place.leave }
    @reach(place.leave)
    @ascend(stop.turn)
    @leave(stop.turn, outline.entries[stop.entry].node, place.depth, dispatch)
    path.truncate(path.size - 1)
  }
}

// The open nodes are those on the path.
spec fn are_open<Node>(path: [Stop], outline: Outline<Node>, open: [Opening<Node>]) -> Bool {
  open.size == path.size and every at, stop in path {
    0 <= stop.entry < outline.size()
      and stop.leave == outline.places[stop.entry].leave
      and is_opening(
        open[at],
        outline.entries[stop.entry].node,
        outline.places[stop.entry].depth,
        stop.turn,
      )
  }
}
