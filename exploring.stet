// Walks a part of the tree that no pass has read yet. For the first pass, that's all of it.

part of onewalk

// Room for a path this long saves a small run from growing it several times.
const usual_depth = 32

// A node of the tree that has been entered and not yet left. `entry` is its index in the outline,
// or -1 if it isn't there.
type Frame<Node> {
  node: read Node,
  kind: Int,
  entered: Tick,
  turn: Turn,
  entry: Int,
  next_child: Int,
}

// `found` has the nodes that this pass has read, and that a later one will want.
type Explorer<Node> { pass: Size, found: Outline<Node>, path: List<Frame<Node>> }

inline fn Explorer.new() -> Explorer<Node> {
  var path = List<Frame<Node>>()
  path.reserve(usual_depth)
  Explorer { pass: 0, found: Outline.new(), path }
}

// Hands over what was found, and frees the path, which on a deep tree is large.
fn Explorer.finish(edit self) -> Outline<Node> {
  @path = []
  replace(edit @found, Outline.new())
}

// Walks the branch at `top`, starting at the tick `start`, and returns the tick after it. The path
// is kept in a list, and not on the call stack, so that no tree is too deep.
simd fn Plan.explore<Name, Kind, State, Node, Result: Owned, Cell: Owned, E>(
  self,
  edit caller: Caller<Name, Node, State, Result, Cell>,
  edit explorer: Explorer<Node>,
  take top: read Node,
  top_depth: Int,
  start: Tick,
  kind_of: fn(Node) -> Kind,
  child_at: fn(Node, Int) -> read Node?,
  dispatch: Dispatch<Name, Node, State, Result, Cell, E>,
) -> Tick fails E {
  spec above = old caller.open

  proved require caller.is_nested() and explorer.path.is_empty()
  claim is_same_pass(old caller, caller)

  // Every node that's entered is left, so each skip that begins in the branch ends in it.
  claim if succeeds {
    caller.is_nested() and identical(caller.open, above) and explorer.path.is_empty()
  }

  lineup = caller.lineup
  var node: read Node = top, depth = top_depth, now = start
  loop {
    // The skips match the open nodes, which are those above the branch and those on the path.
    invariant caller.is_nested() and is_same_pass(old caller, caller)
    invariant is_below(above, explorer.path, top_depth, caller.open)
      and depth == top_depth + explorer.path.size

    kind = number_of(kind_of(node), @kinds)
    caller.findings.span = Span { enter: now, leave: now + 1 }
    turn = caller.enter(node, kind, depth, dispatch)
    is_cut = not caller.skips.is_anyone_active()
    is_wanted = lineup.outlined_until[kind] > explorer.pass
    if is_cut {
      // A later pass may find children here, which will have this node's results above them.
      caller.descend(turn)
      caller.ascend(turn)
    } else if child_at(node, 0) is some(child) {
      entry = if is_wanted { explorer.found.add(node) } else { -1 }
      caller.descend(turn)
      explorer.path.push(Frame { node, kind, entered: now, turn, entry, next_child: 1 })
      node = child
      depth += 1
      now += 1
      continue
    }

    if is_wanted or (is_cut and explorer.pass < lineup.last_pass) {
      place = Place { enter: now, leave: now + 1, depth, kind, is_cut }
      explorer.found.set_place(explorer.found.add(node), place)
    }

    caller.leave(turn, node, depth, dispatch)
    now += 2

    // Goes up until there's a next child, and a check that wants it.
    loop {
      edit parent = explorer.path.last() else return now
      if not caller.skips.is_anyone_active() {
        now = explorer.found.add_rest(parent.node, depth - 1, parent.next_child, now)
      } else if child_at(parent.node, parent.next_child) is some(child) {
        parent.next_child += 1
        node = child
        break
      }

      frame = explorer.path.pop() else panic("the parent is on the path")
      depth -= 1
      if frame.entry >= 0 {
        place = Place { enter: frame.entered, leave: now, depth, kind: frame.kind, is_cut: false }
        explorer.found.set_place(frame.entry, place)
      }

      caller.findings.span = Span { enter: frame.entered, leave: now }
      caller.ascend(frame.turn)
      caller.leave(frame.turn, frame.node, depth, dispatch)
      now += 1
    }
  }
}

// The open nodes are those above the branch, and then those on the path.
spec fn is_below<Node>(
  above: [Opening<Node>],
  path: [Frame<Node>],
  top_depth: Int,
  open: [Opening<Node>],
) -> Bool {
  open.size == above.size + path.size
    and identical(open[..above.size], above)
    and every at, frame in path {
      is_opening(open[above.size + at], frame.node, top_depth + at, frame.turn)
    }
}
