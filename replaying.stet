// Runs a pass after the first, from the outline that the earlier ones left. It only goes back to
// the tree for a branch that they all skipped.

part of onewalk

// A node of the outline that has been entered and not yet left. `entered` is stretched, and its
// place isn't.
type Stop<Node> { node: read Node, place: Place, entered: Tick, turn: Turn }

simd fn Plan.replay<Name, Kind, State, Node, Result: Owned, E>(
  self,
  edit caller: Caller<Name, State, Result>,
  edit explorer: Explorer<Node>,
  edit outline: Outline<Node>,
  kind_of: fn(Node) -> Kind,
  child_at: fn(Node, Int) -> read Node?,
  dispatch: Dispatch<Name, Node, State, Result, E>,
) fails E {
  hint.no_inline()
  audiences = @passes[explorer.pass].audiences
  has_back_rows = caller.skips.row_count() > 1
  var path = List<Stop<Node>>(), stretch = Stretch.new()
  for start in 0..outline.size() by 64 {
    if not caller.skips.is_anyone_watching() {
      last = outline.place(min(start + 64, outline.size()) - 1)
      if last.enter < path[path.size - 1].place.leave { continue }
    }

    var waiting = outline.sift(start, kind => has_back_rows | (audiences.front(kind) != 0))
    while waiting != 0 {
      index = start + waiting.trailing_zeros()
      waiting &= waiting - 1
      node = outline.entry(index).node
      place = outline.place(index)
      caller.leave_before(place.enter, edit path, stretch, dispatch)

      entered = place.enter + stretch.total
      caller.findings.span = Span { enter: entered, leave: entered + 1 }
      caller.findings.earlier_span = Span { enter: place.enter, leave: place.leave }
      turn = caller.enter(node, place.kind, place.depth, dispatch)
      if place.leave == place.enter + 1 and not place.is_cut {
        caller.leave(turn, node, place.kind, place.depth, dispatch)
        continue
      }

      caller.descend(turn, place.kind)
      path.push(Stop { node, place, entered, turn })
      if place.is_cut and caller.skips.is_anyone_watching() {
        caller.findings.earlier_span = Span { enter: place.leave, leave: place.leave }
        var now = entered + 1, at = 0
        while child_at(node, at) is some(child) {
          now = @explore(
            edit caller,
            edit explorer,
            child,
            place.depth + 1,
            now,
            kind_of,
            child_at,
            dispatch,
          )
          at += 1
        }

        stretch.insert(place.enter, now - (entered + 1))
      }
    }
  }

  caller.leave_before(Int.max_value(), edit path, stretch, dispatch)

  // The passes that are left need all that's known so far to be in the same ticks.
  if not stretch.is_empty() and explorer.pass + 1 < @passes.size {
    outline = outline.merged(replace(edit explorer.found, Outline.new()), stretch)
    for slot, number in @needed {
      if @pass_of[number] < explorer.pass { caller.findings.slots[slot].journal.stretch(stretch) }
    }
  }
}

// Leaves each node on the path that ends before this tick of the outline's.
inline fn Caller.leave_before<Name, State, Result, Node, E>(
  edit self,
  tick: Tick,
  edit path: List<Stop<Node>>,
  stretch: Stretch,
  dispatch: Dispatch<Name, Node, State, Result, E>,
) fails E {
  while path.last() is some(stop) and stop.place.leave < tick {
    place = stop.place
    @findings.span = Span { enter: stop.entered, leave: place.leave + stretch.total }
    @findings.earlier_span = Span { enter: place.enter, leave: place.leave }
    @ascend(stop.turn, place.kind)
    @leave(stop.turn, stop.node, place.kind, place.depth, dispatch)
    path.truncate(path.size - 1)
  }
}
