// Runs a plan on a tree.

part of onewalk

// Room for a path this long saves a small run from growing it several times.
const usual_depth = 32

// Runs every check on the tree below `root`, and returns each one's final state.
//
// `child_at(node, index)` returns a node's children in order from index 0, and then none. It and
// `kind_of` are asked about a node only in the first pass that needs the answer, so the tree
// mustn't change during the run. `dispatch` is called for each check on entering and on leaving
// each node that the check cares about, with that check's own state. If it fails, the run ends
// there with that failure.
pub fn Plan.run<Name, Kind, State, Node, Result: Owned, E>(
  self,
  root: Node,
  kind_of: fn(Node) -> Kind,
  child_at: fn(Node, Int) -> read Node?,
  dispatch: fn(Visit<Name, Node, State, Result>, edit State) -> Reply<Result> fails E,
) -> Map<Name, State> fails E {
  first = @passes.first() else return Map()
  slots = @needed.map(_ => Slot<State, Result> { journal: Journal.new() })

  // Copying the map is much cheaper than building one, so the checks keep their states in it.
  var caller = Caller {
    roster: first,
    states: copy @starts,
    findings: Findings { slots },
    skips: Skips.new(first.seats.size),
  }

  var explorer = Explorer<Node> { pass: 0, found: Outline.new(), path: [] }
  explorer.path.reserve(usual_depth)
  _ = @explore(edit caller, edit explorer, root, 0, 0, kind_of, child_at, dispatch)
  @end_pass(edit caller)

  var outline = explorer.finish()
  for pass in 1..@passes.size {
    caller.roster = @passes[pass]
    caller.skips = Skips.new(@passes[pass].seats.size)
    explorer.pass = pass
    stretch = @replay(edit caller, edit explorer, edit outline, kind_of, child_at, dispatch)
    @end_pass(edit caller)

    // The passes that are left need all that's known so far to be in the same ticks.
    if not stretch.is_empty() and pass + 1 < @passes.size {
      outline = outline.merged(explorer.finish(), stretch)
      for slot, number in @needed {
        if @pass_of[number] < pass { caller.findings.slots[slot].journal.stretch(stretch) }
      }
    }
  }

  for slot, number in @needed {
    if caller.findings.slots[slot].final_state.take() is some(state) {
      caller.states.value_at(number) = state
    }
  }

  take caller.states
}

fn Plan.end_pass<Name, Kind, State, Result: Owned>(self, edit caller: Caller<Name, State, Result>) {
  roster = caller.roster

  // A state can't be read in the map while another is edited, so it's moved out until the end.
  for slot in roster.awaited {
    number = @needed[slot]
    caller.findings.slots[slot].final_state =
      replace(edit caller.states.value_at(number), @starts.value_at(number))
  }

  // Results are dropped once nothing can read them, so memory doesn't grow with each pass.
  for slot in roster.expiring { caller.findings.slots[slot].journal = Journal.new() }
}
