// Keeps each check's state in its cell, which is its entry in the map that the run returns. That
// way, no state is copied at the end.

part of onewalk

// How a cell holds a state. There's a layout for each way of running, so one walk does for both.
trait Layout<Cell, State> {
  cell_of(self, take state: State) -> Cell

  replace_state(self, edit cell: Cell, take state: State) -> State
    claim identical(result, @state_in(old cell))

  spec state_in(self, cell: Cell) -> State
}

// In an ordinary run, a cell is just the state.
data BareStates<State> {}

BareStates<State: Owned> is Layout<State, State> {
  fn cell_of(self, take state: State) -> State { state }
  fn replace_state(self, edit cell: State, take state: State) -> State { replace(edit cell, state) }
  spec fn state_in(self, cell: State) -> State { cell }
}

// In a run that keeps going, it's the check's report.
data Reports<Name, State, E> {}

Reports<Name, State: Owned, E> is Layout<Report<Name, State, E>, State> {
  fn cell_of(self, take state: State) -> Report<Name, State, E> {
    Report { state, outcome: :finished }
  }

  fn replace_state(self, edit cell: Report<Name, State, E>, take state: State) -> State {
    replace(edit cell.state, state)
  }

  spec fn state_in(self, cell: Report<Name, State, E>) -> State { cell.state }
}

// A cell for each check that's on, in the order given, with a copy of that check's start.
fn Plan.cells<Name, Kind, State, Cell: Owned>(
  self,
  lineup: Lineup,
  layout: any Layout<Cell, State>,
) -> Map<Name, Cell> {
  var cells = Map<Name, Cell>()
  cells.reserve(@starts.size)
  var number = 0
  for name, start in @starts {
    if not lineup.off.has(number) { cells[name] = layout.cell_of(start) }
    number += 1
  }

  cells
}

// Moves this pass's final states to the findings, if a later check waits for them. It couldn't read
// one in the map while dispatch was editing its own cell there.
//
// A cell can't be empty, and removing it would shift the others' positions. So a copy of the start,
// which is the only other state to be had, stands in until `put_states_back`. Nothing reads it.
inline fn Plan.set_states_aside<Name, Kind, State, Node, Result: Owned, Cell: Owned>(
  self,
  pass: Size,
  edit caller: Caller<Name, Node, State, Result, Cell>,
  layout: any Layout<Cell, State>,
) {
  proved require pass < @passes.size
    and @has_final_states(pass, caller.lineup, caller.findings.final_states)
  claim @has_final_states(pass + 1, caller.lineup, caller.findings.final_states)
  claim is_same_path(old caller, caller) and identical(caller.lineup, old caller.lineup)
  claim identical(caller.findings.journals, old caller.findings.journals)

  // Each slot gets the state of its own check, and no other slot changes.
  claim have_moved(old caller, @passes[pass].awaited, @needed, layout, caller.findings.final_states)

  awaited = @passes[pass].awaited
  for at, slot in awaited {
    invariant have_moved(old caller, awaited[..at], @needed, layout, caller.findings.final_states)
    invariant every later in awaited[at..] {
      if caller.lineup.is_awaited(@needed[later]) {
        is_same_at(caller.lineup.position_of[@needed[later]], old caller.cells, caller.cells)
      }
    }

    number = @needed[slot]
    if not caller.lineup.demands[number].is_awaited { continue }
    edit cell = caller.cells.value_at(caller.lineup.position_of[number])
    caller.findings.final_states[slot] = layout.replace_state(edit cell, @starts.value_at(number))
  }
}

// Returns the states that were set aside to their cells, once every pass is over.
inline fn Plan.put_states_back<Name, Kind, State, Cell: Owned>(
  self,
  take final_states: List<State?>,
  lineup: Lineup,
  edit cells: Map<Name, Cell>,
  layout: any Layout<Cell, State>,
) {
  for slot, final_state in take final_states {
    if take final_state is some(state) {
      _ = layout.replace_state(edit cells.value_at(lineup.position_of[@needed[slot]]), state)
    }
  }
}

// Each check before this pass has its final state in its slot, if one that's on waits for it.
spec fn Plan.has_final_states(self, pass: Int, lineup: Lineup, final_states: [State?]) -> Bool {
  final_states.size == @needed.size and every slot, number in @needed {
    if @pass_of.get(number) is some(own)
        and own < pass
        and is_waited_for(@needs, number)
        and lineup.is_awaited(number) {
      final_states[slot] is not none
    }
  }
}

spec fn have_moved<Name: Key + Copy + Owned, Node, State: Owned, Result: Owned, Cell: Owned>(
  before: Caller<Name, Node, State, Result, Cell>,
  slots: [Size],
  needed: [Size],
  layout: any Layout<Cell, State>,
  after: [State?],
) -> Bool {
  after.size == before.findings.final_states.size
    and needed.size == after.size
    and every slot, number in needed {
      if slots.has(slot) and before.lineup.is_awaited(number) {
        before.lineup.position_of[number] < before.cells.size
          and after[slot] is some(state)
          and identical(
            state,
            layout.state_in(before.cells.value_at(before.lineup.position_of[number])),
          )
      } else {
        identical(after[slot], before.findings.final_states[slot])
      }
    }
}

spec fn is_same_at<Name: Key, Cell>(
  position: Size,
  before: Map<Name, Cell>,
  after: Map<Name, Cell>,
) -> Bool {
  position >= before.size
    or (position < after.size and identical(after.value_at(position), before.value_at(position)))
}
