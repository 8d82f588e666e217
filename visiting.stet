// What the user's dispatch function is given, and what it returns.

part of onewalk

pub type Event = enter | leave

// What a check does about an event. `skip` hides the node's descendants from this check alone, and
// the check still leaves the node. On leaving, there's nothing left to skip. `give` attaches a
// result to the node, for the checks that need this one. After `done`, the check counts as
// finished and is never called again, not even to leave the nodes that it has entered.
pub type Reply<Result> =
  | go_on
  | skip
  | done
  | give(Result)
  | give_and_skip(Result)
  | give_and_done(Result)

// One event, for one check, and its way to read what its prerequisites found. A read that the
// check's needs don't cover fails, even if the answer happens to be ready, so that the way checks
// are grouped into passes never shows.
pub type Visit<Name: Key + Copy + Owned, Node, State: Owned, Result: Owned> {
  pub readonly check: read Name,
  pub readonly event: Event,
  pub readonly node: read Node,
  // How many ancestors the node has, whatever their kinds.
  pub readonly depth: Size,
  sources: read Map<Name, Source>,
  findings: read Findings<State, Result>,
}
  claim have_finished(@sources, @findings.final_states)

// The user's function as the walk calls it. It returns none for a failure that the run outlives.
type Dispatch<Name, Node, State, Result, Cell, E> =
  fn(Visit<Name, Node, State, Result>, edit Cell) -> Reply<Result>? fails E

// An iterator over the results that a check gave on entering a node's ancestors, nearest first.
pub type Ancestors<Result: Owned> = journals.Ancestors<Result>

// Names the method of Visit that was refused.
pub type Reading = access.Reading

// A check tried to read something of another's that its needs don't cover.
pub data Undeclared<Name> { check: Name, other: Name, reading: Reading }

pub Undeclared<Name: Shown> is Shown {
  fn text(self) -> Text {
    "{@check} can't read the {@reading.description} of {@other} without {@reading.takes}"
  }
}

// The results that a prerequisite gave on entering this node's ancestors, nearest first. This takes
// a need for `:ancestors` or `:whole_tree`.
pub fn Visit.ancestors(self, name: Name) -> Ancestors<Result> fails Undeclared<Name> {
  from self
  claim succeeds == @may_read(name, :ancestors)

  source = @source(name, :ancestors)
  journal = @findings.journals[source.slot]
  if source.is_earlier { journal.above(@findings.earlier_span) } else { journal.open_results() }
}

// All the results that a prerequisite gave in this node's descendants, in the order given. This
// takes a need for `:descendants` when leaving the node, or for `:whole_tree` at any time.
pub fn Visit.descendants(self, name: Name) -> [Result] fails Undeclared<Name> {
  from self
  claim succeeds == @may_read(name, :descendants)

  source = @source(name, :descendants)
  @findings.journals[source.slot].below(@span_for(source))
}

// The result that a prerequisite gave on entering this very node. Any need will do.
pub fn Visit.on_entering(self, name: Name) -> read Result? fails Undeclared<Name> {
  from self
  claim succeeds == @may_read(name, :on_entering)

  source = @source(name, :on_entering)
  @findings.journals[source.slot].on_entering(@span_for(source))
}

// The result that a prerequisite gave on leaving this very node. Any need will do when leaving it,
// and one for `:whole_tree` will do at any time.
pub fn Visit.on_leaving(self, name: Name) -> read Result? fails Undeclared<Name> {
  from self
  claim succeeds == @may_read(name, :on_leaving)

  source = @source(name, :on_leaving)
  @findings.journals[source.slot].on_leaving(@span_for(source))
}

// A prerequisite's state after it has seen the whole tree. This takes a need for `:whole_tree`.
pub fn Visit.final_state(self, name: Name) -> read State fails Undeclared<Name> {
  from self
  claim succeeds == @may_read(name, :final_state)

  // Whenever the read is allowed, the state is there, in the prerequisite's own slot.
  claim never panics
  claim if succeeds {
    @findings.final_states[@sources[name].slot] is some(state) and identical(result, state)
  }

  source = @source(name, :final_state)
  @findings.final_states[source.slot] else panic("a check that's waited for is in an earlier pass")
}

// Every read goes through here. Most checks have one prerequisite, so the first needs no search.
inline fn Visit.source(self, name: Name, reading: Reading) -> Source fails Undeclared<Name> {
  claim succeeds == @may_read(name, reading)
  claim if succeeds { @sources.get(name) == result }
  claim if fails Undeclared(refusal) {
    refusal.check == @check and refusal.other == name and refusal.reading == reading
  }

  is_first = @sources.size > 0 and @sources.key_at(0) == name
  position = if is_first { 0 } else { @sources.position(name) else @refuse(name, reading) }
  source = @sources.value_at(position)
  if not source.access.allows(reading, @event is :leave) { @refuse(name, reading) }
  source
}

fn Visit.refuse(self, name: Name, reading: Reading) -> never fails Undeclared<Name> {
  fail Undeclared { check: @check, other: name, reading }
}

// This node's span in the prerequisite's pass.
inline fn Visit.span_for(self, source: Source) -> Span {
  if source.is_earlier { @findings.earlier_span } else { @findings.span }
}

spec fn Visit.may_read(self, name: Name, reading: Reading) -> Bool {
  @sources.get(name) is some(source) and source.access.allows(reading, @event is :leave)
}

// Each of these prerequisites that's waited for has its final state.
spec fn have_finished<Name: Key, State>(
  sources: Map<Name, Source>,
  final_states: [State?],
) -> Bool {
  every _, source in sources {
    if source.access.whole_tree {
      source.slot < final_states.size and final_states[source.slot] is not none
    }
  }
}
