// Keeps the results that one check gives, and finds those at, above or below a node.
//
// Every lookup is by the node's span. So it gives the same answer while the check's pass is still
// running as it does afterward, which is what lets checks share a pass.
import ./stretches { Stretch }
import ./ticks { Span, Tick, TickSet, count_below }

// Results are in the order given, so those from one branch lie together. A result that's given on
// entering a node is *open* while the walk is below that node.
pub type Journal<Result: Owned> {
  results: List<Result>,
  given_at: TickSet,
  // Each time that the innermost open result changed.
  changes: List<Change>,
  changed_at: TickSet,
}
  claim @results.size == @given_at.ticks.size and @changes.size == @changed_at.ticks.size
  claim every change in @changes { change < @results.size }
  claim are_linked(@changes)

// A change that opens a result is that result's index. One that closes a result is the complement
// of the number of changes that there were when the result around it had just been opened, or of 0
// if there's none around it.
type Change = Int

pub fn Journal.new() -> Journal<Result> {
  claim result.results.is_empty() and every tick: Tick { result.open_at(tick).is_empty() }

  Journal { results: [], given_at: TickSet.new(), changes: [], changed_at: TickSet.new() }
}

pub simd fn Journal.add(edit self, now: Tick, take given: Result) {
  claim identical(@results, old @results + [given])
    and @given_at.ticks == old @given_at.ticks + [now]
  claim every tick: Tick { @open_at(tick) == (old self).open_at(tick) }

  @results.push(given)
  @given_at.push(now)
}

// Opens the last result, which was given at `entered`. A leaf's result needn't be opened.
pub inline fn Journal.open(edit self, entered: Tick) {
  require not @results.is_empty()
  claim has_same_results(old self, self)
  claim every tick: Tick {
    @open_at(tick)
      == if tick > entered {
        (old self).open_now() + [@results.size - 1]
      } else {
        (old self).open_at(tick)
      }
  }

  @changes.push(@results.size - 1)
  @changed_at.push(entered)
  proof change_is_added(old @changes, @results.size - 1)
}

// Closes the innermost open result, just before its node is left.
pub inline fn Journal.close(edit self, now: Tick) {
  claim has_same_results(old self, self)
  claim every tick: Tick {
    @open_at(tick)
      == if tick > now { without_last((old self).open_now()) } else { (old self).open_at(tick) }
  }

  innermost = @opened_by(@changes.size)
  if innermost == 0 { panic("only a result that's open is closed") }
  change = ~@opened_by(innermost - 1)
  @changes.push(change)
  @changed_at.push(now)
}

pub fn Journal.stretch(edit self, stretch: Stretch) {
  claim identical(@results, old @results)
  claim ticks.is_stretched(old @given_at.ticks, stretch, @given_at.ticks)
  claim every tick: Tick { @open_at(stretch.moved(tick)) == (old self).open_at(tick) } by {
    count_is_kept(old @changed_at.ticks, stretch, @changed_at.ticks, tick)
  }

  @given_at = @given_at.stretched(stretch)
  @changed_at = @changed_at.stretched(stretch)
}

// Of the first `count` changes, how many it took to open the result that's innermost after them.
// That's 0 if none is open.
inline fn Journal.opened_by(self, count: Int) -> Int {
  claim 0 <= result <= max(count, 0)
    and (result == 0 or @changes.get(result - 1) is some(change) and change >= 0)
  claim if count <= @changes.size { open_after(@changes, result) == open_after(@changes, count) }

  change = @changes.get(count - 1) else return 0
  if change < 0 { ~change } else { count }
}

pub inline fn Journal.on_entering(self, span: Span) -> read Result? {
  claim if span.enter < span.leave { @is_given_at(span.enter, result) } else { result is none }

  if span.was_walked() { @results[try @given_at.position(span.enter)] } else { none }
}

pub inline fn Journal.on_leaving(self, span: Span) -> read Result? {
  claim if span.enter < span.leave { @is_given_at(span.leave, result) } else { result is none }

  if span.was_walked() { @results[try @given_at.position(span.leave)] } else { none }
}

// The results given between entering and leaving a node.
pub inline fn Journal.below(self, span: Span) -> [Result] {
  spec first = count_below(@given_at.ticks, span.enter + 1)

  claim first + result.size <= @results.size
    and identical(result, @results[first..first + result.size])
  claim every at, tick in @given_at.ticks {
    (span.enter < tick < span.leave) == (first <= at < first + result.size)
  }

  if span.leave <= span.enter + 1 { return @results[..0] }
  @results[@given_at.count_before(span.enter + 1)..@given_at.count_before(span.leave)]
}

// The results that were open when a node was entered.
pub inline fn Journal.above(self, span: Span) -> Ancestors<Result> {
  claim identical(result.journal, self) and result.indexes() == @open_at(span.enter)

  Ancestors { journal: self, change_count: @changed_at.count_before(span.enter) }
}

// The results that are open now, which are those above the node that the check's own pass is at.
pub inline fn Journal.open_results(self) -> Ancestors<Result> {
  claim identical(result.journal, self) and result.indexes() == @open_now()

  Ancestors { journal: self, change_count: @changes.size }
}

// The results that a check gave on entering a node's ancestors, nearest first.
pub type Ancestors<Result: Owned> { journal: read Journal<Result>, change_count: Int }
  claim 0 <= @change_count <= @journal.changes.size

pub Ancestors<Result> is Iterator {
  inline fn next(edit self) -> read Result? {
    claim identical(@journal, old @journal) and @indexes() == without_last((old self).indexes())
    claim if (old self).indexes().last() is some(index) {
      result is some(found) and identical(found, @journal.results[index])
    } else {
      result is none
    }

    opened_by = @journal.opened_by(@change_count)
    if opened_by == 0 { return none }
    @change_count = opened_by - 1
    @journal.results[@journal.changes[opened_by - 1]]
  }
}

// The claims above are written in terms of these definitions, which are never compiled.

// The indexes of the results that are open after the first `count` changes, outermost first. This
// pushes and pops a stack, and takes no notice of the links that a closing change holds.
spec fn open_after(changes: [Change], count: Int) -> [Int] {
  decreases max(count, 0)
  claim every index in result { index >= 0 and changes.has(index) }

  change = changes.get(count - 1) else return []
  if change >= 0 {
    open_after(changes, count - 1) + [change]
  } else {
    without_last(open_after(changes, count - 1))
  }
}

spec fn without_last(indexes: [Int]) -> [Int] { indexes[..max(indexes.size - 1, 0)] }

// Those that were open just before this tick.
spec fn Journal.open_at(self, tick: Int) -> [Int] {
  open_after(@changes, count_below(@changed_at.ticks, tick))
}

spec fn Journal.open_now(self) -> [Int] { open_after(@changes, @changes.size) }

// Those that the iterator has still to return, which it does from the last.
spec fn Ancestors.indexes(self) -> [Int] { open_after(@journal.changes, @change_count) }

// This is the result that was given at this tick, or is none if there wasn't one.
spec fn Journal.is_given_at(self, tick: Int, found: read Result?) -> Bool {
  if @given_at.ticks.find(tick) is some(at) {
    found is some(given) and identical(given, @results[at])
  } else {
    found is none
  }
}

spec fn has_same_results<Result: Owned>(before: Journal<Result>, after: Journal<Result>) -> Bool {
  identical(after.results, before.results) and after.given_at.ticks == before.given_at.ticks
}

// Each closing change leads back to an opening one, or to the start, when the same results were
// open.
spec fn are_linked(changes: [Change]) -> Bool {
  every at, change in changes {
    if change < 0 {
      ~change <= at
        and (~change == 0 or changes[~change - 1] >= 0)
        and open_after(changes, ~change) == open_after(changes, at + 1)
    }
  }
}

proof fn change_is_added(changes: [Change], change: Change) {
  claim every count in 0..=changes.size {
    open_after(changes + [change], count) == open_after(changes, count)
  }
}

proof fn count_is_kept(before: [Tick], stretch: Stretch, after: [Tick], tick: Int) {
  require ticks.is_rising(before),
    ticks.is_rising(after),
    ticks.is_stretched(before, stretch, after)
  claim count_below(after, stretch.moved(tick)) == count_below(before, tick)

  prove every at, other in before { (after[at] < stretch.moved(tick)) == (other < tick) }
}
