// Keeps the results that one check gives, and finds those at, above or below a node.
//
// Every lookup is by the node's span. So it gives the same answer while the check's pass is still
// running as it does afterward, which is what lets checks share a pass.
import ./stretches { Stretch }
import ./ticks { Span, Tick, TickSet }

// Results are in the order given, so those from one branch lie together. A result that's given on
// entering a node is *open* while the walk is below that node.
pub type Journal<Result: Owned> {
  results: List<Result>,
  given_at: TickSet,
  // Each time that the innermost open result changed.
  changes: List<Change>,
  changed_at: TickSet,
}

// A change that opens a result is that result's index. One that closes a result is the complement
// of the number of changes that there were when the result around it had just been opened, or of 0
// if there's none around it.
type Change = Int

pub fn Journal.new() -> Journal<Result> {
  Journal { results: [], given_at: TickSet.new(), changes: [], changed_at: TickSet.new() }
}

pub simd fn Journal.add(edit self, now: Tick, take result: Result) {
  @results.push(result)
  @given_at.push(now)
}

// Opens the last result, which was given at `entered`. A leaf's result needn't be opened.
pub inline fn Journal.open(edit self, entered: Tick) {
  @changes.push(@results.size - 1)
  @changed_at.push(entered)
}

// Closes the innermost open result, just before its node is left.
pub inline fn Journal.close(edit self, now: Tick) {
  @changes.push(~@opened_by(@opened_by(@changes.size) - 1))
  @changed_at.push(now)
}

pub fn Journal.stretch(edit self, stretch: Stretch) {
  @given_at = @given_at.stretched(stretch)
  @changed_at = @changed_at.stretched(stretch)
}

// Of the first `count` changes, how many it took to open the result that's innermost after them.
// That's 0 if none is open.
inline fn Journal.opened_by(self, count: Int) -> Int {
  change = @changes.get(count - 1) else return 0
  if change < 0 { ~change } else { count }
}

pub inline fn Journal.on_entering(self, span: Span) -> read Result? {
  if span.was_walked() { @results[try @given_at.position(span.enter)] } else { none }
}

pub inline fn Journal.on_leaving(self, span: Span) -> read Result? {
  if span.was_walked() { @results[try @given_at.position(span.leave)] } else { none }
}

// The results given between entering and leaving a node.
pub inline fn Journal.below(self, span: Span) -> [Result] {
  if span.leave <= span.enter + 1 { return @results[..0] }
  @results[@given_at.count_before(span.enter + 1)..@given_at.count_before(span.leave)]
}

// The results that were open when a node was entered.
pub inline fn Journal.above(self, span: Span) -> Ancestors<Result> {
  Ancestors { journal: self, change_count: @changed_at.count_before(span.enter) }
}

// The results that are open now, which are those above the node that the check's own pass is at.
pub inline fn Journal.open_results(self) -> Ancestors<Result> {
  Ancestors { journal: self, change_count: @changes.size }
}

// The results that a check gave on entering a node's ancestors, nearest first.
pub type Ancestors<Result: Owned> { journal: read Journal<Result>, change_count: Int }

pub Ancestors<Result> is Iterator {
  inline fn next(edit self) -> read Result? {
    opened_by = @journal.opened_by(@change_count)
    if opened_by == 0 { return none }
    @change_count = opened_by - 1
    @journal.results[@journal.changes[opened_by - 1]]
  }
}
