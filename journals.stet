// Keeps the results that one check gives, and finds those at, above or below a node.
//
// Every lookup is by the node's span in the check's own pass. So it gives the same answer while
// that pass is still running as it does afterward, which is what lets checks share a pass.
import ./trails { Span, Tick }

// Results are in the order given, so those from one branch lie together. A result that's given on
// entering a node is *open* until the node is left.
pub type Journal<Result: Owned> {
  results: List<Result>,
  // One for each result.
  stamps: List<Stamp>,
  // Each time that the innermost open result changed.
  changes: List<Stamp>,
}

// A tick, and the index of the innermost result that was open: just before it in `stamps`, and just
// after it in `changes`.
type Stamp { tick: Tick, innermost: Size? }

pub fn Journal.new() -> Journal<Result> { Journal { results: [], stamps: [], changes: [] } }

// Records that the check entered a node, and what it gave there.
pub fn Journal.enter(edit self, now: Tick, take result: Result?) {
  index = @results.size
  @add(now, result else return)
  @changes.push(Stamp { tick: now, innermost: index })
}

// Records that the check left the node that it entered at `entered`, and what it gave there.
pub fn Journal.leave(edit self, entered: Tick, now: Tick, take result: Result?) {
  if @innermost() is some(index) and @stamps[index].tick == entered {
    @changes.push(Stamp { tick: now, innermost: @stamps[index].innermost })
  }

  @add(now, result else return)
}

fn Journal.add(edit self, now: Tick, take result: Result) {
  @stamps.push(Stamp { tick: now, innermost: @innermost() })
  @results.push(result)
}

fn Journal.innermost(self) -> Size? { (try @changes.last()).innermost }

pub fn Journal.on_entering(self, span: Span) -> read Result? {
  if span.was_walked { @given_at(span.enter) } else { none }
}

pub fn Journal.on_leaving(self, span: Span) -> read Result? {
  if span.was_walked { @given_at(span.leave) } else { none }
}

fn Journal.given_at(self, tick: Tick) -> read Result? {
  index = count_before(@stamps, tick)
  if @stamps.get(index)?.tick == tick { @results[index] } else { none }
}

// The results given between entering and leaving a node.
pub fn Journal.below(self, span: Span) -> [Result] {
  if not span.was_walked { return @results[..0] }
  @results[count_before(@stamps, span.enter + 1)..count_before(@stamps, span.leave)]
}

// The results that were open when a node was entered.
pub fn Journal.above(self, span: Span) -> Ancestors<Result> {
  latest = @changes.get(count_before(@changes, span.enter) - 1)
  Ancestors { journal: self, next: if latest is some(change) { change.innermost } else { none } }
}

fn count_before(stamps: [Stamp], tick: Tick) -> Size {
  stamps.partition_point(stamp => stamp.tick < tick)
}

// The results that a check gave on entering a node's ancestors, nearest first.
pub type Ancestors<Result: Owned> { journal: read Journal<Result>, next: Size? }

pub Ancestors<Result> is Iterator {
  fn next(edit self) -> read Result? {
    index = try @next
    @next = @journal.stamps[index].innermost
    @journal.results[index]
  }
}
