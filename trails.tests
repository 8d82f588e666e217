// The trail of a walk that's written as brackets.
fn trail_of(walk: Str) -> Trail {
  var trail = Trail.new(), path = List<Tick>()
  for tick, bracket in walk.bytes {
    if bracket == '(' { path.push(tick) }
    trail.record(path[path.size - 1])
    if bracket == ')' { _ = path.pop() }
  }

  trail
}

// Where the earlier walk was at each node that the later one enters.
fn spans(earlier: Str, later: Str) -> Text {
  trail = trail_of(earlier)
  var tracker = Tracker.new(), found = List<Text>()
  for bracket in later.bytes {
    if bracket == ')' {
      tracker.leave()
      continue
    }

    tracker.enter(trail)
    span = tracker.span()
    found.push(if span.was_walked { "{span.enter}-{span.leave}" } else { "before {span.leave}" })
  }

  found.join(", ")
}

test spans {
  "((())())", "((())())"   => "0-7, 1-4, 2-3, 5-6"
  "((())())", "(()())"     => "0-7, 1-4, 5-6"
  "(()())", "(((())())())" => "0-5, 1-2, before 2, before 2, before 2, 3-4"
  "(()(()))", "((())())"   => "0-7, 1-2, before 2, 3-6"
  "", "(())"               => "before 0, before 0"
}
