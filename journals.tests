// The walk a(b(c()) d()), whose ticks run from 0 to 7. Nothing is given on entering b or leaving c.
fn sample() -> Journal<Text> {
  var journal = Journal<Text>.new()
  journal.add(0, "in a")
  journal.open(0)
  journal.add(2, "in c")
  journal.add(4, "out b")
  journal.add(5, "in d")
  journal.open(5)
  journal.close(6)
  journal.add(6, "out d")
  journal.close(7)
  journal.add(7, "out a")
  journal
}

fn walked(enter: Tick, leave: Tick) -> Span { Span { enter, leave } }

// What's above a node, on entering it, below it and on leaving it.
fn around(span: Span) -> Text {
  journal = sample()
  above = journal.above(span).map(result => "{result}").join(", ")
  below = journal.below(span).join(", ")
  "{above} | {journal.on_entering(span) else "-"} | {below} | {journal.on_leaving(span) else "-"}"
}

test around {
  walked(0, 7) => " | in a | in c, out b, in d, out d | out a"
  walked(1, 4) => "in a | - | in c | out b"
  walked(2, 3) => "in a | in c |  | -"
  walked(5, 6) => "in a | in d |  | out d"
}

test "a node in a skipped branch has ancestors, nearest first, and nothing else" {
  expect around(Span { enter: 6, leave: 6 }) == "in d, in a | - |  | -"
}
