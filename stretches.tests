test "a tick moves on by the events that were added after earlier ones" {
  var stretch = Stretch.new()
  stretch.insert(1, 4)
  stretch.insert(3, 0)
  stretch.insert(5, 2)

  var cursor = stretch.cursor(), moved = List<Tick>()
  peeked = List.filled_by(8, tick => cursor.peek(tick))
  for tick in 0..8 {
    moved.push(cursor.advance(tick))
    expect cursor.is_at_insertion(tick) == (tick is 1 | 3 | 5)
  }

  expect moved == [0, 1, 6, 7, 8, 9, 12, 13]
  expect peeked == moved
}
