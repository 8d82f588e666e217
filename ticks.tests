// A set has proof-only fields, so it can't be compared whole.
fn parts_of(set: TickSet) -> (List<Word>, u64, List<Word>, Tick, Int) {
  (set.words, set.head, set.tail, set.last, set.size)
}

test "a set counts and finds ticks as a list does" (gaps: List<(u16, u8)>) {
  var set = TickSet.new(), list = List<Tick>()
  for (gap, shift) in gaps {
    tick = (list.last() else -1) + 1 + (Int(gap) >> (shift % 16))
    set.push(tick)
    list.push(tick)
  }

  expect parts_of(set.stretched(Stretch.new())) == parts_of(set)
  for near in list + [0] {
    for distance in [-4096, -64, -1, 0, 1, 63, 64, 4096] {
      tick = max(near + distance, 0)
      expect set.count_before(tick) == list.count(other => other < tick)
      expect set.position(tick) == list.find(tick)
    }
  }
}
