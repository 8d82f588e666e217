fn places_in(outline: Outline<Int>) -> List<(Int, Place)> {
  List.filled_by(outline.size(), index => (outline.entries[index].node, outline.place(index)))
}

fn outline_of(places: [(Int, Place)]) -> Outline<Int> {
  var outline = Outline<Int>.new()
  for (node, place) in places { outline.set_place(outline.add(node), place) }
  outline
}

// No tree in a test is large enough to pass the limit on `enter`.
test "a place comes back as it was, on either side of each field's limit" {
  enter = each(0, (1 << 30) - 1, 1 << 30, 1 << 55)
  place = Place {
    enter,
    leave: enter + each(1, 4095, 4096, 4097, 1 << 40),
    depth: each(0, 255, 256),
    kind: each(0, 2047, 2048),
    is_cut: each(true, false),
    first_child: each(0, 1),
  }

  outline = outline_of([(7, Place { ..place, depth: 1000 }), (8, place)])
  expect places_in(outline)[1] == (8, place)
  expect outline.sift(1, kind => kind == place.kind) == 1
  if place.is_cut { expect outline.sift(1, _ => false) == 1 }
}

fn place_at(enter: Tick, leave: Tick, depth: Int, is_cut: Bool = false) -> Place {
  Place { enter, leave, depth, kind: 0, is_cut }
}

test "a cut node that a later pass reads gets its children, and stays cut only if none does" {
  before = outline_of([
    (0, place_at(0, 7, 0)),
    (1, place_at(1, 2, 1, true)),
    (2, place_at(3, 4, 1, true)),
    (3, place_at(5, 6, 1, true)),
  ])

  // Node 1 turns out to have a child, and node 3 to have none.
  var stretch = Stretch.new()
  stretch.insert(1, 2)
  stretch.insert(5, 0)
  expect places_in(before.merged(outline_of([(4, place_at(2, 3, 2))]), stretch)) == [
    (0, place_at(0, 9, 0)),
    (1, place_at(1, 4, 1)),
    (4, place_at(2, 3, 2)),
    (2, place_at(5, 6, 1, true)),
    (3, place_at(7, 8, 1)),
  ]
}
