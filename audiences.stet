// Finds the checks in a pass that care about a kind of node, so that a node costs nothing for the
// checks that don't. A check is known here by its seat, which is its position in the pass.

// Each list has seats in rising order. The first list is for the kinds that no check names.
pub type Audiences<Kind: Key + Copy + Owned> {
  by_kind: Map<Kind, Size>,
  lists: List<List<Size>>,
  seat_count: Size,
}

pub fn Audiences.new() -> Audiences<Kind> {
  Audiences { by_kind: Map(), lists: [[]], seat_count: 0 }
}

// Gives the next seat to a check that cares about every kind.
pub fn Audiences.seat_for_all(edit self) {
  for edit list in @lists { list.push(@seat_count) }
  @seat_count += 1
}

// Gives the next seat to a check that cares about these kinds, which may have repeats.
pub fn Audiences.seat_for(edit self, kinds: [Kind]) {
  for kind in kinds {
    if not @by_kind.has(kind) {
      @by_kind[kind] = @lists.size
      @lists.push(copy @lists[0])
    }

    edit list = @lists[@find(kind)]
    if list.last() != @seat_count { list.push(@seat_count) }
  }

  @seat_count += 1
}

// The number of a kind's audience. A walk keeps it from entering a node until leaving it.
pub fn Audiences.find(self, kind: Kind) -> Size { @by_kind.get(kind) else 0 }

pub fn Audiences.seats(self, audience: Size) -> [Size] { @lists[audience] }
