// Finds the checks in a pass that care about a kind of node, so that a node costs nothing for the
// checks that don't. A check is known here by its seat, which is its position in the pass, and a
// kind by a number.

// Seats are in rows, so that a set of them in one row is a word, with a bit for each.
pub const row_size = 64
pub type Seats = u64

// Some of the seats in one row.
pub data Group { row: Size, seats: Seats }

pub type Audiences {
  by_kind: Map<Int, List<Group>> = Map(),
  for_other_kinds: List<Group> = [],
  pub readonly seat_count: Size = 0,
  // The seats in the front row for each of the first kinds. Most passes have no other row.
  front_table: List<Seats> = [],
}
  claim are_in_order(@for_other_kinds, @seat_count)
  claim every _, groups in @by_kind { are_in_order(groups, @seat_count) }
  claim every kind, seats in @front_table {
    seats == seats_in(@by_kind.get(kind) else @for_other_kinds, 0)
  }

pub fn Audiences.new() -> Audiences {
  claim result.seat_count == 0
  claim every kind: Int, seat: Size { not result.hears(kind, seat) }

  Audiences {}
}

// Gives the next seat to a check that cares about every kind.
pub fn Audiences.seat_for_all(edit self) {
  claim @seat_count == old @seat_count + 1
  claim every kind: Int, seat: Size {
    @hears(kind, seat) == ((old self).hears(kind, seat) or seat == old @seat_count)
  }

  @front_table.clear()
  for _, edit groups in @by_kind { add_seat(edit groups, @seat_count) }
  add_seat(edit @for_other_kinds, @seat_count)
  @seat_count += 1
}

// Gives the next seat to a check that cares about these kinds, which may have repeats.
pub fn Audiences.seat_for(edit self, kinds: [Int]) {
  claim @seat_count == old @seat_count + 1
  claim every kind: Int, seat: Size {
    @hears(kind, seat)
      == ((old self).hears(kind, seat) or (seat == old @seat_count and kinds.has(kind)))
  }

  @front_table.clear()
  for at, kind in kinds {
    invariant every _, groups in @by_kind { are_in_order(groups, @seat_count + 1) }
    invariant every other: Int, seat: Size {
      has_seat(@by_kind.get(other) else @for_other_kinds, seat)
        == ((old self).hears(other, seat) or (seat == @seat_count and kinds[..at].has(other)))
    }

    if not @by_kind.has(kind) { @by_kind[kind] = @for_other_kinds }
    add_seat(edit @by_kind[kind], @seat_count)
  }

  @seat_count += 1
}

fn add_seat(edit groups: List<Group>, seat: Size) {
  proved require are_in_order(groups, seat + 1)
  claim are_in_order(groups, seat + 1)
  claim every other: Size {
    has_seat(groups, other) == (has_seat(old groups, other) or other == seat)
  }

  row = seat / row_size
  if groups.last()?.row != row { groups.push(Group { row, seats: 0 }) }
  groups[groups.size - 1].seats |= u64(1) << (seat % row_size)
}

// Fills the table, once everyone is seated. Its size goes by the kinds that this pass names, or a
// plan with many passes and many kinds would need room for their product.
pub fn Audiences.finish(edit self, kind_count: Size) {
  claim @seat_count == old @seat_count
  claim every kind: Int, seat: Size { @hears(kind, seat) == (old self).hears(kind, seat) }

  size = min(kind_count, 64 * (@by_kind.size + 1))
  @front_table = List.filled(size, front_of(@for_other_kinds))
  for kind, groups in @by_kind {
    invariant every other, seats in @front_table {
      seats == seats_in(
        if _rest.has(other) { @for_other_kinds } else { @by_kind.get(other) else @for_other_kinds },
        0,
      )
    }

    if kind < size { @front_table[kind] = front_of(groups) }
  }
}

pub inline fn Audiences.front(self, kind: Int) -> Seats {
  claim result == @in_row(kind, 0)

  @front_table.get(kind) else @search_front(kind)
}

fn Audiences.search_front(self, kind: Int) -> Seats { front_of(@groups(kind)) }

fn front_of(groups: [Group]) -> Seats {
  claim if are_rising(groups) { result == seats_in(groups, 0) }

  if groups is [Group { row: 0, seats }, ..] { seats } else { 0 }
}

// The groups in all but the front row.
pub fn Audiences.back(self, kind: Int) -> [Group] {
  claim are_in_order(result, @seat_count)
  claim every group in result { group.row > 0 and group.seats == @in_row(kind, group.row) }
  claim every row: Size {
    if row > 0 and @in_row(kind, row) != 0 {
      any group in result { group.row == row }
    }
  }

  groups = @groups(kind)
  groups[Int(groups.first()?.row == 0)..]
}

fn Audiences.groups(self, kind: Int) -> [Group] { @by_kind.get(kind) else @for_other_kinds }

// The seats in a row that are told of a kind.
pub spec fn Audiences.in_row(self, kind: Int, row: Int) -> Seats {
  seats_in(@by_kind.get(kind) else @for_other_kinds, row)
}

pub spec fn Audiences.hears(self, kind: Int, seat: Int) -> Bool {
  has_bit(@in_row(kind, seat / row_size), seat % row_size)
}

spec fn has_seat(groups: [Group], seat: Int) -> Bool {
  has_bit(seats_in(groups, seat / row_size), seat % row_size)
}

spec fn seats_in(groups: [Group], row: Int) -> Seats {
  claim result == 0 or any group in groups { group.row == row and group.seats == result }
  claim if are_rising(groups) {
    every group in groups {
      if group.row == row { group.seats == result }
    }
  }

  last = groups.last() else return 0
  if last.row == row { last.seats } else { seats_in(groups[..groups.size - 1], row) }
}

pub spec fn are_rising(groups: [Group]) -> Bool {
  every later in 0..groups.size {
    every earlier in 0..later { groups[earlier].row < groups[later].row }
  }
}

// The rows rise, and each has one of the first `seat_count` seats.
pub spec fn are_in_order(groups: [Group], seat_count: Int) -> Bool {
  are_rising(groups) and every group in groups { group.row * row_size < seat_count }
}
