// Finds the checks in a pass that care about a kind of node, so that a node costs nothing for the
// checks that don't. A check is known here by its seat, which is its position in the pass, and a
// kind by a number.

// Seats are in rows, so that a set of them in one row is a word, with a bit for each.
pub const row_size = 64
pub type Seats = u64

// Some of the seats in one row.
pub data Group { row: Size, seats: Seats }

// Each list of groups is in rising order of rows.
pub type Audiences {
  by_kind: Map<Int, List<Group>> = Map(),
  for_other_kinds: List<Group> = [],
  seat_count: Size = 0,
  // The seats in the front row for each of the first kinds. Most passes have no other row.
  front_table: List<Seats> = [],
}

pub fn Audiences.new() -> Audiences { Audiences {} }

// Gives the next seat to a check that cares about every kind.
pub fn Audiences.seat_for_all(edit self) {
  for _, edit groups in @by_kind { add_seat(edit groups, @seat_count) }
  add_seat(edit @for_other_kinds, @seat_count)
  @seat_count += 1
}

// Gives the next seat to a check that cares about these kinds, which may have repeats.
pub fn Audiences.seat_for(edit self, kinds: [Int]) {
  for kind in kinds {
    if not @by_kind.has(kind) { @by_kind[kind] = @for_other_kinds }
    add_seat(edit @by_kind[kind], @seat_count)
  }

  @seat_count += 1
}

fn add_seat(edit groups: List<Group>, seat: Size) {
  row = seat / row_size
  if groups.last()?.row != row { groups.push(Group { row, seats: 0 }) }
  groups[groups.size - 1].seats |= u64(1) << (seat % row_size)
}

// Fills the table, once everyone is seated. Its size goes by the kinds that this pass names, or a
// plan with many passes and many kinds would need room for their product.
pub fn Audiences.finish(edit self, kind_count: Size) {
  size = min(kind_count, 64 * (@by_kind.size + 1))
  @front_table = List.filled(size, front_of(@for_other_kinds))
  for kind, groups in @by_kind {
    if kind < size { @front_table[kind] = front_of(groups) }
  }
}

pub inline fn Audiences.front(self, kind: Int) -> Seats {
  @front_table.get(kind) else @search_front(kind)
}

fn Audiences.search_front(self, kind: Int) -> Seats { front_of(@groups(kind)) }

fn front_of(groups: [Group]) -> Seats {
  if groups is [Group { row: 0, seats }, ..] { seats } else { 0 }
}

// The groups in all but the front row.
pub fn Audiences.back(self, kind: Int) -> [Group] {
  groups = @groups(kind)
  groups[Int(groups.first()?.row == 0)..]
}

fn Audiences.groups(self, kind: Int) -> [Group] { @by_kind.get(kind) else @for_other_kinds }
