// Tracks which seats in a pass are still to be told of nodes. There are three reasons not to be:
// - A seat is *skipping* from the node that it skipped until the walk leaves that node.
// - A seat is *left out* for the whole pass if its check has no kinds.
// - A seat has *ended*, for good, once its check is done, has failed or is cut short, even if it
//   was skipping or left out. One whose check is off has ended from the start.
//
// A seat is *watching* unless it's skipping, left out or off, and *active* if it's watching and
// hasn't ended. The walk reads a branch only if some seat is active. A seat *remains* unless it's
// left out or has ended, so it's active now or will be when its skip is over.
import ./audiences { Seats, row_size }

// The front row is kept apart, as it's nearly always alone.
pub type Skips {
  front: Row,
  back: List<Row>,
  active_back_rows: Size,
  // How many seats remain.
  pub readonly remaining: Size,
  pub readonly ended_seats: ProofOnly<List<Int>> = proof_only([]),
}
  claim are_listed(@front.ended, 0, @ended_seats)
  claim every at, row in @back { are_listed(row.ended, at + 1, @ended_seats) }
  claim @active_back_rows == @back.count(row => row.is_active())

type Row { watching: Seats, ended: Seats = 0, left_out: Seats = 0 }

inline fn Row.is_active(self) -> Bool { @watching & ~@ended != 0 }
inline fn Row.is_remaining(self, bit: Seats) -> Bool { (@ended | @left_out) & bit == 0 }

// Every seat starts out watching.
pub fn Skips.new(seat_count: Size) -> Skips {
  claim result.ended_seats.is_empty()
  claim result.row_count() == rows_for(seat_count)
  claim result.row_count() * row_size >= seat_count
  claim every seat in 0..result.row_count() * row_size {
    result.is_watching(seat) == (seat < seat_count)
  }

  // Even an empty `filled_by` calls the allocator, which would show on small documents.
  back: List<Row> = if seat_count <= row_size {
    []
  } else {
    List.filled_by((seat_count - 1) / row_size, row => {
      Row { watching: first_seats(seat_count - (row + 1) * row_size) }
    })
  }

  front = Row { watching: first_seats(seat_count) }
  Skips { front, back, active_back_rows: back.size, remaining: seat_count }
}

fn first_seats(count: Size) -> Seats {
  if count >= row_size { u64.max_value() } else { (u64(1) << count) - 1 }
}

pub fn Skips.row_count(self) -> Size { @back.size + 1 }

inline fn Skips.row(self, row: Size) -> Row {
  if row == 0 { @front } else { @back[row - 1] }
}

pub inline fn Skips.watching(self, row: Size) -> Seats { @row(row).watching }

pub inline fn Skips.ended(self, row: Size) -> Seats {
  claim are_listed(result, row, @ended_seats)

  @row(row).ended
}

pub inline fn Skips.is_anyone_active(self) -> Bool {
  claim result == any row in 0..@row_count() { @watching(row) & ~@ended(row) != 0 }

  @front.is_active() or @active_back_rows > 0
}

pub fn Skips.has_active_back_rows(self) -> Bool { @active_back_rows > 0 }

// Has these seats skip the children of the node that they've just entered.
pub inline fn Skips.skip(edit self, row: Size, seats: Seats) {
  claim @watching(row) == (old self).watching(row) & ~seats
  claim @ended_seats == old @ended_seats
  claim leaves_other_rows_alone(old self, self, row)

  @set(row, @watching(row) & ~seats)
}

// Ends the skips that began at the node that's being left.
pub inline fn Skips.resume(edit self, row: Size, seats: Seats) {
  claim @watching(row) == (old self).watching(row) | seats
  claim @ended_seats == old @ended_seats
  claim leaves_other_rows_alone(old self, self, row)

  @set(row, @watching(row) | seats)
}

// Leaves a seat out, before the pass begins. It can still end like any other.
pub fn Skips.leave_out(edit self, seat: Size) {
  claim @ended_seats == old @ended_seats and @row_count() == (old self).row_count()
  claim every other in 0..@row_count() * row_size {
    @is_watching(other) == ((old self).is_watching(other) and other != seat)
  }

  row = seat / row_size
  bit = u64(1) << (seat % row_size)
  if @row(row).is_remaining(bit) { @remaining -= 1 }
  if row == 0 { @front.left_out |= bit } else { @back[row - 1].left_out |= bit }
  @skip(row, bit)
}

// Ends a seat before the pass begins. It doesn't watch either, or the walk would keep a turn for
// its row at each level of the tree.
pub fn Skips.switch_off(edit self, seat: Size) {
  claim @row_count() == (old self).row_count()
  claim every other: Int {
    @ended_seats.has(other) == ((old @ended_seats).has(other) or other == seat)
  }

  claim every other in 0..@row_count() * row_size {
    @is_watching(other) == ((old self).is_watching(other) and other != seat)
  }

  _ = @end(seat)
  @skip(seat / row_size, u64(1) << (seat % row_size))
}

// Takes a seat out of the rest of the pass. Returns false if it had ended already.
pub fn Skips.end(edit self, seat: Size) -> Bool {
  claim result == not (old @ended_seats).has(seat)
  claim @ended_seats == if result { old @ended_seats + [Int(seat)] } else { old @ended_seats }
  claim has_same_watchers(old self, self)

  row = seat / row_size
  bit = u64(1) << (seat % row_size)
  before = @row(row)
  if before.ended & bit != 0 { return false }
  if before.is_remaining(bit) { @remaining -= 1 }
  if row == 0 {
    @front.ended |= bit
  } else {
    edit back = @back[row - 1]
    was_active = back.is_active()
    back.ended |= bit
    if was_active and not back.is_active() { @active_back_rows -= 1 }
  }

  @ended_seats = proof_only(@ended_seats + [Int(seat)])
  true
}

inline fn Skips.set(edit self, row: Size, seats: Seats) {
  if row == 0 {
    @front.watching = seats
  } else {
    edit back = @back[row - 1]
    was_active = back.is_active()
    back.watching = seats
    if back.is_active() != was_active {
      @active_back_rows += if was_active { -1 } else { 1 }
    }
  }
}

pub spec fn Skips.is_watching(self, seat: Size) -> Bool {
  (@watching(seat / row_size) >> (seat % row_size)) & 1 == 1
}

// The seats that are watching in each row.
pub spec fn Skips.watchers(self) -> [Seats] { [@front.watching] + @back.map(row => row.watching) }

// The row has a bit for just those of these seats that are in it.
pub spec fn are_listed(bits: Seats, row: Int, seats: [Int]) -> Bool {
  every bit in 0..row_size { has_bit(bits, bit) == seats.has(row * row_size + bit) }
}

pub spec fn has_same_watchers(before: Skips, after: Skips) -> Bool {
  after.row_count() == before.row_count()
    and every row in 0..before.row_count() { after.watching(row) == before.watching(row) }
}

pub spec fn leaves_other_rows_alone(before: Skips, after: Skips, row: Int) -> Bool {
  after.row_count() == before.row_count() and every other in 0..before.row_count() {
    other == row or after.watching(other) == before.watching(other)
  }
}

pub spec fn rows_for(seat_count: Int) -> Int { max(seat_count - 1, 0) / row_size + 1 }
