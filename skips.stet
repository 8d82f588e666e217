// Tracks which checks in a pass are skipping the branch that the walk is in, and which have ended.
// Each check has its own bit for each. It's *watching* unless it's skipping, and *active* if it's
// watching and hasn't ended. The walk leaves a branch out only when nobody is active.
import ./audiences { Seats, row_size }

// The front row is kept apart, as it's nearly always alone.
pub type Skips {
  front: Row,
  back: List<Row>,
  active_back_rows: Size,
  // How many seats haven't ended.
  pub readonly remaining: Size,
}
  claim @active_back_rows == @back.count(row => row.is_active())

type Row { watching: Seats, ended: Seats = 0 }

inline fn Row.is_active(self) -> Bool { @watching & ~@ended != 0 }

pub fn Skips.new(seat_count: Size) -> Skips {
  claim result.row_count() == rows_for(seat_count)
  claim result.row_count() * row_size >= seat_count
  claim every row in 0..result.row_count() { result.watching(row) == everyone(seat_count, row) }
  claim every seat in 0..result.row_count() * row_size {
    result.is_watching(seat) == (seat < seat_count)
  }

  back = List.filled_by(max(seat_count - 1, 0) / row_size, row => {
    Row { watching: first_seats(seat_count - (row + 1) * row_size) }
  })

  front = Row { watching: first_seats(seat_count) }
  Skips { front, back, active_back_rows: back.size, remaining: seat_count }
}

fn first_seats(count: Size) -> Seats {
  if count >= row_size { u64.max_value() } else { (u64(1) << count) - 1 }
}

pub fn Skips.row_count(self) -> Size { @back.size + 1 }

inline fn Skips.row(self, row: Size) -> Row {
  if row == 0 { @front } else { @back[row - 1] }
}

pub inline fn Skips.watching(self, row: Size) -> Seats { @row(row).watching }
pub inline fn Skips.ended(self, row: Size) -> Seats { @row(row).ended }

pub inline fn Skips.is_anyone_active(self) -> Bool {
  claim result == any row in 0..@row_count() { @watching(row) & ~@ended(row) != 0 }

  @front.is_active() or @active_back_rows > 0
}

// Has these seats skip the children of the node that they've just entered.
pub inline fn Skips.skip(edit self, row: Size, seats: Seats) {
  claim @watching(row) == (old self).watching(row) & ~seats
  claim leaves_other_rows_alone(old self, self, row)

  @set(row, Row { ..@row(row), watching: @watching(row) & ~seats })
}

// Ends the skips that began at the node that's being left.
pub inline fn Skips.resume(edit self, row: Size, seats: Seats) {
  claim @watching(row) == (old self).watching(row) | seats
  claim leaves_other_rows_alone(old self, self, row)

  @set(row, Row { ..@row(row), watching: @watching(row) | seats })
}

// Takes a seat out of the rest of the pass. Returns false if it had ended already.
pub fn Skips.end(edit self, seat: Size) -> Bool {
  row = seat / row_size
  bit = u64(1) << (seat % row_size)
  if @ended(row) & bit != 0 { return false }
  @set(row, Row { ..@row(row), ended: @ended(row) | bit })
  @remaining -= 1
  true
}

inline fn Skips.set(edit self, row: Size, seats: Row) {
  if row == 0 {
    @front = seats
  } else if seats != @back[row - 1] {
    @active_back_rows += Int(seats.is_active()) - Int(@back[row - 1].is_active())
    @back[row - 1] = seats
  }
}

spec fn Skips.is_watching(self, seat: Size) -> Bool {
  (@watching(seat / row_size) >> (seat % row_size)) & 1 == 1
}

pub spec fn leaves_other_rows_alone(before: Skips, after: Skips, row: Int) -> Bool {
  after.row_count() == before.row_count() and every other in 0..before.row_count() {
    other == row or after.watching(other) == before.watching(other)
  }
}

pub spec fn rows_for(seat_count: Int) -> Int { max(seat_count - 1, 0) / row_size + 1 }

// All of a pass's seats that are in this row.
pub spec fn everyone(seat_count: Int, row: Int) -> Seats {
  count = seat_count - row * row_size
  if count <= 0 { 0 } else if count >= row_size { u64.max_value() } else { (u64(1) << count) - 1 }
}
