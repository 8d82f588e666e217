// Tracks which checks in a pass are skipping the branch that the walk is in. Each check has its own
// bit, and the walk leaves a branch out only when nobody is watching.
import ./audiences { Seats, row_size }

// The seats that are watching, by row. The front row is kept apart, as it's nearly always alone.
pub type Skips { front: Seats, back: List<Seats>, watching_back_rows: Size }
  claim @watching_back_rows == @back.count(seats => seats != 0)

pub fn Skips.new(seat_count: Size) -> Skips {
  claim result.row_count() == rows_for(seat_count)
  claim result.row_count() * row_size >= seat_count
  claim every row in 0..result.row_count() { result.watching(row) == everyone(seat_count, row) }
  claim every seat in 0..result.row_count() * row_size {
    result.is_watching(seat) == (seat < seat_count)
  }

  back = List.filled_by(max(seat_count - 1, 0) / row_size, row => {
    first_seats(seat_count - (row + 1) * row_size)
  })

  Skips { front: first_seats(seat_count), back, watching_back_rows: back.size }
}

fn first_seats(count: Size) -> Seats {
  if count >= row_size { u64.max_value() } else { (u64(1) << count) - 1 }
}

pub fn Skips.row_count(self) -> Size { @back.size + 1 }

pub inline fn Skips.watching(self, row: Size) -> Seats {
  if row == 0 { @front } else { @back[row - 1] }
}

pub inline fn Skips.is_anyone_watching(self) -> Bool {
  claim result == any row in 0..@row_count() { @watching(row) != 0 }

  @front != 0 or @watching_back_rows > 0
}

// Has these seats skip the children of the node that they've just entered.
pub inline fn Skips.skip(edit self, row: Size, seats: Seats) {
  claim @watching(row) == (old self).watching(row) & ~seats
  claim leaves_other_rows_alone(old self, self, row)

  @set(row, @watching(row) & ~seats)
}

// Ends the skips that began at the node that's being left.
pub inline fn Skips.resume(edit self, row: Size, seats: Seats) {
  claim @watching(row) == (old self).watching(row) | seats
  claim leaves_other_rows_alone(old self, self, row)

  @set(row, @watching(row) | seats)
}

inline fn Skips.set(edit self, row: Size, seats: Seats) {
  if row == 0 {
    @front = seats
  } else if seats != @back[row - 1] {
    @watching_back_rows += Int(seats != 0) - Int(@back[row - 1] != 0)
    @back[row - 1] = seats
  }
}

spec fn Skips.is_watching(self, seat: Size) -> Bool {
  (@watching(seat / row_size) >> (seat % row_size)) & 1 == 1
}

pub spec fn leaves_other_rows_alone(before: Skips, after: Skips, row: Int) -> Bool {
  after.row_count() == before.row_count() and every other in 0..before.row_count() {
    other == row or after.watching(other) == before.watching(other)
  }
}

pub spec fn rows_for(seat_count: Int) -> Int { max(seat_count - 1, 0) / row_size + 1 }

// All of a pass's seats that are in this row.
pub spec fn everyone(seat_count: Int, row: Int) -> Seats {
  count = seat_count - row * row_size
  if count <= 0 { 0 } else if count >= row_size { u64.max_value() } else { (u64(1) << count) - 1 }
}
