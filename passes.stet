// Begins each pass of a run.

part of onewalk

// How a pass's seats begin. A check that's off or has no kinds never watches, so nothing is read
// or kept for it. One that's off has also ended, where one with no kinds may yet be cut short.
fn Roster.skips_for(self, off: CheckSet) -> Skips {
  claim result.row_count() == skips.rows_for(@seats.size)

  // Each check that's off is marked as ended, and no other is. All the others are watching,
  // unless they have no kinds.
  claim every at: Size {
    result.ended_seats.has(at) == is_switched_off(@seats, at, off)
  }

  claim every at in 0..@seats.size {
    result.is_watching(at) == not (is_switched_off(@seats, at, off) or @idle.has(at))
  }

  var found = Skips.new(@seats.size)
  for at in @idle { found.leave_out(at) }
  if off.is_empty { return found }
  for at, seat in @seats {
    if off.has(seat.number) { found.switch_off(at) }
  }

  found
}

spec fn is_switched_off<Name: Key + Copy + Owned>(
  seats: [Seat<Name>],
  at: Int,
  off: CheckSet,
) -> Bool {
  seats.get(at) is some(seat) and off.has(seat.number)
}
