// Tracks which checks in a pass are skipping the branch that the walk is in. Each check has its own
// entry, and the walk leaves a branch out only when nobody is watching.

pub type Skips {
  // For each seat, the depth of the open node whose children it's skipping.
  skipped_at: List<Size?>,
  watcher_count: Size,
}
  claim @watcher_count == @skipped_at.count(depth => depth is none)

pub fn Skips.new(seat_count: Size) -> Skips {
  claim result.skipped_at.size == seat_count
  claim every seat in 0..seat_count { result.is_watching(seat) }

  Skips { skipped_at: List<Size?>.filled(seat_count, none), watcher_count: seat_count }
}

pub fn Skips.is_watching(self, seat: Size) -> Bool { @skipped_at[seat] is none }

pub fn Skips.is_anyone_watching(self) -> Bool {
  claim result == any seat in 0..@skipped_at.size { @is_watching(seat) }

  @watcher_count > 0
}

// Has a seat skip the children of the node that it has just entered, at this depth.
pub fn Skips.skip(edit self, seat: Size, depth: Size) {
  require @is_watching(seat)

  claim @skipped_at[seat] == depth
  claim leaves_others_alone(old self, self, seat)

  @skipped_at[seat] = depth
  @watcher_count -= 1
}

// Ends a seat's skip if it began at the node that's being left, at this depth.
pub fn Skips.leave(edit self, seat: Size, depth: Size) {
  claim @skipped_at[seat]
    == if (old @skipped_at)[seat] == depth { none } else { (old @skipped_at)[seat] }
  claim leaves_others_alone(old self, self, seat)

  if @skipped_at[seat] == depth {
    @skipped_at[seat] = none
    @watcher_count += 1
  }
}

spec fn leaves_others_alone(before: Skips, after: Skips, seat: Int) -> Bool {
  after.skipped_at.size == before.skipped_at.size and every other, depth in before.skipped_at {
    other == seat or after.skipped_at[other] == depth
  }
}
