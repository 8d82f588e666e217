// Tracks which checks in a pass are skipping the branch that the walk is in. Each check has its own
// entry, and the walk leaves a branch out only when nobody is watching.

pub type Skips {
  // For each seat, the depth of the open node whose children it's skipping.
  skipped_at: List<Size?>,
  watcher_count: Size,
}

pub fn Skips.new(seat_count: Size) -> Skips {
  Skips { skipped_at: List<Size?>.filled(seat_count, none), watcher_count: seat_count }
}

pub fn Skips.is_watching(self, seat: Size) -> Bool { @skipped_at[seat] is none }

pub fn Skips.is_anyone_watching(self) -> Bool { @watcher_count > 0 }

// Has a seat skip the children of the node that it has just entered, at this depth.
pub fn Skips.skip(edit self, seat: Size, depth: Size) {
  require @is_watching(seat)

  @skipped_at[seat] = depth
  @watcher_count -= 1
}

// Ends a seat's skip if it began at the node that's being left, at this depth.
pub fn Skips.leave(edit self, seat: Size, depth: Size) {
  if @skipped_at[seat] == depth {
    @skipped_at[seat] = none
    @watcher_count += 1
  }
}
