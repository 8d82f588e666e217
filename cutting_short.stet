// Takes checks out of a pass as they end, along with those that a failure cuts short.

part of onewalk

// A seat is to be cut short at this tick of the outline's, by a failure in an earlier pass.
type Cutoff { at: Tick, seat: Size }

fn Caller.set_done(edit self, seat: Size) {
  @endings.set_done(@roster.seats[seat].number)
  _ = @skips.end(seat)
}

// The checks that need this one have later seats, so they haven't been told of the event yet.
fn Caller.set_failed(edit self, seat: Size, now: Tick) {
  @endings.set_failed(@roster.seats[seat].number, now)
  @end_with_dependents(seat)
}

// A seat that has ended already stays as it is, and passes nothing on.
fn Caller.end_with_dependents(edit self, first: Size) {
  var waiting: List<Size> = [first]
  while waiting.pop() is some(seat) {
    if @skips.end(seat)
        and @roster.seats[seat].slot is some(slot)
        and @roster.dependents.get(slot) is some(dependents) {
      waiting.extend(dependents)
    }
  }
}

// Finds the seats that failures in the earlier passes cut short, before this one begins.
fn Caller.plan_cutoffs(edit self, needs: [List<Dependency>]) {
  @cutoffs.clear()
  if @endings.by_check.is_empty() { return }
  for at, seat in @roster.seats {
    fault = @endings.first_fault(needs[seat.number]) else continue
    @cutoffs.push(Cutoff { at: fault.at, seat: at })
  }

  @cutoffs.sort_by(cutoff => -cutoff.at)
}

// Cuts short the seats that mustn't be told of the event at this tick of the outline's.
inline fn Caller.reach(edit self, tick: Tick) {
  while @cutoffs.last() is some(cutoff) and cutoff.at <= tick {
    @cutoffs.truncate(@cutoffs.size - 1)
    @end_with_dependents(cutoff.seat)
  }
}

// Finds who is to blame for each check that was cut short, once the pass is over.
fn Caller.settle(edit self, needs: [List<Dependency>]) {
  if @endings.by_check.is_empty() { return }
  for seat in @roster.seats { @endings.settle(seat.number, needs[seat.number]) }
}
