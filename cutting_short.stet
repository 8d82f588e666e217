// Takes checks out of a pass as they end, along with those that a failure cuts short.

part of onewalk

// A seat is to be cut short at this tick of the outline's, by a failure in an earlier pass.
type Cutoff { at: Tick, seat: Size }

fn Caller.set_done(edit self, seat: Size) {
  // Being done ends nobody else.
  claim only_ends_seats(old self, self) and @skips.ended_seats.has(seat)
  claim every other in @skips.ended_seats { other == seat or (old @skips.ended_seats).has(other) }

  @endings.set_done(@roster.seats[seat].number)
  _ = @skips.end(seat)
}

// The checks that need this one have later seats, so they haven't been told of the event yet.
fn Caller.set_failed(edit self, seat: Size, now: Tick) {
  claim only_ends_seats(old self, self) and @skips.ended_seats.has(seat)
  claim spreads_rightly(@roster, seat, old @skips.ended_seats, @skips.ended_seats)

  @endings.set_failed(@roster.seats[seat].number, now)
  @end_with_dependents(seat)
}

// A seat that has ended already stays as it is, and passes nothing on.
fn Caller.end_with_dependents(edit self, first: Size) {
  spec before = old @skips.ended_seats

  claim only_ends_seats(old self, self) and @skips.ended_seats.has(first)
  claim spreads_rightly(@roster, first, before, @skips.ended_seats)

  var waiting: List<Size> = [first]
  while waiting.pop() is some(seat) {
    invariant only_ends_seats(old self, self) and is_same_pass(old self, self)
    invariant every other: Size {
      (waiting.has(other) or @skips.ended_seats.has(other))
        == (other == first
          or before.has(other)
          or has_lost_source(@roster, other, before, @skips.ended_seats))
    }

    if @skips.end(seat)
        and @roster.seats[seat].slot is some(slot)
        and @roster.dependents.get(slot) is some(dependents) {
      waiting.extend(dependents)
    }
  }
}

// Finds the seats that failures in the earlier passes cut short, before this one begins.
fn Caller.plan_cutoffs(edit self, needs: [List<Dependency>]) {
  claim is_same_path(old self, self) and identical(@skips, old @skips)

  @cutoffs.clear()
  if @endings.by_check.is_empty() { return }
  for at, seat in @roster.seats {
    fault = @endings.first_fault(needs[seat.number]) else continue
    @cutoffs.push(Cutoff { at: fault.at, seat: at })
  }

  @cutoffs.sort_by(cutoff => -cutoff.at)
}

// Cuts short the seats that mustn't be told of the event at this tick of the outline's.
inline fn Caller.reach(edit self, tick: Tick) {
  proved require @is_nested()
  claim @is_nested() and only_ends_seats(old self, self)

  while @cutoffs.last() is some(cutoff) and cutoff.at <= tick {
    @cutoffs.truncate(@cutoffs.size - 1)
    @end_with_dependents(cutoff.seat)
  }
}

// Finds who is to blame for each check that was cut short, once the pass is over.
fn Caller.settle(edit self, needs: [List<Dependency>]) {
  claim is_same_path(old self, self) and identical(@skips, old @skips)

  if @endings.by_check.is_empty() { return }
  for seat in @roster.seats { @endings.settle(seat.number, needs[seat.number]) }
}

// No call is made, no skip or open node changes, and no seat comes back.
spec fn only_ends_seats<Name: Key + Copy + Owned, Node, State: Owned, Result: Owned, Cell: Owned>(
  before: Caller<Name, Node, State, Result, Cell>,
  after: Caller<Name, Node, State, Result, Cell>,
) -> Bool {
  is_same_path(before, after)
    and identical(after.calls, before.calls)
    and skips.has_same_watchers(before.skips, after.skips)
    and every seat in before.skips.ended_seats { after.skips.ended_seats.has(seat) }
}

// The seats that end along with `first` are just those that need one that does.
spec fn spreads_rightly<Name: Key + Copy + Owned>(
  roster: Roster<Name>,
  first: Int,
  before: [Int],
  after: [Int],
) -> Bool {
  opaque
  every seat: Size {
    after.has(seat)
      == (seat == first or before.has(seat) or has_lost_source(roster, seat, before, after))
  }
}

// The seat needs one that has newly ended.
spec fn has_lost_source<Name: Key + Copy + Owned>(
  roster: Roster<Name>,
  seat: Size,
  before: [Int],
  after: [Int],
) -> Bool {
  any other in after {
    not before.has(other)
      and roster.seats.get(other) is some(source)
      and source.slot is some(slot)
      and is_dependent(roster.dependents, slot, seat)
  }
}
