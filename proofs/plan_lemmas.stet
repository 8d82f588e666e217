// Lemmas for the claims on plans.

part of onewalk

proof fn need_has_names<Name: Key, Kind, State>(
  checks: [Check<Name, Kind, State>],
  needs: [List<Dependency>],
  starts: Map<Name, State>,
  number: Int,
  other: Int,
) {
  require has_starts(checks, starts),
    needs.size == checks.size,
    schedule.has_need(needs, number, other)
  require is_numbered(checks[number].needs, needs[number], starts)
  claim other < checks.size and has_need(checks, checks[number].name, checks[other].name)
}

proof fn waits_are_over<Name: Key + Copy + Owned, Kind: Key + Copy + Owned, State: Copy + Owned>(
  plan: Plan<Name, Kind, State>,
  lineup: Lineup,
  pass: Int,
  final_states: [State?],
) {
  require 0 <= pass < plan.passes.size, plan.has_final_states(pass, lineup, final_states)
  require lineup.keeps_enough(plan.needs, plan.wanted, plan.pass_of)
  claim every seat in plan.passes[pass].seats {
    lineup.off.has(seat.number) or have_finished(seat.sources, final_states)
  } by {
    if not lineup.off.has(seat.number) { wired_seat_has_waited(plan, lineup, seat, final_states) }
  }
}

proof fn wired_seat_has_waited<Name: Key + Copy + Owned, Kind: Key + Copy + Owned, State: Copy + Owned>(
  plan: Plan<Name, Kind, State>,
  lineup: Lineup,
  seat: Seat<Name>,
  final_states: [State?],
) {
  require is_wired(seat, plan.declared, plan.starts, plan.pass_of, plan.needed)
  require plan.has_final_states(plan.pass_of[seat.number], lineup, final_states)
  require are_demanded(plan.needs[seat.number], plan.pass_of[seat.number], lineup.demands)
  claim have_finished(seat.sources, final_states)

  declared = plan.declared[seat.number]
  prove are_sources(
    seat.sources,
    declared,
    plan.pass_of[seat.number],
    plan.starts,
    plan.pass_of,
    plan.needed,
  )
}
