// Defines the terms that the claims on a plan use. None of this is compiled.

part of onewalk

spec fn has_check<Name: Key, Kind, State>(checks: [Check<Name, Kind, State>], name: Name) -> Bool {
  any check in checks { check.name == name }
}

spec fn is_repeated<Name: Key, Kind, State>(
  checks: [Check<Name, Kind, State>],
  name: Name,
) -> Bool {
  any later, check in checks { check.name == name and has_check(checks[..later], name) }
}

spec fn is_for<Name: Key>(need: Need<Name>, name: Name) -> Bool {
  match need {
    :ancestors(other) | :descendants(other) | :whole_tree(other) => other == name
  }
}

spec fn names_any<Name: Key>(needs: [Need<Name>], name: Name) -> Bool {
  any need in needs { is_for(need, name) }
}

spec fn has_need<Name: Key, Kind, State>(
  checks: [Check<Name, Kind, State>],
  name: Name,
  prerequisite: Name,
) -> Bool {
  any check in checks { check.name == name and names_any(check.needs, prerequisite) }
}

// Each of these checks needs the next, and the last needs the first.
spec fn is_circle<Name: Key, Kind, State>(
  checks: [Check<Name, Kind, State>],
  names: [Name],
) -> Bool {
  names.size > 0
    and (every at in 1..names.size { has_need(checks, names[at - 1], names[at]) })
    and has_need(checks, names[names.size - 1], names[0])
}

// Each of these checks needs one of them, as those in a circle do.
spec fn are_stuck<Name: Key, Kind, State>(
  checks: [Check<Name, Kind, State>],
  group: [Name],
) -> Bool {
  group.size > 0 and every name in group {
    any other in group { has_need(checks, name, other) }
  }
}

spec fn numbers_of<Name: Key, State>(names: [Name], starts: Map<Name, State>) -> [Size] {
  names.map(name => Size(starts.position(name) else 0))
}

// The map has each check's name and starting state, in the order given.
spec fn has_starts<Name: Key, Kind, State>(
  checks: [Check<Name, Kind, State>],
  starts: Map<Name, State>,
) -> Bool {
  starts.size == checks.size and every number, check in checks {
    starts.key_at(number) == check.name
      and starts.position(check.name) == number
      and identical(starts.value_at(number), check.start)
  }
}

// These are one check's needs, with each prerequisite's number in place of its name.
spec fn is_numbered<Name: Key, State>(
  declared: [Need<Name>],
  needs: [Dependency],
  starts: Map<Name, State>,
) -> Bool {
  needs.size == declared.size and every at, need in needs {
    need.prerequisite < starts.size
      and is_for(declared[at], starts.key_at(need.prerequisite))
      and starts.position(starts.key_at(need.prerequisite)) == need.prerequisite
      and need.waits == (declared[at] is :whole_tree(_))
  }
}

spec fn are_numbered<Name: Key, State>(
  declared: [List<Need<Name>>],
  needs: [List<Dependency>],
  starts: Map<Name, State>,
) -> Bool {
  declared.size == starts.size
    and needs.size == starts.size
    and every number, list in needs { is_numbered(declared[number], list, starts) }
}

spec fn is_seated<Name: Key + Copy + Owned>(seats: [Seat<Name>], number: Int) -> Bool {
  any seat in seats { seat.number == number }
}

// These are some checks of one pass, each once, and after any prerequisites that share the pass.
spec fn is_seating<Name: Key + Copy + Owned>(
  seats: [Seat<Name>],
  pass: Int,
  needs: [List<Dependency>],
  pass_of: [Size],
) -> Bool {
  seats.size > 0 and seats.all_distinct(seat => seat.number) and every at, seat in seats {
    seat.number < needs.size
      and pass_of.get(seat.number) == pass
      and every need in needs[seat.number] {
        if pass_of.get(need.prerequisite) == pass { is_seated(seats[..at], need.prerequisite) }
      }
  }
}

// The seat has its check's name and sources, and its slot if it has one.
spec fn is_wired<Name: Key + Copy + Owned, State>(
  seat: Seat<Name>,
  declared: [List<Need<Name>>],
  starts: Map<Name, State>,
  pass_of: [Size],
  needed: [Size],
) -> Bool {
  opaque
  declared.size == starts.size
    and pass_of.size == starts.size
    and seat.number < starts.size
    and seat.name == starts.key_at(seat.number)
    and (if seat.slot is some(slot) {
      needed.get(slot) == seat.number
    } else {
      not needed.has(seat.number)
    })
    and are_sources(
      seat.sources,
      declared[seat.number],
      pass_of[seat.number],
      starts,
      pass_of,
      needed,
    )
}

// There's a source for each prerequisite, which leads to that check's slot and has just the access
// that was declared.
spec fn are_sources<Name: Key + Copy + Owned, State>(
  sources: Map<Name, Source>,
  declared: [Need<Name>],
  pass: Int,
  starts: Map<Name, State>,
  pass_of: [Size],
  needed: [Size],
) -> Bool {
  (every name: Name { sources.has(name) == names_any(declared, name) })
    and every name, source in sources {
      source.access == access_to(name, declared)
        and needed.get(source.slot) is some(other)
        and other < starts.size
        and other < pass_of.size
        and starts.key_at(other) == name
        and starts.position(name) == other
        and source.is_earlier == (pass_of[other] < pass)
    }
}

spec fn access_to<Name: Key + Copy + Owned>(name: Name, declared: [Need<Name>]) -> Access {
  Access {
    ancestors: declared.has(:ancestors(name)),
    descendants: declared.has(:descendants(name)),
    whole_tree: declared.has(:whole_tree(name)),
  }
}

spec fn cares<Kind: Key>(kinds: Kinds<Kind>, kind: Kind) -> Bool {
  match kinds {
    :all_kinds => true
    :only(named) => named.has(kind)
  }
}

spec fn has_named_kinds<Name, Kind: Key, State>(
  checks: [Check<Name, Kind, State>],
  kinds: Map<Kind, ()>,
) -> Bool {
  every check in checks {
    if check.kinds is :only(named) {
      every kind in named { kinds.has(kind) }
    }
  }
}

// These are each check's kinds, with numbers in their place.
spec fn are_wanted<Name, Kind: Key, State>(
  checks: [Check<Name, Kind, State>],
  wanted: [Kinds<Int>],
  kinds: Map<Kind, ()>,
) -> Bool {
  wanted.size == checks.size and every number, check in checks {
    (wanted[number] is :only([])) == (check.kinds is :only([])) and every kind: Kind {
      cares(wanted[number], number_of(kind, kinds)) == cares(check.kinds, kind)
    }
  }
}

// A seat hears of a kind exactly if its check cares about it.
spec fn tells_rightly<Name: Key + Copy + Owned>(
  audiences: Audiences,
  seats: [Seat<Name>],
  wanted: [Kinds<Int>],
) -> Bool {
  audiences.seat_count == seats.size and every kind: Int, at: Size {
    audiences.hears(kind, at)
      == (seats.get(at) is some(seat) and wanted.get(seat.number) is some(own) and cares(own, kind))
  }
}

// These are just the seats whose checks have no kinds.
spec fn lists_idle<Name: Key + Copy + Owned>(
  idle: [Size],
  seats: [Seat<Name>],
  wanted: [Kinds<Int>],
) -> Bool {
  every at: Size {
    idle.has(at) == (seats.get(at) is some(seat) and wanted.get(seat.number) is some(:only([])))
  }
}

// These slots are of checks in this pass, each once, and include any that a check waits for.
spec fn are_awaited(
  slots: [Size],
  pass: Int,
  needs: [List<Dependency>],
  pass_of: [Size],
  needed: [Size],
) -> Bool {
  slots.all_distinct(slot => slot)
    and (every slot in slots { slot < needed.size and pass_of.get(needed[slot]) == pass })
    and every slot, number in needed {
      if pass_of.get(number) == pass and is_waited_for(needs, number) { slots.has(slot) }
    }
}

spec fn is_waited_for(needs: [List<Dependency>], number: Int) -> Bool {
  any list in needs {
    any need in list { need.waits and need.prerequisite == number }
  }
}

spec fn are_waits_flagged(needs: [Dependency], flags: [Bool]) -> Bool {
  every need in needs { not need.waits or flags.get(need.prerequisite) == true }
}

spec fn is_dependent(dependents: Map<Size, List<Size>>, slot: Size, seat: Size) -> Bool {
  dependents.get(slot) is some(seats) and seats.has(seat)
}

// A slot lists just the seats that need its check, if that's in their own pass.
spec fn lists_dependents<Name: Key + Copy + Owned>(
  dependents: Map<Size, List<Size>>,
  seats: [Seat<Name>],
) -> Bool {
  opaque
  every slot: Size, at: Size {
    is_dependent(dependents, slot, at)
      == (seats.get(at) is some(seat)
        and any _, source in seat.sources { source.slot == slot and not source.is_earlier })
  }
}
