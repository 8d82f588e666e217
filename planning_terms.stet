// Defines the terms that the claims on a plan use. None of this is compiled.

part of onewalk

spec fn has_check<Name: Key, Kind, State>(checks: [Check<Name, Kind, State>], name: Name) -> Bool {
  any check in checks { check.name == name }
}

spec fn is_repeated<Name: Key, Kind, State>(
  checks: [Check<Name, Kind, State>],
  name: Name,
) -> Bool {
  any later, check in checks { check.name == name and has_check(checks[..later], name) }
}

spec fn is_for<Name: Key>(need: Need<Name>, name: Name) -> Bool {
  match need {
    :ancestors(other) | :descendants(other) | :whole_tree(other) => other == name
  }
}

spec fn names_any<Name: Key>(needs: [Need<Name>], name: Name) -> Bool {
  any need in needs { is_for(need, name) }
}

spec fn has_need<Name: Key, Kind, State>(
  checks: [Check<Name, Kind, State>],
  name: Name,
  prerequisite: Name,
) -> Bool {
  any check in checks { check.name == name and names_any(check.needs, prerequisite) }
}

// Each of these checks needs the next, and the last needs the first.
spec fn is_circle<Name: Key, Kind, State>(
  checks: [Check<Name, Kind, State>],
  names: [Name],
) -> Bool {
  names.size > 0
    and (every at in 1..names.size { has_need(checks, names[at - 1], names[at]) })
    and has_need(checks, names[names.size - 1], names[0])
}

// Each of these checks needs one of them, as those in a circle do.
spec fn are_stuck<Name: Key, Kind, State>(
  checks: [Check<Name, Kind, State>],
  group: [Name],
) -> Bool {
  group.size > 0 and every name in group {
    any other in group { has_need(checks, name, other) }
  }
}

spec fn numbers_of<Name: Key, State>(names: [Name], starts: Map<Name, State>) -> [Size] {
  names.map(name => Size(starts.position(name) else 0))
}

// The map has each check's name and starting state, in the order given.
spec fn has_starts<Name: Key, Kind, State>(
  checks: [Check<Name, Kind, State>],
  starts: Map<Name, State>,
) -> Bool {
  starts.size == checks.size and every number, check in checks {
    starts.key_at(number) == check.name
      and starts.position(check.name) == number
      and identical(starts.value_at(number), check.start)
  }
}

// These are one check's needs, with each prerequisite's number in place of its name.
spec fn is_numbered<Name: Key, State>(
  declared: [Need<Name>],
  needs: [Dependency],
  starts: Map<Name, State>,
) -> Bool {
  needs.size == declared.size and every at, need in needs {
    need.prerequisite < starts.size
      and is_for(declared[at], starts.key_at(need.prerequisite))
      and need.waits == (declared[at] is :whole_tree(_))
  }
}

spec fn are_numbered<Name: Key, State>(
  declared: [List<Need<Name>>],
  needs: [List<Dependency>],
  starts: Map<Name, State>,
) -> Bool {
  declared.size == starts.size
    and needs.size == starts.size
    and every number, list in needs { is_numbered(declared[number], list, starts) }
}
