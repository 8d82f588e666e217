// Defines the terms that the claims on a lineup use. None of this is compiled.

part of onewalk

// Each check that's on has what it needs until its pass is over, and has its kinds in the outline.
spec fn Lineup.keeps_enough(
  self,
  needs: [List<Dependency>],
  wanted: [Kinds<Int>],
  pass_of: [Size],
) -> Bool {
  needs.size == pass_of.size and wanted.size == pass_of.size and every number, pass in pass_of {
    @off.has(number)
      or (are_demanded(needs[number], pass, @demands)
        and is_outlined(wanted[number], pass, @outlined_until)
        and (wanted[number] is :only([]) or pass <= @last_pass))
  }
}

// Whatever is to be kept, outlined or read, there's a check that's on and wants it then.
spec fn Lineup.keeps_no_more(
  self,
  needs: [List<Dependency>],
  wanted: [Kinds<Int>],
  pass_of: [Size],
) -> Bool {
  opaque
  are_real(@demands, @off, needs, pass_of)
    and are_cared_for(@outlined_until, @off, wanted, pass_of)
    and (@last_pass == no_pass or reads_in(@last_pass, @off, wanted, pass_of))
}

spec fn Lineup.is_awaited(self, number: Int) -> Bool { @demands.get(number)?.is_awaited == true }

// No two checks that are on have the same position.
spec fn are_apart(position_of: [Size], off: CheckSet) -> Bool {
  every later, position in position_of {
    every earlier in 0..later {
      off.has(earlier) or off.has(later) or position_of[earlier] < position
    }
  }
}

// The demands cover these needs of a check in this pass.
spec fn are_demanded(needs: [Dependency], pass: Int, demands: [Demand]) -> Bool {
  every need in needs {
    demands.get(need.prerequisite) is some(demand)
      and demand.last_pass >= pass
      and (demand.is_awaited or not need.waits)
  }
}

// The demands have only grown, and only for these needs.
spec fn are_added(before: [Demand], needs: [Dependency], pass: Int, after: [Demand]) -> Bool {
  after.size == before.size and every number, demand in after {
    demand.last_pass >= before[number].last_pass
      and (demand.is_awaited or not before[number].is_awaited)
      and (demand.last_pass == before[number].last_pass
        or (demand.last_pass == pass and any need in needs { need.prerequisite == number }))
      and (demand.is_awaited == before[number].is_awaited
        or any need in needs { need.prerequisite == number and need.waits })
  }
}

// Each demand comes from a need of a check that's on.
spec fn are_real(
  demands: [Demand],
  off: CheckSet,
  needs: [List<Dependency>],
  pass_of: [Size],
) -> Bool {
  every number, demand in demands {
    (demand.last_pass == no_pass or any reader, list in needs {
      not off.has(reader)
        and pass_of.get(reader) == demand.last_pass
        and any need in list { need.prerequisite == number }
    })
      and (not demand.is_awaited or any reader, list in needs {
        not off.has(reader) and any need in list { need.prerequisite == number and need.waits }
      })
  }
}

// The outline has nodes of these kinds until this pass, unless it's the first.
spec fn is_outlined(kinds: Kinds<Int>, pass: Int, outlined_until: [LastPass]) -> Bool {
  every kind, last in outlined_until {
    if cares(kinds, kind) { pass == 0 or pass <= last }
  }
}

// A kind is only listed with a pass if a check that's on there cares about it.
spec fn are_cared_for(
  outlined_until: [LastPass],
  off: CheckSet,
  wanted: [Kinds<Int>],
  pass_of: [Size],
) -> Bool {
  every kind, last in outlined_until {
    last == no_pass or any number, kinds in wanted {
      not off.has(number) and pass_of.get(number) == last and cares(kinds, kind)
    }
  }
}

// A check that's on in this pass has kinds.
spec fn reads_in(pass: Int, off: CheckSet, wanted: [Kinds<Int>], pass_of: [Size]) -> Bool {
  any number, kinds in wanted {
    not off.has(number) and pass_of.get(number) == pass and kinds is not :only([])
  }
}
