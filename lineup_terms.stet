// Defines the terms that the claims on a lineup use. None of this is compiled.

part of onewalk

// Each check that's on has what it needs until its pass is over, and has its kinds noted for it.
spec fn Lineup.keeps_enough(
  self,
  needs: [List<Dependency>],
  wanted: [Kinds<Int>],
  pass_of: [Size],
) -> Bool {
  needs.size == pass_of.size and wanted.size == pass_of.size and every number, pass in pass_of {
    is_flagged(@is_off, number)
      or (are_demanded(needs[number], pass, @demands)
        and is_noted(wanted[number], pass, @last_pass_of)
        and (wanted[number] is :only([]) or pass <= @last_pass))
  }
}

// Whatever is to be kept, noted or read, there's a check that's on and wants it then.
spec fn Lineup.keeps_no_more(
  self,
  needs: [List<Dependency>],
  wanted: [Kinds<Int>],
  pass_of: [Size],
) -> Bool {
  opaque
  are_real(@demands, @is_off, needs, pass_of)
    and are_cared_for(@last_pass_of, @is_off, wanted, pass_of)
    and (@last_pass == no_pass or reads_in(@last_pass, @is_off, wanted, pass_of))
}

spec fn Lineup.is_awaited(self, number: Int) -> Bool { @demands.get(number)?.is_awaited == true }

spec fn is_flagged(is_off: [Bool], number: Int) -> Bool { is_off.get(number) == true }

// No two checks that are on have the same position.
spec fn are_apart(position_of: [Size], is_off: [Bool]) -> Bool {
  every later, position in position_of {
    every earlier in 0..later {
      is_flagged(is_off, earlier) or is_flagged(is_off, later) or position_of[earlier] < position
    }
  }
}

// The demands cover these needs of a check in this pass.
spec fn are_demanded(needs: [Dependency], pass: Int, demands: [Demand]) -> Bool {
  every need in needs {
    demands.get(need.prerequisite) is some(demand)
      and demand.last_pass >= pass
      and (demand.is_awaited or not need.waits)
  }
}

// The demands have only grown, and only for these needs.
spec fn are_added(before: [Demand], needs: [Dependency], pass: Int, after: [Demand]) -> Bool {
  after.size == before.size and every number, demand in after {
    demand.last_pass >= before[number].last_pass
      and (demand.is_awaited or not before[number].is_awaited)
      and (demand.last_pass == before[number].last_pass
        or (demand.last_pass == pass and any need in needs { need.prerequisite == number }))
      and (demand.is_awaited == before[number].is_awaited
        or any need in needs { need.prerequisite == number and need.waits })
  }
}

// Each demand comes from a need of a check that's on.
spec fn are_real(
  demands: [Demand],
  is_off: [Bool],
  needs: [List<Dependency>],
  pass_of: [Size],
) -> Bool {
  every number, demand in demands {
    (demand.last_pass == no_pass or any reader, list in needs {
      not is_flagged(is_off, reader)
        and pass_of.get(reader) == demand.last_pass
        and any need in list { need.prerequisite == number }
    })
      and (not demand.is_awaited or any reader, list in needs {
        not is_flagged(is_off, reader)
          and any need in list { need.prerequisite == number and need.waits }
      })
  }
}

// None of these kinds is listed with an earlier pass than this one.
spec fn is_noted(kinds: Kinds<Int>, pass: Int, last_pass_of: [Size]) -> Bool {
  every kind, last in last_pass_of {
    if cares(kinds, kind) { pass <= last }
  }
}

// A kind is only listed with a later pass if a check that's on there cares about it.
spec fn are_cared_for(
  last_pass_of: [Size],
  is_off: [Bool],
  wanted: [Kinds<Int>],
  pass_of: [Size],
) -> Bool {
  every kind, last in last_pass_of {
    last == 0 or any number, kinds in wanted {
      not is_flagged(is_off, number) and pass_of.get(number) == last and cares(kinds, kind)
    }
  }
}

// A check that's on in this pass has kinds.
spec fn reads_in(pass: Int, is_off: [Bool], wanted: [Kinds<Int>], pass_of: [Size]) -> Bool {
  any number, kinds in wanted {
    not is_flagged(is_off, number) and pass_of.get(number) == pass and kinds is not :only([])
  }
}
