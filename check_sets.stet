// A set of checks, by number. A run with checks off asks about every check several times, and a
// flag for each is quicker to test than a `Set` or a `BitSet`.

pub type CheckSet { flags: List<Bool>, pub readonly is_empty: Bool = true }
  claim if @is_empty {
    every number: Int { not @has(number) }
  }

// An empty set, with room for the numbers below `limit`.
pub fn CheckSet.new(limit: Size = 0) -> CheckSet {
  claim result.is_empty

  CheckSet { flags: List.filled(limit, false) }
}

pub inline fn CheckSet.add(edit self, number: Size) {
  claim every other: Int { @has(other) == ((old self).has(other) or other == number) }

  @flags[number] = true
  @is_empty = false
}

pub inline fn CheckSet.has(self, number: Int) -> Bool { @flags.get(number) else false }
