// A linter's load: sixty checks in three passes, and documents of three sizes. The programs beside
// this one name the same checks and kinds in different ways, and so get the same answers. Build one
// with `stet build`, and give it a number of rounds.
import onewalk { Check, Kinds, Need, Plan, Reply, Visit }
import random

pub const kind_count = 40
pub const check_count = 60
const common_kinds = 5
const deepest = 40

pub data Node<Kind> { kind: Kind, weight: Int, children: List<Node<Kind>> }
pub data Tally { seen: Int = 0, total: Int = 0 }
pub type LintVisit<Name, Kind> = Visit<Name, Node<Kind>, Tally, Int>

// What a check does. Each number is that of a prerequisite, apart from the kind in `counts`.
pub type Role = counts(skipped: Int) | gives | looks_up(Int) | looks_down(Int) | waits(Int)

pub fn role_of(check: Int) -> Role {
  match check {
    0..=35 => :counts(rare_kind(check, 0))
    36..=39 => :gives
    40..=47 => :looks_up(36 + check % 4)
    48..=51 => :looks_down(36 + check % 4)
    52..=57 => :waits(36 + check % 4)
    else => :waits(check - 6)
  }
}

fn rare_kind(check: Int, which: Int) -> Int {
  common_kinds + (check * 11 + which * 13) % (kind_count - common_kinds)
}

// Four checks care about every kind. The rest name two to four, and a third of them a common one.
fn kinds_of(check: Int) -> Kinds<Int> {
  if check < 4 { return :all_kinds }
  var kinds = List.filled_by(2 + check % 3, which => rare_kind(check, which))
  if check % 3 == 1 { kinds[2] = check / 3 % common_kinds }
  :only(kinds)
}

pub fn checks<Name: Copy + Owned, Kind: Copy + Owned>(
  names: [Name],
  kinds: [Kind],
) -> List<Check<Name, Kind, Tally>> {
  List.filled_by(check_count, check => {
    needs: List<Need<Name>> = match role_of(check) {
      :counts(_) | :gives => []
      :looks_up(other) => [:ancestors(names[other])]
      :looks_down(other) => [:descendants(names[other])]
      :waits(other) => [:whole_tree(names[other])]
    }

    wanted: Kinds<Kind> = match kinds_of(check) {
      :all_kinds => :all_kinds
      :only(numbers) => :only(numbers.map(number => kinds[number]))
    }

    Check { name: names[check], kinds: wanted, needs, start: Tally {} }
  })
}

pub fn Tally.sum(self) -> Int { @seen + @total }

pub fn Tally.count(edit self, is_entering: Bool, weight: Int, skips: Bool) -> Reply<Int> {
  if not is_entering { return :go_on }
  @seen += 1
  @total += weight
  if skips { :skip } else { :go_on }
}

pub fn Tally.give(edit self, is_entering: Bool, weight: Int) -> Reply<Int> {
  if not is_entering { return :go_on }
  @seen += 1
  :give(weight)
}

// Adds something that the check read, and gives the node's weight to any check that waits for it.
fn Tally.note(edit self, found: Int, weight: Int) -> Reply<Int> {
  @seen += 1
  @total += found
  :give(weight)
}

pub fn look_up<Name: Key + Copy + Owned, Kind>(
  visit: LintVisit<Name, Kind>,
  other: Name,
  edit tally: Tally,
) -> Reply<Int> {
  if visit.event is :leave { return :go_on }
  tally.note(visit.ancestors(other).first() else 0, visit.node.weight)
}

pub fn look_down<Name: Key + Copy + Owned, Kind>(
  visit: LintVisit<Name, Kind>,
  other: Name,
  edit tally: Tally,
) -> Reply<Int> {
  if visit.event is :enter { return :go_on }
  below = visit.descendants(other)
  tally.note(below.size + (below.last() else 0), visit.node.weight)
}

pub fn look_back<Name: Key + Copy + Owned, Kind>(
  visit: LintVisit<Name, Kind>,
  other: Name,
  edit tally: Tally,
) -> Reply<Int> {
  if visit.event is :leave { return :go_on }
  nearby = (visit.ancestors(other).first() else 0) + visit.descendants(other).size
  tally.note(visit.final_state(other).seen + nearby, visit.node.weight)
}

// An uneven tree with exactly `size` nodes, of which three in five have a common kind.
// allow(may-not-terminate): Each child has fewer nodes, and the depth is at most `deepest`.
pub fn grow<Kind: Copy + Owned>(
  edit rng: random.Rng,
  kinds: [Kind],
  size: Int,
  depth: Int,
) -> Node<Kind> {
  is_common = depth == 0 or rng.below(5) < 3
  number = if is_common {
    rng.below(common_kinds)
  } else {
    common_kinds + rng.below(kind_count - common_kinds)
  }

  var children = List<Node<Kind>>(), left = size - 1
  while left > 0 {
    share = if depth + 1 == deepest or rng.below(3) == 0 { 1 } else { 1 + rng.below(left) }
    children.push(grow(edit rng, kinds, share, depth + 1))
    left -= share
  }

  Node { kind: kinds[number], weight: rng.below(100), children }
}

// Each sum is of all the final states, as the package gave them before it was tuned.
table Batch | count: Int | size: Int | sum: Int {
  large     | 1          | 3_000_000 | 368_889_847_586
  medium    | 1_500      | 2_000     | 1_198_651_816
  small     | 60_000     | 50        | 972_955_553
}

pub data WrongSum { size: Int, sum: Int }

// Times `lint` on each batch of documents, checks its answers and prints the best round.
pub fn time<Name: Key + Copy + Owned, Kind: Key + Copy + Owned, E>(
  names: [Name],
  kinds: [Kind],
  rounds: Int,
  lint: fn(Plan<Name, Kind, Tally>, Node<Kind>) -> Map<Name, Tally> fails E,
) {
  time_sums(names, kinds, rounds, (plan, document) => {
    var sum = 0
    for _, tally in lint(plan, document) { sum += tally.sum() }
    sum
  })
}

// The same, for a `lint` that returns the sum of its final states.
pub fn time_sums<Name: Key + Copy + Owned, Kind: Key + Copy + Owned, E>(
  names: [Name],
  kinds: [Kind],
  rounds: Int,
  lint: fn(Plan<Name, Kind, Tally>, Node<Kind>) -> Int fails E,
) {
  plan = Plan.new(checks(names, kinds))
  var rng = random.new(1)
  for batch in Batch.all {
    documents = List.filled_by(batch.count, _ => grow(edit rng, kinds, batch.size, 0))
    var times = List<Duration>()
    for _ in 0..rounds {
      start = Clock.monotonic()
      var sum = 0
      for document in documents { sum += lint(plan, document) }
      times.push(Clock.monotonic() - start)
      if sum != batch.sum { fail WrongSum { size: batch.size, sum } }
    }

    Console.print("{batch.count} of {batch.size} nodes: {(times.min() else 0s).ms()} ms")
  }
}

pub fn rounds_asked() -> Int {
  if Env.args() is [arg] and arg.to_int() is some(rounds) { rounds } else { 5 }
}
