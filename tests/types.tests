// Runs the package on types of node, state and result that no other test or proof uses.
import onewalk { Check, Need, Plan, Reply, Visit }

// Checks 0, 1 and 2, each of which waits for the one before.
fn three_passes<State: Copy + Owned>(start: State) -> Plan<Int, Int, State> {
  Plan.new(List.filled_by(3, name => {
    needs: List<Need<Int>> = if name == 0 { [] } else { [:whole_tree(name - 1)] }
    Check<Int, Int, State> { name, kinds: :all_kinds, needs, start }
  }))
}

// Each check goes a level deeper than the last, so it sees both outlined nodes and new ones.
fn log_levels<Node>(visit: Visit<Int, Node, Text, Int>, label: Str, edit log: Text) -> Reply<Int> {
  log.add(if visit.event is :enter { "{label}(" } else { ")" })
  if visit.depth == visit.check { :skip } else { :go_on }
}

type Formula = number(Int) | negated(Formula) | sum(Formula, Formula)

fn Formula.operand(self, at: Int) -> read Formula? {
  match self {
    :negated(first) | :sum(first, _) if at == 0 => first
    :sum(_, second) if at == 1 => second
    else => none
  }
}

fn log_formula(visit: Visit<Int, Formula, Text, Int>, edit log: Text) -> Reply<Int> {
  match visit.node {
    :number(value) => log_levels(visit, "{value}", edit log)
    :negated(_) => log_levels(visit, "-", edit log)
    :sum(_, _) => log_levels(visit, "+", edit log)
  }
}

test "a node can be a variant that holds its children" {
  tree = Formula.sum(:negated(:number(1)), :number(2))
  logs = three_passes<Text>("").run(tree, _ => 0, (node, at) => node.operand(at), log_formula)
  expect logs.values() == ["+()", "+(-()2())", "+(-(1())2())"]
}

data Table { name: Text, cells: List<Cell> = [] }
data Cell { name: Text, tables: List<Table> = [] }
type Part = whole(read Table) | cell(read Cell)

fn part_at(part: Part, at: Int) -> Part? {
  match part {
    :whole(whole) => :cell(try whole.cells.get(at))
    :cell(cell) => :whole(try cell.tables.get(at))
  }
}

fn log_part(visit: Visit<Int, Part, Text, Int>, edit log: Text) -> Reply<Int> {
  match visit.node {
    :whole(whole) => log_levels(visit, whole.name, edit log)
    :cell(cell) => log_levels(visit, cell.name, edit log)
  }
}

test "a tree with several types of node is walked through a variant of borrows" {
  cells: List<Cell> = [Cell { name: "b", tables: [Table { name: "c" }] }, Cell { name: "d" }]
  tree = Table { name: "a", cells }
  logs = three_passes<Text>("").run(Part.whole(tree), _ => 0, part_at, log_part)
  expect logs.values() == ["a()", "a(b()d())", "a(b(c())d())"]
}

test "a state or a result that's none isn't taken for a missing one" {
  states = three_passes<Int?>(7).run(
    0,
    _ => 0,
    (_, _) => none,
    (visit: Visit<Int, Int, Int?, Int?>, edit state: Int?) => {
      if visit.check > 0 {
        expect visit.final_state(visit.check - 1) is none
        expect visit.on_entering(visit.check - 1) is some(none)
      }

      state = none
      :give(none)
    },
  )

  expect states.values() == [none, none, none]
}

type Hash = [u8; 32]
data Link { hash: Hash, level: Int }
data PackedLink { hash: (u64, u64, u64, u64), level: Int }

fn Link.child(self, at: Int) -> Link? {
  if @level == 2 or at > @level { return none }
  var hash = @hash
  hash[31] += u8(at + 1)
  Link { hash, level: @level + 1 }
}

fn Link.packed(self) -> PackedLink {
  words = [0, 8, 16, 24].map(at => @hash.be64(at) else panic("a hash has four words"))
  PackedLink { hash: (words[0], words[1], words[2], words[3]), level: @level }
}

fn PackedLink.unpacked(self) -> Link {
  var bytes = List<u8>()
  for word in [@hash.0, @hash.1, @hash.2, @hash.3] { bytes.put_be64(word) }
  Link { hash: copy bytes[..], level: @level }
}

test "a record that holds a hash is borrowed from a store, or is packed" {
  root = Link { hash: [7; 32], level: 0 }
  expected: List<Text> = ["7()", "7(8())", "7(8(9()10()))"]
  var store = Map<Link, List<Link>>(), waiting: List<Link> = [root]
  while waiting.pop() is some(link) {
    store[link] = [0, 1].filter_map(at => link.child(at))
    waiting.extend(store[link])
  }

  borrowed = three_passes<Text>("").run(
    root,
    _ => 0,
    (link, at) => store[link].get(at),
    (visit: Visit<Int, Link, Text, Int>, edit log: Text) => {
      log_levels(visit, "{visit.node.hash[31]}", edit log)
    },
  )

  packed = three_passes<Text>("").run(
    root.packed(),
    _ => 0,
    (link, at) => (try link.unpacked().child(at)).packed(),
    (visit: Visit<Int, PackedLink, Text, Int>, edit log: Text) => {
      log_levels(visit, "{visit.node.unpacked().hash[31]}", edit log)
    },
  )

  expect borrowed.values() == expected and packed.values() == expected
}
