// Two ways to walk a tree whose ids are arrays.
import onewalk { Check, Plan, Reply, Visit }

type Id = [u8; 2]
type Packed = (u8, u8)

fn packed(id: Id) -> Packed { (id[0], id[1]) }
fn unpacked(node: Packed) -> Id { [node.0, node.1] }

fn child_of(id: Id, at: Int) -> Id? {
  if id[0] == 0 and at < 2 { [1, u8(at)] } else { none }
}

fn count<Node>(visit: Visit<Text, Node, Int, Int>, edit nodes: Int) -> Reply<Int> {
  if visit.event is :enter { nodes += 1 }
  :go_on
}

fn main() {
  plan = Plan<Text, Int, Int>.new([Check { name: "nodes", kinds: :all_kinds, start: 0 }])
  root: Id = [0, 0]

  // Ids that are stored somewhere can be borrowed from there.
  children = Map<Id, List<Id>>.of_pairs([(root, [[1, 0], [1, 1]]), ([1, 0], []), ([1, 1], [])])
  stored = plan.run(root, _ => 0, (id, at) => children[id].get(at), count<Id>)
  Console.print("stored: {stored["nodes"]}")

  // Ids that are worked out, or read from a file, go through the walk as tuples.
  worked_out = plan.run(
    packed(root),
    _ => 0,
    (node, at) => packed(try child_of(unpacked(node), at)),
    count<Packed>,
  )

  Console.print("worked out: {worked_out["nodes"]}")
}
