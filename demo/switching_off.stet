// One plan, which is run with different checks switched off each time.
import onewalk { Check, Plan, Reply, Visit }

data Node { text: Text, children: List<Node> = [] }

fn dispatch(visit: Visit<Text, Node, Int, Int>, edit count: Int) -> Reply<Int> {
  if visit.event is :leave { return :go_on }
  match visit.check {
    "words" => count += visit.node.text.words().count()
    "todos" => count += visit.node.text.count("TODO")
    "too_long" => count = Int(visit.final_state("words") > 3)
    else => panic("every check has an arm")
  }

  :go_on
}

fn main() {
  plan = Plan<Text, Int, Int>.new([
    Check { name: "words", kinds: :all_kinds, start: 0 },
    Check { name: "todos", kinds: :all_kinds, start: 0 },
    Check { name: "too_long", kinds: :all_kinds, needs: [:whole_tree("words")], start: 0 },
  ])

  tree = Node { text: "Manual", children: [Node { text: "TODO write this" }] }
  settings: List<List<Text>> = [["todos"], ["too_long", "words"], ["typos"], ["words"]]
  for off in settings {
    counts = plan.run_without(
      off,
      tree,
      _ => 0,
      (node, at) => node.children.get(at),
      dispatch,
    ) catch e {
      Console.print("{e}")
      continue
    }

    Console.print(counts.map((name, count) => "{name} = {count}").join(", "))
  }
}
