// The README's example, in which one check waits for another to find every title.
import onewalk { Check, Plan, Reply, Visit }

type Kind = section | link
data Node { kind: Kind, text: Text, children: List<Node> = [] }

type Lint = titles | broken_links
type Lines = List<Text>

// Visit's types are yours: a check's name, a node, a check's state, and a result given at a node.
fn dispatch(visit: Visit<Lint, Node, Lines, Text>, edit lines: Lines) -> Reply<Text> {
  if visit.event is :leave { return :go_on }
  text = visit.node.text
  match visit.check {
    :titles => {
      lines.push(text)
      :give(text)
    }
    :broken_links => {
      if not visit.final_state(:titles).has(text) {
        lines.push("{text}, in {visit.ancestors(:titles).first() else "no section"}")
      }

      :go_on
    }
  }
}

fn main() {
  plan = Plan<Lint, Kind, Lines>.new([
    Check { name: :titles, kinds: :only([:section]), start: [] },
    Check { name: :broken_links, kinds: :only([:link]), needs: [:whole_tree(:titles)], start: [] },
  ])

  tree = Node {
    kind: :section,
    text: "Manual",
    children: [Node { kind: :link, text: "Manual" }, Node { kind: :link, text: "Index" }],
  }

  states = plan.run(tree, node => node.kind, (node, at) => node.children.get(at), dispatch)
  Console.print(plan.explain())
  Console.print("broken: {states[:broken_links].join("; ")}")
}
