// Lints a small manual with five checks, in two walks.
import onewalk { Check, Plan, Reply, Visit }

type Kind = section | prose | code | link

// `text` is a section's title, a link's target or the words of some prose.
data Node { kind: Kind, text: Text = "", children: List<Node> = [] }

type Lint = titles | words | todos | thin_sections | broken_links

// What one check hands to another at a node.
type Finding = title(Text) | word_count(Size)

// Each check's state is the lines that it has collected.
type Lines = List<Text>
type LintVisit = Visit<Lint, Node, Lines, Finding>

const fewest_words = 5

fn lints() -> List<Check<Lint, Kind, Lines>> {
  [
    Check { name: :titles, kinds: :only([:section]), start: [] },
    Check { name: :words, kinds: :only([:prose]), start: [] },
    Check { name: :todos, kinds: :only([:prose, :code]), start: [] },
    Check {
      name: :thin_sections,
      kinds: :only([:section]),
      needs: [:descendants(:words)],
      start: [],
    },
    // A link may point forward, so this one can't start until all the titles are known.
    Check { name: :broken_links, kinds: :only([:link]), needs: [:whole_tree(:titles)], start: [] },
  ]
}

fn dispatch(visit: LintVisit, edit lines: Lines) -> Reply<Finding> {
  node = visit.node
  match (visit.check, visit.event) {
    (:titles, :enter) => {
      lines.push(node.text)
      return :give(:title(node.text))
    }
    (:words, :enter) => return :give(:word_count(node.text.words().count()))
    (:todos, :enter) => {
      // Sample code may say TODO. The words in it are still counted, since this skip is ours alone.
      if node.kind is :code { return :skip }
      if node.text.contains("TODO") { lines.push(node.text) }
    }
    (:thin_sections, :leave) => {
      count = words_below(visit)
      if count < fewest_words {
        lines.push("{node.text} has only {count.with_noun("word", "words")}")
      }
    }
    (:broken_links, :enter) => if not visit.final_state(:titles).has(node.text) {
      lines.push("{section_path(visit)} links to {node.text}, which doesn't exist")
    }
    (:titles | :words | :todos | :broken_links, :leave) | (:thin_sections, :enter) => {}
  }

  :go_on
}

fn words_below(visit: LintVisit) -> Int {
  visit.descendants(:words).sum(finding => if finding is :word_count(count) { count } else { 0 })
}

fn section_path(visit: LintVisit) -> Text {
  visit.ancestors(:titles).filter_map(title_in).reversed().join(" > ")
}

fn title_in(finding: Finding) -> Text? {
  if finding is :title(title) { title } else { none }
}

fn manual() -> Node {
  section("Manual", [
    section("Install", [prose("Unpack it, and then read on."), link("Usage"), link("Upgrading")]),
    section("Usage", [Node { kind: :code, children: [prose("grep TODO notes.txt | wc -l")] }]),
    section("Support", [prose("TODO: write this")]),
  ])
}

fn section(title: Str, take children: List<Node>) -> Node {
  Node { kind: :section, text: title, children }
}

fn prose(text: Str) -> Node { Node { kind: :prose, text } }
fn link(target: Str) -> Node { Node { kind: :link, text: target } }

fn main() {
  plan = Plan.new(lints())
  Console.print("{plan.explain()}\n")

  states = plan.run(manual(), node => node.kind, (node, at) => node.children.get(at), dispatch)
  for lint in [Lint.todos, :thin_sections, :broken_links] {
    for line in states[lint] { Console.print("{lint}: {line}") }
  }
}
