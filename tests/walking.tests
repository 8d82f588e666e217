import onewalk { Check, Kinds, Need, Plan, Visit }

type Kind = section | text | link
data Node { label: Text, kind: Kind, children: List<Node> = [] }

// doc(intro(home), body(note, away))
fn document() -> Node {
  Node {
    label: "doc",
    kind: :section,
    children: [
      Node { label: "intro", kind: :section, children: [Node { label: "home", kind: :link }] },
      Node {
        label: "body",
        kind: :section,
        children: [Node { label: "note", kind: :text }, Node { label: "away", kind: :link }],
      },
    ],
  }
}

fn kind_of(node: Node) -> Kind { node.kind }
fn child_at(node: Node, index: Int) -> read Node? { node.children.get(index) }

// A check whose state is a log.
fn check(
  name: Str,
  take kinds: Kinds<Kind> = :all_kinds,
  take needs: List<Need<Text>> = [],
) -> Check<Text, Kind, Text> {
  Check { name, kinds, needs, start: "" }
}

fn log_event(visit: Visit<Text, Node>, edit log: Text) {
  log.add(if visit.event is :enter { "{visit.node.label}(" } else { ")" })
}

test "each check is told of its own kinds only, once each, in the tree's order" {
  plan = Plan.new([
    check("links", :only([:link, :link])),
    check("all"),
    check("leaves", :only([:text, :link])),
    check("nothing", :only([])),
  ])

  logs = plan.run(document(), kind_of, child_at, log_event)
  expect logs.keys() == ["links", "all", "leaves", "nothing"]
  expect logs.values()
    == ["home()away()", "doc(intro(home())body(note()away()))", "home()note()away()", ""]
  expect plan.run(document(), kind_of, child_at, log_event) == logs
}

test "depth counts ancestors of every kind" {
  plan = Plan.new([check("links", :only([:link]))])
  logs = plan.run(document(), kind_of, child_at, (visit, edit log) => log.add("{visit.depth}"))
  expect logs["links"] == "2222"
}

test "sixty checks take one walk, and one that waits for them adds one more" {
  var checks = List.filled_by(60, number => check("{number}"))
  for walks in [1, 2] {
    var nodes_read = 0
    _ = Plan.new(checks).run(document(), node => {
      nodes_read += 1
      node.kind
    }, child_at, log_event)

    expect nodes_read == 6 * walks
    checks.push(check("last", needs: checks.map(other => Need.whole_tree(other.name))))
  }
}

data Halt {}

test "a failure of dispatch ends the run" {
  var calls = 0
  plan = Plan.new([check("a"), check("b")])
  expect plan.run(document(), kind_of, child_at, (visit, edit _log) => {
    calls += 1
    if visit.node.label == "intro" { fail Halt {} }
  }) fails Halt {}

  expect calls == 3
}

test "nodes can be numbers, as in an arena" {
  children: List<List<Int>> = [[2, 1], [], []]
  logs = Plan.new([check("a")]).run(
    0,
    _ => :text,
    (id, index) => children[id].get(index),
    (visit, edit log) => log.add("{visit.node}"),
  )
  expect logs["a"] == "022110"
}
