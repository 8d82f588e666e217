import onewalk { Check, Kinds, Need, Plan, Reply, Undeclared, Visit }

type Kind = section | text | link
data Node { label: Text, kind: Kind, children: List<Node> = [] }

// doc(intro(home), body(note, away))
fn document() -> Node {
  Node {
    label: "doc",
    kind: :section,
    children: [
      Node { label: "intro", kind: :section, children: [Node { label: "home", kind: :link }] },
      Node {
        label: "body",
        kind: :section,
        children: [Node { label: "note", kind: :text }, Node { label: "away", kind: :link }],
      },
    ],
  }
}

fn kind_of(node: Node) -> Kind { node.kind }
fn child_at(node: Node, index: Int) -> read Node? { node.children.get(index) }

// A check whose state is a log.
fn check(
  name: Str,
  take kinds: Kinds<Kind> = :all_kinds,
  take needs: List<Need<Text>> = [],
) -> Check<Text, Kind, Text> {
  Check { name, kinds, needs, start: "" }
}

fn log_event(visit: Visit<Text, Node, Text>, edit log: Text) -> Reply {
  log.add(if visit.event is :enter { "{visit.node.label}(" } else { ")" })
  :go_on
}

test "each check is told of its own kinds only, once each, in the tree's order" {
  plan = Plan.new([
    check("links", :only([:link, :link])),
    check("all"),
    check("leaves", :only([:text, :link])),
    check("nothing", :only([])),
  ])

  logs = plan.run(document(), kind_of, child_at, log_event)
  expect logs.keys() == ["links", "all", "leaves", "nothing"]
  expect logs.values()
    == ["home()away()", "doc(intro(home())body(note()away()))", "home()note()away()", ""]
  expect plan.run(document(), kind_of, child_at, log_event) == logs
}

test "depth counts ancestors of every kind" {
  plan = Plan.new([check("links", :only([:link]))])
  logs = plan.run(document(), kind_of, child_at, (visit, edit log) => {
    log.add("{visit.depth}")
    :go_on
  })

  expect logs["links"] == "2222"
}

test "sixty checks take one walk, and one that waits for them adds one more" {
  var checks = List.filled_by(60, number => check("{number}"))
  for walks in [1, 2] {
    var nodes_read = 0
    _ = Plan.new(checks).run(document(), node => {
      nodes_read += 1
      node.kind
    }, child_at, log_event)

    expect nodes_read == 6 * walks
    checks.push(check("last", needs: checks.map(other => Need.whole_tree(other.name))))
  }
}

data Halt {}

test "a failure of dispatch ends the run" {
  var calls = 0
  plan = Plan.new([check("a"), check("b")])
  expect plan.run(document(), kind_of, child_at, (visit, edit _log) => {
    calls += 1
    if visit.node.label == "intro" { fail Halt {} }
    :go_on
  }) fails Halt {}

  expect calls == 3
}

test "nodes can be numbers, as in an arena" {
  children: List<List<Int>> = [[2, 1], [], []]
  logs = Plan.new([check("a")]).run(
    0,
    _ => :text,
    (id, index) => children[id].get(index),
    (visit, edit log) => {
      log.add("{visit.node}")
      :go_on
    },
  )
  expect logs["a"] == "022110"
}

// Logs the event, and skips any node whose label is a word in the check's name.
fn skip_named(visit: Visit<Text, Node, Text>, edit log: Text) -> Reply {
  _ = log_event(visit, edit log)
  if visit.check.words().has(visit.node.label) { :skip } else { :go_on }
}

test "a skip hides a branch from that check alone, which still leaves the node" {
  plan = Plan.new([check("intro"), check("doc"), check("nowhere"), check("body home")])
  expect plan.run(document(), kind_of, child_at, skip_named).values() == [
    "doc(intro()body(note()away()))",
    "doc()",
    "doc(intro(home())body(note()away()))",
    "doc(intro(home())body())",
  ]
}

test "a prerequisite's skip hides nothing from a check that needs it" {
  need = each(Need<Text>.ancestors("doc"), :descendants("doc"), :whole_tree("doc"))
  plan = Plan.new([check("doc"), check("links", :only([:link]), [need])])
  expect plan.run(document(), kind_of, child_at, skip_named)["links"] == "home()away()"
}

test "a branch that every check skips is never read" {
  var parents = Set<Text>()
  plan = Plan.new([check("intro"), check("intro body")])
  _ = plan.run(document(), kind_of, (node, index) => {
    parents.add(node.label)
    node.children.get(index)
  }, skip_named)

  expect parents == Set<Text>.of(["doc", "body", "note", "away"])
}

// Has "reader" copy the final state of "links" when it enters the root.
fn read_links(visit: Visit<Text, Node, Text>, edit log: Text) -> Reply {
  if visit.check != "reader" { return log_event(visit, edit log) }
  if visit.event is :enter { log.add(visit.final_state("links")) }
  :skip
}

test "a need for the whole tree gives the final state, even at the first node" {
  plan = Plan.new([check("reader", needs: [:whole_tree("links")]), check("links", :only([:link]))])
  expect plan.run(document(), kind_of, child_at, read_links)["reader"] == "home()away()"
}

test "no other need gives a final state, even one that happens to be ready" {
  need = each(Need<Text>.ancestors("links"), :descendants("links"), :whole_tree("other"))
  plan =
    Plan.new([check("reader", needs: [need, :whole_tree("other")]), check("links"), check("other")])
  expect plan.run(document(), kind_of, child_at, read_links) fails Undeclared {
    check: "reader",
    other: "links",
  }
}
