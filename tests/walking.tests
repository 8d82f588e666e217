import onewalk { Check, Kinds, Need, Plan, Reply, Undeclared, Visit }

type Kind = section | text | link
data Node { label: Text, kind: Kind, children: List<Node> = [] }
type NodeVisit = Visit<Text, Node, Text, Text>

// doc(intro(home), body(note, away))
fn document() -> Node {
  Node {
    label: "doc",
    kind: :section,
    children: [
      Node { label: "intro", kind: :section, children: [Node { label: "home", kind: :link }] },
      Node {
        label: "body",
        kind: :section,
        children: [Node { label: "note", kind: :text }, Node { label: "away", kind: :link }],
      },
    ],
  }
}

fn kind_of(node: Node) -> Kind { node.kind }
fn child_at(node: Node, index: Int) -> read Node? { node.children.get(index) }

// A check whose state is a log.
fn check(
  name: Str,
  take kinds: Kinds<Kind> = :all_kinds,
  take needs: List<Need<Text>> = [],
) -> Check<Text, Kind, Text> {
  Check { name, kinds, needs, start: "" }
}

fn log_event(visit: NodeVisit, edit log: Text) -> Reply<Text> {
  log.add(if visit.event is :enter { "{visit.node.label}(" } else { ")" })
  :go_on
}

test "each check is told of its own kinds only, once each, in the tree's order" {
  plan = Plan.new([
    check("links", :only([:link, :link])),
    check("all"),
    check("leaves", :only([:text, :link])),
    check("nothing", :only([])),
  ])

  logs = plan.run(document(), kind_of, child_at, log_event)
  expect logs.keys() == ["links", "all", "leaves", "nothing"]
  expect logs.values()
    == ["home()away()", "doc(intro(home())body(note()away()))", "home()note()away()", ""]
  expect plan.run(document(), kind_of, child_at, log_event) == logs
}

test "depth counts ancestors of every kind" {
  plan = Plan.new([check("links", :only([:link]))])
  logs = plan.run(document(), kind_of, child_at, (visit: NodeVisit, edit log: Text) => {
    log.add("{visit.depth}")
    :go_on
  })

  expect logs["links"] == "2222"
}

test "sixty checks take one pass, and one that waits adds another, which reads no node again" {
  var checks = List.filled_by(60, number => check("{number}"))
  for passes in [1, 2] {
    var nodes_read = 0
    plan = Plan.new(checks)
    logs = plan.run(document(), node => {
      nodes_read += 1
      node.kind
    }, child_at, log_event)

    expect plan.passes().size == passes
    expect nodes_read == 6
    expect logs.all((_, log) => log == "doc(intro(home())body(note()away()))")
    checks.push(check("last", needs: checks.map(other => Need.whole_tree(other.name))))
  }
}

test "a plan with no checks reads no node" {
  var nodes_read = 0
  logs = Plan<Text, Kind, Text>.new([]).run(document(), node => {
    nodes_read += 1
    node.kind
  }, child_at, log_event)

  expect logs.is_empty() and nodes_read == 0
}

data Halt {}

test "a failure of dispatch ends the run" {
  var calls = 0
  plan = Plan.new([check("a"), check("b")])
  expect plan.run(document(), kind_of, child_at, (visit: NodeVisit, edit _log: Text) => {
    calls += 1
    if visit.node.label == "intro" { fail Halt {} }
    :go_on
  }) fails Halt {}

  expect calls == 3
}

test "nodes can be numbers, as in an arena" {
  children: List<List<Int>> = [[2, 1], [], []]
  logs = Plan.new([check("a")]).run(
    0,
    _ => :text,
    (id, index) => children[id].get(index),
    (visit: Visit<Text, Int, Text, Text>, edit log: Text) => {
      log.add("{visit.node}")
      :go_on
    },
  )
  expect logs["a"] == "022110"
}

// Logs the event, and skips any node whose label is a word in the check's name.
fn skip_named(visit: NodeVisit, edit log: Text) -> Reply<Text> {
  _ = log_event(visit, edit log)
  if visit.check.words().has(visit.node.label) { :skip } else { :go_on }
}

test "a skip hides a branch from that check alone, which still leaves the node" {
  plan = Plan.new([check("intro"), check("doc"), check("nowhere"), check("body home")])
  expect plan.run(document(), kind_of, child_at, skip_named).values() == [
    "doc(intro()body(note()away()))",
    "doc()",
    "doc(intro(home())body(note()away()))",
    "doc(intro(home())body())",
  ]
}

test "a prerequisite's skip hides nothing from a check that needs it" {
  need = each(Need<Text>.ancestors("doc"), :descendants("doc"), :whole_tree("doc"))
  plan = Plan.new([check("doc"), check("links", :only([:link]), [need])])
  expect plan.run(document(), kind_of, child_at, skip_named)["links"] == "home()away()"
}

test "a branch that every check skips is never read" {
  var parents = Set<Text>()
  plan = Plan.new([check("intro"), check("intro body")])
  _ = plan.run(document(), kind_of, (node, index) => {
    parents.add(node.label)
    node.children.get(index)
  }, skip_named)

  expect parents == Set<Text>.of(["doc", "body", "note", "away"])
}

// Has "reader" copy the final state of "links" when it enters the root.
fn read_links(visit: NodeVisit, edit log: Text) -> Reply<Text> {
  if visit.check != "reader" { return log_event(visit, edit log) }
  if visit.event is :enter { log.add(visit.final_state("links")) }
  :skip
}

test "a need for the whole tree gives the final state, even at the first node" {
  plan = Plan.new([check("reader", needs: [:whole_tree("links")]), check("links", :only([:link]))])
  expect plan.run(document(), kind_of, child_at, read_links)["reader"] == "home()away()"
}

test "no other need gives a final state, even one that happens to be ready" {
  need = each(Need<Text>.ancestors("links"), :descendants("links"), :whole_tree("other"))
  plan =
    Plan.new([check("reader", needs: [need, :whole_tree("other")]), check("links"), check("other")])
  expect plan.run(document(), kind_of, child_at, read_links) fails Undeclared {
    check: "reader",
    other: "links",
    reading: :final_state,
  }
}

// "labels" gives "in x" and "out x" at each section and link, and skips the intro. "reader" logs
// what `look` finds at each event, and the other checks do nothing.
fn read_labels(
  take needs: List<Need<Text>>,
  kind: Kind,
  look: fn(NodeVisit) -> Text fails Undeclared<Text>,
) -> Text {
  plan = Plan.new([
    check("reader", :only([kind]), needs),
    check("labels", :only([:section, :link])),
    check("other"),
  ])
  logs = plan.run(document(), kind_of, child_at, (visit: NodeVisit, edit log: Text) => {
    if visit.check == "reader" { log.add(look(visit)) }
    label = "{if visit.event is :enter { "in" } else { "out" }} {visit.node.label}"
    if label == "in intro" { :give_and_skip(label) } else { :give(label) }
  })

  logs["reader"]
}

// The need, either alone or with another that puts the reader in a later pass than "labels".
fn in_either_pass(take need: Need<Text>) -> List<Need<Text>> {
  if each(true, false) { [need] } else { [need, :whole_tree("other")] }
}

test "results from ancestors come nearest first, even in a branch that their check skipped" {
  needs = in_either_pass(:ancestors("labels"))
  log = read_labels(needs, :link, visit => {
    if visit.event is :leave { return "[{visit.on_leaving("labels") else "-"}] " }
    above = visit.ancestors("labels").map(label => "{label}").join(", ")
    "[{visit.on_entering("labels") else "-"}] {above} "
  })

  expect log == "[-] in intro, in doc [-] [in away] in body, in doc [out away] "
}

test "results from descendants come in the order given" {
  needs = in_either_pass(:descendants("labels"))
  log = read_labels(needs, :section, visit => {
    if visit.event is :enter { "" } else { "[{visit.descendants("labels").join(", ")}]" }
  })

  expect log == "[][in away, out away][in intro, out intro, in body, in away, out away, out body]"
}

test "descendants can be read on entering only after waiting for the whole tree" {
  count =
    read_labels([:whole_tree("labels")], :section, visit => "{visit.descendants("labels").size}")
  expect count == "600226"

  needs = in_either_pass(:descendants("labels"))
  message = read_labels(needs, :section, visit => visit.descendants("labels").join("")) catch e {
    "{e}"
  }

  expect message
    == "reader can't read the results from descendants of labels without a need for "
      + ":whole_tree, or :descendants when leaving"
}

test "results are kept until the last pass that needs them" {
  plan = Plan.new([
    check("last", :only([:link]), [:ancestors("first"), :whole_tree("third")]),
    check("first", :only([:section])),
    check("second", needs: [:whole_tree("first")]),
    check("third", needs: [:whole_tree("second")]),
    check("late second", needs: [:whole_tree("first")]),
  ])

  logs = plan.run(document(), kind_of, child_at, (visit: NodeVisit, edit log: Text) => {
    if visit.check == "last" and visit.event is :enter {
      log.add("{visit.ancestors("first").first() else "-"} ")
    }

    :give(visit.node.label)
  })

  expect logs["last"] == "intro body "
}

test "the last of many checks sees a kind and a branch that none of the others do, in any pass" {
  needs: List<Need<Text>> = if each(true, false) { [:whole_tree("first")] } else { [] }
  var checks = List.filled_by(70, number => check("body {number}", :only([:section]), needs))
  checks.push(check("links", :only([:link]), needs))
  checks.push(check("first", :only([:section])))
  expect Plan.new(checks).run(document(), kind_of, child_at, skip_named)["links"] == "home()away()"
}
