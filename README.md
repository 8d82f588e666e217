# onewalk
Runs many independent checks over a tree in shared walks. Sixty checks take one walk, and there's an extra pass only when one check needs another's finished results.

- Every check sees the same events, in the same order, as it would running alone after its prerequisites.
- One check skipping a branch never hides it from another. A branch that all the remaining checks in a pass skip isn't read.
- One check can be done early, or fail, while the others go on.
- Checks can be switched off for one run, without a new plan.
- Circular needs are refused when the plan is made, before any node is visited.

Add it to your program with `stet add PATH/TO/onewalk local/onewalk`.

```stet
import local/onewalk { Check, Plan, Reply, Visit }

type Kind = section | link
data Node { kind: Kind, text: Text, children: List<Node> = [] }

type Lint = titles | broken_links
type Lines = List<Text>

// Visit's types are yours: a check's name, a node, a check's state, and a result given at a node.
fn dispatch(visit: Visit<Lint, Node, Lines, Text>, edit lines: Lines) -> Reply<Text> {
  if visit.event is :leave { return :go_on }
  text = visit.node.text
  match visit.check {
    :titles => {
      lines.push(text)
      :give(text)
    }
    :broken_links => {
      if not visit.final_state(:titles).has(text) {
        lines.push("{text}, in {visit.ancestors(:titles).first() else "no section"}")
      }

      :go_on
    }
  }
}

fn main() {
  plan = Plan<Lint, Kind, Lines>.new([
    Check { name: :titles, kinds: :only([:section]), start: [] },
    Check { name: :broken_links, kinds: :only([:link]), needs: [:whole_tree(:titles)], start: [] },
  ])

  tree = Node {
    kind: :section,
    text: "Manual",
    children: [Node { kind: :link, text: "Manual" }, Node { kind: :link, text: "Index" }],
  }

  states = plan.run(tree, node => node.kind, (node, at) => node.children.get(at), dispatch)
  Console.print(plan.explain())
  Console.print("broken: {states[:broken_links].join("; ")}")
}
```
```text
pass 1: titles
pass 2: broken_links
  broken_links waits for titles to finish the whole tree
broken: Index, in Manual
```
demo/main.stet is a longer example, with skips and results from descendants.

## Plans
| Call | What it does |
|-|-|
| `Plan.new(checks)` | Groups the checks into the fewest passes. It fails with a `Refusal` if needs are circular, a name is used twice, or a need names no check. |
| `plan.run(root, kind_of, child_at, dispatch)` | Walks a tree, and returns a Map from each check's name to its final state, in the order that the checks were given. A plan can be run many times. If `dispatch` fails, the run ends with that failure. |
| `plan.run_keeping_going(root, kind_of, child_at, dispatch)` | The same, but a failure of `dispatch` ends only that check and those that need it. Returns a Map from each check's name to a `Report`, which has its `state` and its `outcome`. |
| `plan.run_without(off, root, …)` and `plan.run_keeping_going_without(off, root, …)` | The same two, with the checks that are named in the list `off` switched off for this run. |
| `plan.passes()` | Lists each pass's checks, and the needs that keep each of them out of the earlier passes. |
| `plan.explain()` | Says the same as text. |

A check's `kinds` is `:only([…])` or `:all_kinds`. If its list is empty, it's never called, and nothing is asked about the tree for it. The tree is your own: a node can be a record, a variant or an id in an arena, at any depth. `child_at(node, index)` returns each child in turn and then none, and the tree that it and `kind_of` describe mustn't change during a run. It can return a borrow of any node, or a new value such as an id, within the limits under [Ids that are arrays](#ids-that-are-arrays). If your tree has several types of node, walk it through a variant of borrows, as tests/types.tests does. All checks share one type of state and one type of result, so use a variant where they differ. If `dispatch` is a closure, write its parameters' types.

## Replies
`dispatch` is called on entering and on leaving each node of a check's kinds, and returns one of these.

| Reply | What it does |
|-|-|
| `:go_on` | Nothing. |
| `:skip` | Hides the node's descendants from this check. The check still leaves the node. On leaving, a skip does nothing. |
| `:give(result)` | Attaches a result to the node, for the checks that need this one. |
| `:give_and_skip(result)` | Both. |
| `:done` | Finishes this check. It's never called again in this run, not even to leave the nodes that it has entered. |
| `:give_and_done(result)` | Gives a last result, and finishes. |

## Needs
A check reads from its prerequisites through the `Visit`. A read that its needs don't cover fails with `Undeclared`.

| Read | What it returns | `:ancestors(a)` | `:descendants(a)` | `:whole_tree(a)` |
|-|-|-|-|-|
| `ancestors(a)` | An iterator over what `a` gave on entering the node's ancestors, nearest first | yes | | yes |
| `descendants(a)` | A slice of all that `a` gave below the node, in order | | when leaving | yes |
| `on_entering(a)` | What `a` gave on entering this node, or none | yes | yes | yes |
| `on_leaving(a)` | What `a` gave on leaving this node, or none | when leaving | when leaving | yes |
| `final_state(a)` | The state of `a` after the whole tree | | | yes |
| *Runs in* | | *the same pass or later* | *the same pass or later* | *a later pass* |

A prerequisite gives nothing in a branch that it skipped, though the checks that need it still see that branch.

## Ending early
A check that has its answer replies `:done`, in either way of running. Its state is then final, and the checks that need it go on, and read its results just where they would have. With `run_keeping_going`, a check can also fail without costing you the others' findings. This example is demo/endings.stet.

```stet
import local/onewalk { Check, Plan, Reply, Visit }

data Item { name: Text, price: Text = "0", parts: List<Item> = [] }
type Job = count | find_tea | prices | total

data BadPrice { item: Text }

BadPrice is Shown {
  fn text(self) -> Text { "{@item} has a bad price" }
}

fn dispatch(visit: Visit<Job, Item, Int, Int>, edit tally: Int) -> Reply<Int> {
  if visit.event is :leave { return :go_on }
  item = visit.node
  match visit.check {
    :count => tally += 1
    :find_tea => {
      if item.name == "tea" { return :done }
      tally += 1
    }
    :prices => return :give(item.price.to_int() else fail BadPrice { item: item.name })
    :total => if visit.on_entering(:prices) is some(price) { tally += price }
  }

  :go_on
}

fn main() {
  plan = Plan<Job, Int, Int>.new([
    Check { name: :count, kinds: :all_kinds, start: 0 },
    Check { name: :find_tea, kinds: :all_kinds, start: 0 },
    Check { name: :prices, kinds: :all_kinds, start: 0 },
    Check { name: :total, kinds: :all_kinds, needs: [:ancestors(:prices)], start: 0 },
  ])

  basket = Item {
    name: "basket",
    parts: [
      Item { name: "tea", price: "3" },
      Item { name: "jam", price: "?" },
      Item { name: "bag" },
    ],
  }

  reports = plan.run_keeping_going(basket, _ => 0, (item, at) => item.parts.get(at), dispatch)
  for job, report in reports { Console.print("{job} = {report.state}, {report.outcome}") }
}
```
```text
count = 4, finished
find_tea = 1, finished
prices = 0, failed: jam has a bad price
total = 3, cut short because prices failed
```
The reports are in the order that the checks were given, and each has the state as `dispatch` last left it. An `Outcome` can be printed, as above, if your names and failures can.

| Outcome | What it means |
|-|-|
| `:finished` | The check reached the end, or was done. |
| `:failed(failure)` | `dispatch` gave this failure when it was called for the check. |
| `:cut_short(name)` | It needs the named check, directly or through others, and that one failed. |

When a check fails or is cut short at some event of the tree:
- A check that needs its whole tree is cut short before the root. It's never called, and keeps its starting state.
- A check that needs it only from ancestors or descendants is told of the events before that one, and of no more. That's so in any pass, and even if it's skipping that branch or doesn't care about that node.
- A check that was done or had failed at an earlier event keeps that outcome.
- If several failures would cut a check short, the soonest to do so is blamed, and of those the first in the order given.

Panics aren't caught. `run_keeping_going` takes its type of failure from `dispatch`, so for one that can't fail, use `run`, or list a failure in its signature.

## Switching checks off
`run_without` and `run_keeping_going_without` take a list of names first, in any order and with any repeats. Those checks aren't called, nothing is asked about the tree or kept for them, their starting states aren't copied, and they're left out of what's returned. The others are returned in the order given. The plan doesn't change, so its passes, its explanation and its other runs stay as they are. This example is demo/switching_off.stet.

```stet
import local/onewalk { Check, Plan, Reply, Visit }

data Node { text: Text, children: List<Node> = [] }

fn dispatch(visit: Visit<Text, Node, Int, Int>, edit count: Int) -> Reply<Int> {
  if visit.event is :leave { return :go_on }
  match visit.check {
    "words" => count += visit.node.text.words().count()
    "todos" => count += visit.node.text.count("TODO")
    "too_long" => count = Int(visit.final_state("words") > 3)
    else => panic("every check has an arm")
  }

  :go_on
}

fn main() {
  plan = Plan<Text, Int, Int>.new([
    Check { name: "words", kinds: :all_kinds, start: 0 },
    Check { name: "todos", kinds: :all_kinds, start: 0 },
    Check { name: "too_long", kinds: :all_kinds, needs: [:whole_tree("words")], start: 0 },
  ])

  tree = Node { text: "Manual", children: [Node { text: "TODO write this" }] }
  settings: List<List<Text>> = [["todos"], ["too_long", "words"], ["typos"], ["words"]]
  for off in settings {
    counts = plan.run_without(
      off,
      tree,
      _ => 0,
      (node, at) => node.children.get(at),
      dispatch,
    ) catch e {
      Console.print("{e}")
      continue
    }

    Console.print(counts.map((name, count) => "{name} = {count}").join(", "))
  }
}
```
```text
words = 4, too_long = 1
todos = 1
can't switch off typos, which isn't among the checks
can't switch off words, which too_long needs
```
Both calls fail with a `CannotSwitchOff` if the list is wrong, before they ask anything about the tree.

| Refusal | What it means |
|-|-|
| `:unknown(name)` | This is the first name in the list that no check has. |
| `:needed(name, check)` | `check` is left on, and needs `name`. To switch a check off, also list those that need it, directly or through others. |

## Ids that are arrays
A run keeps the nodes that `child_at` returns as borrows, and Stet only lets a new value stand in for a borrow if its type has no array and owns no memory. So there are two kinds of node that `child_at` can borrow but can't build, and that give the error `borrow-escapes`:
- One that has an array anywhere in it, other than behind a borrow, such as `[u8; 32]`, or a record, tuple, variant, optional or distinct type that holds one.
- One that owns memory, such as a Text, a List, a Box or a Frozen, or anything that holds one, or that's `unique`.

Numbers, borrows such as a Str or a slice, and tuples, records and variants of those can all be built. To walk a tree of arrays, either borrow each id from where it's stored, or pack it into numbers, such as four u64s for a 32-byte hash. This example is demo/array_ids.stet, and tests/types.tests does both for a hash inside a record.

```stet
import local/onewalk { Check, Plan, Reply, Visit }

type Id = [u8; 2]
type Packed = (u8, u8)

fn packed(id: Id) -> Packed { (id[0], id[1]) }
fn unpacked(node: Packed) -> Id { [node.0, node.1] }

fn child_of(id: Id, at: Int) -> Id? {
  if id[0] == 0 and at < 2 { [1, u8(at)] } else { none }
}

fn count<Node>(visit: Visit<Text, Node, Int, Int>, edit nodes: Int) -> Reply<Int> {
  if visit.event is :enter { nodes += 1 }
  :go_on
}

fn main() {
  plan = Plan<Text, Int, Int>.new([Check { name: "nodes", kinds: :all_kinds, start: 0 }])
  root: Id = [0, 0]

  // Ids that are stored somewhere can be borrowed from there.
  children = Map<Id, List<Id>>.of_pairs([(root, [[1, 0], [1, 1]]), ([1, 0], []), ([1, 1], [])])
  stored = plan.run(root, _ => 0, (id, at) => children[id].get(at), count<Id>)
  Console.print("stored: {stored["nodes"]}")

  // Ids that are worked out, or read from a file, go through the walk as tuples.
  worked_out = plan.run(
    packed(root),
    _ => 0,
    (node, at) => packed(try child_of(unpacked(node), at)),
    count<Packed>,
  )

  Console.print("worked out: {worked_out["nodes"]}")
}
```
```text
stored: 3
worked out: 3
```

## Cost
A run asks for each node's kind and children at most once. The first pass does one lookup by kind for each node, and then work only for the checks that care about that kind. It notes the nodes that later passes care about, and those whose children it left out, usually in 16 bytes each, and those passes go through the notes. They only return to the tree for what the earlier passes left unread. Once all of a pass's checks have ended, it asks nothing more, and a later pass reads on from there.

Keeping going copies no state, and when nothing fails, it takes about the time and memory of `run` on a large document. But `run` copies the Map that it returns from the plan, and the other three calls have to build theirs, which shows on small documents. With sixty checks, keeping going adds up to 1 µs to each run, and switching a few off adds up to 1.5 µs, in either way of running. Here's what that comes to on a document of 50 nodes:

| The sixty checks | `run` | Keeping going | Three off | Both |
|-|-|-|-|-|
| Text names, and each counts one kind in thirty | 1.5 µs | 2.1 µs | 2.6 µs | 2.6 µs |
| Text names, and each counts every node | 6.8 µs | 7.1 µs | 7.6 µs | 7.1 µs |
| The linter's load below, with numbers for names | 9.1 µs | 10.0 µs | 10.5 µs | 11.0 µs |

A new plan for each such document would double the linter's time (bench/switches.stet).

A read takes constant time, and copies no results. A check's results are kept only if one that's on needs it, and only until the last pass that does. Nodes are noted only for checks that are on. Each run copies the `start` of every check that's on, and copies it twice if another that's on waits for that one.

So a run with checks off takes the memory of a plan of just the others, except that those others keep their places in the plan. If a pass was planned with over 64 checks, then each level of the tree's depth takes 8 more bytes, and 32 for each further 64 that still has a check on, and in a later pass that has such a check, up to 48 more. And if the plan names over 2,047 kinds, a note of a node of a later one takes about 64 bytes, even if the earlier kinds are only named by checks that are off.

bench/ has a linter's load of sixty checks in three passes. Build one of its programs with `stet build`, and run it. On a shared machine, 3 million nodes take about this long:

| Names and kinds | One document | 1,500 of 2,000 nodes | 60,000 of 50 nodes |
|-|-|-|-|
| Variants or numbers | 0.53 s | 0.44 s | 0.48 s |
| Text | 0.81 s | 0.66 s | 0.75 s |

The run on the large document takes about 70 MB beside the tree. On 2.4 million nodes, test/large.stet runs sixty counting checks in about 0.1 s, where sixty hand-written walks take about 0.7 s. The gain comes from sharing a pass, so a long chain of waits is slower than hand-written walks. The first 64 checks in a pass are the cheapest to call.

Three costs grow as a product, which shows with thousands of checks:

| What | Grows with | For example |
|-|-|-|
| Making a plan | A pass's `:all_kinds` checks, times the kinds that its other checks name | 20,000 of each take 1.2 s and 300 MB |
| Finding results | The checks whose results are kept, times the nodes, even if they give few | Up to 16 KB a check for each million nodes |
| Going through the notes | The later passes, times the noted nodes, even those that they skip | 10,000 passes that each skip a million nodes take 1 s |

## What's proved and what's tested
Planning is proved, and so are many single steps of a run. **A run as a whole is only tested.** That includes the main promises: that each check sees and reads what it would alone, and that one check's skip never hides a branch from another.

The proofs don't rule out a panic unless they say so. They were made for the types and `dispatch` functions that this repository's programs use, and not for yours. Those have numbers for names and kinds, and for most of the proofs, text and variants too. `stet prove --list-claims` lists the claims.

### Proved of a plan
- Circular needs, a repeated name and a need for no check are always refused. Nothing else is, and each refusal is true: in a circle that's reported, each check really needs the next.
- Every check is in exactly one pass. It comes after its prerequisites, and is in a later pass than any whose whole tree it needs.
- No check could run in an earlier pass, and no pass is empty.
- The reasons in `passes()` are just the declared needs that keep a check out of the pass before. Each check outside the first pass has one. The text of `explain()` is only tested.
- The plan records just the kinds and the needs that each check declared.
- Whichever checks are off, a run is told to keep a check's results until the last pass in which one that's on needs them, and to note the kinds that later checks which are on care about. It's told to keep and note nothing else. That the walk does as it's told is only tested, except that the end of a pass drops no results that a later one needs.

### Proved of single steps in a run
- **Skips.** A check's skip ends exactly when the walk leaves the node where it began. No other check's skip starts or ends it. Which nodes the walk goes to, and when it leaves each, is only tested.
- **Who is told of a node.** On entering, one `Visit` is made for each check in the pass that cares about the node's kind, isn't skipping and hasn't ended. They're made in the plan's order, each with its check's own name and needs. On leaving, the same checks get one for the same node, unless they've ended. Looking up the node's kind, and handing each `Visit` to `dispatch` just once, are only tested.
- **Reads.** A read succeeds exactly when the table under Needs allows it. If a final state may be read, it's there, and the read doesn't panic. When a pass ends, a final state that's waited for is taken from its check's position among the states, and stored for that check. That a read returns the right results is only tested.
- **Ending early.** Once the walk learns that a check is done or has failed, it marks the check as ended, and makes no `Visit` for a marked check. Being done ends no other check. The step that handles a failure also ends just those in the same pass that need the failed check, directly or through others that hadn't ended. That the walk learns of each reply and failure, and that a mark lasts from one event to the next, is only tested.
- **Blame.** A check that hasn't ended is counted as cut short exactly if a prerequisite is found to have failed or been cut short. The soonest failure to cut it short is blamed, and of those the first given. Only a check that's recorded as failing is ever blamed, and one that had ended keeps its outcome. Recording the failures, finding them again and taking this step for each check are only tested.
- **Switching off.** A list is accepted exactly if each name is a check's, and no check that's left on needs one of them. Each refusal is true, and an unknown name that's reported is the first. A run never returns an answer for a list that should be refused. The step that begins a pass marks just the named ones as ended, and leaves all the others watching, apart from those with no kinds. Taking that step in each pass is only tested.

### Proved of the notes that a run keeps
A run numbers its events. It keeps each check's results under those numbers, and notes the nodes that later passes will want. That it writes the right notes is only tested.
- Given a node's numbers, a lookup finds just the stored results at that node, below it, or above it, nearest first.
- When a later pass reads a branch that the earlier ones left out, renumbering the events keeps every result, in order and with the same results above it.
- A noted node is read back just as it was written. The filter that a later pass uses never drops a node of a wanted kind, or one whose children are unread.
- Adding a pass's new nodes to the notes keeps all the old and new ones, in order, and adds no others. This assumes that both lists are in order, and that each new node is below one whose children were unread, which is only tested.

A few more rules are checked on every call, and would panic if broken: no check's ending is recorded twice, results and newly read branches are numbered in order, and no new node is left out of the notes.

### Only tested
- **That each check sees and reads what it would alone.** No proof joins the steps above into a whole run, or shows that each check is handed its own state and returned under its own name. Runs are compared with a model that gives each check its own recursive walk, on random trees, needs and skips (tests/alone.tests).
- **That checks end independently:** that one's ending changes nothing for a check that doesn't need it, that one which has ended is never called again, that no check's events or outcome depend on its pass, and that none reads the final state of one that failed or was cut short. Cutting a check short in a later pass, and making the reports, have no proof either. The same model covers these, with random failures, and tests/ending.tests has worked cases.
- **That a node's kind and each of its children are asked for at most once,** and that a branch isn't read if all the checks skip it or have ended. Every call of `kind_of`, `child_at` and `dispatch` is compared, in order, with a plain version's, with hundreds of checks and thousands of nodes or kinds (tests/plain.tests).
- **That a run with checks off is right as a whole:** that those checks aren't called or returned, that nothing is asked for them or before a refusal, that the others end as they would alone, and that an empty list or an earlier run changes nothing. Both models cover these, with random lists, and tests/switching_off.tests has worked cases.
- **That nothing is asked for a check with no kinds,** and that it's still cut short and passes that on. Both models have such checks, and tests/no_kinds.tests has worked cases.
- **What a run costs.** On random plans, tests/costs.tests compares the memory of a run with checks off against a plan of the others, and checks that no run copies a check's findings or the start of one that's off. test/memory.stet checks the peak on 10 million nodes, and with 6 million lines of findings. Times are only measured by hand.
- That a failure of `dispatch` ends `run` at once, with that failure. It's tried at every call of small runs: on entering and leaving, in later passes, in branches that a later pass is the first to read, and past the 64th check.
- Which refusal is reported if several apply.
- Nodes that are variants or hold arrays, and states and results that are optional (tests/types.tests).
- Large inputs: the linter's load, 2.4 million nodes, a tree a million deep, and 100,000 checks. Checks also end early in the last two, and on a root with 999,999 leaves. They're switched off on the linter's small documents, on the 2.4 million nodes and among 100,000.
