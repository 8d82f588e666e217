# onewalk
onewalk is a Stet package that runs many independent checks over a tree, as a linter does over a document. Sixty checks take one walk, and there's an extra pass only when one check needs another's finished results. Each check sees what it would if it ran alone after the checks that it needs, so one check's skip never hides a branch from another.

## A first run
Add the package to your program with `stet add PATH/TO/onewalk local/onewalk`. Then declare your checks, make a plan of them, and run it with three functions of your own: one gives a node's kind, one gives its children, and `dispatch` does each check's work.

```stet
import local/onewalk { Check, Plan, Reply, Visit }

type Kind = section | link
data Node { kind: Kind, text: Text, children: List<Node> = [] }

type Lint = titles | broken_links
type Lines = List<Text>

// Visit's types are yours: a check's name, a node, a check's state, and a result given at a node.
fn dispatch(visit: Visit<Lint, Node, Lines, Text>, edit lines: Lines) -> Reply<Text> {
  if visit.event is :leave { return :go_on }
  text = visit.node.text
  match visit.check {
    :titles => {
      lines.push(text)
      :give(text)
    }
    :broken_links => {
      if not visit.final_state(:titles).has(text) {
        lines.push("{text}, in {visit.ancestors(:titles).first() else "no section"}")
      }

      :go_on
    }
  }
}

fn main() {
  plan = Plan<Lint, Kind, Lines>.new([
    Check { name: :titles, kinds: :only([:section]), start: [] },
    Check { name: :broken_links, kinds: :only([:link]), needs: [:whole_tree(:titles)], start: [] },
  ])

  tree = Node {
    kind: :section,
    text: "Manual",
    children: [Node { kind: :link, text: "Manual" }, Node { kind: :link, text: "Index" }],
  }

  states = plan.run(tree, node => node.kind, (node, at) => node.children.get(at), dispatch)
  Console.print(plan.explain())
  Console.print("broken: {states[:broken_links].join("; ")}")
}
```
```text
pass 1: titles
pass 2: broken_links
  broken_links waits for titles to finish the whole tree
broken: Index, in Manual
```
To try it in this repository, run `stet run demo/links.stet`. demo/main.stet is a longer example, with skips and results from descendants.

## Plans and runs
| Call | What it does |
|-|-|
| `Plan.new(checks)` | Groups the checks into the fewest passes. It fails with a `Refusal` if needs are circular, a name is used twice, or a need names no check. |
| `plan.run(root, kind_of, child_at, dispatch)` | Walks a tree, and returns a Map from each check's name to its final state. If `dispatch` fails, the run ends with that failure. |
| `plan.run_keeping_going(root, …)` | Goes on after a failure, and returns a `Report` of each check's `state` and `outcome`. |
| `plan.run_without(off, root, …)` and `plan.run_keeping_going_without(off, root, …)` | Do the same, with the checks that are named in `off` switched off. |
| `plan.passes()` and `plan.explain()` | List each pass's checks, and the needs that keep them out of earlier passes, as data or as text. |

A plan can be run many times, and returns its checks in the order that they were given. A check's `kinds` is `:only([…])` or `:all_kinds`. If the list is empty, the check is never called, and nothing is asked about the tree for it. All checks share one type of state and one type of result, so use a variant where they differ. If `dispatch` is a closure, write its parameters' types.

### Replies
`dispatch` is called on entering and on leaving each node of a check's kinds, and returns one of these.

| Reply | What it does |
|-|-|
| `:go_on` | Nothing. |
| `:skip` | Hides the node's descendants from this check. The check still leaves the node. On leaving, a skip does nothing. |
| `:give(result)` | Attaches a result to the node, for the checks that need this one. |
| `:give_and_skip(result)` | Both. |
| `:done` | Finishes this check. It's never called again in this run, not even to leave the nodes that it has entered. |
| `:give_and_done(result)` | Gives a last result, and finishes. |

### Needs
A check declares what it needs from its prerequisites, and reads that through the `Visit`. A read that its needs don't cover fails with `Undeclared`.

| Read | What it returns | `:ancestors(a)` | `:descendants(a)` | `:whole_tree(a)` |
|-|-|-|-|-|
| `ancestors(a)` | An iterator over what `a` gave on entering the node's ancestors, nearest first | yes | | yes |
| `descendants(a)` | A slice of all that `a` gave below the node, in order | | when leaving | yes |
| `on_entering(a)` | What `a` gave on entering this node, or none | yes | yes | yes |
| `on_leaving(a)` | What `a` gave on leaving this node, or none | when leaving | when leaving | yes |
| `final_state(a)` | The state of `a` after the whole tree | | | yes |
| *Runs in* | | *the same pass or later* | *the same pass or later* | *a later pass* |

A prerequisite gives nothing in a branch that it skipped, though the checks that need it still see that branch. One that's done has a final state, and is read like any other.

### Your tree
A node can be a record, a variant or an id, at any depth. `child_at(node, index)` returns each child in turn and then none. The tree mustn't change during a run. If it has several types of node, walk it through a variant of borrows, as tests/types.tests does.

`child_at` can return a borrow of any node. It can also build a new one out of numbers, borrows, tuples, records and variants. But it can't build one that's `unique`, that owns memory as a Text, List, Box or Frozen does, or that holds an array other than behind a borrow. Those give the error `borrow-escapes`. So if your ids are arrays, borrow them from where they're stored, or pack them into numbers, as demo/array_ids.stet shows.

### Keeping going after a failure
With `run_keeping_going`, a failure ends only its own check and those that need it, as demo/endings.stet shows. Each report has the state as `dispatch` last left it, and one of these outcomes, which can be printed if your names and failures can.

| Outcome | What it means |
|-|-|
| `:finished` | The check reached the end, or was done. |
| `:failed(failure)` | `dispatch` gave this failure when it was called for the check. |
| `:cut_short(name)` | It needs the named check, directly or through others, and that one failed. |

When a check fails or is cut short at some event of the tree:
- A check that needs its whole tree is never called, and keeps its starting state. It counts as cut short before the root.
- A check that needs it only from ancestors or descendants is told of no events from that one on, in any pass, even if it's skipping that branch or doesn't care about that node.
- A check that was done or had failed at an earlier event keeps that outcome.
- If several failures would cut a check short, the soonest to do so is blamed, and of those the first in the order given.

Panics aren't caught. The type of failure comes from `dispatch`, so if yours can't fail, use `run`, or list a failure in its signature.

### Switching checks off
The list `off` can be in any order and have repeats. Its checks aren't called or returned, nothing is asked about the tree or kept for them, and the plan doesn't change. demo/switching_off.stet is an example.

A wrong list fails with `CannotSwitchOff`, before anything is asked about the tree. That's `:unknown(name)` for the first name that no check has, or `:needed(name, check)` if `check` is left on and needs `name`. So to switch a check off, also list those that need it, directly or through others.

## Cost
A run asks for each node's kind and children at most once, and doesn't read a branch that no remaining check wants. The first pass keeps an *outline* of the nodes that later passes will want, usually in 16 bytes each. A read takes constant time and copies nothing, and results are kept only until the last pass that needs them. Each run copies the `start` of every check that's on, and does so twice if another waits for it. Final states are never copied.

These times were measured by hand on a shared machine, so they're rough.
- Sixty counting checks take 0.13 s on 2.4 million nodes, where sixty hand-written walks take 0.7 s (test/large.stet). The gain comes from sharing a pass, so a long chain of waits is slower than hand-written walks.
- A linter's sixty checks in three passes take 0.7 s on 3 million nodes, or 1.1 s if names and kinds are text (bench/). On one document of that size, the run takes about 70 MB beside the tree.
- Sixty checks take from 2 to 12 µs on a document of 50 nodes. Keeping going adds up to 1 µs to each run, and switching a few off adds up to 2 µs. Making a new plan for each such document would double the linter's time.

The first 64 checks in a pass are the cheapest to call, and nodes of the first 2,047 kinds that a plan names are the cheapest to outline. A node of a later kind takes about 64 bytes. A run with checks off takes the memory of a plan of just the others, except that those keep their places in the plan. So both limits count the checks that are off, and a pass that was planned with over 64 takes more memory at each level of the tree's depth. That's some tens of bytes for each further 64 in which any is on.

Five costs grow as a product, which shows with thousands of checks.

| What | Grows with | For example |
|-|-|-|
| Making a plan | A pass's `:all_kinds` checks, times the kinds that its other checks name | 20,000 of each take 1.2 s and 300 MB. |
| Finding results | The checks whose results are kept, times the nodes, even if they give few | A check takes up to 16 KB for each million nodes. |
| Going through the outline | The later passes, times the outlined nodes, even those that they skip | 10,000 passes that each skip a million nodes take 1 s. |
| Checks that are off | Their number, times the nodes, if their pass has over 64 | With one of 100,000 left on, a million leaves take 2 s, against 15 ms with one of 64. |
| Passes that each read one leaf further, and are then done | The square of the passes | 4,000 take 0.8 s, and 16,000 take 13 s. |

## What's proved and what's tested
Planning is proved, and so are many single steps of a run. **A run as a whole is only tested.** That includes the main promises: that each check sees and reads what it would alone, and that one check's skip never hides a branch from another.

The proofs don't rule out a panic unless they say so. They were made for the types and `dispatch` functions that this repository's programs use, and not for yours. `stet prove --list-claims` lists the claims.

### Proved of a plan
- Circular needs, a repeated name and a need for no check are always refused. Nothing else is, and each refusal is true.
- The plan records just the kinds and needs that each check declared. Every check is in exactly one pass, after its prerequisites, and in a later pass than any whose whole tree it needs. No check could run in an earlier pass, and no pass is empty.
- The reasons in `passes()` are just the declared needs that keep a check out of the pass before, and each check outside the first pass has one. The text of `explain()` is only tested.
- A list of checks to switch off is accepted exactly if each name is a check's, and no check that's left on needs one of them. Each refusal is true.
- A run is told to keep the results and to outline the kinds that the checks which are on need, and no others. That it does as it's told is only tested, except that ending a pass drops no results that a later one needs.

### Proved of single steps in a run
That the walk takes each of these steps at the right time is only tested.
- **Beginning a pass** marks just the checks that are off as ended.
- **Entering a node** makes one `Visit` for each check in the pass that cares about its kind, isn't skipping and hasn't ended, in the plan's order. Leaving it does so for the same checks, unless they've ended. Looking up the kind, and handing each `Visit` to `dispatch` just once, are only tested.
- **A skip** ends exactly when the walk leaves the node where it began. No other check's skip starts or ends it.
- **A read** succeeds exactly when the table under Needs allows it. A final state that may be read is there, and reading it doesn't panic. That a read returns the right results is only tested.
- **Being done** ends no other check. **A failure** ends its check, and in the same pass just those that need it, directly or through others that hadn't ended. That the walk learns of each reply and failure, that an ending lasts from one event to the next, and that it reaches later passes and the reports, are only tested.
- **Blame** goes to the soonest failure that's found to cut a check short, and of those to the first given. A check that had ended keeps its outcome. Recording the failures and finding them again are only tested.
- **Stored results** are found at, above or below a node, just as they were stored. **The outline** gives back each node as it was written, and a later pass's filter drops none of a kind that it wants. Both keep their contents and order when a later pass reads a new branch. For the outline, that assumes that the new nodes are in order and below unread ones. That a run stores the right things is only tested.

### Only tested
- Whole runs are compared with two models, on random trees, needs, skips, failures and lists of checks off. One gives each check a walk of its own (tests/alone.tests). It shows that each check sees, reads and ends as it would alone, whatever its pass, and is returned under its own name.
- The other model predicts every call of `kind_of`, `child_at` and `dispatch`, in order (tests/plain.tests). It shows that nothing is asked twice, or for a check that's skipping, has ended, is off or has no kinds, and that a failure ends `run` at once.
- Worked cases in tests/ cover which refusal is reported if several apply, and unusual types of node, state and result.
- Memory and copying are tested on random plans (tests/costs.tests), and on 10 million nodes (test/memory.stet). test/large.stet checks the answers on a tree a million deep, and with 100,000 checks.

To change the package, start with [INTERNALS.md](INTERNALS.md).
