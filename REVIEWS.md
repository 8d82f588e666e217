# Reviews

## 2027-01-08, at ae2fe74
No run gave a wrong answer or panicked. One small bug was found, which shows when a caller is built.

### What was tried
All of it was through callers that aren't committed.
- **400,000 random plans and trees, against a new model** that runs each check alone. They had up to 200 checks, 6,000 nodes and 3,000 kinds, and mixed skips, results, `:done`, failures and checks switched off. Many had passes that each read a little deeper or further than the last. Every state, read, outcome and blame agreed. Nothing was asked twice, and no node was read that no check reached.
- **Other types, from a program that added the package and was released:** nodes that are slices of text, optionals, wide records, records of borrows and shared `Frozen` values; names that are records or Bools; and `()` as kind, state and result. Also a `dispatch` that sleeps, one with two types of failure, and one that runs the same plan on a document inside the document.
- **Sizes:** a million repeats in the list to switch off, a circle of 200,000 checks, 3,000 checks that each need all before them, and 1,000 passes on a tree a million deep. Each took under half a second. With names that are text, switching three checks off cost under 2% on 50 nodes.
- README.md's three examples print what it shows.

### Bug: `child_at` can't return a plain value that holds an array
The input is a tree whose ids are arrays, as a hash or a game's board would be.
```stet
import local/onewalk { Check, Plan, Reply, Visit }

type Id = [u8; 2]

fn child_at(id: Id, at: Int) -> Id? {
  if id[0] == 0 and at < 2 { [1, u8(at)] } else { none }
}

fn dispatch(visit: Visit<Int, Id, Int, Int>, edit count: Int) -> Reply<Int> {
  if visit.event is :enter { count += 1 }
  :go_on
}

fn main() {
  root: Id = [0, 0]
  plan = Plan<Int, Int, Int>.new([Check { name: 0, kinds: :all_kinds, start: 0 }])
  Console.print("{plan.run(root, _ => 0, child_at, dispatch)[0]}")
}
```
**The right answer** is 3. README.md says that `child_at` "can return a borrow or a plain value such as an id", and rules out only a new node that owns memory. This id is `Plain`, and with `(u8, u8)` in its place the program prints 3.

**What it did:** it doesn't compile. The error is `borrow-escapes: This is a borrow of the result of child_at, which has no name`, at the call of `run`. A record with an array in it is refused too, though one of nine Ints works.

### For the owner to decide
None of these is counted as a bug.
- **One setting can leave a document unchecked.** Switching off a check that another needs refuses the whole run, as NOTES.md's open question says. The lists come from users' settings, and the refusal names only one of the checks that must go off too.
- **A check with no kinds has the whole tree read,** as NOTES.md says, though it's never called. Beside a check that was done at the root, it had 100 million leaves read (0.8 s). On a tree with no end, the run would never return.
- **Two more costs grow as a product,** and README.md lists neither. NOTES.md does allow thousands of checks to be slow.
  - Checks that are off still cost time at each node, if their pass has over 64. With one check left on, a million leaves take 11 ms in a plan of 64, 0.1 s in one of 1,000 and 8 s in one of 100,000.
  - Passes that each read one leaf further than the last, and are then done, take 0.5 s for 4,000 and 9 s for 16,000.
- **Keeping going costs more than README.md's "about 5%" on small documents with text names.** It took 11% to 17% longer than `run` on 50 nodes, and nearly twice as long on 5.

### What README.md calls proved
Two slips were tried in a copy. Each made a sentence false, and the file that was then proved still passed. README.md now calls both jobs only tested.
- `walk_keeping_going` hands a failure on as `:go_on`, so a check that fails isn't marked as ended (`stet prove demo/endings.stet`).
- `Endings.fault_of` overlooks a failure at one tick, so nobody is blamed on it (`stet prove endings.stet`). The claims on blame share that lookup with the code.

## 2027-01-08, a second review, at 973e605
No new bug was found. The code hasn't changed since the review above, so its bug and its questions still stand.

### What was tried
This review looked where the first didn't, through callers that aren't committed. Every answer was right.
- **Other builds.** 66 of the tests in tests/, including those against both models, pass as optimized code, as JavaScript and as Wasm. The other 15 only run in a plain `stet test`. A caller was released as a Python library, and called from four threads, and `stet prove deps` passes in its project.
- **One plan, shared.** It was a `const`, used for 200,000 runs on several cores and by 500 tasks that wait inside `dispatch`, with five different lists of checks off. It was also run again after a deadline had stopped one run, and after `kind_of` had panicked in another.
- **Over 2^32 events.** A tree of 2.3 billion nodes, whose answers were known, took three passes and 17 s. It had skipped branches that a later pass read, reads from above and below, and a failure near the end that cut short a check in the last pass. The same program was right as JavaScript on 14 million nodes.
- **More types.** Nodes were `json.Node`s, borrowed rows of an arena, and 13 kinds of small value, such as floats, i128s, ranged and distinct ids and a record of 70 Ints. One `child_at` listed folders as it went. Arrays work as names, kinds, states and results, and inside a node that's borrowed. Results with a `cleanup` were each dropped once.
- **Odd plans.** With 200,000 checks, one needed all the others, all needed one, or they made a chain of either sort. One need and one kind were each listed a million times. Planning, explaining and running each took under 0.3 s.
- **Odd lists.** A name that's empty, in the wrong case or followed by a newline is refused. A refusal from a run inside `dispatch` is that check's failure.

### For the owner to decide
These are costs, and neither is counted as a bug.
- **Keeping going copies every final state, which can double a run's memory.** README.md's list of copies leaves this out, and its "about 5%" doesn't hold for checks that collect many findings. With sixty checks that each keep a line of text for each of 100,000 nodes, `run` took 0.3 to 0.5 s and 450 MB. `run_keeping_going` took 0.7 to 1.0 s and 860 MB, though nothing failed.
- **Switching off a costly check can save far less than filtering the list did.** The ticket only asks for the cost of an ordinary run, but the old way can be much cheaper.
  - A check that's off still has its `start` copied. With sixty checks, one of which starts with a set of 50,000 words, 2,000 documents of 50 nodes took 0.91 s with all on, and 0.83 s with that one off. Making a new plan without it for each document took 0.02 s.
  - Results and notes are still kept for a check that's off. A gives a short text at each of 10 million nodes, and B needs its whole tree. With B off, the run took 860 MB, where a plan of just A took 13 MB.
