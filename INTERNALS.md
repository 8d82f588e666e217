# Inside onewalk
This page is for changing the package. README.md is for using it, and NOTES.md has its rules.

A **plan** is made once, and puts the checks in passes. A **run** takes those passes in turn over one tree. The first pass *explores* the tree itself. Each later one *replays* the outline that the earlier ones left, and explores only the branches that they didn't read.

## Four ways to count a check
All four are a `Size` from 0, so the compiler won't stop you from mixing them up.

| Word | It's the check's index among | It indexes | How to get it |
|-|-|-|-|
| **number** | All the checks, in the order given | The plan's lists, such as `needs` and `pass_of` | `seat.number`, or `plan.needed[slot]` |
| **seat** | The checks in its pass, in the order that they're called | `roster.seats`, where a `Seat` says how to call it | `row * 64 + bit` |
| **slot** | The checks that another needs | A run's `journals` and `final_states` | `seat.slot`, or `source.slot` |
| **position** | The checks that are on in this run, in the order given | The map of cells | `lineup.position_of[number]` |

Say that the checks are X, A and B, that X needs B from ancestors, and that X is off. Then B has number 2, seat 0, slot 0 and position 1.

## The other words
| Word | What it is |
|-|-|
| **roster** | The checks of one pass, in their seats. It's the same in every run. |
| **row** | 64 seats, so that a set of them is one `u64`. The first is the *front row*, and any others are *back rows*. |
| **audience** | The seats that care about one kind of node. An *idle* seat has no kinds, so it's in none. |
| **source** | A prerequisite, as the check that needs it sees it. |
| **lineup** | Which checks are on in one run, and what has to be kept for them. |
| **cell** | A check's entry in the map that the run returns: its state, or a report that holds its state. |
| **caller** | What calls `dispatch` for the seats of the current pass. It holds the cells and the *findings*, which are the journals and final states that checks read. |
| **turn** | The seats in one row that were told of entering a node, and which of them skipped it or gave a result. |
| **tick** | The number of an event in the walk. Nodes have no ids, so a node is known by its *span*, the ticks of entering and leaving it. |
| **journal** | The results that one check gave, each under its tick. |
| **outline** | The nodes that later passes will want, each with its *place*: its ticks, depth and kind. A node is *cut* if no pass has read its children yet. |
| **stretch** | The ticks that a later pass adds by reading below cut nodes. The outline, the journals and the failures from earlier passes are renumbered by it. |

The head of skips.stet says when a seat is *skipping*, *left out*, *ended*, *watching* or *active*.

## The files
The files in the middle column are parts of the module onewalk.stet, and share their private names. Those on the right are small modules that know nothing of checks' names or states.

| Job | Parts of onewalk.stet | Modules |
|-|-|-|
| Declaring checks and replies | onewalk.stet, visiting.stet | access.stet (what a need lets a check read) |
| Making and explaining a plan | planning.stet, explaining.stet | schedule.stet (passes and circles), audiences.stet |
| Choosing who is on | switching_off.stet, lineups.stet | check_sets.stet |
| The four calls, and the loop over passes | walking.stet, keeping_going.stet | |
| Beginning and ending a pass | passes.stet, cells.stet | |
| Going through the nodes | exploring.stet, replaying.stet | outlines.stet, stretches.stet |
| Calling the checks at one event | calling.stet | skips.stet, journals.stet, ticks.stet |
| Ending checks early, and blame | cutting_short.stet | endings.stet |

To follow a run, start at `Plan.walk` in walking.stet. The files named `*_terms.stet` and those in proofs/ serve only the claims, and `stet doc FILE --code` prints a file without its proofs.

tests/ uses the package as a caller would. It has two models, alone.tests and plain.tests, which are kept apart from each other and from the code so that one slip can't change both. test/ has scripts with the largest inputs, and bench/ has a linter's load. Run `stet prove --thorough`, and then `stet test --thorough --scripts`.
