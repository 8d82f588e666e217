# Notes

## Open questions about the spec
- **What does a need for results "from ancestors" or "from descendants" cost?** We take it to cost no pass. A check may give a result at each event, and one that needs it runs just after it, in the same walk. Only a need for the whole tree waits for another pass.
- **When can descendants' results be read?** Only on leaving a node. A check that wants them on entering has to need the whole tree.
- **Is every circle of needs refused?** We take it that it is, even one made only of ancestor needs, or a check that needs itself. No check in such a circle could run "alone after its prerequisites".
- **Does an extra pass have to read the tree again?** We take it that it doesn't. A later pass gets the same events from notes that the earlier ones made, so `kind_of` and `child_at` aren't called again for a node.
- **Do plans with many thousands of checks have to be cheap?** We take it that they only have to work, since the spec speaks of sixty. README.md lists three costs that grow as a product. Avoiding them would add work to each node or read of an ordinary plan.

## Rules that must always hold
1. My check sees the same events in the same order, and reads the same results, as it would running alone after its prerequisites.
2. Another check's skip never hides a branch from mine.
3. Circular needs are refused before any node is visited, and needs that aren't circular are never refused as circular.
4. My check never reads a result that isn't finished, or one that it didn't declare a need for.
5. The tree is never walked more often than the needs demand.
6. Every extra pass is explained by a need that I really declared, and that really forces it.
7. My check's skip ends exactly at the node where it began, and it can only start one at a node that it's told of.

## Other rules
- At each event, prerequisites are called before the checks that need them, on leaving as well as on entering. If no check has needs, they're called in the order given.
- A skip on leaving a node does nothing.
- A kind or a need that's listed twice counts once, and a check may have several kinds of need for one prerequisite.
- A check with no kinds sees nothing, and ends with its starting state. It never skips, so its pass reads the whole tree. A plan with no checks has no passes, and reads no node.
- The final states are in the order that the checks were given.
- If several things are wrong with the checks, a repeated name is reported first, then a need for no check, then one circle, which may not be the shortest.
