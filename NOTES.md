# Notes

## Open questions about the spec
- **May checks that are off leave the others in costlier places?** Those that are on keep their seats and their kinds' numbers. That costs some bytes for each level of a deep tree if a pass was planned with over 64 checks, and larger notes if the plan names over 2,047 kinds, as README.md's Cost says. We count that as a cost of the checks that are on, and not against rule 14. Seating them afresh in each run would make small documents much slower.

## Rules that must always hold
1. My check sees the same events in the same order, and reads the same results, as it would running alone after its prerequisites.
2. Another check's skip never hides a branch from mine.
3. Circular needs are refused before any node is visited, and needs that aren't circular are never refused as circular.
4. My check never reads a result that isn't finished, or one that it didn't declare a need for.
5. The tree is never walked more often than the needs demand.
6. Every extra pass is explained by a need that I really declared, and that really forces it.
7. My check's skip ends exactly at the node where it began, and it can only start one at a node that it's told of.
8. Another check's failing or being done never changes my check's events, reads, state or outcome, unless mine needs it, directly or through others.
9. My check's events, reads, state and outcome never depend on which pass it runs in.
10. My check never reads the final state of one that failed or was cut short.
11. Once my check is done, has failed or is cut short, it's never called again in that run.
12. Switching checks off for one run never changes any other run of the same plan.
13. With an empty list of checks to switch off, a run gives just the answers of an ordinary run.
14. A check that's off costs me no memory that grows with the document, and no time that grows with its starting state.

## Other rules
- Every circle of needs is refused, even one made only of needs from ancestors, or a check that needs itself.
- Plans with many thousands of checks have to work, but needn't be cheap.
- At each event, prerequisites are called before the checks that need them, on leaving as well as on entering. If no check has needs, they're called in the order given.
- A skip on leaving a node does nothing.
- A kind or a need that's listed twice counts once, and a check may have several kinds of need for one prerequisite.
- A check with no kinds sees nothing, and ends with its starting state. Nothing is asked about the tree for its sake. It still keeps its pass and can be needed by others, and it's cut short, and passes that on, like any other. A plan with no checks has no passes, and reads no node.
- When a run keeps going, a refused read that dispatch passes on is a failure like any other, and ends the check that made it.
- A failure isn't blamed through a check that another failure had already cut short. Say that B needs X and Z from ancestors, Z fails before X does, and D needs B's whole tree. Only Z cut B short, so D blames Z too, even if X was given first.
- The final states are in the order that the checks were given.
- If several things are wrong with the checks, a repeated name is reported first, then a need for no check, then one circle, which may not be the shortest.
- If several things are wrong with a list of checks to switch off, a name that isn't among the checks is reported first. Otherwise it's the first check given that's left on and needs one that's off, with the first such need that it declared.
- With checks off, the others are called in the plan's own order, which a new plan of just those checks might not have.
