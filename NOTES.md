# Notes

## Rules that must always hold
1. My check sees the same events in the same order, reads the same results, and ends with the same state and outcome as it would running alone after its prerequisites. So its pass never shows, and another check's skip never hides a branch from it. Another's failing or being done changes nothing for it, unless it needs that check, directly or through others.
2. My check never reads a result that it didn't declare a need for, a result that isn't finished, or the final state of a check that failed or was cut short.
3. My check can only start a skip at a node that it's told of, and the skip ends exactly at that node.
4. Once my check is done, has failed or is cut short, it's never called again in that run.
5. Every circle of needs is refused before any node is visited, even one made only of needs from ancestors, or a check that needs itself. Needs that aren't circular are never refused as circular.
6. The tree is never walked more often than the needs demand. Every extra pass is explained by a need that I really declared, and that really forces it.
7. A run differs from an ordinary one only by the checks in its own list to switch off. So an empty list gives just the ordinary answers, and no list changes another run of the same plan.
8. A check that's off costs me no memory that grows with the document, and no time that grows with its starting state. What the others pay for keeping their places in the plan counts as their own cost.

## Other rules
- Plans with many thousands of checks have to work, but needn't be cheap.
- At each event, prerequisites are called before the checks that need them, on leaving as well as on entering. If no check has needs, they're called in the order given. With checks off, the others are called in the plan's own order, which a new plan of just those checks might not have.
- A kind or a need that's listed twice counts once, and a check may have several kinds of need for one prerequisite.
- A check with no kinds ends with its starting state. It has a pass and can be needed by others, and it's cut short, and passes that on, like any other. A plan with no checks has no passes, and reads no node.
- When a run keeps going, a refused read that dispatch passes on is a failure like any other, and ends the check that made it.
- A failure isn't blamed through a check that another failure had already cut short. Say that B needs X and Z from ancestors, Z fails before X does, and D needs B's whole tree. Only Z cut B short, so D blames Z too, even if X was given first.
- If several things are wrong with the checks, a repeated name is reported first, then a need for no check, then one circle, which may not be the shortest.
- If several things are wrong with a list of checks to switch off, a name that isn't among the checks is reported first. Otherwise it's the first check given that's left on and needs one that's off, with the first such need that it declared.
