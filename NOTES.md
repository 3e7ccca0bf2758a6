# Notes

## Open questions
None.

## Rules that must always hold
Rules 1 to 7 are about both the ordinary plan and the quick plan.

1. Every swap uses an edge of my graph.
2. Replaying the swaps puts every token on its target.
3. The rounds hold those same swaps, and replaying them puts every token on its target too.
4. No node appears twice in one round.
5. My well-formed request is refused as unreachable exactly when some token's target lies in a different connected piece. Any other well-formed request gets a plan.
6. Nobody can do the job in fewer swaps than the lower bound.
7. Nobody can do the job in fewer rounds than the lower bound on rounds.
8. A quick plan never takes more rounds than the ordinary plan for my request.

## Other rules
- A swap with an empty node counts like any other.
- If a request has several faults, the refusal names one. Edges are checked first and then tokens, each in the order given. A request that's both malformed and unreachable is refused as malformed.
- Sharing a node is a fault of the later token. If one token has several faults, being off the graph comes first, then a shared start, and then a shared target.
- The ordinary plan makes only the spec's two moves. The quick plan may make any swaps along edges.
- If the quick plan can't finish a connected piece sooner, that piece keeps the ordinary plan's swaps.
- On a shape with no formula, the quick plan gives up halving once that has made 200 times the ordinary plan's swaps, even if it might have finished sooner.
- A piece that has two of the shapes with a limit on rounds gets the lower limit. So a ring of three takes at most 2.
