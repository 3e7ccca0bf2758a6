# Notes

## Open questions
None.

## Rules that must always hold
Each is about both the ordinary plan and the quick plan, unless it names one.

1. Every swap uses an edge of my graph.
2. Replaying the swaps puts every token on its target.
3. The rounds hold those same swaps, and replaying them puts every token on its target too, with any cap or none.
4. No node appears twice in one round.
5. My well-formed request is refused as unreachable exactly when some token's target lies in a different connected piece. Any other well-formed request gets a plan.
6. Nobody can do the job in fewer swaps than the lower bound.
7. Nobody who keeps to my cap, if I gave one, can do the job in fewer rounds than the lower bound on rounds.
8. A quick plan never takes more rounds than the ordinary plan for my request, with the same cap if I gave one.
9. No round has more swaps than my cap.
10. A hub doesn't make me wait minutes for a quick plan that moves a few tokens.
11. With no cap, the ordinary plan turns a full ring of n nodes in under 2n rounds, or under 4n for a half turn, however I number and list it.

## Other rules
- A swap with an empty node counts like any other.
- If a request has several faults, the refusal names one. The cap is checked first, then edges and then tokens, each in the order given. A request that's both malformed and unreachable is refused as malformed.
- A cap below 1 is malformed. Any cap from 1 up is served.
- A negative or enormous count of nodes gets no refusal.
- Sharing a node is a fault of the later token. If one token has several faults, being off the graph comes first, then a shared start, and then a shared target.
- The ordinary plan makes only the spec's two moves. The quick plan may make any swaps along edges.
- If the quick plan can't finish a connected piece sooner with no cap, that piece keeps the ordinary plan's swaps.
- On a shape with no formula, the quick plan gives up halving once that has made 200 times the ordinary plan's swaps, even if it might have finished sooner.
- With no cap, a piece that has two of the shapes with a limit on rounds gets the lower limit. So a ring of three takes at most 2.
- A cap counts the swaps of all pieces together. The limits on rounds for shapes, and the promises about each piece, are only for plans with no cap.
- A cap changes neither the swaps nor their order on each node, except where rule 8 needs it. If the two plans take equally many rounds, the quick plan keeps its own swaps.
- A swap is ready once the earlier swaps on its two nodes have run. Each round takes all the ready swaps, or as many as the cap allows. Those that run earliest with no cap go first, even if a long trip then waits, and ties go to the one that's earlier in `swaps`.
- With a cap, the lower bound on rounds is the larger of the longest distance, and the lower bound on swaps divided by the cap and rounded up.
