# Notes

## Open questions
None.

## Rules that must always hold
Each is about both the ordinary plan and the quick plan, unless it names one.

1. Every swap uses an edge of my graph.
2. The rounds hold the same swaps as `swaps`, and replaying either puts every token on its target, with any cap or none.
3. No round has a node twice, or more swaps than my cap.
4. My well-formed request is refused as unreachable exactly when some token's target lies in a different connected piece. Any other well-formed request gets a plan.
5. Nobody can do the job in fewer swaps than the lower bound. Nobody who keeps to my cap, if I gave one, can do it in fewer rounds than the lower bound on rounds.
6. A quick plan never takes more rounds than the ordinary plan for my request, with the same cap if I gave one.
7. A hub doesn't make me wait minutes for a quick plan that moves a few tokens.
8. With no cap, the ordinary plan turns a full ring of n nodes in under 2n rounds, or under 4n for a half turn, however I number and list it.

## Other rules
- A swap with an empty node counts like any other.
- Sharing a node is a fault of the later token. If one token has several faults, being off the graph comes first, then a shared start, and then a shared target.
- The ordinary plan makes only the spec's two moves. The quick plan may make any swaps along edges.
- If the quick plan can't finish a connected piece sooner with no cap, that piece keeps the ordinary plan's swaps.
- On a shape with no formula, the quick plan gives up halving once that has made 200 times the ordinary plan's swaps, even if it might have finished sooner.
- With no cap, a piece that has two of the shapes with a limit on rounds gets the lower limit. So a ring of three takes at most 2.
- If a cap has to choose between ready swaps that would share a round with no cap, the one that's earlier in `swaps` goes first.
