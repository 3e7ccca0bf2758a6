# Notes

## Open questions
- **May a node be empty?** The spec doesn't say that every node holds a token. Here it may, and a swap with an empty node counts like any other.
- **Which refusal does a request get if it's malformed and also has an unreachable target?** Here it's refused as malformed. A request is malformed if it names a node that the graph doesn't have, or if two tokens share a start or a target. The spec's "exactly when" is taken to be about all other requests.

## Rules that must always hold
1. Every swap uses an edge of my graph.
2. Replaying the swaps puts every token on its target.
3. The rounds hold those same swaps, and replaying them puts every token on its target too.
4. No node appears twice in one round.
5. My request is refused as unreachable exactly when some token's target lies in a different connected piece. Any other well-formed request gets a plan.
6. Nobody can do the job in fewer swaps than the lower bound.

## Other rules
- If a request has several faults, the refusal names one. Edges are checked first and then tokens, each in the order given.
- Sharing a node is a fault of the later token. If one token has several faults, being off the graph comes first, then a shared start, and then a shared target.
