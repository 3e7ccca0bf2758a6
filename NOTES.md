# Notes

## Open questions
- **May a node be empty?** The spec doesn't say that every node holds a token. Here it may, and a swap with an empty node counts like any other.
- **Which refusal does a request get if it's malformed and also has an unreachable target?** Here it's refused as malformed. A request is malformed if it names a node that the graph doesn't have, or if two tokens share a start or a target. The spec's "exactly when" is taken to be about all other requests.
- **Do few rounds matter enough to allow other moves?** The spec names two moves and sets no limit on rounds, so those are all that's used. Reversing a line of 2,000 takes about two million rounds. Letting travelers overtake each other could make that 2,000, but it's a third kind of move, and the limit on swaps would need a new proof. Splitting a loop where the graph has shortcuts would likewise help on dense graphs.
- **How large will requests get?** The spec gives no sizes. Here each token gets its own search, and its shortest paths are kept, so shuffles of tens of thousands of nodes can take a minute and gigabytes (README.md has the figures). Searching from both ends would help on trees, and keeping one path for each token would save the memory but lengthen plans.

## Rules that must always hold
1. Every swap uses an edge of my graph.
2. Replaying the swaps puts every token on its target.
3. The rounds hold those same swaps, and replaying them puts every token on its target too.
4. No node appears twice in one round.
5. My request is refused as unreachable exactly when some token's target lies in a different connected piece. Any other well-formed request gets a plan.
6. Nobody can do the job in fewer swaps than the lower bound.

## Other rules
- If a request has several faults, the refusal names one. Edges are checked first and then tokens, each in the order given.
- Sharing a node is a fault of the later token. If one token has several faults, being off the graph comes first, then a shared start, and then a shared target.
