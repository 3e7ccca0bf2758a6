# Reviews

## 2027-01-08, of d78e38b

One bug was found, and it's in speed. No plan, bound or refusal was wrong.

### Bug: the quick plan takes minutes to trade two tokens beside a hub

Both requests have two tokens and no cap.

| Nodes | Edges | Tokens | `plan` | `quick_plan` |
|-|-|-|-:|-:|
| 10,000 | 0 to 999 are all joined to each other, and each of 1,000 to 9,999 is joined only to 0 | 1 → 1,000 and 1,000 → 1 | 0.015 s | **277 s** |
| 40,000 | 0 is joined to every other node, and 1 is joined to 2 | 3 → 4 and 4 → 3 | 0.003 s | **108 s** |

The first is a cluster of machines, one of which serves many clients. Its 10,000 nodes are what the ticket "Plan for few rounds" calls heavy use. The second is a star with one more edge.

**The right answer** is three swaps in three rounds, within seconds. Without the edge 1–2, `quick_plan` answers the second request in 0.012 s. README.md warns that hubs are costly "since each swap at a hub reads all its edges", but these plans have just three swaps. It also says that graphs with hubs took under 10 s with all 10,000 nodes shuffled.

**What it did:** it returned the ordinary plan's three swaps, after the times above, in a caller made by `stet build`. Trading the last two leaves is as slow on both graphs. The second shape took 6 s with 10,000 nodes and 25 s with 20,000, so twice the nodes take four times as long. With a cluster of 500, the first took 71 s for two tokens, and 80 s for a full shuffle.

### For the owner to decide

README.md or NOTES.md names each of these, so none is counted as a bug.

1. **Should a cap be able to change a quick plan's swaps?** The cap ticket's rule 1 says no, and NOTES.md has this as its open question. It isn't rare. One shuffled 30 × 30 rack had 18,664 quick swaps with no cap or a cap of 12, but the ordinary plan's 14,218 with each cap tried from 1 to 10. It also happened on 11% of the random requests below. The user gets fewer rounds, but nothing in the plan says that its swaps have changed.
2. **Should a long trip get a mover first?** Take a line of 101 with the token 0 → 100, and 900 separate edges that each have one token to cross. With a cap of 10, both plans take 189 or 190 rounds, and nine movers are idle for the last 90 or so. The same swaps fit in 100 rounds, which is the bound, if one mover stays with the long trip. This is the order that the cap ticket's rule 2 asks for.
3. **Is any saving in rounds worth any number of swaps?** On a shuffled line of 899 with a hub joined to every node, the ordinary plan has 904 swaps in 903 rounds. The quick plan has 69,448 swaps in 874 rounds, which is 77 times the swaps to save 3%.
4. **Should an impossible `node_count` be refused?** A count of −1 stops the calling program, and so does 2^50 with one edge, for lack of memory. Neither gives a `Refusal`.

### What was tried

All of it ran through a separate program that added the package with `stet add`.

- 16,000 random requests of one to three pieces: lines, rings, grids, nodes that are all joined, trees and other graphs, full or partly empty, and mostly renumbered. Both plans were made with no cap, with a cap from 1 to the largest Int, and with repeated edges and self-loops. Capped and uncapped rounds were replayed, and matched a separate model of the cap's rules, ties included. The limits for shapes and the promises about each piece held.
- Every cap from 1 to 19 on 300 small grids, where a larger cap never took more rounds. On a shuffled line of 4,000, a cap added at most a quarter to the time.
- 26 shapes of up to 1,000 nodes, each shuffled, reversed, shifted and half empty, and again shuffled at 5,000 to 11,000 nodes. They included racks with walls, aisles, holes and tails, cubes, wheels and clusters. Only their sizes and times were read. Whole and broken 100 × 100 grids took at most 12 s.
- Every turn of rings of 3 to 40, 60, 100, 101 and 200 nodes, which kept to README.md's limits. Also 100,000 separate pieces, and two tokens on a 500 × 500 grid.
- No nodes, no tokens, each refusal, a bad cap beside another fault, and the smallest and largest Int as a cap or a node.
