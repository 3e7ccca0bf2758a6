# Reviews

## 2027-01-08, of d78e38b

One bug was found, and it's in speed. No plan, bound or refusal was wrong.

### Bug: the quick plan takes minutes to trade two tokens beside a hub

Both requests have two tokens and no cap.

| Nodes | Edges | Tokens | `plan` | `quick_plan` |
|-|-|-|-:|-:|
| 10,000 | 0 to 999 are all joined to each other, and each of 1,000 to 9,999 is joined only to 0 | 1 → 1,000 and 1,000 → 1 | 0.015 s | **277 s** |
| 40,000 | 0 is joined to every other node, and 1 is joined to 2 | 3 → 4 and 4 → 3 | 0.003 s | **108 s** |

The first is a cluster of machines, one of which serves many clients. Its 10,000 nodes are what the ticket "Plan for few rounds" calls heavy use. The second is a star with one more edge.

**The right answer** is three swaps in three rounds, within seconds. Without the edge 1–2, `quick_plan` answers the second request in 0.012 s. README.md warns that hubs are costly "since each swap at a hub reads all its edges", but these plans have just three swaps. It also says that graphs with hubs took under 10 s with all 10,000 nodes shuffled.

**What it did:** it returned the ordinary plan's three swaps, after the times above, in a caller made by `stet build`. Trading the last two leaves is as slow on both graphs. The second shape took 6 s with 10,000 nodes and 25 s with 20,000, so twice the nodes take four times as long. With a cluster of 500, the first took 71 s for two tokens, and 80 s for a full shuffle.

### For the owner to decide

README.md or NOTES.md names each of these, so none is counted as a bug.

1. **Should a cap be able to change a quick plan's swaps?** The cap ticket's rule 1 says no, and NOTES.md has this as its open question. It isn't rare. One shuffled 30 × 30 rack had 18,664 quick swaps with no cap or a cap of 12, but the ordinary plan's 14,218 with each cap tried from 1 to 10. It also happened on 11% of the random requests below. The user gets fewer rounds, but nothing in the plan says that its swaps have changed.
2. **Should a long trip get a mover first?** Take a line of 101 with the token 0 → 100, and 900 separate edges that each have one token to cross. With a cap of 10, both plans take 189 or 190 rounds, and nine movers are idle for the last 90 or so. The same swaps fit in 100 rounds, which is the bound, if one mover stays with the long trip. This is the order that the cap ticket's rule 2 asks for.
3. **Is any saving in rounds worth any number of swaps?** On a shuffled line of 899 with a hub joined to every node, the ordinary plan has 904 swaps in 903 rounds. The quick plan has 69,448 swaps in 874 rounds, which is 77 times the swaps to save 3%.
4. **Should an impossible `node_count` be refused?** A count of −1 stops the calling program, and so does 2^50 with one edge, for lack of memory. Neither gives a `Refusal`.

### What was tried

All of it ran through a separate program that added the package with `stet add`.

- 16,000 random requests of one to three pieces: lines, rings, grids, nodes that are all joined, trees and other graphs, full or partly empty, and mostly renumbered. Both plans were made with no cap, with a cap from 1 to the largest Int, and with repeated edges and self-loops. Capped and uncapped rounds were replayed, and matched a separate model of the cap's rules, ties included. The limits for shapes and the promises about each piece held.
- Every cap from 1 to 19 on 300 small grids, where a larger cap never took more rounds. On a shuffled line of 4,000, a cap added at most a quarter to the time.
- 26 shapes of up to 1,000 nodes, each shuffled, reversed, shifted and half empty, and again shuffled at 5,000 to 11,000 nodes. They included racks with walls, aisles, holes and tails, cubes, wheels and clusters. Only their sizes and times were read. Whole and broken 100 × 100 grids took at most 12 s.
- Every turn of rings of 3 to 40, 60, 100, 101 and 200 nodes, which kept to README.md's limits. Also 100,000 separate pieces, and two tokens on a 500 × 500 grid.
- No nodes, no tokens, each refusal, a bad cap beside another fault, and the smallest and largest Int as a cap or a node.

## 2027-01-08, of fec56de

This review looked where the one above didn't. It found one new bug, in the ordinary plan's rounds. The bug above is still there.

### Bug: half a turn of a ring can take 30 times the rounds that README.md allows

README.md says, among what's tested, that turning a full ring by the ordinary plan takes "under two rounds for each node, or four for an exact half turn". For a half turn, that depends on the order in which the tokens are listed.

Each request is a ring of n nodes, with the edges (i, (i + 1) mod n) in order, a token i → (i + n/2) mod n on every node, and no cap. The tokens are named here by their starts.

| n | The tokens are listed | Should be under | Rounds of `plan` |
|-:|-|-:|-:|
| 1,000 | in order, from 0 | 4,000 | 3,482 |
| 1,000 | in order, but with 751 before 750 | 4,000 | **125,251** |
| 2,000 | in order, but with 1,501 before 1,500 | 8,000 | **500,501** |
| 60 | in order, but with 49 before 48 | 240 | **462** |
| 1,000 | round the ring from 499, ending with 498 | 4,000 | **4,964** |
| 40 | round the ring from 19, ending with 18 | 160 | **164** |

**The right answer** is under 4n rounds, as README.md says. The first two rows are the same job, and differ only in the order of two items in the list.

**What it did:** it returned a plan with the rounds above, in under a second. Twice the nodes took four times the rounds. It isn't one unlucky pair: on the ring of 1,000, exchanging two tokens that are next to each other in the list broke the limit for 481 of the 999 pairs. `quick_plan` took n/2 rounds on each of the first five requests.

The rings of 40 and 60 are within what the test "any turn of any ring takes a few rounds a node, however it's numbered and listed" covers. But it always renumbers the ring at random, and none of 40,000 such half turns, of 40 to 60 nodes, took more than 2.7 rounds a node.

### Another input for the bug above

Nodes 0 and 1 are each joined to all of 2 to 99,999, as with two switches that serve the same machines. The only tokens are 0 → 1 and 1 → 0. `plan` took 0.015 s, and `quick_plan` took 84 to 95 s to return four swaps in two rounds. With 50,000 nodes it took 23 s. Here the tokens are on the hubs, and the quick plan does gain a round.

### For the owner to decide

README.md warns that time can grow as tokens times edges, and that the proofs don't limit time or memory, so this isn't counted as a bug.

1. **Are these costs acceptable for 10,000 nodes, which is the size of heavy use?** The most that README.md gives for that size is 36 s and 3 GB, for shuffles.
   - A reversed line took 5.0 GB for the ordinary plan, 6.2 GB with a cap of 100, and 7.3 GB for the quick plan. Each has 49,995,000 swaps, and took about 10 s.
   - A shuffle of 100 layers of 100 nodes, each joined to every node of the next layer, took 31 s for the ordinary plan and 133 s for the quick plan.

### What was tried

All of it ran through a separate program that added the package with `stet add`. Only sizes and times were read, since the plans are proved to work.

- Rings, with their tokens listed in many orders: from each node, backwards, by strides, with one token moved or two exchanged, and by a search for the worst order and numbering. No turn but the half turn broke its limit.
- 100 × 100 racks with from one link to half of them broken, or with winding walls, aisles or a comb's teeth. They were shuffled, and some were also reversed, transposed or half empty. Every quick plan took at most 10 s and had fewer rounds than the ordinary one.
- Nearly sorted requests of 10,000 and 100,000 nodes on rings and on narrow and square grids: shifts, shifts into a gap, local shuffles and a few misplaced tokens. No plan took more than 8 s.
- Networks of 2,000 to 10,000 nodes and up to two million edges, shuffled, and many also with just two tokens. They included scale-free and random graphs, a hypercube, leaf and spine, rings of stars, chains of clusters and a cluster that lacks one edge. Apart from the layers above, the slowest took 41 s.
- A caller under `stet run`, `stet build --dev` and `stet release`. README.md's first example printed what it says, and the unoptimized builds planned a shuffled 100 × 100 grid in under 8 s.
