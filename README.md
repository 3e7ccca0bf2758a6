# tokenswap

This Stet package moves tokens to their target nodes using only swaps along a graph's edges, and packs the swaps into rounds that can run together. Use it where only adjacent places can trade contents, as with linked storage cells or neighboring machines.

## Making a plan

Add the package to your project with `stet add PATH/TO/THIS/FOLDER local/tokenswap`. Then give it the number of nodes, the edges and the tokens.

```stet
import local/tokenswap { Token }

fn main() {
  // Four cells in a line: 0 - 1 - 2 - 3. The two at its ends have to trade contents.
  edges = [(0, 1), (1, 2), (2, 3)]
  tokens = [Token { start: 0, target: 3 }, Token { start: 3, target: 0 }]

  plan = tokenswap.plan(4, edges, tokens)
  Console.print("{plan.swaps.size} swaps, where at least {plan.lower_bound} are needed")
  for round in plan.rounds { Console.print("{round}") }
}
```

It prints:

```text
5 swaps, where at least 3 are needed
[(0, 1), (3, 2)]
[(1, 2)]
[(1, 0), (2, 3)]
```

Nodes are numbered from 0. Edges go both ways, and an edge that's repeated or joins a node to itself changes nothing. There may be fewer tokens than nodes. demo/main.stet is a longer example, which draws a rack of crates after each round.

| A plan's field | What it holds |
|-|-|
| `swaps` | These are pairs of nodes to swap, one after another. |
| `rounds` | These are the same swaps in groups. Those of one round can run together, once the round before has ended. |
| `distances` | These say how many edges each token starts from its target. |
| `lower_bound` | This is half the total distance, rounded up. |
| `lower_bound_on_rounds` | This is the longest distance, or 0 with no tokens. With a cap on the swaps in a round, it's `lower_bound` divided by the cap and rounded up, if that's larger. |

Three things are easy to get wrong:

- **Whatever is on a node with no token may end up anywhere.** If it has to end where it is, give it a token whose target is its start.
- **Every node costs memory,** even if nothing names it, so renumber sparse ids first.
- **An impossible number of nodes gets no refusal.** A negative one panics in your own code, and an enormous one runs out of memory.

## Which plan to choose

`plan` and `quick_plan` take the same request and give the same kind of answer.

- `plan` makes the **ordinary plan**, which has few swaps but may take many rounds. Choose it if swaps run one at a time, or each has a cost.
- `quick_plan` makes the **quick plan**, which aims for few rounds. Choose it if the swaps of a round really run together. **It may make many more swaps to save few rounds.** On a shuffled line of 899 with a hub joined to every node, it made 75 times the swaps to save 22 rounds of 905. If that matters, make both plans and compare them.

With no cap, a quick plan finishes a line or a ring of n nodes in at most n rounds. A whole a × b grid, where a ≤ b, takes at most 2a + b, and nodes that are all joined take at most two. It finds these shapes however they're numbered, and separate pieces of the graph work at the same time.

Other shapes have no formula. Full racks with broken links or odd corners gain a great deal, and half-empty ones about halve their rounds. Little is gained where most tokens have to pass one node, as in a bushy tree, and nothing is gained on a star.

## Capping the swaps in a round

If you only have so many movers, give either call a cap, as in `tokenswap.plan(4, edges, tokens, cap: 2)`. It's the most swaps that one round may hold, in all pieces of the graph together.

A swap is ready once the earlier swaps on its two nodes have run, and each round takes all the ready swaps, or as many as the cap allows. Those that run earliest with no cap go first, even if a long trip then waits.

A cap doesn't change which swaps are made, with one exception. If a quick plan's swaps would take more rounds under the cap than the ordinary plan's, `quick_plan` gives you the ordinary plan.

## Refusals

A call that can't make a plan fails with a `Refusal`, whose numbers are positions in your lists. It names the request's first fault, going down this table, and through the edges and the tokens in the order given. A request with a fault in the first three rows is *malformed*.

| Refusal | When you get it |
|-|-|
| `:cap_below_one` | The cap is 0 or less. |
| `:edge_off_graph(edge)` | An edge names a node that the graph doesn't have. |
| `:token_off_graph(token)`, `:shared_start(first, second)`, `:shared_target(first, second)` | A token names such a node, or two tokens start on one node or belong on one. |
| `:unreachable(token)` | A token's target lies in a different connected piece. |

## What's proved

These hold for every request, with any cap or none, and for both plans unless they name one. The claims are in tokenswap.stet, in words that terms.stet defines.

- A request is refused exactly as the section above says, and before any search for a token's paths. Every other request gets a plan, and no call panics or runs forever, unless memory runs out.
- Every swap uses an edge between two different nodes, and moves at least one token.
- Replaying the swaps puts every token on its target, and so does replaying the rounds. The rounds hold the same swaps, in the same order on each node.
- No round is empty, has a node twice or has more swaps than the cap. No round leaves a ready swap waiting while it has room.
- The distances and the lower bounds are as the table of fields says. Nobody can do the job in fewer swaps than `lower_bound`, and nobody who keeps to the cap can do it in fewer rounds than `lower_bound_on_rounds`. The best plan may need more.
- An ordinary plan has at most twice as many swaps as the total distance, and so at most four times the fewest possible. A cap doesn't change its `swaps`.
- A quick plan never has more rounds than the ordinary plan with the same cap.
- The ordinary plan moves tokens along arrows, and each token always has one to every neighbor that's nearer to its target, and to no other node. That claim is in planner/board.stet.

The quick plan's methods aren't proved to be right. Their swaps are checked on every call, by a proved replay and a count of their rounds, and if either check fails you get the ordinary plan. The proofs don't limit time or memory, and don't say that a plan's rounds are near the fewest possible.

## What's only tested

- The quick plan's limits for lines, rings, grids and nodes that are all joined are only tested, and so are its gains on other shapes.
- With no cap, a connected piece only gets more swaps in a quick plan if it finishes sooner, and gets none if its tokens all start at home.
- With no cap, the ordinary plan turns a full ring of n nodes in under 2n rounds, and takes n/2 for a half turn, which is the fewest possible.
- Which ready swaps go first under a cap is only tested, and so is when a cap changes a quick plan's swaps.
- So are the example, the wording of refusals, the harmlessness of repeated edges, and the choices that keep an ordinary plan shorter than its proved limit.
- test/large.sh holds the swaps and rounds in the first table below to within 5%. It and test/hubs.sh put loose time limits on large requests, and nothing checks memory.

The tests also compare plans with a plain model, and with the best plan for every arrangement on every graph of four nodes.

## What large requests cost

Each token can cost a search of much of the graph, so **time can grow as tokens times edges**, even if trips are short. A cap adds one more pass over the swaps. All the times here were measured on one machine, and this first table comes from bench/main.stet.

| A token on every node of a | Swaps: bound | ordinary | quick | Rounds: bound | ordinary | quick | Time: ordinary | quick |
|-|-:|-:|-:|-:|-:|-:|-:|-:|
| 30 × 30 grid, shuffled | 9,167 | 14,449 | 18,365 | 50 | 1,495 | 83 | 0.01 s | 0.07 s |
| 100 × 100 grid, shuffled | 334,256 | 521,159 | 704,455 | 182 | 23,266 | 292 | 1.15 s | 6.11 s |
| 100 × 100 grid with 7% of links broken, shuffled | 342,160 | 548,993 | 708,707 | 182 | 24,303 | 440 | 1.46 s | 6.81 s |
| 1,000 × 1,000 grid, with short trips | 1,000,000 | 1,500,000 | 1,500,000 | 3 | 6 | 4 | 1.73 s | 4.60 s |
| line of 2,000, reversed | 1,000,000 | 1,999,000 | 1,999,000 | 1,999 | 1,986,880 | 2,000 | 0.53 s | 0.72 s |
| line of a million, shifted by one | 999,999 | 999,999 | 999,999 | 999,999 | 999,999 | 999,999 | 1.04 s | 1.15 s |
| binary tree of 10,000, shuffled | 102,849 | 135,387 | 146,017 | 25 | 17,428 | 7,536 | 0.47 s | 1.49 s |
| star of 10,000, shuffled | 9,999 | 10,007 | 10,007 | 2 | 10,007 | 10,007 | 0.01 s | 0.01 s |
| graph of two joined halves of 500, shuffled | 742 | 1,073 | 2,795 | 2 | 503 | 16 | 0.04 s | 0.37 s |
| 30 × 30 grid, shuffled, cap of 50 | 9,167 | 14,449 | 18,365 | 184 | 1,518 | 373 | 0.02 s | 0.09 s |
| 30 × 30 grid, shuffled, cap of 10 | 9,167 | 14,449 | 18,365 | 917 | 1,993 | 1,840 | 0.02 s | 0.10 s |
| 100 × 100 grid, shuffled, cap of 1,000 | 334,256 | 521,159 | 704,455 | 335 | 23,269 | 738 | 1.52 s | 6.13 s |
| 1,000 × 1,000 grid, with short trips, cap of 2 | 1,000,000 | 1,500,000 | 1,500,000 | 500,000 | 750,000 | 750,000 | 1.66 s | 4.60 s |
| line of 1,000, reversed, cap of 1 | 250,000 | 499,500 | 499,500 | 250,000 | 499,500 | 499,500 | 0.14 s | 0.20 s |

**Larger or denser requests can take minutes and gigabytes.** Beside a hub, a quick plan takes seconds for a few tokens, but minutes for a large shuffle, and may gain nothing.

| Request | Time: ordinary | quick | Memory: ordinary | quick |
|-|-:|-:|-:|-:|
| ring of 10,000, shuffled | 16 s | 45 s | 1.1 GB | 2.0 GB |
| line of 10,000, reversed | 15 s | 19 s | 5.3 GB | 7.7 GB |
| 100 layers of 100, each node joined to all of the next layer, shuffled | 63 s | 6 minutes | 320 MB | 420 MB |
| 250 × 250 grid, shuffled | 86 s | 7 minutes | 4.3 GB | 4.8 GB |
| binary tree of 100,000, shuffled | 37 s | 2 minutes | 180 MB | 300 MB |
| line of a million with a hub joined to every node, and twenty tokens | 0.1 s | 3 s | 130 MB | 380 MB |
| star of 40,000 with one more edge, shuffled | 0.1 s | 29 s | 16 MB | 30 MB |
| two joined stars of 40,000 each, shuffled | 20 s | 3 minutes | 35 MB | 54 MB |
| line of 100,000 with a hub joined to every node, shuffled | 0.4 s | 11 minutes | 42 MB | 430 MB |
