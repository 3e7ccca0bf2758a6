# tokenswap

A Stet package that moves tokens to their target nodes using only swaps along a graph's edges, and packs the swaps into rounds that can run together. Use it where only adjacent places can trade contents, as with linked storage cells or neighboring machines.

Add it to a project with `stet add PATH/TO/THIS/FOLDER local/tokenswap`.

```stet
import local/tokenswap { Token }

fn main() {
  // Four cells in a line: 0 - 1 - 2 - 3. The two at its ends have to trade contents.
  edges = [(0, 1), (1, 2), (2, 3)]
  tokens = [Token { start: 0, target: 3 }, Token { start: 3, target: 0 }]

  plan = tokenswap.plan(4, edges, tokens)
  Console.print("{plan.swaps.size} swaps, where at least {plan.lower_bound} are needed")
  for round in plan.rounds { Console.print("{round}") }
}
```

It prints:

```text
5 swaps, where at least 3 are needed
[(0, 1), (3, 2)]
[(1, 2)]
[(1, 0), (2, 3)]
```

demo/main.stet sorts a rack of crates, and draws it after each round. Build it with `stet build demo/main.stet -o tmp/demo`.

## Which plan to choose

There are two calls, which take the same request and give the same kind of answer.

- `plan` makes the **ordinary plan**. Choose it if swaps run one at a time, or each has a cost. It never has more than four times the fewest swaps, but its rounds can be far from the fewest.
- `quick_plan` makes the **quick plan**. Choose it if the swaps of a round really run together. It never has more rounds than the ordinary plan, and with no cap, a connected piece only gets more swaps if it finishes sooner. It takes longer to make. **It may make many more swaps to save few rounds:** on a shuffled line of 899 with a hub joined to every node, it has made 75 times the swaps to save 3 rounds of 899. If that matters, make both plans and compare them.

With no cap, a quick plan keeps to these limits, for any tokens. It finds the shapes by itself, however they're numbered, and separate pieces work at the same time.

| A connected piece that is | Rounds, at most |
|-|-|
| a line or a ring of n nodes | n |
| a whole rectangular grid of a × b nodes, where a ≤ b | 2a + b |
| nodes that are all joined to each other | two |

Other shapes have no formula. Full racks with broken links or odd corners gain a great deal, and half-empty ones about halve their rounds. Little is gained where most tokens have to pass one node, as in a bushy tree, and nothing on a star.

| A token on every node of a | Swaps: bound | ordinary | quick | Rounds: bound | ordinary | quick | Time: ordinary | quick |
|-|-:|-:|-:|-:|-:|-:|-:|-:|
| 30 × 30 grid, shuffled | 9,167 | 14,449 | 18,365 | 50 | 1,495 | 83 | 0.01 s | 0.04 s |
| 100 × 100 grid, shuffled | 334,256 | 521,159 | 704,455 | 182 | 23,266 | 292 | 0.82 s | 3.99 s |
| 100 × 100 grid with 7% of links broken, shuffled | 342,160 | 548,993 | 708,707 | 182 | 24,303 | 440 | 0.96 s | 4.50 s |
| 1,000 × 1,000 grid, with short trips | 1,000,000 | 1,500,000 | 1,500,000 | 3 | 6 | 4 | 1.09 s | 2.42 s |
| line of 2,000, reversed | 1,000,000 | 1,999,000 | 1,999,000 | 1,999 | 1,986,880 | 2,000 | 0.26 s | 0.52 s |
| line of a million, shifted by one | 999,999 | 999,999 | 999,999 | 999,999 | 999,999 | 999,999 | 0.57 s | 0.66 s |
| binary tree of 10,000, shuffled | 102,849 | 135,387 | 146,017 | 25 | 17,428 | 7,536 | 0.26 s | 0.79 s |
| star of 10,000, shuffled | 9,999 | 10,007 | 10,007 | 2 | 10,007 | 10,007 | 0.01 s | 0.01 s |
| graph of two joined halves of 500, shuffled | 742 | 1,073 | 2,795 | 2 | 503 | 16 | 0.02 s | 0.16 s |

Those come from bench/main.stet.

## Capping the swaps in a round

If you only have so many movers, give either call a `cap`, which is the most swaps that one round may hold, in all connected pieces together.

```stet
// Three separate lines, each with a token to carry from end to end, and only two movers.
edges = [(0, 1), (1, 2), (3, 4), (4, 5), (6, 7), (7, 8)]
tokens = [0, 3, 6].map(start => Token { start, target: start + 2 })

plan = tokenswap.plan(9, edges, tokens, cap: 2)
for round in plan.rounds { Console.print("{round}") }
```

It prints:

```text
[(0, 1), (3, 4)]
[(6, 7), (1, 2)]
[(4, 5), (7, 8)]
```

The plan makes the same swaps as with no cap, and each node makes its swaps in the same order. A swap is ready once the earlier swaps on its two nodes have run. Each round takes all the ready swaps, or as many as the cap allows, and those that run earliest with no cap go first.

There's one exception. Under a tight cap, a quick plan's extra swaps can cost more rounds than they save. If it would take more rounds than the ordinary plan with that cap, `quick_plan` gives you the ordinary plan.

| A token on every node of a | Swaps: bound | ordinary | quick | Rounds: bound | ordinary | quick | Time: ordinary | quick |
|-|-:|-:|-:|-:|-:|-:|-:|-:|
| 30 × 30 grid, shuffled, cap of 50 | 9,167 | 14,449 | 18,365 | 184 | 1,518 | 373 | 0.02 s | 0.07 s |
| 30 × 30 grid, shuffled, cap of 10 | 9,167 | 14,449 | 18,365 | 917 | 1,993 | 1,840 | 0.02 s | 0.08 s |
| 100 × 100 grid, shuffled, cap of 1,000 | 334,256 | 521,159 | 704,455 | 335 | 23,269 | 738 | 1.52 s | 7.18 s |
| 1,000 × 1,000 grid, with short trips, cap of 2 | 1,000,000 | 1,500,000 | 1,500,000 | 500,000 | 750,000 | 750,000 | 1.44 s | 3.78 s |
| line of 1,000, reversed, cap of 1 | 250,000 | 499,500 | 499,500 | 250,000 | 499,500 | 499,500 | 0.15 s | 0.24 s |

These were timed on a slower machine than those with no cap. A cap costs one more pass over the swaps, which added up to about a third to the time on the requests that plan fastest for their size, with up to 18 million swaps.

## The request

Both calls take `(node_count, edges, tokens)`, and a `cap` if you want one. Nodes are numbered from 0, and each costs memory even if nothing names it, so renumber sparse ids first. Edges go both ways, and it does no harm if one is repeated or joins a node to itself.

There may be fewer tokens than nodes. Whatever is on the other nodes may end up anywhere, so if something has to end where it is, give it a token whose target is its start.

| A `Plan` has | Which is |
|-|-|
| `swaps` | Pairs of nodes to swap, one after another. |
| `rounds` | The same swaps in groups. Those of one round can run together, once the round before has ended. |
| `distances` | How many edges each token starts from its target. |
| `lower_bound` | Half the total distance, rounded up. The best plan may need more swaps than this. |
| `lower_bound_on_rounds` | The longest distance, or 0 if there are no tokens. With a cap, it's `lower_bound` divided by the cap and rounded up, if that's larger. The best plan may need more rounds than this. |

Otherwise the call fails with a `Refusal`, whose numbers are positions in your lists.

| Refusal | When |
|-|-|
| `:cap_below_one` | The cap is 0 or less. This comes before any other fault. |
| `:edge_off_graph(edge)`, `:token_off_graph(token)` | It names a node that the graph doesn't have. |
| `:shared_start(first, second)`, `:shared_target(first, second)` | Two tokens start on one node, or belong on one. |
| `:unreachable(token)` | The request has none of the faults above, and this token's target lies in a different connected piece. |

## How it works

Each token that isn't home has an arrow to every neighbor that's nearer to its target. The ordinary plan follows arrows until they loop or stop. It rotates a loop, which brings each token on it one step nearer, beginning at a node that's free early so that rotations can overlap. Where they stop, the last token steps forward, and nudges aside the token that's home there, if there is one. Before all that, neighbors that could both go either way round a ring trade places in pairs, so that in a half turn, half the tokens go each way. Each swap then goes in the first round after the earlier swaps on its two nodes. With a cap, the swaps are then taken in the order of those rounds, and each goes in the first such round that has room.

That keeps the swaps few, but a token can only overtake one that's already home, and a loop's swaps run one after another.

The quick plan starts from the ordinary one. On each connected piece it tries those of these methods that suit the shape, and keeps whichever finishes first. They're in quick/.

- A line or a ring gets an odd-even sort. A whole grid gets three, along its rows, its columns and its rows again. Nodes that are all joined get two reflections of each cycle of tokens.
- *Halving* cuts the piece in two, sends each token to its target's half by paths that share out the load, and does the same in each half. Beside a hub, where a cut would only take off one leaf or small rack at a time, it takes them all off at once.
- *Overtaking* moves all the tokens along their arrows at once, and lets one push aside another that has less far to go. Halving finishes whatever that leaves.

## What planning costs

In the ordinary plan, each token can cost a search of the nodes that are nearer to its target than it is, with all their edges, and memory for those on its shortest paths. So **time can grow as tokens times edges**, even if trips are short. Shuffles took 11 s on two joined stars of 40,000 each, 41 s on a binary tree of 100,000, and 74 s and 4 GB on a 250 × 250 grid.

The quick plan usually takes two to seven times as long. It took 80 s on that tree, and 4 minutes and 5 GB on that grid. With 10,000 nodes:

- Shuffled grids and bushy trees took under 10 s and 200 MB.
- Shuffled lines, rings and ladders need tens of millions of swaps, and took up to 36 s and 3 GB.
- A reversed line needs 50 million swaps, and took about 10 s. The ordinary plan took 5 GB, or 6 GB with a cap, and the quick plan took 7 GB.
- A shuffle of 100 layers of 100 nodes, each joined to every node of the next layer, took 31 s for the ordinary plan and 133 s for the quick plan.

**Beside a hub, a few tokens take seconds, but a large shuffle can take minutes,** since the quick plan may read all the hub's edges for each token that passes it. These quick plans were timed on a machine that's up to twice as slow as the one above.

| Graph | Tokens | Time |
|-|-|-:|
| 1,000 nodes that are all joined, one of which serves 9,000 more | two | 0.4 s |
| the same | a shuffle | 1.3 s |
| some fifty shapes with hubs, of 100,000 nodes | up to 300 that move | under 6 s |
| the same shapes, of 10,000 nodes | a shuffle | under 20 s |
| a line of a million, with a hub joined to every node | twenty | 10 s |
| a star of 40,000 with one more edge | a shuffle | 35 s |
| two joined stars of 40,000 each | a shuffle | 4 minutes |
| a line of 100,000, with a hub joined to every node | a shuffle | 12 minutes |

That last plan took 600 MB and gained nothing, where the ordinary plan took under a second.

## What's proved

These hold for every request, with any cap or none, and for both plans unless they name one. The claims are in tokenswap.stet, in words that terms.stet defines.

The swaps:

- Every swap uses an edge of the graph, between two different nodes.
- Replaying the swaps puts every token on its target, and never swaps two nodes that are both empty.
- An ordinary plan has at most twice as many swaps as the total distance, and so at most four times the fewest possible.
- A cap doesn't change the ordinary plan's `swaps`. It can change a quick plan's.

The rounds:

- The rounds hold the same swaps as `swaps`, in the same order on each node, and replaying them puts every token on its target too.
- No node appears twice in one round, and no round is empty.
- No round has more swaps than the cap.
- Each round takes all the swaps that are ready, or as many as the cap allows. A swap is ready once the earlier swaps on its two nodes have run.
- A quick plan never has more rounds than the ordinary plan with the same cap.

The distances and lower bounds, which are the same in both plans:

- The distances are the true ones. The lower bound on swaps is half their total, rounded up, and nobody can do the job in fewer swaps.
- The lower bound on rounds is the longest distance, or 0 with no tokens. With a cap, it's the lower bound on swaps divided by the cap and rounded up, if that's larger. Nobody who keeps to the cap, if there is one, can do the job in fewer rounds.

The refusals, where a request is *malformed* if it has a cap below 1, a node that the graph doesn't have, or two tokens that share a start or a target:

- A malformed request is always refused. Any other is refused as unreachable exactly when some token's target lies in a different connected piece, and otherwise gets a plan.
- Every refusal names a fault that the request really has, and of several it names the first: a cap below 1, then edges before tokens, each in the order given, and an unreachable target last.
- A refusal comes before any search for a token's shortest paths.

Every call also ends without a panic, unless memory runs out. But check that `node_count` isn't negative before you call, since that panics in your own code and gives no refusal.

The quick plan's methods aren't proved to be right. Instead their swaps are checked on every call, by a proved replay and a count of their rounds, and if either check fails you get the ordinary plan.

One more is a claim on `Board.arrows` in planner/board.stet: before every move of the ordinary plan, each token has an arrow to every neighbor that's nearer to its target, and to no other node.

The proofs don't limit time or memory, and don't say that a plan's rounds are near the fewest possible. Other swaps may need far fewer rounds. With a cap, so may another choice among the ready swaps.

## What's only tested

- The quick plan's limits for lines, rings, grids and nodes that are all joined, with no cap, alone and beside other pieces.
- That a quick plan gains anything on other shapes. tests/racks.tests holds twelve requests to within 10% of their measured rounds, and five of those have hubs.
- That with no cap, a piece only gets more swaps in a quick plan if it finishes sooner, and gets none if its tokens all start at home.
- That when too many swaps are ready for the cap, those that run earliest without it go first.
- That a cap doesn't change a quick plan's swaps, unless the ordinary plan's would then finish sooner.
- The sizes in the tables above. test/large.sh reads them from this page, and fails if a plan's swaps or rounds differ by more than 5%. tests/sizes.tests also lets no ordinary plan grow by more than 5% on shuffles of a tree of 500, a ring of 100 and a half-empty grid.
- That turning a full ring by the ordinary plan takes under two rounds for each node with no cap, however it's numbered and listed. A half turn is allowed four, and takes n/2 rounds for n nodes, which is the fewest possible.
- That repeating an edge, or joining a node to itself, leaves either plan the same.
- The wording of refusals, and the plans in the examples.
- That every swap of an ordinary plan brings some token nearer, which of its arrows a token takes, and where a rotation begins. These affect only how short a plan is.

The tests also replay plans on a plain model, compare capped rounds with a slow model's, and compare ordinary ones with the best plan for every arrangement on every graph of four nodes.

The times and the memory above were measured by hand. The only checks on them are time limits. test/large.sh has ten minutes, a minute for each quick plan of a 100 × 100 grid, and ten seconds for each plan of the line of 1,000 with a cap of 1. test/hubs.sh has ten seconds for each of 70 quick plans beside hubs, of which 60 move a few tokens on drawn networks of 50,000 nodes, and twenty for a shuffle of a cluster and its clients. tests/work.tests has 30 seconds for each of a large refusal and some requests whose trips pass a hub of 100,000 edges or more.
