# tokenswap

A Stet package that moves tokens to their target nodes using only swaps along a graph's edges, and packs the swaps into rounds that can run together. Use it where only adjacent places can trade contents, as with linked storage cells or neighboring machines.

Add it to a project with `stet add PATH/TO/THIS/FOLDER local/tokenswap`.

```stet
import local/tokenswap { Token }

fn main() {
  // Four cells in a line: 0 - 1 - 2 - 3. The two at its ends have to trade contents.
  edges = [(0, 1), (1, 2), (2, 3)]
  tokens = [Token { start: 0, target: 3 }, Token { start: 3, target: 0 }]

  plan = tokenswap.plan(4, edges, tokens)
  Console.print("{plan.swaps.size} swaps, where at least {plan.lower_bound} are needed")
  for round in plan.rounds { Console.print("{round}") }
}
```

It prints:

```text
5 swaps, where at least 3 are needed
[(0, 1), (3, 2)]
[(1, 2)]
[(1, 0), (2, 3)]
```

demo/main.stet sorts a rack of crates, and draws it after each round. Build it with `stet build demo/main.stet -o tmp/demo`.

## The request

`plan(node_count, edges, tokens)` is the only call. Nodes are numbered from 0, and each costs memory even if nothing names it, so renumber sparse ids first. Edges go both ways, and it does no harm if one is repeated or joins a node to itself.

There may be fewer tokens than nodes. Whatever is on the other nodes may end up anywhere, so if something has to end where it is, give it a token whose target is its start.

| A `Plan` has | Which is |
|-|-|
| `swaps` | Pairs of nodes to swap, one after another. |
| `rounds` | The same swaps in groups. Those of one round can run together, once the round before has ended. |
| `distances` | How many edges each token starts from its target. |
| `lower_bound` | Half the total distance, rounded up. The best plan may need more swaps than this. |
| `lower_bound_on_rounds` | The longest distance, or 0 if there are no tokens. The best plan may need more rounds than this. |

Otherwise the call fails with a `Refusal`, whose numbers are positions in your lists.

| Refusal | When |
|-|-|
| `:edge_off_graph(edge)`, `:token_off_graph(token)` | It names a node that the graph doesn't have. |
| `:shared_start(first, second)`, `:shared_target(first, second)` | Two tokens start on one node, or belong on one. |
| `:unreachable(token)` | The request has none of the faults above, and this token's target lies in a different connected piece. |

## How it works

Each token that isn't home has an arrow to every neighbor that's nearer to its target. The planner follows arrows until they loop or stop. It rotates a loop, which brings each token on it one step nearer, beginning at a node that's free early so that rotations can overlap. Where they stop, the last token steps forward, and nudges aside the token that's home there, if there is one. Each swap then goes in the first round after the earlier swaps on its two nodes.

The method aims for few swaps, and **the rounds can be far from the fewest**. On a line, a token can only overtake one that's already home, and without that rule the reversed line below could be done in 2,000 rounds. A loop's swaps also run one after another, so a shuffle of 1,000 nodes that are all joined took 779 rounds, where two would do.

| A token on every node of a | Swaps | Lower bound | Rounds | Time |
|-|-:|-:|-:|-:|
| 30 × 30 grid, shuffled | 14,449 | 9,167 | 1,495 | 0.02 s |
| 100 × 100 grid, shuffled | 521,159 | 334,256 | 23,266 | 1.4 s |
| 1,000 × 1,000 grid, with short trips | 1,500,000 | 1,000,000 | 6 | 1.7 s |
| binary tree of 10,000, shuffled | 135,387 | 102,849 | 17,428 | 0.5 s |
| line of 2,000, reversed | 1,999,000 | 1,000,000 | 1,986,880 | 0.5 s |
| line of a million, shifted by one | 999,999 | 999,999 | 999,999 | 1.0 s |
| star of 10,000, shuffled | 10,007 | 9,999 | 10,007 | 0.01 s |
| graph of two joined halves of 500, shuffled | 1,073 | 742 | 503 | 0.03 s |

Those come from bench/main.stet. Each token can cost a search of the nodes that are nearer to its target than it is, with all their edges, and memory for those on its shortest paths. So **time can grow as tokens times edges**, even if trips are short. Shuffles took 11 s on two joined stars of 40,000 each, 41 s on a binary tree of 100,000, and 74 s and 4 GB on a 250 × 250 grid.

## What's proved

These hold for every request. They're claims on `plan` in tokenswap.stet, in words that terms.stet defines.

- Every swap uses an edge of the graph, between two different nodes.
- Replaying the swaps puts every token on its target.
- The rounds hold those same swaps, and replaying them puts every token on its target too.
- No node appears twice in one round, and no round is empty.
- Each node makes its swaps in the same order in `rounds` as in `swaps`, and each swap is in the earliest round that this order allows. Other swaps might need fewer rounds.
- A well-formed request is refused as unreachable exactly when some token's target lies in a different connected piece, and the refusal names such a token. Every other well-formed request gets a plan, and no malformed one does.
- Every refusal names a fault that the request really has, and of several it names the first: edges before tokens, each in the order given, and an unreachable target last.
- A refusal comes before any search for a token's shortest paths, which is the costly part of planning.
- The distances are the true ones, the lower bound is half their total rounded up, and no sequence of swaps can do the job in fewer.
- The lower bound on rounds is the longest distance, or 0 with no tokens, and no rounds can do the job in fewer.
- A plan has at most twice as many swaps as the total distance, and so at most four times as many as the best plan.
- Every call ends, and none panics, unless memory runs out.

One more is a claim on `Board.arrows` in planner/board.stet: before every move, each token has an arrow to every neighbor that's nearer to its target, and to no other node.

The proofs stop at what a plan holds. They don't limit time or memory, or compare the number of rounds with the fewest possible.

## What's only tested

- The sizes in the table above. test/large.sh reads them from this page, and fails if a plan's swaps or rounds differ by more than 5%. tests/sizes.tests also lets no plan grow by more than 5% on shuffles of a tree of 500, a ring of 100 and a half-empty grid.
- That turning a full ring takes under two rounds for each node, or four for an exact half turn.
- That repeating an edge, or joining a node to itself, leaves the plan the same.
- The wording of refusals, and the plan in the example.
- That every swap brings some token nearer, which of its arrows a token takes, and where a rotation begins. These affect only how short a plan is.

The tests also replay plans on a plain model, and compare them with the best plan for every arrangement on every graph of four nodes. A negative `node_count` doesn't fit its type, which is checked in the caller as it runs.

The times and the memory above were measured by hand. The only checks on them are time limits. test/large.sh has ten minutes, and tests/work.tests has 30 seconds for each of a large refusal and some requests whose trips pass a hub of 100,000 edges or more.
