// A method that goes wrong just loses to the ordinary plan, so these try each with no rival.

import random
import ../terms { Edge }
import ./check

type NodeCount = Int where 1 <= it <= 40

test "halving and overtaking each finish any connected graph" (node_count: NodeCount, seed: u64) {
  var rng = random.new(seed), nodes = List<Node>.filled_by(node_count, node => node)
  var edges: List<Edge> = List.filled_by(node_count - 1, node => (node + 1, rng.below(node + 1)))
  for _ in 0..rng.below(1 << rng.below(9)) {
    edges.push((rng.below(node_count), rng.below(node_count)))
  }

  rng.shuffle(edit nodes)
  share = [0.2, 0.8, 1.0][rng.below(3)]
  tokens = List
    .filled_by(node_count, start => Token { start, target: nodes[start] })
    .filter(_ => rng.chance(share))
  var targets = List<Node?>.filled(node_count, none)
  for token in tokens { targets[token.start] = token.target }

  graph = Graph(node_count, edges)
  for method in [Method.halve, :overtake] {
    draft = attempt(method, Region(graph, targets, nodes.sorted()), 10_000, 100_000)
    expect draft.is_done() and check.does_the_job(graph, tokens, draft.swaps)
  }
}

test "halving gives up at its limit on swaps" {
  square = Region(Graph(4, [(0, 1), (1, 2), (2, 3), (3, 0)]), [1, 2, 3, 0], [0, 1, 2, 3])
  draft = attempt(:halve, square, 100, 2)
  expect draft.swaps.size == 2 and not draft.is_done()
}
