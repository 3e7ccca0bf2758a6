// A method that goes wrong just loses to the ordinary plan, so these try each with no rival.

import random
import ../planner/rounds
import ../samples/requests { any_tree, laid_on, shuffled_nodes, span, spokes }
import ../terms { Edge }
import ./check

type NodeCount = Int where 1 <= it <= 40

test "halving and overtaking each finish any connected graph" (node_count: NodeCount, seed: u64) {
  var rng = random.new(seed)
  var edges = any_tree(node_count, edit rng)
  for _ in 0..rng.below(1 << rng.below(9)) {
    edges.push((rng.below(node_count), rng.below(node_count)))
  }

  expect_finished(node_count, edges, edit rng)
}

test "they also finish graphs where most nodes hang on a few hubs" (seed: u64) {
  var rng = random.new(seed), edges = List<Edge>()
  (node_count, hub_count) = (20 + rng.below(130), 1 + rng.below(3))
  (chained, doubled) = (rng.float(), rng.float())
  for node in 1..node_count {
    edges.push((node, if rng.chance(chained) { node - 1 } else { rng.below(min(node, hub_count)) }))
    if rng.chance(doubled) { edges.push((node, rng.below(hub_count))) }
  }

  names = shuffled_nodes(node_count, edit rng)
  expect_finished(node_count, laid_on(edges, names), edit rng)
}

// Tries both methods on a shuffle, which may leave some nodes empty.
fn expect_finished(node_count: Size, edges: [Edge], edit rng: random.Rng) {
  var nodes = List<Node>.filled_by(node_count, node => node)
  rng.shuffle(edit nodes)
  share = [0.2, 0.8, 1.0][rng.below(3)]
  tokens = List
    .filled_by(node_count, start => Token { start, target: nodes[start] })
    .filter(_ => rng.chance(share))
  var targets = List<Node?>.filled(node_count, none)
  for token in tokens { targets[token.start] = token.target }

  graph = Graph(node_count, edges)
  for method in [Method.halve, :overtake] {
    draft = attempt(method, Region(graph, targets, nodes.sorted()), 10_000, 100_000)
    expect draft.is_done() and check.does_the_job(graph, tokens, draft.swaps)
    expect draft.rounds == rounds.schedule(node_count, draft.swaps, none).size
  }
}

test "halving gives up at its limit on swaps" {
  square = Region(Graph(4, [(0, 1), (1, 2), (2, 3), (3, 0)]), [1, 2, 3, 0], [0, 1, 2, 3])
  draft = attempt(:halve, square, 100, 2)
  expect draft.swaps.size == 2 and not draft.is_done()
}

test "halving gives up in the middle of a crossing once it's late" {
  reversed = Region(Graph(4, [(0, 1), (1, 2), (2, 3)]), [3, 2, 1, 0], [0, 1, 2, 3])
  expect attempt(:halve, reversed, 1, 100).swaps.size == 1
}

test "halving keeps to its limit on swaps while it fills pockets" {
  edges = spokes(0, span(1, 100))
  targets = List<Node?>.filled_by(100, node => (node + 1) % 100)
  star = Region(Graph(100, edges), targets, List<Node>.filled_by(100, node => node))
  draft = attempt(:halve, star, 1000, 50)
  expect draft.swaps.size == 50 and not draft.is_done()
}

test "each piece that has swaps gets its own, and the rounds that they take" {
  found = split(Graph(6, [(0, 5), (5, 2), (1, 4)]), [(4, 1), (0, 5), (5, 2)])
  expect found == [
    Piece { nodes: [0, 2, 5], swaps: [(0, 5), (5, 2)], rounds: 2 },
    Piece { nodes: [1, 4], swaps: [(4, 1)], rounds: 1 },
  ]
}
