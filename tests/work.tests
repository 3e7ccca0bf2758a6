// Large requests that need little work. Each takes about a second, but would run far past a test's
// limit of 30 seconds if every token cost a search of the whole graph. So don't raise that limit.

import random
import tokenswap { Edge }
import ../samples/requests { grid, line, shuffled_nodes, tokens_to }

test "a request that would take gigabytes to plan is refused at once for its last token" {
  targets = List.filled_by(40_000, node => 39_999 - node) + [40_001]
  expect tokenswap.plan(40_002, grid(200, 200), tokens_to(targets)) fails :unreachable(40_000)
}

test "the tokens on a large star trade places without each searching all of it" {
  star: List<Edge> = List.filled_by(200_000, leaf => (leaf, 200_000))
  plan = tokenswap.plan(200_001, star, tokens_to(List.filled_by(200_000, leaf => leaf ^ 1)))
  expect plan.lower_bound == 200_000 and plan.swaps.size == 300_000
}

test "trips past hubs are cheap, however many hubs there are and whatever else is joined" {
  node_count = 100_000
  var rng = random.new(1), nodes = shuffled_nodes(node_count, edit rng)
  hubs = nodes.split_off(node_count - each(1, 3))
  var edges = if each(false, true) { line(node_count) } else { List<Edge>() }
  for hub in hubs { edges.extend(nodes.map(node => (node, hub))) }
  rng.shuffle(edit edges)

  plan = tokenswap.plan(node_count, edges, tokens_to(shuffled_nodes(node_count, edit rng)))
  expect plan.distances.max() == 2
}
