import random
import tokenswap { Edge, Token }
import ../samples/requests {
  any_edges, any_tree, line, ring, shuffled_nodes, span, tokens_to, turn,
}
import ./model

fn expect_right_answer(node_count: Size, edges: [Edge], tokens: [Token]) {
  if tokens.find_where(token => model.distance(edges, token) is none) is some(id) {
    refusal = tokenswap.Refusal.unreachable(id)
    expect tokenswap.plan(node_count, edges, tokens) fails found and found == refusal
  } else {
    model.expect_valid(node_count, edges, tokens, tokenswap.plan(node_count, edges, tokens))
  }
}

test "the README's example gives the plan that it shows" {
  plan = tokenswap.plan(4, line(4), [Token { start: 0, target: 3 }, Token { start: 3, target: 0 }])
  expect plan.swaps.size == 5 and plan.lower_bound == 3
  expect plan.rounds == [[(0, 1), (3, 2)], [(1, 2)], [(1, 0), (2, 3)]]
}

test "there's nothing to do if there are no tokens, or all are home" {
  expect tokenswap.plan(0, [], []).swaps == []
  expect tokenswap.plan(3, line(3), []).swaps == []
  expect tokenswap.plan(3, [], tokens_to([0, 1, 2])).swaps == []
}

test "separate pieces are fine until a token has to cross" {
  edges = [(0, 1), (2, 3)]
  expect tokenswap.plan(4, edges, tokens_to([1, 0, 3, 2])).swaps == [(0, 1), (2, 3)]
  expect tokenswap.plan(4, edges, tokens_to([0, 2, 1, 3])) fails :unreachable(1)
}

test "a malformed request is refused as that, even if it's unreachable too" {
  expect tokenswap.plan(3, [], tokens_to([1, 2, 2])) fails :shared_target(1, 2)
  expect tokenswap.plan(2, [(0, 2)], tokens_to([1, 0])) fails :edge_off_graph(0)
}

test "trails too long to drop, on a line and round a ring" {
  edges = if each(true, false) { ring(40) } else { line(40) }
  shift = each(1, 3, 39)
  expect_right_answer(40, edges, turn(span(0, 40), shift))
}

test "swaps in different places share a round" {
  plan = tokenswap.plan(6, line(6), tokens_to([1, 0, 3, 2, 5, 4]))
  expect plan.rounds == [[(0, 1), (2, 3), (4, 5)]]
}

test "an odd total distance is rounded up" {
  plan = tokenswap.plan(4, line(4), [Token { start: 0, target: 3 }])
  expect plan.distances == [3] and plan.lower_bound == 2 and plan.swaps.size == 3
}

test "the lower bound on rounds is the longest distance" {
  plan = tokenswap.plan(8, line(8), tokens_to([7, 6, 5, 4, 3, 2, 1, 0]))
  expect plan.swaps.size == 28 and plan.rounds.size == 20 and plan.lower_bound_on_rounds == 7
  expect tokenswap.plan(5, line(5), []).lower_bound_on_rounds == 0
}

test "every arrangement on every graph of four nodes, against the best plan" {
  edges = [(0, 1), (0, 2), (0, 3), (1, 2), (1, 3), (2, 3)].filter(_ => each(true, false))
  fewest = model.fewest_swaps(4, edges)

  // A line can sort every arrangement, so this lists them all.
  for targets, _ in model.fewest_swaps(4, line(4)) {
    tokens = tokens_to(targets)
    if fewest.get(targets) is some(best) {
      plan = tokenswap.plan(4, edges, tokens)
      model.expect_valid(4, edges, tokens, plan)
      expect plan.lower_bound <= best <= plan.swaps.size <= 4 * best
    } else {
      expect tokenswap.plan(4, edges, tokens) fails :unreachable(_)
    }
  }
}

type NodeCount = Int where 1 <= it <= 16

test "any graph, with loops, repeated edges and empty nodes" (
  node_count: NodeCount,
  seed: u64,
  is_full: Bool,
) {
  var rng = random.new(seed)
  edge_count = rng.below(4 * node_count)
  edges = any_edges(node_count, edge_count, edit rng)
  var tokens = tokens_to(shuffled_nodes(node_count, edit rng))
  rng.shuffle(edit tokens)
  if not is_full { tokens.truncate(rng.below(node_count)) }
  expect_right_answer(node_count, edges, tokens)
}

test "any tree, where tokens can't go round each other" (node_count: NodeCount, seed: u64) {
  var rng = random.new(seed)
  edges = any_tree(node_count, edit rng)
  expect_right_answer(node_count, edges, tokens_to(shuffled_nodes(node_count, edit rng)))
}

test "on a line, only tokens that are out of order trade places, which is the fewest swaps" (
  node_count: NodeCount,
  seed: u64,
) {
  var rng = random.new(seed), inversions = 0
  targets = shuffled_nodes(node_count, edit rng)
  for node, target in targets {
    inversions += targets[..node].count(earlier => earlier > target)
  }

  expect tokenswap.plan(node_count, line(node_count), tokens_to(targets)).swaps.size == inversions
}

test "repeated edges, and those that join a node to itself, don't change the plan" (
  node_count: NodeCount,
  seed: u64,
) {
  var rng = random.new(seed), edges = line(node_count)
  for _ in 0..node_count { edges.push((rng.below(node_count), rng.below(node_count))) }
  var cluttered = copy edges
  for (a, b) in edges { cluttered.push([(a, b), (b, a), (a, a)][rng.below(3)]) }

  tokens = tokens_to(shuffled_nodes(node_count, edit rng))
  expect tokenswap.plan(node_count, cluttered, tokens) == tokenswap.plan(node_count, edges, tokens)
}
