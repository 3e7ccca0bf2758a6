// The quick plan's rules, and the cases that its owner gave.

import random
import tokenswap { Edge, Plan, Token }
import ../samples/requests {
  any_pieces, any_tokens, clique, cluttered, grid, line, renamed, reversal, ring, shuffled_nodes,
  span, tokens_to, turn,
}
import ./model

// The quick plan, once the model has passed it.
pub fn checked_plan(node_count: Size, edges: [Edge], tokens: [Token]) -> Plan {
  quick = tokenswap.quick_plan(node_count, edges, tokens)
  ordinary = tokenswap.plan(node_count, edges, tokens)
  model.expect_valid_quick(node_count, edges, tokens, quick, ordinary)
  quick
}

// Tries a shape with any tokens, any numbering and any listing of its edges.
fn expect_within(limit: Int, node_count: Size, shape: [Edge], seed: u64) {
  var rng = random.new(seed)
  names = shuffled_nodes(node_count, edit rng)
  (edges, tokens) = renamed(shape, any_tokens(node_count, edit rng), names)
  expect checked_plan(node_count, cluttered(edges, edit rng), tokens).rounds.size <= limit
}

type NodeCount = Int where 1 <= it <= 24

test "a reversed line of 8 takes 8 rounds" {
  plan = checked_plan(8, line(8), reversal(8))
  expect plan.rounds.size == 8 and plan.lower_bound_on_rounds == 7 and plan.lower_bound == 16
}

test "a reversed line of 2,000 takes at most 2,000 rounds" {
  plan = tokenswap.quick_plan(2000, line(2000), reversal(2000))
  expect plan.rounds.size <= 2000 and plan.lower_bound_on_rounds == 1999
}

test "a lone token goes straight home, or stays there" {
  plan = checked_plan(5, line(5), [Token { start: 0, target: 4 }])
  expect plan.swaps.size == 4 and plan.rounds.size == 4 and plan.lower_bound_on_rounds == 4

  idle = checked_plan(5, line(5), [Token { start: 2, target: 2 }][..each(0, 1)])
  expect idle.swaps == [] and idle.rounds.is_empty() and idle.lower_bound_on_rounds == 0
}

test "a reversed ring of 100 takes at most 100 rounds" {
  plan = checked_plan(100, ring(100), reversal(100))
  expect plan.rounds.size <= 100 and plan.lower_bound_on_rounds == 49
}

test "any line or ring takes at most a round for each node" (node_count: NodeCount, seed: u64) {
  expect_within(node_count, node_count, line(node_count), seed)
  expect_within(node_count, node_count, ring(node_count), seed)
}

test "nodes that are all joined take at most two rounds" (node_count: NodeCount, seed: u64) {
  expect_within(2, node_count, clique(node_count), seed)
}

test "a reversed 30 by 30 grid takes at most 90 rounds, however it's numbered" {
  step = each(1, 371)
  (edges, tokens) =
    renamed(grid(30, 30), reversal(900), List.filled_by(900, node => step * node % 900))
  backward = if step == 1 { List<Edge>() } else { edges.map(((a, b)) => (b, a)) }
  plan = checked_plan(900, edges + backward, tokens)
  expect plan.rounds.size <= 90 and plan.lower_bound_on_rounds == 58
}

test "a reversed 4 by 50 grid takes at most 58 rounds, either way up" {
  height = each(4, 50)
  plan = checked_plan(200, grid(height, 200 / height), reversal(200))
  expect plan.rounds.size <= 58 and plan.lower_bound_on_rounds == 52
}

type Side = Int where 1 <= it <= 9

test "any grid takes at most 2a + b rounds" (height: Side, width: Side, seed: u64) {
  limit = 2 * min(height, width) + max(height, width)
  expect_within(limit, height * width, grid(height, width), seed)
}

test "each shape keeps to its limit beside the others, and beside a slow piece" (
  height: Side,
  size: Side,
  seed: u64,
) {
  star: List<Edge> = List.filled_by(39, leaf => (leaf, 39))
  shapes: List<(Size, List<Edge>, Int)> = [
    (size, line(size), size),
    (size, ring(size), size),
    (size, clique(size), 2),
    (height * 3, grid(height, 3), 2 * min(height, 3) + max(height, 3)),
    (40, star, 60),
  ]

  var rng = random.new(seed), edges = List<Edge>(), tokens = List<Token>()
  node_count = shapes.sum(shape => shape.0)
  var unused = shuffled_nodes(node_count, edit rng), limits = List<(Set<Int>, Int)>()
  for (count, shape, limit) in shapes {
    names = unused.split_off(unused.size - count)
    (more_edges, more_tokens) = renamed(shape, any_tokens(count, edit rng), names)
    edges.extend(more_edges)
    tokens.extend(more_tokens)
    limits.push((Set.of(names), limit))
  }

  plan = checked_plan(node_count, cluttered(edges, edit rng), tokens)
  for (nodes, limit) in limits { expect model.rounds_for(plan, nodes) <= limit }
}

test "separate pieces work at the same time, and one that's in order is left alone" {
  (joined, turned) = renamed(clique(50), turn(span(0, 50)), span(20, 70))
  edges = line(20) + joined + [(70, 71), (71, 72)]
  var tokens = reversal(20) + turned + [Token { start: 70, target: 70 }]

  plan = checked_plan(74, edges, tokens)
  expect plan.rounds.size <= 20 and plan.lower_bound_on_rounds == 19
  expect model.rounds_for(plan, Set.of(span(20, 70))) == 2
  expect model.rounds_for(plan, Set.of(span(70, 74))) == 0

  tokens.push(Token { start: 71, target: 73 })
  expect tokenswap.quick_plan(74, edges, tokens) fails :unreachable(71)
  tokens.push(Token { start: 72, target: 70 })
  expect tokenswap.quick_plan(74, edges, tokens) fails :shared_target(70, 72)
}

test "every arrangement on every graph of four nodes, with any of them empty" {
  edges = [(0, 1), (0, 2), (0, 3), (1, 2), (1, 3), (2, 3)].filter(_ => each(true, false))
  for targets, _ in model.fewest_swaps(4, edges) {
    for kept in 0..16 {
      _ = checked_plan(4, edges, tokens_to(targets).filter(token => (kept >> token.start) % 2 == 1))
    }
  }
}

test "any graph in any number of pieces gets one plan, whatever edges are repeated" (
  node_count: NodeCount,
  seed: u64,
) {
  var rng = random.new(seed)
  (edges, tokens) = any_pieces(node_count, edit rng)
  repeated = edges + cluttered(edges, edit rng)
  expect checked_plan(node_count, edges, tokens)
    == tokenswap.quick_plan(node_count, repeated, tokens)
}

test "a faulty request gets the ordinary plan's refusal" (seed: u64) {
  var rng = random.new(seed)
  edges = List.filled_by(rng.below(3), _ => (rng.below(6), rng.below(7)))
  tokens = List.filled_by(3, _ => Token { start: rng.below(6), target: rng.below(7) })
  _ = tokenswap.plan(6, edges, tokens) catch refusal {
    expect tokenswap.quick_plan(6, edges, tokens) fails found and found == refusal
  }
}
