// The rules of a cap on the swaps in a round, and the cases that its owner gave.

import random
import tokenswap { Edge, Plan, Token }
import ./model
import ./requests { line, reversal, span, tokens_to }

// The plan with this cap, once the model has passed it.
fn checked_plan(node_count: Size, edges: [Edge], tokens: [Token], cap: Int) -> Plan {
  capped = tokenswap.plan(node_count, edges, tokens, cap)
  uncapped = tokenswap.plan(node_count, edges, tokens)
  model.expect_valid_capped(node_count, edges, tokens, cap, capped, uncapped)
  capped
}

fn sizes(plan: Plan) -> List<Int> { plan.rounds.map(round => Int(round.size)) }

test "six separate trades share the cap" {
  edges: List<Edge> = List.filled_by(6, pair => (2 * pair, 2 * pair + 1))
  tokens = tokens_to(List.filled_by(12, node => node ^ 1))

  by_four = checked_plan(12, edges, tokens, 4)
  expect sizes(by_four) == [4, 2] and by_four.lower_bound_on_rounds == 2
  by_two = checked_plan(12, edges, tokens, 2)
  expect sizes(by_two) == [2, 2, 2] and by_two.lower_bound_on_rounds == 3
  at_once = checked_plan(12, edges, tokens, each(6, Int.max_value()))
  expect sizes(at_once) == [6] and at_once.lower_bound_on_rounds == 1
}

test "three separate lines leave no mover idle" {
  edges = [(0, 1), (1, 2), (3, 4), (4, 5), (6, 7), (7, 8)]
  plan = checked_plan(9, edges, [0, 3, 6].map(start => Token { start, target: start + 2 }), 2)
  expect sizes(plan) == [2, 2, 2] and plan.lower_bound_on_rounds == 2
}

test "a reversed line of 8 takes a round for each swap with a cap of 1" {
  plan = checked_plan(8, line(8), reversal(8), 1)
  expect sizes(plan) == List.filled(28, 1) and plan.lower_bound_on_rounds == 16
}

test "a cap that no round passes changes nothing" {
  plan = checked_plan(8, line(8), reversal(8), 4)
  expect plan == tokenswap.plan(8, line(8), reversal(8))
  expect plan.rounds.size == 20 and plan.lower_bound_on_rounds == 7
}

test "a cap doesn't slow a lone token, or add a round when there's none" {
  lone = checked_plan(5, line(5), [Token { start: 0, target: 4 }], 1)
  expect lone.rounds.size == 4 and lone.lower_bound_on_rounds == 4
  idle = checked_plan(5, line(5), [], 1)
  expect idle.rounds.is_empty() and idle.lower_bound_on_rounds == 0
}

test "a reversed line of 1,000 takes 499,500 rounds with a cap of 1" {
  plan = tokenswap.plan(1000, line(1000), reversal(1000), cap: 1)
  expect plan.rounds.size == 499_500 and plan.lower_bound_on_rounds == 250_000
}

test "a cap below 1 is refused before any other fault" {
  stranded = [Token { start: 0, target: 2 }]
  expect tokenswap.plan(3, [(0, 1)], stranded, 1) fails :unreachable(0)
  expect tokenswap.plan(3, [(0, 1), (0, 3)], stranded, 1) fails :edge_off_graph(1)

  cap = each(0, -1, Int.min_value())
  expect tokenswap.plan(3, [(0, 1)], stranded, cap) fails :cap_below_one
  expect tokenswap.plan(3, [(0, 1), (0, 3)], stranded, cap) fails :cap_below_one
  expect tokenswap.plan(3, [(0, 1)], tokens_to([0, 0, 7]), cap) fails :cap_below_one
  expect tokenswap.plan(3, [(0, 1)], [], cap) fails :cap_below_one
}

type NodeCount = Int where 1 <= it <= 20

test "any graph in any number of pieces, under any cap" (node_count: NodeCount, seed: u64) {
  var rng = random.new(seed), targets = span(0, node_count)
  edges =
    List.filled_by(rng.below(3 * node_count), _ => (rng.below(node_count), rng.below(node_count)))
  for _ in 0..rng.below(1000) {
    if rng.choice(edges) is some((a, b)) { targets.swap(a, b) }
  }

  share = [0.5, 0.9, 1.0][rng.below(3)]
  tokens = tokens_to(targets).filter(_ => rng.chance(share))
  _ = checked_plan(node_count, edges, tokens, 1 + rng.below(node_count / 2 + 1))
}
