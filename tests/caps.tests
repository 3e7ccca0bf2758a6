// The rules of a cap on the swaps in a round, and the cases that its owner gave.

import random
import tokenswap { Edge, Plan, Token }
import ../samples/requests { any_pieces, grid, line, reversal, tokens_to }
import ./model

pub type Kind = ordinary | quick

pub fn Kind.plan(self, node_count: Size, edges: [Edge], tokens: [Token], cap: Int?) -> Plan {
  match self {
    :ordinary => tokenswap.plan(node_count, edges, tokens, cap)
    :quick => tokenswap.quick_plan(node_count, edges, tokens, cap)
  }
}

// The plan with this cap, once the model has passed it. It has to make the swaps that it makes with
// no cap, unless the ordinary plan's would then finish sooner.
pub fn Kind.checked(self, node_count: Size, edges: [Edge], tokens: [Token], cap: Int) -> Plan {
  capped = @plan(node_count, edges, tokens, cap)
  candidates = [@plan(node_count, edges, tokens, none), tokenswap.plan(node_count, edges, tokens)]
  lengths = candidates.map(plan => model.capped_rounds(plan.swaps, cap).size)
  uncapped = candidates[if lengths[0] <= lengths[1] { 0 } else { 1 }]
  model.expect_valid_capped(node_count, edges, tokens, cap, capped, uncapped)
  capped
}

fn sizes(plan: Plan) -> List<Int> { plan.rounds.map(round => Int(round.size)) }

test "six separate trades share the cap" {
  kind = each(Kind.all)
  edges: List<Edge> = List.filled_by(6, pair => (2 * pair, 2 * pair + 1))
  tokens = tokens_to(List.filled_by(12, node => node ^ 1))

  by_four = kind.checked(12, edges, tokens, 4)
  expect sizes(by_four) == [4, 2] and by_four.lower_bound_on_rounds == 2
  by_two = kind.checked(12, edges, tokens, 2)
  expect sizes(by_two) == [2, 2, 2] and by_two.lower_bound_on_rounds == 3
  at_once = kind.checked(12, edges, tokens, each(6, Int.max_value()))
  expect sizes(at_once) == [6] and at_once.lower_bound_on_rounds == 1
}

test "three separate lines leave no mover idle" {
  kind = each(Kind.all)
  edges = [(0, 1), (1, 2), (3, 4), (4, 5), (6, 7), (7, 8)]
  plan = kind.checked(9, edges, [0, 3, 6].map(start => Token { start, target: start + 2 }), 2)
  expect sizes(plan) == [2, 2, 2] and plan.lower_bound_on_rounds == 2
  expect plan.rounds == [[(0, 1), (3, 4)], [(6, 7), (1, 2)], [(4, 5), (7, 8)]]
}

test "a reversed line of 8 takes a round for each swap with a cap of 1" {
  kind = each(Kind.all)
  plan = kind.checked(8, line(8), reversal(8), 1)
  expect sizes(plan) == List.filled(28, 1) and plan.lower_bound_on_rounds == 16
}

test "a cap that no round passes changes nothing" {
  kind = each(Kind.all)
  plan = kind.checked(8, line(8), reversal(8), 4)
  expect plan == kind.plan(8, line(8), reversal(8), none)
  expect plan.rounds.size == (if kind is :quick { 8 } else { 20 })
    and plan.lower_bound_on_rounds == 7
}

test "a cap doesn't slow a lone token, or add a round when there's none" {
  kind = each(Kind.all)
  lone = kind.checked(5, line(5), [Token { start: 0, target: 4 }], 1)
  expect lone.rounds.size == 4 and lone.lower_bound_on_rounds == 4
  idle = kind.checked(5, line(5), [], 1)
  expect idle.rounds.is_empty() and idle.lower_bound_on_rounds == 0
}

test "a reversed line of 100 takes at most 170 quick rounds with a cap of 30" {
  plan = tokenswap.quick_plan(100, line(100), reversal(100), cap: 30)
  expect plan.swaps.size == 4950 and plan.rounds.size <= 170 and plan.lower_bound_on_rounds == 99
  expect plan.rounds.all(round => round.size <= 30)
}

test "a reversed line of 1,000 takes 499,500 rounds with a cap of 1" {
  kind = each(Kind.all)
  plan = kind.plan(1000, line(1000), reversal(1000), 1)
  expect plan.rounds.size == 499_500 and plan.lower_bound_on_rounds == 250_000
}

test "a long trip waits for the swaps that run earlier with no cap" {
  pairs: List<Edge> = [(5, 6), (7, 8), (9, 10), (11, 12)]
  tokens = (pairs + [(0, 4)]).map(((start, target)) => Token { start, target })
  plan = Kind.ordinary.checked(13, line(5) + pairs, tokens, 2)
  expect plan.rounds
    == [[(5, 6), (7, 8)], [(9, 10), (11, 12)], [(0, 1)], [(1, 2)], [(2, 3)], [(3, 4)]]
  expect plan.lower_bound_on_rounds == 4
}

test "a graph with no nodes gets an empty plan, unless its cap is below 1" {
  kind = each(Kind.all)
  plan = kind.checked(0, [], [], 1)
  expect plan.swaps.is_empty() and plan.rounds.is_empty()
  expect plan.lower_bound == 0 and plan.lower_bound_on_rounds == 0
  expect kind.plan(0, [], [], 0) fails :cap_below_one
}

test "edges that join nodes to themselves take a token nowhere" {
  stranded = [Token { start: 0, target: 1 }]
  expect each(Kind.all).plan(2, [(0, 0), (1, 1)], stranded, 1) fails :unreachable(0)
}

test "a cap below 1 is refused before any other fault" {
  kind = each(Kind.all)
  stranded = [Token { start: 0, target: 2 }]
  expect kind.plan(3, [(0, 1)], stranded, 1) fails :unreachable(0)
  expect kind.plan(3, [(0, 1), (0, 3)], stranded, 1) fails :edge_off_graph(1)

  cap = each(0, -1, Int.min_value())
  expect kind.plan(3, [(0, 1)], stranded, cap) fails :cap_below_one
  expect kind.plan(3, [(0, 1), (0, 3)], stranded, cap) fails :cap_below_one
  expect kind.plan(3, [(0, 1)], tokens_to([0, 0, 7]), cap) fails :cap_below_one
  expect kind.plan(3, [(0, 1)], [], cap) fails :cap_below_one
}

test "a quick plan gives up its extra swaps only under a cap that makes them slower" {
  edges = grid(2, 3)
  tokens = tokens_to([4, 1, 2, 5, 3, 0])
  ordinary = tokenswap.plan(6, edges, tokens)
  quick = tokenswap.quick_plan(6, edges, tokens)
  expect ordinary.swaps.size == 5 and ordinary.rounds.size == 5
  expect quick.swaps.size == 7 and quick.rounds.size == 4

  slower = Kind.quick.checked(6, edges, tokens, 1)
  expect slower.swaps == ordinary.swaps and slower.rounds.size == 5
  level = Kind.quick.checked(6, edges, tokens, 2)
  expect level.swaps == quick.swaps and level.rounds.size == 5
  quicker = Kind.quick.checked(6, edges, tokens, 3)
  expect quicker.swaps == quick.swaps and quicker.rounds.size == 4
}

type NodeCount = Int where 1 <= it <= 20

test "any graph in any number of pieces, under any cap" (node_count: NodeCount, seed: u64) {
  var rng = random.new(seed)
  (edges, tokens) = any_pieces(node_count, edit rng)
  cap = 1 + rng.below(node_count / 2 + 1)
  for kind in Kind.all { _ = kind.checked(node_count, edges, tokens, cap) }
}
