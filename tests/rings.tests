// How many rounds it takes to turn a ring.

import random
import tokenswap { Edge, Plan, Token }
import ../samples/requests { cluttered, renamed, ring, shuffled_nodes, span, turn }
import ./caps { Kind }
import ./quick { checked_plan }

fn expect_quick_half_turn(node_count: Size, edges: [Edge], tokens: [Token]) {
  expect tokenswap.plan(node_count, edges, tokens).rounds.size < 4 * node_count
  expect tokenswap.quick_plan(node_count, edges, tokens).rounds.size <= node_count
}

test "half a turn is quick with one pair of tokens listed out of order" {
  (node_count, first) = each((60, 48), (1000, 750), (2000, 1500))
  var tokens = turn(span(0, node_count), node_count / 2)
  tokens.swap(first, first + 1)
  expect_quick_half_turn(node_count, ring(node_count), tokens)
}

test "half a turn is quick with its tokens listed round the ring from the middle" {
  (node_count, first) = each((40, 19), (1000, 499))
  tokens = turn(span(0, node_count), node_count / 2)
  expect_quick_half_turn(node_count, ring(node_count), tokens[first..] + tokens[..first])
}

test "half a turn is quick when two nodes trade names" {
  var names = span(0, 1000)
  names.swap(750, 751)
  (edges, tokens) = renamed(ring(1000), turn(span(0, 1000), 500), names)
  expect_quick_half_turn(1000, edges, tokens.sorted_by(token => token.start))
}

test "two rings make their half turns at the same time" {
  (edges, tokens) = renamed(ring(8), turn(span(0, 8), 4), span(6, 14))
  plan = each(Kind.all).plan(14, ring(6) + edges, turn(span(0, 6), 3) + tokens, none)
  expect plan.swaps.size == 25 and plan.rounds.size == 4
  expect plan.lower_bound == 25 and plan.lower_bound_on_rounds == 4
}

test "half a turn of a ring of 8 takes the fewest rounds that its cap allows" {
  (cap, rounds) = each((4, 4), (3, 6), (2, 8))
  plan = each(Kind.all).checked(8, ring(8), turn(span(0, 8), 4), cap)
  expect plan.swaps.size == 16 and plan.rounds.size == rounds
  expect plan.lower_bound_on_rounds == rounds
}

test "with every other node empty, a quick half turn saves a round for three more swaps" {
  tokens = turn(span(0, 8), 4).filter(token => token.start % 2 == 0)
  ordinary = tokenswap.plan(8, ring(8), tokens)
  expect ordinary.swaps.size == 13 and ordinary.rounds.size == 5

  quick = checked_plan(8, ring(8), tokens)
  expect quick.swaps.size == 16 and quick.rounds.size == 4
  expect quick.lower_bound == 8 and quick.lower_bound_on_rounds == 4
}

// The numbers below `count`, anywhere from in order to shuffled. People's lists are mostly in
// order, which a shuffle alone would never be.
fn any_order(count: Size, edit rng: random.Rng) -> List<Int> {
  first = if rng.chance(0.5) { rng.below(count) } else { 0 }
  var order = span(first, count) + span(0, first)
  if rng.chance(0.3) { order.reverse() }
  for _ in 0..rng.below(3) {
    at = rng.below(count)
    order.swap(at, if rng.chance(0.5) { (at + 1) % count } else { rng.below(count) })
  }

  if rng.chance(0.2) { rng.shuffle(edit order) }
  order
}

// The ordinary plan for a turn, with the nodes, the edges and the tokens each in any order.
fn plan_in_any_order(node_count: Size, steps: Int, edit rng: random.Rng) -> Plan {
  names = any_order(node_count, edit rng)
  var (edges, tokens) = renamed(ring(node_count), turn(span(0, node_count), steps), names)
  edges = any_order(node_count, edit rng).map(at => edges[at])
  if rng.chance(0.3) { edges = cluttered(edges, edit rng) }
  if rng.chance(0.5) { tokens.sort_by(token => token.start) }
  tokenswap.plan(node_count, edges, any_order(node_count, edit rng).map(at => tokens[at]))
}

// The ordinary plans for a turn with the nodes numbered at random. The tokens are listed round the
// ring for one and shuffled for the other.
fn plans_by_any_names(node_count: Size, steps: Int, edit rng: random.Rng) -> [Plan; 2] {
  names = shuffled_nodes(node_count, edit rng)
  (edges, tokens) = renamed(ring(node_count), turn(span(0, node_count), steps), names)
  shuffled = shuffled_nodes(node_count, edit rng).map(at => tokens[at])
  [tokenswap.plan(node_count, edges, tokens), tokenswap.plan(node_count, edges, shuffled)]
}

type RingSize = Int where 3 <= it <= 80

test "every turn keeps to its limit, whether the request is in order, nearly so or shuffled" (
  node_count: RingSize,
  seed: u64,
) {
  var rng = random.new(seed)
  for steps in 0..node_count {
    // The first rotation takes under one round a node, and each later one adds two rounds. A half
    // turn has a limit of its own, as its tokens have arrows both ways and pass each other.
    (rounds_per_node, tries) = if 2 * steps == node_count { (4, 20) } else { (2, 1) }
    var plans = List.filled_by(tries, _ => plan_in_any_order(node_count, steps, edit rng))
    plans.extend(plans_by_any_names(node_count, steps, edit rng))
    for plan in plans { expect plan.rounds.size < rounds_per_node * node_count }
  }
}

test "half a turn takes the fewest swaps and rounds possible" (node_count: RingSize, seed: u64) {
  var rng = random.new(seed)
  half = (node_count + 1) / 2
  plan = plan_in_any_order(2 * half, half, edit rng)
  expect plan.swaps.size == half * half and plan.rounds.size == half
}
