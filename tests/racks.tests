// What the quick plan gains on shapes that have no formula.

import random
import tokenswap { Edge, Token }
import ../samples/requests {
  broken_grid, clique, cluttered, grid, line, renamed, reversal, ring, shuffle, shuffled_nodes,
  span, spokes, tokens_to, turn,
}
import ./caps { Kind }
import ./quick { checked_plan }

test "a grid with broken links takes at most 300 rounds to unscramble, and 800 to reverse" {
  expect broken_grid(30, 23).size == 1701

  scrambled =
    checked_plan(900, broken_grid(30, 23), tokens_to(List.filled_by(900, node => 371 * node % 900)))
  expect scrambled.rounds.size <= 300 and scrambled.lower_bound_on_rounds == 46

  reversed = checked_plan(900, broken_grid(30, 23), reversal(900))
  expect reversed.rounds.size <= 800 and reversed.lower_bound_on_rounds == 58
}

test "a reversed line of 200 with a spur takes at most 400 rounds" {
  plan = checked_plan(201, line(200) + [(100, 200)], reversal(201))
  expect plan.rounds.size <= 400 and plan.lower_bound_on_rounds == 198
}

// Renumbers the request, and lets its plan have 10% more rounds than were measured.
fn expect_about(measured: Int, node_count: Size, shape: [Edge], trips: [Token]) {
  var rng = random.new(1)
  (edges, tokens) = renamed(shape, trips, shuffled_nodes(node_count, edit rng))
  plan = checked_plan(node_count, cluttered(edges, edit rng), tokens)
  expect plan.rounds.size <= measured * 110 / 100
}

test "plans stay quick on an L" {
  // Ten rows of 20, and then ten rows of 10.
  foot = grid(10, 10).map(((a, b)) => (a + 200, b + 200))
  joint: List<Edge> = List.filled_by(10, column => (180 + column, 200 + column))
  expect_about(88, 300, grid(10, 20) + foot + joint, reversal(300))
}

test "plans stay quick on a rack with a wall, and on one that wraps round" {
  walled = grid(20, 20).filter(((a, b)) => b != a + 1 or a % 20 != 9 or a / 20 % 5 == 2)
  expect_about(106, 400, walled, shuffle(400, seed: 2))

  seam: List<Edge> = List.filled_by(20, column => (column, 380 + column))
  expect_about(62, 400, grid(20, 20) + seam, shuffle(400, seed: 2))
}

test "plans stay quick on a ring with a spur, and on a clique with broken links" {
  expect_about(203, 201, ring(200) + [(100, 200)], reversal(201))
  expect_about(7, 100, clique(100).filter(((a, b)) => (a + 3 * b) % 17 != 0), shuffle(100, seed: 2))
}

test "plans stay quick on a comb, and on a broken grid that's half empty" {
  comb = grid(4, 60).filter(((a, b)) => b != a + 1 or a < 60)
  expect_about(141, 240, comb, shuffle(240, seed: 2))

  half = shuffle(900, seed: 2).filter(token => token.target % 2 == 0)
  expect_about(57, 900, broken_grid(30, 23), half)
}

test "plans stay quick on a cluster and on a grid, beside a hub with many clients" {
  // The hub keeps its token, and two of its clients trade with the cluster.
  var targets = [0] + span(2, 60) + [1] + span(60, 600)
  targets.swap(10, 100)
  targets.swap(20, 200)
  expect_about(9, 600, clique(60) + spokes(0, span(60, 600)), tokens_to(targets))

  expect_about(40, 600, grid(12, 12) + spokes(78, span(144, 600)), shuffle(144, seed: 2))
  expect_about(544, 600, grid(16, 16) + spokes(0, span(256, 600)), shuffle(600, seed: 2))
}

test "plans stay quick on many small racks that share two hubs" {
  // Fifty lines of twelve, whose ends are joined to both 600 and 601.
  ends = span(0, 50).flat_map(rack => [(12 * rack, 600), (12 * rack, 601)])
  racks = line(600).filter(((_, b)) => b % 12 > 0) + ends
  expect_about(307, 602, racks, shuffle(600, seed: 2))
  expect_about(14, 602, racks, tokens_to(span(0, 600).map(node => node / 12 * 12 + 11 - node % 12)))
}

test "a cluster beside a hub's clients turns in 7 quick rounds, or in 13 with a cap of 10" {
  edges = clique(100) + spokes(0, span(100, 1000))
  tokens = turn(span(1, 100))
  kind = each(Kind.all)

  uncapped = kind.plan(1000, edges, tokens, none)
  expect uncapped.swaps.size == 98 and uncapped.rounds.size == if kind is :quick { 7 } else { 98 }

  capped = kind.checked(1000, edges, tokens, 10)
  expect capped.swaps.size == 98 and capped.rounds.size == if kind is :quick { 13 } else { 98 }
  expect capped.lower_bound_on_rounds == 5
}

test "two hubs trade tokens while a separate line is reversed" {
  (row, reversed) = renamed(line(8), reversal(8), span(100, 108))
  edges = spokes(0, span(2, 100)) + spokes(1, span(2, 100)) + row
  plan = checked_plan(108, edges, tokens_to([1, 0]) + reversed)
  expect plan.swaps.size == 32 and plan.lower_bound == 18 and plan.lower_bound_on_rounds == 7
  expect plan.rounds.map(round => round.count(((a, _)) => a < 100)) == [2, 2, 0, 0, 0, 0, 0, 0]
}
