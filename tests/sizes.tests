// Holds plans of a few hundred nodes near the sizes that were measured for them. The proofs allow
// far longer ones, so they wouldn't notice if the solver began to choose its moves badly.

import random
import tokenswap { Edge, Token }
import ../samples/requests { any_tree, grid, ring, shuffled_nodes, span, tokens_to, turn }

// `measured` has the swaps and rounds of each seed's shuffle, and a plan may have 5% more. Each is
// held by itself, since one shuffle of a ring can get much worse while the total hardly moves.
fn expect_no_longer(node_count: Size, edges: [Edge], token_count: Size, measured: [(Int, Int)]) {
  for seed, (swaps, rounds) in measured {
    var rng = random.new(u64(seed)), tokens = tokens_to(shuffled_nodes(node_count, edit rng))
    while tokens.size > token_count { _ = tokens.remove(rng.below(tokens.size)) }
    plan = tokenswap.plan(node_count, edges, tokens)
    expect plan.swaps.size <= swaps * 105 / 100
    expect plan.rounds.size <= rounds * 105 / 100
  }
}

test "plans stay short on a tree of 500" {
  var rng = random.new(1)
  tree = any_tree(500, edit rng)
  measured = [
    (3171, 517),
    (3268, 617),
    (3286, 585),
    (3179, 543),
    (3108, 524),
    (3190, 517),
    (3156, 551),
    (3186, 574),
  ]
  expect_no_longer(500, tree, 500, measured)
}

test "plans stay short on a ring of 100" {
  measured = [
    (1702, 210),
    (2232, 270),
    (2214, 255),
    (1659, 165),
    (1966, 225),
    (2047, 245),
    (1778, 233),
    (1897, 248),
  ]
  expect_no_longer(100, ring(100), 100, measured)
}

test "plans stay short on a 16 by 16 grid that's half empty" {
  measured = [
    (1214, 73),
    (1240, 51),
    (1210, 57),
    (1235, 55),
    (1260, 59),
    (1239, 68),
    (1147, 49),
    (1211, 61),
  ]
  expect_no_longer(256, grid(16, 16), 128, measured)
}

test "the rotations that turn a ring of 200 by a quarter overlap" {
  plan = tokenswap.plan(200, ring(200), turn(span(0, 200), 50))

  // Each rotation can start two rounds after the one before it.
  expect plan.swaps.size == 50 * 199
  expect plan.rounds.size <= 199 + 2 * 49
}
