import random
import ../tests/model

test "no swaps need no rounds" { expect pack(0, []).is_empty() }

test "a swap joins the earliest round that its nodes are ready for" {
  expect pack(5, [(0, 1), (1, 2), (3, 4)]) == [[(0, 1), (3, 4)], [(1, 2)]]
}

test "a swap never overtakes one that it shares a node with" {
  // The first round has room for (2, 3), but that would move a different token.
  expect pack(4, [(0, 1), (1, 2), (2, 3)]) == [[(0, 1)], [(1, 2)], [(2, 3)]]
}

test "a swap that doesn't fit shares a round with later ones that are ready" {
  uncapped = pack(9, [(0, 1), (1, 2), (3, 4), (4, 5), (6, 7), (7, 8)])
  expect regroup(9, uncapped, 2) == [[(0, 1), (3, 4)], [(6, 7), (1, 2)], [(4, 5), (7, 8)]]
}

test "a round with room is still filled after a later one has begun" {
  // (4, 6) has to wait for (4, 5), which the first round had no room for, but (0, 7) doesn't.
  uncapped = pack(8, [(0, 1), (2, 3), (4, 5), (4, 6), (0, 7)])
  expect regroup(8, uncapped, 2) == [[(0, 1), (2, 3)], [(4, 5), (0, 7)], [(4, 6)]]
}

type NodeCount = Int where 2 <= it <= 40

test "any swaps are regrouped as the model has it, under every cap" (
  node_count: NodeCount,
  seed: u64,
) {
  var rng = random.new(seed)
  swaps: List<Swap> = List
    .filled_by(rng.below(80), _ => (rng.below(node_count), rng.below(node_count)))
    .filter(((a, b)) => a != b)

  uncapped = pack(node_count, swaps)
  for cap in 1..=node_count / 2 {
    expect regroup(node_count, uncapped, cap) == model.capped_rounds(swaps, cap)
  }

  expect regroup(node_count, uncapped, Int.max_value()) == uncapped
}
