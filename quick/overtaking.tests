fn advanced(edges: [(Int, Int)], targets: List<Node?>) -> Draft {
  var draft = Draft(targets, 1000, 100_000)
  advance(Graph(targets.size, edges), edit draft)
  draft
}

test "a token overtakes one that has less far to go, whether that one is near home or far" {
  size = each(6, far + 10)
  var targets = List<Node?>.filled(size, none)
  targets[0] = size - 1
  targets[1] = size - 3
  targets[2] = size - 2

  // The token on 2 leads the way, and the one on 1 can't follow it until the next round.
  draft = advanced(List.filled_by(size - 1, node => (node, node + 1)), targets)
  expect draft.swaps[..2] == [(2, 3), (0, 1)] and draft.is_done()
}

test "tokens that wait for each other in a loop are left there" {
  expect advanced([(0, 1), (1, 2), (2, 3), (3, 0)], [1, 2, 3, 0]).swaps.is_empty()
}

test "tokens on two hubs trade places, without reading all their arrows for each neighbor" {
  size = 200_000
  var targets = List<Node?>.filled(size, none)
  targets[0] = 1
  targets[1] = 0

  draft = advanced(List.filled_by(2 * (size - 2), at => (at % 2, 2 + at / 2)), targets)
  expect draft.swaps.size == 4 and draft.rounds == 2 and draft.is_done()
}
