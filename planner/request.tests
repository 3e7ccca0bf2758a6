fn token(start: Int, target: Int) -> Token { Token { start, target } }

test "empty requests, loops and repeated edges are well formed" {
  check(0, [], [], none)
  check(2, [(0, 0), (0, 1), (1, 0)], [token(0, 1), token(1, 0)], none)
}

test "a cap has to allow a swap" {
  check(0, [], [], each(1, Int.max_value()))
  expect check(0, [], [], each(0, Int.min_value())) fails :cap_below_one
}

test "a node outside the graph is refused wherever it's named" {
  node = each(-1, 3, Int.min_value(), Int.max_value())
  expect check(3, [(0, 1), (node, 1)], [], none) fails :edge_off_graph(1)
  expect check(3, [(1, node)], [], none) fails :edge_off_graph(0)
  expect check(3, [], [token(0, 0), token(node, 1)], none) fails :token_off_graph(1)
  expect check(3, [], [token(1, node)], none) fails :token_off_graph(0)
}

test "tokens can't share a start or a target" {
  expect check(3, [], [token(0, 0), token(1, 1), token(0, 2)], none) fails :shared_start(0, 2)
  expect check(3, [], [token(0, 0), token(1, 1), token(2, 1)], none) fails :shared_target(1, 2)
}

test "a refusal says what to mend" {
  expect "{Refusal.edge_off_graph(4)}" == "edge 4 names a node that isn't in the graph"
  expect "{Refusal.token_off_graph(4)}" == "token 4 names a node that isn't in the graph"
  expect "{Refusal.shared_start(0, 2)}" == "tokens 0 and 2 start on the same node"
  expect "{Refusal.shared_target(0, 2)}" == "tokens 0 and 2 have the same target"
  expect "{Refusal.unreachable(1)}" == "token 1 has its target in a different piece of the graph"
  expect "{Refusal.cap_below_one}" == "the cap has to allow at least one swap in a round"
}
