// Which fault is named when a request has several.

import tokenswap { Token, plan }

fn token(start: Int, target: Int) -> Token { Token { start, target } }

test "edges are checked before tokens" {
  expect plan(2, [(0, 5)], [token(0, 7)]) fails :edge_off_graph(0)

  faulty = each(token(7, 1), token(0, 1), token(1, 0))
  expect plan(2, [(0, 1), (1, 0), (0, 5)], [token(0, 0), faulty]) fails :edge_off_graph(2)
}

test "of two faulty edges, the earlier is named" {
  expect plan(2, [(0, 1), (0, 2), (-1, 0)], []) fails :edge_off_graph(1)
}

test "of two faulty tokens, the earlier is named, whatever is wrong with the later" {
  later = each(token(7, 2), token(0, 2), token(2, 0))
  expect plan(3, [], [token(0, 0), token(1, 7), later]) fails :token_off_graph(1)
  expect plan(3, [], [token(0, 0), token(0, 1), later]) fails :shared_start(0, 1)
  expect plan(3, [], [token(0, 0), token(1, 0), later]) fails :shared_target(0, 1)
}

test "sharing a node is a fault of the later token" {
  tokens = [token(0, 0), token(1, 1), token(1, 2), token(0, 3)]
  expect plan(4, [], tokens) fails :shared_start(1, 2)
}

test "one token's faults come in order: off the graph, a shared start, a shared target" {
  expect plan(2, [], [token(0, 1), token(0, 7)]) fails :token_off_graph(1)
  expect plan(2, [], [token(0, 1), token(7, 1)]) fails :token_off_graph(1)
  expect plan(2, [], [token(0, 1), token(0, 1)]) fails :shared_start(0, 1)
}

test "nothing is on a graph with no nodes" {
  expect plan(0, [(0, 0)], [token(0, 0)]) fails :edge_off_graph(0)
  expect plan(0, [], [token(0, 0)]) fails :token_off_graph(0)
}
