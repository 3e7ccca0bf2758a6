import ./pieces
import ./request

fn board_of(edges: [(Int, Int)], trips: [(Int, Int)]) -> Board {
  tokens = trips.map(((start, target)) => Token { start, target })
  request.check(3, edges, tokens, none)
  graph = Graph(3, edges)
  pieces.check(graph, tokens)
  Board(graph, tokens)
}

test "rotating a loop of three arrows brings three tokens home in two swaps" {
  var board = board_of([(0, 1), (1, 2), (2, 0)], [(0, 1), (1, 2), (2, 0)])
  expect board.arrows(0) == [1] and board.arrows(1) == [2] and board.arrows(2) == [0]
  board.rotate([0, 1, 2])
  expect board.travelers.is_empty() and board.placement.swaps == [(1, 2), (0, 1)]
}

test "a token that's nudged aside sets out for home again" {
  var board = board_of([(0, 1), (1, 2)], [(0, 2), (1, 1)])
  expect board.travelers == Set.of([0]) and board.arrows(1).is_empty()
  board.nudge(0, 1)
  expect board.travelers == Set.of([0, 1])
  expect board.arrows(0) == [1] and board.arrows(1) == [2]
}
