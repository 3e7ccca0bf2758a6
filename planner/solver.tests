import ../terms { Swap, Token }
import ./graph { Graph }

fn swaps_for(edges: [(Int, Int)], trips: [(Int, Int)]) -> List<Swap> {
  var board = Board(Graph(4, edges), trips.map(((start, target)) => Token { start, target }))
  solve(edit board)
  board.placement.swaps
}

// 0 - 1
// |   |
// 3 - 2
const square = [(0, 1), (1, 2), (2, 3), (3, 0)]

test "a loop of arrows is rotated" {
  expect swaps_for(square, [(0, 1), (1, 2), (2, 3), (3, 0)]) == [(2, 3), (1, 2), (0, 1)]
}

test "a token that's home and in the way is nudged aside, and comes back" {
  expect swaps_for([(0, 1), (1, 2)], [(0, 2), (1, 1), (2, 0)]) == [(0, 1), (2, 1), (0, 1)]
}

test "a token goes round one that's home, if that's no farther" {
  expect swaps_for(square, [(0, 2), (1, 1)]) == [(0, 3), (3, 2)]
  expect swaps_for(square, [(0, 2), (3, 3)]) == [(0, 1), (1, 2)]
}

test "a swap that helps two tokens is preferred to an empty node" {
  expect swaps_for(square, [(0, 2), (3, 0)]) == [(0, 3), (3, 2)]
}
