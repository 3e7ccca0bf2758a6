import ../terms { Swap, Token }
import ./graph { Graph }

fn swaps_for(edges: [(Int, Int)], trips: [(Int, Int)]) -> List<Swap> {
  var board = Board(Graph(4, edges), trips.map(((start, target)) => Token { start, target }))
  solve(edit board)
  board.placement.swaps
}

// 0 - 1
// |   |
// 3 - 2
const square = [(0, 1), (1, 2), (2, 3), (3, 0)]

test "a loop of arrows is rotated" {
  expect swaps_for(square, [(0, 1), (1, 2), (2, 3), (3, 0)]) == [(2, 3), (1, 2), (0, 1)]
}

test "a token that's home and in the way is nudged aside, and comes back" {
  expect swaps_for([(0, 1), (1, 2)], [(0, 2), (1, 1), (2, 0)]) == [(0, 1), (2, 1), (0, 1)]
}

test "a token goes round one that's home, if that's no farther" {
  expect swaps_for(square, [(0, 2), (1, 1)]) == [(0, 3), (3, 2)]
  expect swaps_for(square, [(0, 2), (3, 3)]) == [(0, 1), (1, 2)]
}

test "a swap that helps two tokens is preferred to an empty node" {
  expect swaps_for(square, [(0, 2), (3, 0)]) == [(0, 3), (3, 2)]
}

//     2 - 4
//   /   \
// 0       1
//   \   /
//     3 - 5
//
// Which way a token goes from 0 to 1, given what it would find on 2 and on 3. Nodes that close a
// loop are on the trail in the order given.
fn way_chosen(ways: [(Node, Prospect)]) -> Node {
  var tokens: List<Token> = [Token { start: 0, target: 1 }], trail = Trail(6)
  for (way, found) in ways {
    match found {
      :mutual_swap => tokens.push(Token { start: way, target: 0 })
      :closed_loop | :traveler => tokens.push(Token { start: way, target: way + 2 })
      :resident => tokens.push(Token { start: way, target: way })
      :empty_node => {}
    }

    if found == :closed_loop { trail.push(way) }
  }

  trail.push(0)
  best_arrow(Board(Graph(6, [(0, 2), (2, 1), (2, 4), (0, 3), (3, 1), (3, 5)]), tokens), trail, 0)
}

test "of any two arrows, the one with the better prospect is taken" {
  best_first = [Prospect.mutual_swap, :closed_loop, :empty_node, :traveler, :resident]
  (way, other) = each((2, 3), (3, 2))
  for rank, better in best_first {
    for worse in best_first[rank + 1..] {
      expect way_chosen([(way, better), (other, worse)]) == way
    }
  }
}

test "of two loops, the shorter is closed" {
  expect way_chosen([(2, :closed_loop), (3, :closed_loop)]) == 3
  expect way_chosen([(3, :closed_loop), (2, :closed_loop)]) == 2
}
