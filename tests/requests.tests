// Parts of requests, for the tests to share.

import random
import tokenswap { Edge, Token }

pub fn line(node_count: Size) -> List<Edge> {
  List.filled_by(node_count - 1, node => (node, node + 1))
}

pub fn grid(side: Size) -> List<Edge> {
  across = line(side * side).filter(((_, right)) => right % side > 0)
  down: List<Edge> = List.filled_by(side * side - side, node => (node, node + side))
  across + down
}

// A token on each node, which belongs on `targets[node]`.
pub fn tokens_to(targets: [Int]) -> List<Token> {
  List.filled_by(targets.size, node => Token { start: node, target: targets[node] })
}

pub fn shuffled_nodes(node_count: Size, edit rng: random.Rng) -> List<Int> {
  var nodes = List.filled_by(node_count, node => Int(node))
  rng.shuffle(edit nodes)
  nodes
}
