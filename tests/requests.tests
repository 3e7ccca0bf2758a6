// Parts of requests, for the tests to share.

import random
import tokenswap { Edge, Token }

pub fn span(first: Int, end: Int) -> List<Int> { List.filled_by(end - first, at => first + at) }

pub fn line(node_count: Size) -> List<Edge> {
  List.filled_by(node_count - 1, node => (node, node + 1))
}

pub fn ring(node_count: Size) -> List<Edge> { line(node_count) + [(node_count - 1, 0)] }

pub fn clique(node_count: Size) -> List<Edge> {
  List
    .filled_by(node_count * node_count, at => (at / node_count, at % node_count))
    .filter(((a, b)) => a < b)
}

pub fn grid(side: Size) -> List<Edge> { rectangle(side, side) }

pub fn rectangle(height: Size, width: Size) -> List<Edge> {
  across = line(height * width).filter(((_, right)) => right % width > 0)
  down: List<Edge> = List.filled_by(height * width - width, node => (node, node + width))
  across + down
}

// A token on each node, which belongs on `targets[node]`.
pub fn tokens_to(targets: [Int]) -> List<Token> {
  List.filled_by(targets.size, node => Token { start: node, target: targets[node] })
}

pub fn shuffled_nodes(node_count: Size, edit rng: random.Rng) -> List<Int> {
  var nodes = List.filled_by(node_count, node => Int(node))
  rng.shuffle(edit nodes)
  nodes
}

pub fn reversal(node_count: Size) -> List<Token> {
  tokens_to(List.filled_by(node_count, node => node_count - 1 - node))
}

// A shuffle of all the nodes. Half the time, some of them are then emptied.
pub fn any_tokens(node_count: Size, edit rng: random.Rng) -> List<Token> {
  var tokens = tokens_to(shuffled_nodes(node_count, edit rng))
  rng.shuffle(edit tokens)
  if rng.chance(0.5) { tokens.truncate(rng.below(node_count)) }
  tokens
}

// The same job, with each node called `names[node]`.
pub fn renamed(edges: [Edge], tokens: [Token], names: [Int]) -> (List<Edge>, List<Token>) {
  (
    edges.map(((a, b)) => (names[a], names[b])),
    tokens.map(token => Token { start: names[token.start], target: names[token.target] }),
  )
}

// The same graph, with its edges in any order and direction, some repeats and some loops.
pub fn cluttered(edges: [Edge], edit rng: random.Rng) -> List<Edge> {
  var listed = List<Edge>()
  for (a, b) in edges {
    listed.push([(a, b), (b, a)][rng.below(2)])
    if rng.chance(0.3) { listed.push([(a, b), (b, a), (a, a)][rng.below(3)]) }
  }

  rng.shuffle(edit listed)
  listed
}
