// Parts of requests, for the tests and the benchmarks to share. The package doesn't import this.

import random
import tokenswap { Edge, Token }

pub fn span(first: Int, end: Int) -> List<Int> { List.filled_by(end - first, at => first + at) }

pub fn line(node_count: Size) -> List<Edge> {
  List.filled_by(node_count - 1, node => (node, node + 1))
}

pub fn ring(node_count: Size) -> List<Edge> { line(node_count) + [(node_count - 1, 0)] }

pub fn clique(node_count: Size) -> List<Edge> {
  List
    .filled_by(node_count * node_count, at => (at / node_count, at % node_count))
    .filter(((a, b)) => a < b)
}

pub fn spokes(hub: Int, nodes: [Int]) -> List<Edge> { nodes.map(node => (hub, node)) }

pub fn tree(node_count: Size, parent_of: fn(Int) -> Int) -> List<Edge> {
  List.filled_by(node_count - 1, at => (at + 1, parent_of(at + 1)))
}

pub fn grid(height: Size, width: Size) -> List<Edge> {
  across = line(height * width).filter(((_, right)) => right % width > 0)
  down: List<Edge> = List.filled_by(height * width - width, node => (node, node + width))
  across + down
}

// A square grid that lacks the link to the right of one node in every `period`.
pub fn broken_grid(side: Size, period: Int) -> List<Edge> {
  grid(side, side).filter(((a, b)) => b != a + 1 or a % period != 0)
}

// A token on each node, which belongs on `targets[node]`.
pub fn tokens_to(targets: [Int]) -> List<Token> {
  List.filled_by(targets.size, node => Token { start: node, target: targets[node] })
}

pub fn reversal(node_count: Size) -> List<Token> { tokens_to(span(0, node_count).reversed()) }

// A token on each of these nodes, which belongs so many steps further round them.
pub fn turn(nodes: [Int], steps: Int = 1) -> List<Token> {
  List.filled_by(nodes.size, at => Token {
    start: nodes[at],
    target: nodes[(at + steps) % nodes.size],
  })
}

pub fn shuffled_nodes(node_count: Size, edit rng: random.Rng) -> List<Int> {
  var nodes = span(0, node_count)
  rng.shuffle(edit nodes)
  nodes
}

pub fn shuffle(node_count: Size, seed: u64) -> List<Token> {
  var rng = random.new(seed)
  tokens_to(shuffled_nodes(node_count, edit rng))
}

// A shuffle of all the nodes. Half the time, some of them are then emptied.
pub fn any_tokens(node_count: Size, edit rng: random.Rng) -> List<Token> {
  var tokens = tokens_to(shuffled_nodes(node_count, edit rng))
  rng.shuffle(edit tokens)
  if rng.chance(0.5) { tokens.truncate(rng.below(node_count)) }
  tokens
}

pub fn any_tree(node_count: Size, edit rng: random.Rng) -> List<Edge> {
  tree(node_count, node => rng.below(node))
}

// Some of these may be repeated, or join a node to itself.
pub fn any_edges(node_count: Size, count: Size, edit rng: random.Rng) -> List<Edge> {
  List.filled_by(count, _ => (rng.below(node_count), rng.below(node_count)))
}

// A graph in any number of pieces, and tokens that can all arrive. Some nodes may be empty.
pub fn any_pieces(node_count: Size, edit rng: random.Rng) -> (List<Edge>, List<Token>) {
  edge_count = rng.below(3 * node_count)
  edges = any_edges(node_count, edge_count, edit rng)
  var targets = span(0, node_count)
  for _ in 0..rng.below(1000) {
    if rng.choice(edges) is some((a, b)) { targets.swap(a, b) }
  }

  share = [0.5, 0.9, 1.0][rng.below(3)]
  (edges, tokens_to(targets).filter(_ => rng.chance(share)))
}

// The same shape, with each node called `names[node]`.
pub fn laid_on(edges: [Edge], names: [Int]) -> List<Edge> {
  edges.map(((a, b)) => (names[a], names[b]))
}

// The same job, with each node called `names[node]`.
pub fn renamed(edges: [Edge], tokens: [Token], names: [Int]) -> (List<Edge>, List<Token>) {
  (
    laid_on(edges, names),
    tokens.map(token => Token { start: names[token.start], target: names[token.target] }),
  )
}

// The same graph, with its edges in any order and direction, some repeats and some loops.
pub fn cluttered(edges: [Edge], edit rng: random.Rng) -> List<Edge> {
  var listed = List<Edge>()
  for (a, b) in edges {
    listed.push([(a, b), (b, a)][rng.below(2)])
    if rng.chance(0.3) { listed.push([(a, b), (b, a), (a, a)][rng.below(3)]) }
  }

  rng.shuffle(edit listed)
  listed
}
