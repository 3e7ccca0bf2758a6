// Which token is on each node, and the swaps that brought it there.

import ../terms {
  Edge, Swap, Token, after_swap, after_swaps, all_move_tokens, have_own_places, is_edge, use_edges,
}
import ./graph { Graph, Node }
import ./timeline { Timeline }

// A position in the request's tokens.
pub type TokenId = Size

pub type Placement {
  pub readonly occupants: List<TokenId?>,
  pub readonly swaps: List<Swap>,
  timeline: Timeline,
  pub readonly edges: ProofOnly<List<Edge>>,
  pub readonly tokens: ProofOnly<List<Token>>,
}
  claim use_edges(@swaps, @edges) and all_move_tokens(@swaps, @tokens)
  claim @timeline.fits(@occupants.size, @swaps.size)
  // Each token is where a replay of the swaps leaves it, and nowhere else.
  claim every id in 0..@tokens.size {
    0 <= @node_of(id) < @occupants.size and @occupants[@node_of(id)] == id
  }
  claim every node in 0..@occupants.size {
    if @occupants[node] is some(id) { id < @tokens.size and @node_of(id) == node }
  }

pub spec fn Placement.node_of(self, id: Int) -> Int {
  require 0 <= id < @tokens.size

  after_swaps(@swaps, @tokens[id].start)
}

pub spec fn Placement.is_for(self, graph: Graph, tokens: [Token]) -> Bool {
  @occupants.size == graph.node_count() and @edges == graph.edges and @tokens == tokens
}

pub fn Placement.new(graph: Graph, tokens: [Token]) -> Placement {
  proved require have_own_places(graph.node_count(), tokens)
  claim result.is_for(graph, tokens) and result.swaps.is_empty()

  var occupants = List<TokenId?>.filled(graph.node_count(), none)
  for id, token in tokens { occupants[token.start] = id }

  Placement {
    occupants,
    swaps: [],
    timeline: Timeline(graph.node_count()),
    edges: graph.edges,
    tokens: proof_only(tokens),
  }
}

pub fn Placement.token_on(self, node: Node) -> TokenId {
  proved require node < @occupants.size, @occupants[node] is not none

  @occupants[node] else panic("the node holds a token")
}

pub fn Placement.swap(edit self, a: Node, b: Node) {
  proved require a < @occupants.size, b < @occupants.size, is_edge(@edges, a, b)
  proved require @occupants[a] is not none or @occupants[b] is not none
  claim @swaps.size == old @swaps.size + 1 and @occupants.size == old @occupants.size
  claim every id in 0..@tokens.size { @node_of(id) == after_swap((a, b), (old self).node_of(id)) }

  @occupants.swap(a, b)
  @swaps.push((a, b))
  @timeline.add(a, b)
}

// Moves the contents of each node of a loop to the next one, and those of the last to the first.
// The loop is cut at one edge, and the token that would cross it goes the long way, back through
// all the others, which saves a swap.
pub fn Placement.rotate(edit self, nodes: [Node]) {
  proved require nodes.size > 0, are_distinct(nodes), every node in nodes { node < @occupants.size }
  proved require every node in nodes { @occupants[node] is not none }
  proved require every i in 1..nodes.size { is_edge(@edges, nodes[i - 1], nodes[i]) }
  proved require is_edge(@edges, nodes[nodes.size - 1], nodes[0])
  claim @swaps.size == old @swaps.size + nodes.size - 1 and @occupants.size == old @occupants.size
  claim every id in 0..@tokens.size { is_rotated(nodes, 0, (old self).node_of(id), @node_of(id)) }

  cut = @best_cut(nodes)
  if cut > 0 {
    @rotate_path(nodes[..cut])
    @swap(nodes[nodes.size - 1], nodes[0])
  }

  @rotate_path(nodes[cut..])
}

// The position to cut a loop just before. Any would move the tokens alike, so this only affects the
// rounds. It's best for the swaps to begin at a node that's free early and end at one that's busy
// until late, since they can then overlap with the moves before them.
fn Placement.best_cut(self, nodes: [Node]) -> Size {
  proved require nodes.size > 0, every node in nodes { node < @occupants.size }
  claim result < nodes.size

  // Two nodes have just one edge between them.
  if nodes.size == 2 { return 0 }

  head_starts = List.filled_by(nodes.size, cut => {
    before = if cut > 0 { cut - 1 } else { nodes.size - 1 }
    @timeline.free_from[nodes[cut]] - @timeline.free_from[nodes[before]]
  })

  head_starts.find_max_by(rounds => rounds) else panic("a loop has nodes")
}

// Rotates nodes without using an edge from the last to the first.
fn Placement.rotate_path(edit self, nodes: [Node]) {
  proved require nodes.size > 0, are_distinct(nodes), every node in nodes { node < @occupants.size }
  proved require every node in nodes { @occupants[node] is not none }
  proved require every i in 1..nodes.size { is_edge(@edges, nodes[i - 1], nodes[i]) }
  claim @swaps.size == old @swaps.size + nodes.size - 1 and @occupants.size == old @occupants.size
  claim every id in 0..@tokens.size { is_rotated(nodes, 0, (old self).node_of(id), @node_of(id)) }

  for i in reverse 0..nodes.size - 1 {
    invariant every node in nodes { @occupants[node] is not none }
    invariant every id in 0..@tokens.size {
      is_rotated(nodes, i, (old self).node_of(id), @node_of(id))
    }

    @swap(nodes[i], nodes[i + 1])
  }
}

pub spec fn are_distinct(nodes: [Node]) -> Bool {
  every j in 0..nodes.size {
    every i in 0..j { nodes[i] != nodes[j] }
  }
}

// Rotating `nodes[first..]` takes the contents of `from` to `to`.
pub spec fn is_rotated(nodes: [Node], first: Int, from: Int, to: Int) -> Bool {
  require 0 <= first < nodes.size

  (to == from or any i in first..nodes.size { nodes[i] == from }) and every i in first..nodes.size {
    if nodes[i] == from {
      to == nodes[if i + 1 < nodes.size { i + 1 } else { first }]
    }
  }
}
