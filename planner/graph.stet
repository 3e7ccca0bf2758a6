// The request's edges, as a list of neighbors for each node.

import ../terms { Edge, are_in_range, is_edge }

pub type Node = Size

pub type Graph {
  pub readonly neighbors: List<List<Node>>,
  pub readonly edges: ProofOnly<List<Edge>>,
}
  claim lists_neighbors(@neighbors, @edges)

spec fn lists_neighbors(neighbors: [List<Node>], edges: [Edge]) -> Bool {
  are_in_range(neighbors.size, edges) and every a in 0..neighbors.size {
    every b: Node { neighbors[a].has(b) == is_edge(edges, a, b) }
  }
}

// Each part has only nodes below `node_count`.
pub spec fn are_parts(parts: [List<Node>], node_count: Int) -> Bool {
  every nodes in parts {
    every node in nodes { node < node_count }
  }
}

pub fn Graph.new(node_count: Size, edges: [Edge]) -> Graph {
  proved require are_in_range(node_count, edges)
  claim result.node_count() == node_count and result.edges == edges

  var neighbors = List.filled(node_count, List<Node>())
  for (a, b) in edges {
    if a == b { continue }
    neighbors[a].push(b)
    neighbors[b].push(a)
  }

  Graph { neighbors, edges: proof_only(edges) }
}

pub fn Graph.node_count(self) -> Size { @neighbors.size }

pub fn Graph.has_edge(self, a: Node, b: Node) -> Bool {
  require a < @node_count(), b < @node_count()
  claim result == is_edge(@edges, a, b)

  // Reading the shorter list keeps this quick beside a hub.
  if @neighbors[a].size <= @neighbors[b].size { @neighbors[a].has(b) } else { @neighbors[b].has(a) }
}

// How many neighbors these nodes list between them.
pub fn Graph.total_degree(self, nodes: [Node]) -> i128 {
  proved require every node in nodes { node < @node_count() }

  nodes.sum(node => i128(@neighbors[node].size))
}
