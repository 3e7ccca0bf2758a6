// Some of a graph's nodes and the tokens on them, renumbered from 0 as a job of their own.

import ../planner/graph { Graph, Node, are_parts }
import ../terms { Edge, are_in_range }
import ./draft { are_places }

pub type Region {
  pub readonly nodes: List<Node>,  // What the whole graph calls each of the region's nodes.
  pub readonly graph: Graph,       // It has no repeated edges, and lists neighbors in order.
  pub readonly targets: List<Node?>,
}
  claim @graph.node_count() == @nodes.size and @targets.size == @nodes.size
  claim are_places(@targets)

// The tokens on these nodes should also belong on them.
pub fn Region.new(whole: Graph, targets: [Node?], take nodes: List<Node>) -> Region {
  proved require targets.size == whole.node_count(), every node in nodes { node < targets.size }
  claim result.nodes == old nodes

  var numbers = Map<Node, Node>(), edges = List<Edge>()
  for number, node in nodes {
    invariant are_in_range(nodes.size, edges) and every _, other in numbers { other < nodes.size }

    var earlier = whole.neighbors[node].filter_map(next => numbers.get(next))
    earlier.sort()
    earlier.dedup()
    for other in earlier { edges.push((other, number)) }
    numbers[node] = number
  }

  Region {
    graph: Graph(nodes.size, edges),
    targets: nodes.map(node => numbers.get(try targets[node])),
    nodes,
  }
}

// Turns some groups of the region's nodes back into the whole graph's numbers.
pub fn Region.in_whole(self, parts: [List<Node>]) -> List<List<Node>> {
  proved require are_parts(parts, @nodes.size)
  claim every nodes in result {
    every node in nodes { @nodes.has(node) }
  }

  parts.map(nodes => nodes.map(node => @nodes[node]))
}
