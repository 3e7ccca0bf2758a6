// Some of a graph's nodes and the tokens on them, renumbered from 0 as a job of their own.

import ../planner/graph { Graph, Node }
import ../terms { Edge, are_in_range }
import ./draft { are_places }

pub type Region {
  pub readonly graph: Graph,  // It has no repeated edges, and lists neighbors in order.
  pub readonly targets: List<Node?>,
}
  claim @targets.size == @graph.node_count() and are_places(@targets)

// The region's node i is `nodes[i]`. The tokens on those nodes should also belong on them.
pub fn Region.new(whole: Graph, targets: [Node?], nodes: [Node]) -> Region {
  proved require targets.size == whole.node_count(), every node in nodes { node < targets.size }
  claim result.targets.size == nodes.size

  var numbers = Map<Node, Node>(), edges = List<Edge>()
  for number, node in nodes {
    invariant are_in_range(nodes.size, edges) and every _, other in numbers { other < nodes.size }

    var earlier = whole.neighbors[node].filter_map(next => numbers.get(next))
    earlier.sort()
    earlier.dedup()
    for other in earlier { edges.push((other, number)) }
    numbers[node] = number
  }

  Region {
    graph: Graph(nodes.size, edges),
    targets: nodes.map(node => numbers.get(try targets[node])),
  }
}
