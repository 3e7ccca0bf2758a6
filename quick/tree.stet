// A spanning tree of a connected graph. It gives a path between any two nodes with no search, which
// would read all the edges of each hub on the way.

import ../planner/graph { Graph, Node }
import ./sweep

pub type Tree {
  pub readonly order: List<Node>,  // The stem, and then the other nodes, nearest to it first.
  pub readonly ranks: List<Size>,  // Where each node is in that order.
  pub readonly parents: List<Node>,
}
  claim @ranks.size == @parents.size and every node in @parents { node < @parents.size }
  claim every node in @order { node < @parents.size }

// Each node of the stem but the first should have a neighbor earlier in it. A path then only leaves
// the stem to reach its own two ends.
pub fn Tree.new(graph: Graph, stem: [Node]) -> Tree {
  proved require every node in stem { node < graph.node_count() }
  claim result.parents.size == graph.node_count() and result.order.size >= stem.size

  order = sweep.nearest_first(graph, stem)
  var ranks = List<Size>.filled(graph.node_count(), 0)
  for rank, node in order { ranks[node] = rank }

  parents = List<Node>.filled_by(graph.node_count(), node => {
    graph.neighbors[node].min_by(next => ranks[next]) else node
  })

  Tree { order, ranks, parents }
}

// The nodes on the way from one to another, with both ends.
pub fn Tree.path(self, from: Node, to: Node) -> List<Node> {
  proved require from < @parents.size, to < @parents.size
  claim every node in result { node < @parents.size }

  var up = List<Node>(), down = List<Node>(), a: Node = from, b: Node = to
  for _ in 0..@parents.size {
    if a == b { break }
    if @ranks[a] > @ranks[b] {
      up.push(a)
      a = @parents[a]
    } else {
      down.push(b)
      b = @parents[b]
    }
  }

  up + [a] + down.reversed()
}
