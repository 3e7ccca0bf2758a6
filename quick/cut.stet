// Cuts a connected graph into two connected halves, which are as even as its shape easily allows.

import ../planner/graph { Graph, Node, are_parts }
import ./sweep

pub type Side = left | right

// `order` has the nodes as they were taken.
pub type Cut { pub readonly sides: List<Side>, pub readonly order: List<Node> }
  claim every node in @order { node < @sides.size }

// The halves grow from two nodes that are far apart, and take a node each in turn.
pub fn Cut.new(graph: Graph) -> Cut {
  proved require graph.node_count() > 0
  claim result.sides.size == graph.node_count()

  left = farthest_from(graph, 0)
  var frontiers = [Deque<Node>(), Deque<Node>()]
  frontiers[Int(Side.left)].push_back(left)
  frontiers[Int(Side.right)].push_back(farthest_from(graph, left))

  var sides = List.filled(graph.node_count(), Side.left), order = List<Node>()
  var is_taken = List.filled(graph.node_count(), false)
  for _ in 0..graph.node_count() {
    for side in Side.all {
      node = grow(graph, edit is_taken, edit frontiers[Int(side)]) else continue
      sides[node] = side
      order.push(node)
    }
  }

  Cut { sides, order }
}

// The nodes of each half, in order.
pub fn Cut.parts(self) -> List<List<Node>> {
  claim are_parts(result, @sides.size)

  var halves: List<List<Node>> = [[], []]
  for node, side in @sides { halves[Int(side)].push(node) }
  halves
}

fn farthest_from(graph: Graph, node: Node) -> Node {
  proved require node < graph.node_count()
  claim result < graph.node_count()

  nodes = sweep.nearest_first(graph, [node])
  nodes[nodes.size - 1]
}

// Takes the first free node beside a half, unless the half is hemmed in.
fn grow(graph: Graph, edit is_taken: [Bool], edit frontier: Deque<Node>) -> Node? {
  proved require is_taken.size == graph.node_count()
  proved require every node in frontier.items() { node < graph.node_count() }
  claim every node in frontier.items() { node < graph.node_count() }
  claim if result is some(node) { node < graph.node_count() }

  while frontier.pop_front() is some(node) {
    if not is_taken[node] {
      is_taken[node] = true
      for next in graph.neighbors[node] { frontier.push_back(next) }
      return node
    }
  }

  none
}
