// The nodes that a walk along the arrows has passed, kept so that a loop is seen as it closes.

import ./graph { Node }

pub type Trail { pub readonly nodes: List<Node>, pub readonly positions: List<Size?> }
  claim are_positions(@nodes, @positions)

// For each node of the graph, `positions` says where it is in `nodes`.
spec fn are_positions(nodes: [Node], positions: [Size?]) -> Bool {
  (every at, node in nodes {
    node < positions.size and positions[node] is some(found) and found == at
  })
    and every node in 0..positions.size {
      if positions[node] is some(at) { at < nodes.size and nodes[at] == node }
    }
}

pub fn Trail.new(node_count: Size) -> Trail {
  claim result.positions.size == node_count

  Trail { nodes: [], positions: List<Size?>.filled(node_count, none) }
}

pub fn Trail.push(edit self, node: Node) {
  proved require node < @positions.size, @positions[node] is none
  claim @nodes == old @nodes + [node] and @positions.size == old @positions.size
  claim @unvisited() < (old self).unvisited()

  @positions[node] = @nodes.size
  @nodes.push(node)
}

pub fn Trail.truncate(edit self, size: Size) {
  proved require size <= @nodes.size
  claim @nodes == (old @nodes)[..size] and @positions.size == old @positions.size

  while @nodes.size > size and @nodes.pop() is some(node) { @positions[node] = none }
}

pub spec fn Trail.unvisited(self) -> Int { @positions.count(position => position is none) }
