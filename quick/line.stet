// Sorts a line or a ring of n nodes in at most n rounds.

import ../planner/graph { Graph, Node }
import ./draft { Draft, are_places, fill_places }

// The graph has to be connected.
pub fn is_line_or_ring(graph: Graph) -> Bool { graph.neighbors.all(around => around.size <= 2) }

// A ring is sorted as a line, without one of its edges.
pub fn sort(graph: Graph, edit draft: Draft) {
  proved require draft.targets.size == graph.node_count()
  claim draft.targets.size == graph.node_count()

  nodes = walk(graph)
  var positions = List<Size?>.filled(graph.node_count(), none)
  for at, node in nodes { positions[node] = at }
  slide(edit draft, nodes, nodes.map(node => positions[try draft.targets[node]]))
}

// The nodes in order along the line, or round the ring.
fn walk(graph: Graph) -> List<Node> {
  claim every node in result { node < graph.node_count() }

  var node: Node = graph.neighbors.find_min_by(around => around.size) else return []
  var nodes = List<Node>()
  for _ in 0..graph.node_count() {
    next = graph.neighbors[node].first_where(other => other != nodes.last())
    nodes.push(node)
    node = next else break
  }

  nodes
}

// Moves the token on each `nodes[i]` to `nodes[places[i]]`, where the nodes form a line. This is
// odd-even transposition sort, which takes no more rounds than there are nodes.
pub fn slide(edit draft: Draft, nodes: [Node], places: [Size?]) {
  proved require places.size == nodes.size, are_places(places)
  proved require every node in nodes { node < draft.targets.size }
  claim draft.targets.size == old draft.targets.size

  // Pair i is nodes i - 1 and i. Once it's in order, it's only due again after a swap beside it.
  var keys = fill_places(places), due = [List<Size>(), List<Size>()]
  for pair in 1..nodes.size { due[pair % 2].push(pair) }

  for round in 1..=nodes.size {
    if draft.is_late() { return }
    for pair in replace(edit due[round % 2], []) {
      if 0 < pair < nodes.size and keys[pair - 1] > keys[pair] {
        keys.swap(pair - 1, pair)
        draft.swap(nodes[pair - 1], nodes[pair])
        due[(round + 1) % 2].extend([pair - 1, pair + 1])
      }
    }
  }
}
