// Sorts nodes that are all joined to each other in at most two rounds.

import ../planner/graph { Graph, Node }
import ./draft { Draft, fill_places }

// The graph mustn't have repeated edges.
pub fn is_clique(graph: Graph) -> Bool {
  graph.neighbors.all(around => around.size == graph.node_count() - 1)
}

pub fn sort(edit draft: Draft) {
  claim draft.targets.size == old draft.targets.size

  targets = fill_places(draft.targets)
  var is_seen = List.filled(targets.size, false)
  for first in 0..targets.size {
    var cycle = List<Node>(), node: Node = first
    while not is_seen[node] {
      decreases is_seen.count_of(false)

      is_seen[node] = true
      cycle.push(node)
      node = targets[node]
    }

    // These two reflections add up to a turn of the cycle by one place.
    if cycle.size > 1 {
      reflect(edit draft, cycle)
      reflect(edit draft, cycle[1..])
    }
  }
}

fn reflect(edit draft: Draft, nodes: [Node]) {
  proved require every node in nodes { node < draft.targets.size }
  claim draft.targets.size == old draft.targets.size

  for at in 0..nodes.size / 2 { draft.swap(nodes[at], nodes[nodes.size - 1 - at]) }
}
