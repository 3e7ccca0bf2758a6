// A breadth-first sweep of a whole connected graph.

import ../planner/graph { Graph, Node }

// The nodes in order of their distance from the nearest of `starts`.
pub fn nearest_first(graph: Graph, starts: [Node]) -> List<Node> {
  proved require every node in starts { node < graph.node_count() }
  claim result.size >= starts.size and every node in result { node < graph.node_count() }

  var is_seen = List.filled(graph.node_count(), false), queue = copy starts, done: Size = 0
  for node in starts { is_seen[node] = true }
  while done < queue.size {
    decreases is_seen.count_of(false) + queue.size - done

    for next in graph.neighbors[queue[done]] {
      if not is_seen[next] {
        is_seen[next] = true
        queue.push(next)
      }
    }

    done += 1
  }

  queue
}

// Each node's distance from `start`.
pub fn hops_from(graph: Graph, start: Node) -> List<Size> {
  proved require start < graph.node_count()
  claim result.size == graph.node_count()

  var hops = List<Size>.filled(graph.node_count(), graph.node_count())
  hops[start] = 0
  for node in nearest_first(graph, [start]) {
    for next in graph.neighbors[node] { hops[next] = min(hops[next], hops[node] + 1) }
  }

  hops
}
