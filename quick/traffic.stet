// Finds paths from some nodes to as many others, spread out so that no node has to carry too many.

import ../planner/graph { Graph, Node }
import ./draft { are_places }

pub type Count = i128 where it >= 0

// How many paths go from one node to its neighbor, less those that go the other way.
pub type Traffic = Map<(Node, Node), Count>

pub spec fn total(traffic: Traffic) -> Int {
  claim result >= 0

  traffic.values().sum()
}

// Each source in turn takes the cheapest path to a sink that's still free. A node costs one more
// for each earlier path through it.
pub fn find_paths(graph: Graph, sources: [Node], take is_sink: List<Bool>) -> Traffic {
  proved require is_sink.size == graph.node_count()
  proved require every node in sources { node < graph.node_count() }

  var traffic = Traffic(), costs = List.filled(graph.node_count(), 1.0)
  var came_from = List<Node?>.filled(graph.node_count(), none)
  for done, source in sources {
    // No count overflows, since a path has at most 2^56 hops, like any list.
    invariant every _, count in traffic { count <= done * (1 << 56) }

    path = cheapest_path(graph, costs, is_sink, edit came_from, source)
    if path.last() is some(sink) { is_sink[sink] = false }
    for node in path { costs[node] += 1.0 }
    for at in 1..path.size {
      invariant every _, count in traffic { count < done * (1 << 56) + at }

      (from, to) = (path[at - 1], path[at])
      if not use_hop(edit traffic, to, from) { traffic.get_or_insert((from, to), 0) += 1 }
    }
  }

  traffic
}

// Takes one path off this edge, or returns false if it has none left.
pub fn use_hop(edit traffic: Traffic, from: Node, to: Node) -> Bool {
  claim total(traffic) == total(old traffic) - Int(result)

  edit count = traffic.get((from, to)) else return false
  if count == 0 { return false }
  count -= 1
  true
}

// Dijkstra's search. `came_from` is scratch space, which is left blank for the next search.
fn cheapest_path(
  graph: Graph,
  costs: [F64],
  is_sink: [Bool],
  edit came_from: [Node?],
  source: Node,
) -> List<Node> {
  spec count = graph.node_count()
  proved require costs.size == count, is_sink.size == count, came_from.size == count
  proved require source < count, are_places(came_from)
  claim are_places(came_from) and every node in result { node < count }

  var waiting = Heap<(F64, Node)>(), seen: List<Node> = [source], path = List<Node>()
  came_from[source] = source
  waiting.push((0.0, source), is_cheaper)
  for _ in 0..graph.node_count() {
    invariant every entry in waiting.items() { entry.1 < count }

    (cost, node) = waiting.pop(is_cheaper) else break
    if is_sink[node] {
      path = path_to(came_from, node)
      break
    }

    for next in graph.neighbors[node] {
      if came_from[next] is none {
        came_from[next] = node
        seen.push(next)
        waiting.push((cost + costs[next], next), is_cheaper)
      }
    }
  }

  for node in seen { came_from[node] = none }
  path
}

fn is_cheaper(a: (F64, Node), b: (F64, Node)) -> Bool { a.0 < b.0 }

fn path_to(came_from: [Node?], end: Node) -> List<Node> {
  proved require are_places(came_from), end < came_from.size
  claim every node in result { node < came_from.size }

  var path: List<Node> = [end], node: Node = end
  for _ in 0..came_from.size {
    previous = came_from[node] else break
    if previous == node { break }
    node = previous
    path.push(node)
  }

  path.reverse()
  path
}
