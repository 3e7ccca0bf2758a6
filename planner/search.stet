// Finds all the shortest paths between two nodes, by a breadth-first search from the target.

import ../terms { Edge, are_connected, is_distance, is_edge, is_within }
import ./graph { Graph, Node }
import ./lemmas { distance_is_least, more_hops_suffice }

part search_proof

// Paths to a target. Layer d has their nodes that are d hops from it, so layer 0 is the target.
pub type Layers = List<List<Node>>

// From `node`, a token can hop to the last layer, and from any node of a layer to the one before
// it, which brings it to the target. These are the shortest paths, and none is left out.
pub spec fn lead_to(edges: [Edge], layers: [List<Node>], node: Int, target: Int) -> Bool {
  leads_on(edges, layers, layers.size, node, target) and every hops in 0..layers.size {
    every member in layers[hops] { leads_on(edges, layers, hops, member, target) }
  }
}

pub spec fn leads_on(
  edges: [Edge],
  layers: [List<Node>],
  hops: Int,
  node: Int,
  target: Int,
) -> Bool {
  require 0 <= hops <= layers.size

  is_distance(edges, node, target, hops)
    and if hops == 0 {
      node == target
    } else {
      has_arrows_of(edges, layers[hops - 1], node, target, hops - 1)
    }
}

// The layer has a neighbor of this node, and all of those that are within `hops` of the target.
pub spec fn has_arrows_of(edges: [Edge], layer: [Node], node: Int, target: Int, hops: Int) -> Bool {
  (any next in layer { is_edge(edges, node, next) }) and every next: Node {
    if is_edge(edges, node, next) and is_within(edges, next, target, hops) { layer.has(next) }
  }
}

const unseen = -1

// Scratch space that all of a request's searches share, so that each costs only what it visits.
pub type Search { distances: List<Int> }
  claim every distance in @distances { distance == unseen }

pub fn Search.new(graph: Graph) -> Search {
  claim result.suits(graph)

  Search { distances: List.filled(graph.node_count(), unseen) }
}

pub spec fn Search.suits(self, graph: Graph) -> Bool { @distances.size == graph.neighbors.size }

// Returns the shortest paths from start to target, leaving out start itself.
pub fn Search.shortest_paths(edit self, graph: Graph, start: Node, target: Node) -> Layers {
  proved require @suits(graph), start < graph.node_count(), target < graph.node_count()
  proved require are_connected(graph.edges, start, target)
  claim @suits(graph) and lead_to(graph.edges, result, start, target)

  visited = measure_distances(graph, edit @distances, start, target)
  layers = descend(graph, @distances, visited, start, proof_only(target))
  forget(edit @distances, visited)
  layers
}

fn forget(edit distances: List<Int>, visited: [Node]) {
  proved require lists_seen(visited, distances)
  claim distances.size == old distances.size and every distance in distances { distance == unseen }

  for done, node in visited {
    invariant every other in 0..distances.size {
      distances[other] == unseen or any i in done..visited.size { visited[i] == other }
    }

    distances[node] = unseen
  }
}

// Writes down distances to the target, nearest first, until start has one. Returns the nodes that
// got one.
fn measure_distances(
  graph: Graph,
  edit distances: List<Int>,
  start: Node,
  target: Node,
) -> List<Node> {
  proved require distances.size == graph.node_count(),
    start < distances.size,
    target < distances.size
  proved require every distance in distances { distance == unseen }
  proved require are_connected(graph.edges, start, target)
  claim are_exact(graph, distances, target) and lists_seen(result, distances)
  claim distances[start] != unseen and covers(graph, distances, target, distances[start] - 1)

  var queue: List<Node> = [target], done: Size = 0
  distances[target] = 0
  while done < queue.size and distances[start] == unseen {
    invariant are_exact(graph, distances, target) and lists_seen(queue, distances)
    decreases distances.count_of(unseen) + queue.size - done

    proof queue_covers(graph, distances, target, queue, done, distances[queue[done]])
    if can_stop_at(graph, distances, queue[done], start) {
      distances[start] = distances[queue[done]] + 1
      queue.push(start)
      return queue
    }

    expand(graph, edit distances, edit queue, done, proof_only(target))
    done += 1
  }

  proof queue_covers(graph, distances, target, queue, done, distances[start] - 1)
  prove every hops: Int {
    if distances[start] == unseen { not is_within(graph.edges, start, target, hops) }
  } by {
    queue_covers(graph, distances, target, queue, done, hops)
  }

  queue
}

// Whether start has a neighbor that's as far from the target as `node`. Seeing that from start's
// side saves reading all of a hub's edges, so it's only tried if start has fewer.
fn can_stop_at(graph: Graph, distances: [Int], node: Node, start: Node) -> Bool {
  graph.neighbors[start].size < graph.neighbors[node].size
    and graph.neighbors[start].any(next => distances[next] == distances[node])
}

// Gives a distance to each unseen neighbor of the queue's next node, and queues it.
fn expand(
  graph: Graph,
  edit distances: List<Int>,
  edit queue: List<Node>,
  done: Size,
  target: ProofOnly<Node>,
) {
  proved require are_exact(graph, distances, target), lists_seen(queue, distances)
  proved require done < queue.size, is_queue(graph, distances, queue, done)
  proved require covers(graph, distances, target, distances[queue[done]])
  claim are_exact(graph, distances, target) and lists_seen(queue, distances)
  claim is_queue(graph, distances, queue, done + 1)
  claim distances.count_of(unseen) + queue.size == (old distances).count_of(unseen) + old queue.size

  node = queue[done]
  hops = distances[node] + 1
  for at, neighbor in graph.neighbors[node] {
    invariant are_exact(graph, distances, target) and lists_seen(queue, distances)
    invariant done < queue.size and queue[done] == node and distances[node] == hops - 1
    invariant is_queue(graph, distances, queue, done)
    invariant every i in 0..at { distances[graph.neighbors[node][i]] != unseen }

    if distances[neighbor] == unseen {
      prove is_edge(graph.edges, neighbor, node)

      // It can't be any nearer, or it would have been seen already.
      prove is_distance(graph.edges, neighbor, target, hops)
      distances[neighbor] = hops
      queue.push(neighbor)
    }
  }
}

// Collects the nodes that lie downhill from start.
fn descend(
  graph: Graph,
  distances: [Int],
  visited: [Node],
  start: Node,
  target: ProofOnly<Node>,
) -> Layers {
  proved require are_exact(graph, distances, target), lists_seen(visited, distances)
  proved require is_seen(distances, start), covers(graph, distances, target, distances[start] - 1)
  claim result.size == distances[start] and lead_to(graph.edges, result, start, target)

  var layers = List.filled(distances[start] + 1, List<Node>())
  layers[distances[start]].push(start)
  for hops in reverse 0..distances[start] {
    invariant every above in hops + 1..layers.size {
      every node in layers[above] {
        has_arrows_of(graph.edges, layers[above - 1], node, target, above - 1)
      }
    }

    proof covers_less(graph, distances, target, distances[start] - 1, hops)
    layers[hops] = layer_below(graph, distances, visited, layers[hops + 1], hops, target)
  }

  _ = layers.pop()
  layers
}

// The neighbors of a layer's nodes that are `hops` from the target, which is one nearer than they.
fn layer_below(
  graph: Graph,
  distances: [Int],
  visited: [Node],
  layer: [Node],
  hops: Size,
  target: ProofOnly<Node>,
) -> List<Node> {
  proved require are_exact(graph, distances, target), covers(graph, distances, target, hops)
  proved require lists_seen(visited, distances)
  proved require every node in layer { node < distances.size and distances[node] == hops + 1 }
  claim every node in result { node < distances.size and distances[node] == hops }
  claim every node in layer { has_arrows_of(graph.edges, result, node, target, hops) }

  var below = neighbors_at(graph, distances, visited, layer, hops)
  prove every node in layer { has_arrows_of(graph.edges, below, node, target, hops) } by {
    has_nearer_neighbor(graph, distances, target, node)
  }

  below.sort()
  below.dedup()
  below.shrink_to_fit()  // The layers are most of the planner's memory.
  below
}

// The layer's neighbors whose distance is `hops`, in any order, and perhaps more than once.
fn neighbors_at(
  graph: Graph,
  distances: [Int],
  visited: [Node],
  layer: [Node],
  hops: Size,
) -> List<Node> {
  proved require distances.size == graph.node_count(), lists_seen(visited, distances)
  proved require every node in layer { node < distances.size }
  claim every next in result {
    next < distances.size
      and distances[next] == hops
      and any node in layer { is_edge(graph.edges, node, next) }
  }

  claim every node in layer {
    every next in graph.neighbors[node] { distances[next] != hops or result.has(next) }
  }

  // A layer with a hub in it can have more edges than the whole search read. Those that matter are
  // then quicker to find from their other ends.
  degree = graph.total_degree(layer)
  if degree > visited.size {
    candidates = visited.filter(node => distances[node] == hops)
    if graph.total_degree(candidates) < degree {
      members = Set.of(layer)
      return candidates.filter(next => graph.neighbors[next].any(node => members.has(node)))
    }
  }

  var found = List<Node>()
  for node in layer {
    for next in graph.neighbors[node] {
      if distances[next] == hops { found.push(next) }
    }
  }

  found
}
