// The terms and lemmas that show the search's distances to be exact.

part of search

// The target has a distance, and each node that has one has its true one.
spec fn are_exact(graph: Graph, distances: [Int], target: Node) -> Bool {
  distances.size == graph.neighbors.size
    and target < distances.size
    and distances[target] == 0
    and every node in 0..distances.size {
      distances[node] == unseen
        or (distances[node] >= 0 and is_distance(graph.edges, node, target, distances[node]))
    }
}

// Each node that's within `radius` hops of the target has a distance.
spec fn covers(graph: Graph, distances: [Int], target: Node, radius: Int) -> Bool {
  every node in 0..distances.size {
    if is_within(graph.edges, node, target, radius) { distances[node] != unseen }
  }
}

spec fn is_seen(distances: [Int], node: Node) -> Bool {
  node < distances.size and distances[node] != unseen
}

spec fn lists_seen(queue: [Node], distances: [Int]) -> Bool {
  (every node in queue { is_seen(distances, node) })
    and every node in 0..distances.size { distances[node] == unseen or queue.has(node) }
}

// The queue is in order of distance, and its first `done` nodes have no unseen neighbors.
spec fn is_queue(graph: Graph, distances: [Int], queue: [Node], done: Int) -> Bool {
  distances.size == graph.neighbors.size
    and 0 <= done <= queue.size
    and (every j in 0..queue.size { queue[j] < distances.size and distances[queue[j]] <= j })
    and (every j in 0..queue.size {
      every i in 0..j { distances[queue[i]] <= distances[queue[j]] }
    })
    and (every j in done..queue.size { distances[queue[j]] <= distances[queue[done]] + 1 })
    and every i in 0..done {
      every next in graph.neighbors[queue[i]] { is_seen(distances, next) }
    }
}

// A search has seen all that's as near as the next node in its queue.
proof fn queue_covers(
  graph: Graph,
  distances: [Int],
  target: Node,
  queue: [Node],
  done: Size,
  radius: Int,
) {
  require are_exact(graph, distances, target), lists_seen(queue, distances)
  require is_queue(graph, distances, queue, done)
  require done == queue.size or radius <= distances[queue[done]]
  claim covers(graph, distances, target, radius)

  if radius > 0 {
    queue_covers(graph, distances, target, queue, done, radius - 1)
    prove every i in 0..queue.size {
      if is_within(graph.edges, queue[i], target, radius - 1) { i < done }
    } by {
      distance_is_least(graph.edges, queue[i], target, distances[queue[i]], radius - 1)
    }
  }
}

proof fn has_nearer_neighbor(graph: Graph, distances: [Int], target: Node, node: Node) {
  require are_exact(graph, distances, target), node < distances.size, distances[node] > 0
  require covers(graph, distances, target, distances[node] - 1)
  claim any next in graph.neighbors[node] { distances[next] == distances[node] - 1 }
  claim every next in graph.neighbors[node] {
    if is_within(graph.edges, next, target, distances[node] - 1) {
      distances[next] == distances[node] - 1
    }
  }

  hops = distances[node] - 1
  prove every next in graph.neighbors[node] {
    if is_within(graph.edges, next, target, hops) { distances[next] == hops }
  } by {
    distance_is_least(graph.edges, node, target, distances[node], distances[next] + 1)
  }
}

proof fn covers_less(graph: Graph, distances: [Int], target: Node, radius: Int, less: Int) {
  require covers(graph, distances, target, radius), less <= radius
  claim covers(graph, distances, target, less)

  prove every node in 0..distances.size {
    if is_within(graph.edges, node, target, less) { is_within(graph.edges, node, target, radius) }
  } by {
    more_hops_suffice(graph.edges, node, target, less, radius)
  }
}
