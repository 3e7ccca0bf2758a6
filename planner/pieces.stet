// Finds the graph's connected pieces in one pass, to see whether every token can arrive.

import ../terms {
  Refusal, Token, are_connected, can_all_arrive, have_own_places, is_edge, is_within,
}
import ./graph { Graph, Node }
import ./lemmas { more_hops_suffice, walks_join }

const unlabeled = -1

pub fn check(graph: Graph, tokens: [Token]) fails Refusal {
  proved require have_own_places(graph.node_count(), tokens)
  claim succeeds == can_all_arrive(graph.edges, tokens)
  claim if fails refusal {
    refusal is :unreachable(id)
      and 0 <= id < tokens.size
      and can_all_arrive(graph.edges, tokens[..id])
      and not are_connected(graph.edges, tokens[id].start, tokens[id].target)
  }

  labels = label_pieces(graph)
  for id, Token { start, target } in tokens {
    proof labels_tell_pieces(graph, labels, start, target)
    if labels[start] != labels[target] { fail :unreachable(id) }
  }
}

pub spec fn is_one_piece(graph: Graph) -> Bool {
  every a in 0..graph.neighbors.size {
    every b in 0..graph.neighbors.size { are_connected(graph.edges, a, b) }
  }
}

pub fn is_connected(graph: Graph) -> Bool {
  claim if result { is_one_piece(graph) }

  labels = label_pieces(graph)
  prove every a in 0..labels.size {
    every b in 0..labels.size { (labels[a] == labels[b]) == are_connected(graph.edges, a, b) }
  } by {
    labels_tell_pieces(graph, labels, a, b)
  }

  labels.all(label => label == 0)
}

// Labels each node with the first node of its piece.
pub fn label_pieces(graph: Graph) -> List<Int> {
  claim are_labels(graph, result, []) and not result.has(unlabeled)

  var labels = List.filled(graph.node_count(), unlabeled)
  for first in 0..graph.node_count() {
    if labels[first] == unlabeled { flood(graph, edit labels, first) }
  }

  labels
}

// The nodes that have each label, in order.
pub fn nodes_by_label(labels: [Int]) -> Map<Int, List<Node>> {
  claim every _, nodes in result {
    every node in nodes { node < labels.size }
  }

  var by_label = Map<Int, List<Node>>()
  for node, label in labels { by_label.get_or_insert(label, []).push(node) }
  by_label
}

fn flood(graph: Graph, edit labels: List<Int>, first: Node) {
  proved require are_labels(graph, labels, []), first < labels.size, labels[first] == unlabeled
  claim are_labels(graph, labels, []) and labels[first] == first
  claim every node, label in labels { label == first or label == (old labels)[node] }

  var queue: List<Node> = [first], done: Size = 0
  labels[first] = first
  proof more_hops_suffice(graph.edges, first, first, 0, labels.size)
  while done < queue.size {
    invariant done <= queue.size and are_labels(graph, labels, queue[done..])
    invariant labels[first] == first
    invariant every node in queue { node < labels.size and labels[node] == first }
    invariant labels.count_of(unlabeled) + queue.size <= labels.size
    decreases labels.size - done

    node = queue[done]
    for at, next in graph.neighbors[node] {
      invariant done < queue.size and queue[done] == node
      invariant are_labels(graph, labels, queue[done..])
      invariant every i, found in queue { is_within(graph.edges, found, first, i) }
      invariant every i in 0..at { labels[graph.neighbors[node][i]] != unlabeled }

      if labels[next] == unlabeled {
        prove is_edge(graph.edges, next, node)
        proof more_hops_suffice(graph.edges, next, first, done + 1, labels.size)
        labels[next] = first
        queue.push(next)
      }
    }

    done += 1
  }
}

// A node's label is in its piece, and its neighbors share it, or will once the node has its turn.
spec fn are_labels(graph: Graph, labels: [Int], waiting: [Node]) -> Bool {
  labels.size == graph.neighbors.size and every node, label in labels {
    if label != unlabeled {
      is_within(graph.edges, node, label, labels.size) and every next in graph.neighbors[node] {
        next < labels.size
          and (labels[next] == label or (labels[next] == unlabeled and waiting.has(node)))
      }
    }
  }
}

proof fn labels_tell_pieces(graph: Graph, labels: [Int], a: Int, b: Int) {
  require are_labels(graph, labels, []), not labels.has(unlabeled)
  require 0 <= a < labels.size, 0 <= b < labels.size
  claim (labels[a] == labels[b]) == are_connected(graph.edges, a, b)

  prove every hops: Int {
    if is_within(graph.edges, a, b, hops) { labels[a] == labels[b] }
  } by {
    walk_keeps_label(graph, labels, a, b, hops)
  }

  if labels[a] == labels[b] {
    walks_join(graph.edges, a, b, labels[a], labels.size, labels.size)
  }
}

proof fn walk_keeps_label(graph: Graph, labels: [Int], from: Int, to: Int, hops: Int) {
  require are_labels(graph, labels, []), not labels.has(unlabeled)
  require 0 <= from < labels.size, 0 <= to < labels.size, is_within(graph.edges, from, to, hops)
  decreases hops
  claim labels[from] == labels[to]

  if hops > 0 {
    prove every next in graph.neighbors[from] {
      if is_within(graph.edges, next, to, hops - 1) { labels[next] == labels[to] }
    } by {
      walk_keeps_label(graph, labels, next, to, hops - 1)
    }
  }
}
