// Sorts any connected graph, by cutting it in two, sending each token to its target's half, and
// then doing the same in both halves at once. While they cross, tokens only differ by the half that
// they belong in, so they can spread over all the ways across and never block each other for good.

import ../planner/graph { Graph, Node }
import ./cut { Cut, Side }
import ./draft { Draft }
import ./pockets { Pockets }
import ./region { Region }
import ./sweep
import ./traffic { Count, Traffic }

// Pockets are only taken off together after this many passes. An uneven cut is often just bad luck,
// and an even one that follows it lets several hubs work at once.
const patience = 8

// Leaves the draft unfinished if it comes to one of its limits.
pub fn sort(graph: Graph, edit draft: Draft) {
  proved require draft.targets.size == graph.node_count()
  claim draft.targets.size == graph.node_count()

  // The parts get smaller on each pass.
  var parts: List<List<Node>> = [List<Node>.filled_by(graph.node_count(), node => node)]
  for pass in 0..graph.node_count() {
    invariant are_parts(parts, graph.node_count())

    for nodes in replace(edit parts, []) {
      if draft.should_give_up() { return }
      if nodes.all(node => draft.is_settled(node)) { continue }

      region = Region(graph, draft.targets, nodes)
      cut = Cut(region.graph)
      if pass >= patience and Pockets.find(region, cut) is some(found) {
        found.fill(region, nodes, edit draft)
        for pocket in found.all { parts.push(nodes_at(pocket.nodes, nodes)) }
        parts.push(nodes_at(found.rest, nodes))
      } else {
        cross(region, cut.sides, nodes, edit draft)
        for side in Side.all { parts.push(nodes_on(side, cut.sides, nodes)) }
      }
    }
  }
}

spec fn are_parts(parts: [List<Node>], node_count: Int) -> Bool {
  every nodes in parts {
    every node in nodes { node < node_count }
  }
}

fn nodes_on(side: Side, sides: [Side], nodes: [Node]) -> List<Node> {
  proved require sides.size == nodes.size
  claim every node in result { nodes.has(node) }

  var found = List<Node>()
  for at, node in nodes {
    if sides[at] == side { found.push(node) }
  }

  found
}

fn nodes_at(positions: [Node], nodes: [Node]) -> List<Node> {
  proved require every at in positions { at < nodes.size }
  claim every node in result { nodes.has(node) }

  positions.sorted().map(at => nodes[at])
}

// Sends each of the region's tokens to its side. The draft knows the region's node i as `nodes[i]`.
fn cross(region: Region, sides: [Side], nodes: [Node], edit draft: Draft) {
  proved require sides.size == region.targets.size, nodes.size == region.targets.size
  proved require every node in nodes { node < draft.targets.size }
  claim draft.targets.size == old draft.targets.size
  claim terminates
  claim never panics

  from_cut = nearest_to_cut(region.graph, sides)
  var wishes = wanted_sides(region, sides, from_cut)
  sources = from_cut.filter(node => sides[node] == :left and wishes[node] == :right)
  is_sink = List.filled_by(sides.size, node => sides[node] == :right and wishes[node] == :left)
  var hops = traffic.find_paths(region.graph, sources, is_sink)

  var ready = Heap<Hop>()
  for from, around in region.graph.neighbors {
    for to in around { offer(edit ready, hops, wishes, draft, nodes, from, to) }
  }

  while not draft.should_give_up() and ready.pop(comes_first) is some(Hop { from, to, .. }) {
    invariant are_hops_among(ready.items(), nodes.size)
    decreases (traffic.total(hops), ready.size)

    if not (can_pass(wishes, from, to) and traffic.use_hop(edit hops, from, to)) { continue }
    wishes.swap(from, to)
    draft.swap(nodes[from], nodes[to])
    for behind in region.graph.neighbors[from] {
      offer(edit ready, hops, wishes, draft, nodes, behind, from)
    }

    for ahead in region.graph.neighbors[to] {
      offer(edit ready, hops, wishes, draft, nodes, to, ahead)
    }
  }
}

fn nearest_to_cut(graph: Graph, sides: [Side]) -> List<Node> {
  proved require sides.size == graph.node_count()
  claim every node in result { node < graph.node_count() }

  var beside_cut = List<Node>()
  for node, around in graph.neighbors {
    if around.any(next => sides[next] != sides[node]) { beside_cut.push(node) }
  }

  sweep.nearest_first(graph, beside_cut)
}

// The side that each node's contents should end on. If more tokens cross one way than the other,
// the empty nodes that are nearest to the cut make room for them.
fn wanted_sides(region: Region, sides: [Side], from_cut: [Node]) -> List<Side> {
  proved require sides.size == region.targets.size, every node in from_cut { node < sides.size }
  claim result.size == sides.size

  var wishes = List.filled_by(sides.size, node => sides[region.targets[node] else node])
  surplus = wishes.count(side => side == :right) - sides.count(side => side == :right)
  (crowded, roomy) = if surplus > 0 { (Side.right, Side.left) } else { (Side.left, Side.right) }
  empty = from_cut.filter(node => region.targets[node] is none and sides[node] == crowded)
  for node in empty.first_items(surplus.abs()) { wishes[node] = roomy }
  wishes
}

// A swap that can be made once `round` rounds have ended, on an edge that has `backlog` to make.
type Hop { round: Size, backlog: Count, from: Node, to: Node }

spec fn are_hops_among(hops: [Hop], node_count: Int) -> Bool {
  every hop in hops { hop.from < node_count and hop.to < node_count }
}

fn comes_first(a: Hop, b: Hop) -> Bool { (a.round, -a.backlog) < (b.round, -b.backlog) }

fn can_pass(wishes: [Side], from: Node, to: Node) -> Bool {
  require from < wishes.size, to < wishes.size

  wishes[from] == :right and wishes[to] == :left
}

fn offer(
  edit ready: Heap<Hop>,
  hops: Traffic,
  wishes: [Side],
  draft: Draft,
  nodes: [Node],
  from: Node,
  to: Node,
) {
  proved require wishes.size == nodes.size, from < nodes.size, to < nodes.size
  proved require every node in nodes { node < draft.targets.size }
  proved require are_hops_among(ready.items(), nodes.size)
  claim are_hops_among(ready.items(), nodes.size)

  if can_pass(wishes, from, to) and hops.get((from, to)) is some(backlog) and backlog > 0 {
    round = draft.timeline.earliest(nodes[from], nodes[to])
    ready.push(Hop { round, backlog, from, to }, comes_first)
  }
}
