// Sorts any connected graph, by cutting it in two, sending each token to its target's half, and
// then doing the same in both halves at once. While they cross, tokens only differ by the half that
// they belong in, so they can spread over all the ways across and never block each other for good.

import ../planner/graph { Graph, Node, are_parts }
import ./cut { Cut, Side }
import ./draft { Draft }
import ./pockets { Pockets }
import ./region { Region }
import ./sweep
import ./traffic { Count, Traffic }
import ./workspace { Workspace }

// Pockets are only taken off together after this many passes. An uneven cut is often just bad luck,
// and an even one that follows it lets several hubs work at once.
const patience = 8

// Returns the draft, which is unfinished if it came to one of its limits.
pub fn sort(graph: Graph, take draft: Draft) -> Draft {
  proved require draft.targets.size == graph.node_count()
  claim result.targets.size == graph.node_count()

  // The parts get smaller on each pass.
  var parts: List<List<Node>> = [List<Node>.filled_by(graph.node_count(), node => node)]
  for pass in 0..graph.node_count() {
    invariant are_parts(parts, graph.node_count())

    for nodes in replace(edit parts, []) {
      if draft.should_give_up() { return draft }
      if nodes.all(node => draft.is_settled(node)) { continue }

      var work = Workspace(graph, nodes, take draft)
      smaller = divide(edit work, pass)
      parts.append(work.region.in_whole(smaller))
      draft = work.into_draft()
    }
  }

  draft
}

// Divides a region into connected parts, and sends each token to the part that has its target.
fn divide(edit work: Workspace, pass: Int) -> List<List<Node>> {
  proved require work.node_count() > 0
  claim work.is_like(old work) and are_parts(result, work.node_count())

  cut = Cut(work.region.graph)
  if pass >= patience and Pockets.find(work.region, cut) is some(found) {
    found.fill(edit work)
    found.parts()
  } else {
    cross(edit work, cut.sides)
    cut.parts()
  }
}

// Sends each of the region's tokens to its side.
fn cross(edit work: Workspace, sides: [Side]) {
  proved require sides.size == work.node_count()
  claim work.is_like(old work)
  claim terminates
  claim never panics

  from_cut = nearest_to_cut(work.region.graph, sides)
  var wishes = wanted_sides(work.region, sides, from_cut)
  sources = from_cut.filter(node => sides[node] == :left and wishes[node] == :right)
  is_sink = List.filled_by(sides.size, node => sides[node] == :right and wishes[node] == :left)
  var hops = traffic.find_paths(work.region.graph, sources, is_sink)

  var ready = Heap<Hop>()
  for from, around in work.region.graph.neighbors {
    for to in around { offer(edit ready, hops, wishes, work, from, to) }
  }

  while not work.should_give_up() and ready.pop(comes_first) is some(Hop { from, to, .. }) {
    invariant are_hops_among(ready.items(), work.node_count())
    decreases (traffic.total(hops), ready.size)

    if not (can_pass(wishes, from, to) and traffic.use_hop(edit hops, from, to)) { continue }
    wishes.swap(from, to)
    work.swap(from, to)
    for behind in work.region.graph.neighbors[from] {
      offer(edit ready, hops, wishes, work, behind, from)
    }

    for ahead in work.region.graph.neighbors[to] {
      offer(edit ready, hops, wishes, work, to, ahead)
    }
  }
}

fn nearest_to_cut(graph: Graph, sides: [Side]) -> List<Node> {
  proved require sides.size == graph.node_count()
  claim every node in result { node < graph.node_count() }

  var beside_cut = List<Node>()
  for node, around in graph.neighbors {
    if around.any(next => sides[next] != sides[node]) { beside_cut.push(node) }
  }

  sweep.nearest_first(graph, beside_cut)
}

// The side that each node's contents should end on. If more tokens cross one way than the other,
// the empty nodes that are nearest to the cut make room for them.
fn wanted_sides(region: Region, sides: [Side], from_cut: [Node]) -> List<Side> {
  proved require sides.size == region.targets.size, every node in from_cut { node < sides.size }
  claim result.size == sides.size

  var wishes = List.filled_by(sides.size, node => sides[region.targets[node] else node])
  surplus = wishes.count(side => side == :right) - sides.count(side => side == :right)
  (crowded, roomy) = if surplus > 0 { (Side.right, Side.left) } else { (Side.left, Side.right) }
  empty = from_cut.filter(node => region.targets[node] is none and sides[node] == crowded)
  for node in empty.first_items(surplus.abs()) { wishes[node] = roomy }
  wishes
}

// A swap that can be made once `round` rounds have ended, on an edge that has `backlog` to make.
type Hop { round: Size, backlog: Count, from: Node, to: Node }

spec fn are_hops_among(hops: [Hop], node_count: Int) -> Bool {
  every hop in hops { hop.from < node_count and hop.to < node_count }
}

fn comes_first(a: Hop, b: Hop) -> Bool { (a.round, -a.backlog) < (b.round, -b.backlog) }

fn can_pass(wishes: [Side], from: Node, to: Node) -> Bool {
  require from < wishes.size, to < wishes.size

  wishes[from] == :right and wishes[to] == :left
}

fn offer(
  edit ready: Heap<Hop>,
  hops: Traffic,
  wishes: [Side],
  work: Workspace,
  from: Node,
  to: Node,
) {
  proved require wishes.size == work.node_count(), from < wishes.size, to < wishes.size
  proved require are_hops_among(ready.items(), wishes.size)
  claim are_hops_among(ready.items(), wishes.size)

  if can_pass(wishes, from, to) and hops.get((from, to)) is some(backlog) and backlog > 0 {
    ready.push(Hop { round: work.earliest(from, to), backlog, from, to }, comes_first)
  }
}
