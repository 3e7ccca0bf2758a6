// Beside a hub, one half of a cut is often hemmed in after a few nodes, so the cut only takes off a
// leaf or a small rack. Cutting again for each such pocket would take quadratic time, so this takes
// them all off at once. Their tokens have to pass the hub one by one anyway.

import ../planner/graph { Graph, Node, are_parts }
import ../planner/pieces
import ./contents { Contents }
import ./cut { Cut, Side }
import ./draft { are_below }
import ./region { Region }
import ./tree { Tree }
import ./workspace { Workspace }

// A pocket is small enough for the region to hold this many, and it takes as many to be worth
// giving up the cut, whose tokens can share out the ways across.
const many = 8

// A connected group of nodes, and a node outside it by which it hangs on the rest.
type Pocket { nodes: List<Node>, gate: Node }

pub type Pockets {
  all: List<Pocket>,
  rest: List<Node>,  // The nodes that are in no pocket, which stay connected.
  pocket_of: List<Size?>,
  tree: Tree,
}
  claim @pocket_of.size == @tree.parents.size and every node in @rest { node < @pocket_of.size }
  claim are_among(@all, @pocket_of.size) and are_below(@pocket_of, @all.size)

spec fn are_among(pockets: [Pocket], node_count: Int) -> Bool {
  every pocket in pockets {
    pocket.gate < node_count and every node in pocket.nodes { node < node_count }
  }
}

// Finds the pockets, if the cut's smaller half is one of many.
pub fn Pockets.find(region: Region, cut: Cut) -> Pockets? {
  proved require cut.sides.size == region.targets.size
  claim if result is some(found) { found.pocket_of.size == region.targets.size }

  stem = try stem_of(region.graph, cut)
  tree = Tree(region.graph, stem)
  var all = List<Pocket>(), rest = copy stem
  var pocket_of = List<Size?>.filled(region.targets.size, none)
  for nodes in take pieces_among(region, tree.order[stem.size..]) {
    if nodes.first() is some(first) and is_small(nodes.size, region.graph) {
      for node in nodes { pocket_of[node] = all.size }
      all.push(Pocket { nodes, gate: tree.parents[first] })
    } else {
      rest.extend(nodes)
    }
  }

  if all.size < many { none } else { Pockets { all, rest, pocket_of, tree } }
}

fn is_small(size: Size, graph: Graph) -> Bool { size * many <= graph.node_count() }

// If one half is small, the nodes that the other took until it had hemmed that one in.
fn stem_of(graph: Graph, cut: Cut) -> List<Node>? {
  proved require cut.sides.size == graph.node_count()
  claim if result is some(stem) {
    every node in stem { node < graph.node_count() }
  }

  small = try Side.all.first_where(side => is_small(cut.sides.count(other => other == side), graph))
  taken = cut.order.filter(node => cut.sides[node] != small)
  is_hem = taken.map(node => graph.neighbors[node].any(next => cut.sides[next] == small))
  last = try is_hem.find_last_where(hems => hems)

  // If one node did that alone, those before it would only break up a pocket.
  if is_hem.count(hems => hems) == 1 { [taken[last]] } else { copy taken[..=last] }
}

// The connected pieces that these nodes make by themselves.
fn pieces_among(region: Region, nodes: [Node]) -> List<List<Node>> {
  proved require every node in nodes { node < region.targets.size }
  claim are_parts(result, region.targets.size)

  among = Region(region.graph, region.targets, nodes)
  among.in_whole(pieces.nodes_by_label(pieces.label_pieces(among.graph)).values())
}

// The nodes of each pocket and then the rest, each in order.
pub fn Pockets.parts(self) -> List<List<Node>> {
  claim are_parts(result, @pocket_of.size)

  @all.map(pocket => pocket.nodes.sorted()) + [@rest.sorted()]
}

// Sends each pocket its own tokens.
pub fn Pockets.fill(self, edit work: Workspace) {
  proved require @pocket_of.size == work.node_count()
  claim work.is_like(old work)

  // A token that a pocket gives up is left on its gate, so that token's pocket goes next, which
  // saves the hub a swap. Those chains are longest if they begin with the tokens outside.
  var contents = Contents(work.region.targets), is_filled = List.filled(@all.size, false)
  heads = @rest.filter_map(node => @pocket_of[contents.homes[node]])
  for first in heads + List<Size>.filled_by(@all.size, id => id) {
    var id: Size = first
    while not is_filled[id] {
      decreases is_filled.count_of(false)

      is_filled[id] = true
      for (source, sink) in @trips(id, contents) {
        if work.should_give_up() { return }
        @send(id, @tree.path(source, sink), edit contents, edit work)
      }

      id = @pocket_of[contents.homes[@all[id].gate]] else break
    }
  }
}

// Pairs the nodes outside a pocket that hold its tokens with those inside that don't, nearest
// first.
fn Pockets.trips(self, id: Size, contents: Contents) -> List<(Node, Node)> {
  proved require id < @all.size, contents.homes.size == @pocket_of.size
  claim every trip in result { trip.0 < @pocket_of.size and trip.1 < @pocket_of.size }

  holders = @all[id].nodes.map(node => contents.holders[node])
  sinks = @all[id].nodes.filter(node => @pocket_of[contents.homes[node]] != id)

  // Using `sorted_by` would make the package's proofs rest on a claim that std only assumes.
  sources =
    holders.filter(node => @pocket_of[node] != id).map(node => (@tree.ranks[node], node)).sorted()

  // There are as many of one as of the other.
  var trips = List<(Node, Node)>()
  for at, (_, source) in sources { trips.push((source, sinks.get(at) else break)) }
  trips
}

// Moves each of a pocket's tokens on the path up to where the next one was, and the last to its
// end.
fn Pockets.send(self, id: Size, path: [Node], edit contents: Contents, edit work: Workspace) {
  spec count = @pocket_of.size
  proved require contents.homes.size == count, work.node_count() == count
  proved require every node in path { node < count }
  claim work.is_like(old work) and contents.homes.size == count

  var gap = path.size - 1
  for from in reverse 0..path.size - 1 {
    if @pocket_of[contents.homes[path[from]]] != id { continue }
    for at in from..gap {
      contents.swap(path[at], path[at + 1])
      work.swap(path[at], path[at + 1])
    }

    gap = from
  }
}
