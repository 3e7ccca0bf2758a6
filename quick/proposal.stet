// Tries other methods on each connected piece, and keeps whichever finishes it soonest.
//
// The methods are proved to end without a panic, but not to be right, so check.stet has the last
// word on what's proposed here.

import ../planner/graph { Graph, Node }
import ../planner/pieces
import ../planner/timeline { Timeline }
import ../terms { Swap, Token, are_in_range, have_own_places }
import ./clique
import ./draft { Draft }
import ./grid { Grid }
import ./halving
import ./line
import ./overtaking
import ./region { Region }

type Method = sort_clique | sort_line | sort_grid | halve | overtake

// Halving is given up once it has made this many times the ordinary plan's swaps. It seldom makes
// four times as many, but a half that's cut off from a hub can need enough to fill the memory.
const max_detour = 200

// Returns swaps to make in place of the ordinary plan's, which a piece keeps if nothing is quicker.
pub fn propose(graph: Graph, tokens: [Token], distances: [Int], ordinary: [Swap]) -> List<Swap> {
  proved require have_own_places(graph.node_count(), tokens), distances.size == tokens.size
  proved require are_in_range(graph.node_count(), ordinary)

  var targets = List<Node?>.filled(graph.node_count(), none)
  var distance_from = List.filled(graph.node_count(), 0)
  for id, token in tokens {
    targets[token.start] = token.target
    distance_from[token.start] = distances[id]
  }

  var swaps = List<Swap>()
  for piece in take split(graph, ordinary) {
    // No swaps can be quicker than a token's distance.
    is_quickest = piece.nodes.any(node => distance_from[node] == piece.rounds)
    swaps.append(if is_quickest { piece.swaps } else { quickest(graph, targets, piece) })
  }

  swaps
}

// A connected piece, the quickest swaps that are known for it, and the rounds that they take.
type Piece { nodes: List<Node>, swaps: List<Swap>, rounds: Size }

// Splits a plan's swaps by connected piece, and leaves out any piece that has none.
fn split(graph: Graph, swaps: [Swap]) -> List<Piece> {
  proved require are_in_range(graph.node_count(), swaps)
  claim every piece in result {
    every node in piece.nodes { node < graph.node_count() }
  }

  labels = pieces.label_pieces(graph)
  timeline = Timeline.after(graph.node_count(), swaps)
  var swaps_by_label = swaps.group_by(((a, _)) => labels[a]), found = List<Piece>()
  for label, nodes in take pieces.nodes_by_label(labels) {
    own_swaps = swaps_by_label.swap_remove(label) else continue
    rounds = timeline.rounds_for(nodes)
    found.push(Piece { nodes, swaps: own_swaps, rounds })
  }

  found
}

fn quickest(graph: Graph, targets: [Node?], take piece: Piece) -> List<Swap> {
  proved require targets.size == graph.node_count(),
    every node in piece.nodes { node < targets.size }

  region = Region(graph, targets, piece.nodes)
  max_swaps = max_detour * i128(piece.swaps.size)
  for method in methods_for(region.graph) {
    draft = attempt(method, region, piece.rounds, max_swaps)
    if draft.is_done() and not draft.is_late() {
      piece.swaps = draft.swaps.map(((a, b)) => (Int(region.nodes[a]), Int(region.nodes[b])))
      piece.rounds = draft.rounds
    }
  }

  piece.swaps
}

fn attempt(method: Method, region: Region, rounds_to_beat: Size, max_swaps: i128) -> Draft {
  claim result.targets.size == region.targets.size

  var draft = Draft(region.targets, rounds_to_beat, max_swaps)
  match method {
    :sort_clique => clique.sort(edit draft)
    :sort_line => line.sort(region.graph, edit draft)
    :sort_grid => if Grid.find(region.graph) is some(found) { found.sort(edit draft) }
    :halve => draft = halving.sort(region.graph, draft)
    :overtake => {
      overtaking.advance(region.graph, edit draft)
      draft = halving.sort(region.graph, draft)
    }
  }

  draft
}

// The methods that are worth their time on a connected graph.
fn methods_for(graph: Graph) -> List<Method> {
  if clique.is_clique(graph) { return [:sort_clique] }

  is_tree = graph.neighbors.sum(around => i128(around.size)) == 2 * (graph.node_count() - 1)
  if line.is_line_or_ring(graph) {
    return if is_tree { [:sort_line] } else { [:sort_line, :halve, :overtake] }
  }

  // No two swaps on a star can run together, so few swaps are all that there is to aim for.
  if graph.neighbors.count(around => around.size > 1) == 1 { return [] }

  if is_tree { [:overtake] } else { [:sort_grid, :halve, :overtake] }
}
