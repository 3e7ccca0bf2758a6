// Moves all the tokens along their arrows at once, and lets one push aside another that has less
// far to go. That finishes a tree, and often a rack with room to spare, but on a crowded rack it
// ends in loops of tokens that wait for each other.

import ../planner/graph { Graph, Node }
import ../planner/pieces { is_one_piece }
import ../planner/route { Route }
import ../planner/search { Search }
import ../terms { Token }
import ./draft { Draft }

// A token that's pushed aside does best with a new search for its arrows, but that costs more the
// farther it is from its target. From this many hops on, its only arrow points back.
const far = 32

// `way_back` has the nodes that the token was pushed off since it left its route, latest last.
type Traveler { route: Route, way_back: List<Node> = [] }

spec fn are_travelers_on(graph: Graph, travelers: [Traveler?]) -> Bool {
  travelers.size == graph.neighbors.size and every slot in travelers {
    if slot is some(traveler) { traveler.route.is_valid(graph) }
  }
}

// How much a move lowers the sum of the squares of the hops that are left.
type Gain = Int where it > 0

// A swap that takes the token on `from` along an arrow.
type Move { from: Node, to: Node, is_push: Bool, gain: Gain }

pub fn advance(graph: Graph, edit draft: Draft) {
  proved require draft.targets.size == graph.node_count()
  claim draft.targets.size == graph.node_count()
  claim never panics

  if not pieces.is_connected(graph) { return }

  var search = Search(graph), travelers = List<Traveler?>.filled(graph.node_count(), none)
  for start, bound_for in draft.targets {
    if bound_for is some(target) {
      travelers[start] = Traveler { route: Route.find(graph, edit search, Token { start, target }) }
    }
  }

  // A round makes all the moves that it can, so the next one's are beside the nodes that it used.
  var used = List<Node>.filled_by(graph.node_count(), node => node)
  var last_used = List.filled(graph.node_count(), -1)
  for round in 0..draft.rounds_to_beat {
    invariant are_travelers_on(graph, travelers) and search.suits(graph)

    moves = moves_beside(graph, travelers, used)
    used.clear()
    for Move { from, to, .. } in moves {
      if last_used[from] == round or last_used[to] == round { continue }
      last_used[from] = round
      last_used[to] = round
      used.extend([from, to])

      if edit travelers[from] is some(mover) { mover.step(graph, edit search, from, to) }
      if edit travelers[to] is some(other) { other.step(graph, edit search, to, from) }
      travelers.swap(from, to)
      draft.swap(from, to)
    }
  }
}

// The moves to or from these nodes, best first.
fn moves_beside(graph: Graph, travelers: [Traveler?], nodes: [Node]) -> List<Move> {
  proved require travelers.size == graph.node_count(), every node in nodes { node < travelers.size }
  claim every move in result { move.from < travelers.size and move.to < travelers.size }
  claim never panics

  var moves = List<Move>()
  for node in nodes {
    for next in graph.neighbors[node] {
      if useful_move(travelers, node, next) is some(move) { moves.push(move) }
      if useful_move(travelers, next, node) is some(move) { moves.push(move) }
    }
  }

  moves.sort_by(move => (move.is_push, -move.gain))
  moves
}

fn useful_move(travelers: [Traveler?], from: Node, to: Node) -> Move? {
  proved require from < travelers.size, to < travelers.size
  claim if result is some(move) { move.from == from and move.to == to }

  mover = try travelers[from]
  if not mover.has_arrow(to) { return none }

  gain = 2 * mover.hops() - 1
  other = travelers[to] else return Move { from, to, is_push: false, gain }
  if other.has_arrow(from) {
    return Move { from, to, is_push: false, gain: gain + 2 * other.hops() - 1 }
  }

  loss = 2 * other.hops() + 1
  if gain > loss { Move { from, to, is_push: true, gain: gain - loss } } else { none }
}

fn Traveler.hops(self) -> Int { @route.hops() + @way_back.size }

fn Traveler.has_arrow(self, to: Node) -> Bool {
  if @way_back.last() is some(back) { return back == to }

  // A token on a hub can have an arrow to each of its neighbors, and is asked about them all.
  arrows = @route.arrows()
  arrows.get(arrows.partition_point(next => next < to)) == to
}

fn Traveler.step(edit self, graph: Graph, edit search: Search, from: Node, to: Node) {
  proved require is_one_piece(graph), search.suits(graph), to < graph.node_count()
  proved require @route.is_valid(graph)
  claim search.suits(graph) and @route.is_valid(graph)

  if @has_arrow(to) {
    if @way_back.pop() is none { @route.advance(graph, to) }
  } else if @hops() < far {
    @route = Route.find(graph, edit search, Token { start: to, target: @route.target })
  } else {
    @way_back.push(from)
  }
}
