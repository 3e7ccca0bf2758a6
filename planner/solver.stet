// Decides which move to make next, by walking along the arrows until they loop or stop.

import ../terms { bring_home }
import ./board { Board, debt }
import ./graph { Node }
import ./trail { Trail }

// A trail this short is dropped after a move, so that the next token gets a turn. That spreads the
// moves over the graph, which usually makes for fewer rounds. A longer one is kept, since walking
// it again for each move would take quadratic time.
const short_trail = 16

// What an arrow may lead to, best first.
type Prospect = mutual_swap | closed_loop | empty_node | traveler | resident

pub fn solve(edit board: Board) {
  claim bring_home(board.placement.swaps, board.tokens)
  claim board.placement.swaps.size - (old board).placement.swaps.size <= debt((old board).routes)
  claim terminates

  pair_off(edit board)

  var trail = Trail(board.graph.node_count())
  while not board.travelers.is_empty() {
    invariant trail.positions.size == board.graph.node_count()
    invariant identical(board, old board) or board.has_gained_on(old board)
    decreases debt(board.routes)

    give_turns(edit board, edit trail)
  }
}

// In half a turn of a ring, every token may go either way. Unless just half go each way, some get
// home early, and the others have to nudge past them one at a time. So such tokens first trade
// places in pairs, in order round the ring, which leaves none without a partner.
fn pair_off(edit board: Board) {
  claim identical(board, old board) or board.has_gained_on(old board)

  for first in 0..board.graph.node_count() {
    var node: Node = first
    while partner_of(board, node) is some(partner) {
      invariant identical(board, old board) or board.has_gained_on(old board)
      decreases debt(board.routes)

      beyond = board.arrows(partner).filter(next => next != node)
      board.rotate([node, partner])
      node = beyond.first() else break
    }
  }
}

fn partner_of(board: Board, node: Node) -> Node? {
  proved require node < board.graph.node_count()
  claim if result is some(partner) {
    board.arrows(node).has(partner) and board.arrows(partner).has(node)
  }

  if not may_go_either_way(board, node) { return none }
  board.arrows(node).first_where(next => may_go_either_way(board, next))
}

// Whether the node has just two neighbors, and its token has an arrow to both.
fn may_go_either_way(board: Board, node: Node) -> Bool {
  arrows = board.arrows(node)
  arrows.size == 2 and board.graph.neighbors[node].all(next => arrows.has(next))
}

fn give_turns(edit board: Board, edit trail: Trail) {
  proved require not board.travelers.is_empty(), trail.positions.size == board.graph.node_count()
  claim board.has_gained_on(old board) and trail.positions.size == board.graph.node_count()

  waiting = board.travelers.keys()
  for done, id in waiting {
    invariant trail.positions.size == board.graph.node_count()
    invariant if done == 0 { identical(board, old board) } else { board.has_gained_on(old board) }

    // An earlier turn may have brought it home.
    if board.travelers.has(id) { take_turn(edit board, edit trail, board.routes[id].node) }
  }
}

fn take_turn(edit board: Board, edit trail: Trail, start: Node) {
  proved require start < board.graph.node_count(), not board.arrows(start).is_empty()
  proved require trail.positions.size == board.graph.node_count()
  claim board.has_gained_on(old board) and trail.positions.size == board.graph.node_count()

  trail.truncate(0)
  trail.push(start)
  loop {
    decreases debt(board.routes)

    walk_and_move(edit board, edit trail)
    if trail.nodes.size <= short_trail { return }
  }
}

// Extends the trail to a loop or a dead end, makes the move there, and cuts off the part of the
// trail whose tokens have moved.
fn walk_and_move(edit board: Board, edit trail: Trail) {
  proved require follows_arrows(board, trail), not trail.nodes.is_empty()
  claim board.has_gained_on(old board) and follows_arrows(board, trail)

  loop {
    invariant follows_arrows(board, trail) and not trail.nodes.is_empty()
    decreases trail.unvisited()

    end = trail.nodes.size - 1
    node = trail.nodes[end]
    next = best_arrow(board, trail, node)
    if trail.positions[next] is some(first) {
      board.rotate(trail.nodes[first..])
      trail.truncate(first)
      return
    }

    if board.arrows(next).is_empty() {
      board.nudge(node, next)
      trail.truncate(end)
      return
    }

    trail.push(next)
  }
}

// Any arrow would give a valid plan, so this choice only affects how long the plan is. Of several
// loops, it closes the shortest.
fn best_arrow(board: Board, trail: Trail, node: Node) -> Node {
  proved require node < board.graph.node_count(), not board.arrows(node).is_empty()
  proved require trail.positions.size == board.graph.node_count()
  claim board.arrows(node).has(result)

  best = board.arrows(node)
    .min_by(next => (Int(prospect(board, trail, node, next)), -(trail.positions[next] else 0)))
  best else panic("a token that isn't home has an arrow")
}

fn prospect(board: Board, trail: Trail, node: Node, next: Node) -> Prospect {
  onward = board.arrows(next)
  if onward.has(node) { return :mutual_swap }
  if trail.positions[next] is not none { return :closed_loop }
  if board.placement.occupants[next] is none { return :empty_node }
  if onward.is_empty() { :resident } else { :traveler }
}

spec fn follows_arrows(board: Board, trail: Trail) -> Bool {
  trail.positions.size == board.graph.node_count()
    and board.is_chain(trail.nodes)
    and every node in trail.nodes { not board.arrows(node).is_empty() }
}
