// The tokens and their arrows, with the two moves that bring them nearer to their targets.

import ../terms { Token, are_distances, can_all_arrive, have_own_places, is_edge }
import ./graph { Graph, Node }
import ./placement { Placement, TokenId, are_distinct }
import ./route { Route }
import ./search { Search }

pub type Board {
  pub readonly graph: Graph,
  pub readonly tokens: ProofOnly<List<Token>>,
  pub readonly placement: Placement,
  pub readonly routes: List<Route>,
  pub readonly travelers: Set<TokenId>,  // The tokens that aren't home.
}
  claim have_own_places(@graph.node_count(), @tokens) and @placement.is_for(@graph, @tokens)
  claim are_routes_for(@graph, @tokens, @routes) and lists_travelers(@travelers, @routes)
  claim @routes.size == @placement.tokens.size
    and every id in 0..@routes.size { @routes[id].node == @placement.node_of(id) }

spec fn are_routes_for(graph: Graph, tokens: [Token], routes: [Route]) -> Bool {
  routes.size == tokens.size and every id in 0..routes.size {
    routes[id].is_valid(graph) and routes[id].target == tokens[id].target
  }
}

spec fn lists_travelers(travelers: Set<TokenId>, routes: [Route]) -> Bool {
  every id: TokenId {
    travelers.has(id) == (id < routes.size and not routes[id].is_home())
  }
}

// A limit on the swaps that are still to come. A token owes two for each hop but its last, which
// costs one. A hop's first swap is its own, and its second brings back the token that it nudged.
pub spec fn debt(routes: [Route]) -> Int {
  claim result >= 0

  routes.sum(route => max(2 * route.hops() - 1, 0))
}

// Some swaps have been made since `earlier`, and the debt has fallen by at least as many.
pub spec fn Board.has_gained_on(self, earlier: Board) -> Bool {
  0 < @placement.swaps.size - earlier.placement.swaps.size <= debt(earlier.routes) - debt(@routes)
}

pub fn Board.new(take graph: Graph, tokens: [Token]) -> Board {
  proved require have_own_places(graph.node_count(), tokens), can_all_arrive(graph.edges, tokens)
  claim result.graph.edges == (old graph).edges
    and result.tokens == tokens
    and result.placement.swaps.is_empty()
    and are_distances(result.graph.edges, tokens, result.routes.map(route => Int(route.hops())))

  var search = Search(graph), routes = List<Route>(), travelers = Set<TokenId>()
  for id, token in tokens {
    route = Route.find(graph, edit search, token)
    if not route.is_home() { travelers.add(id) }
    routes.push(route)
  }

  placement = Placement(graph, tokens)
  Board { graph, tokens: proof_only(tokens), placement, routes, travelers }
}

// The arrows of the token on this node. There are none if it's home, or if the node is empty.
pub fn Board.arrows(self, node: Node) -> [Node] {
  require node < @placement.occupants.size
  claim every next in result {
    next < @graph.node_count() and is_edge(@graph.edges, node, next)
  }

  claim if @placement.occupants[node] is some(id) {
    result == @routes[id].arrows()
      and @routes[id].node == node
      and @routes[id].target == @tokens[id].target
      and @routes[id].has_true_arrows(@graph.edges)
  } else {
    result.is_empty()
  }

  if @placement.occupants[node] is some(id) { @routes[id].arrows() } else { [] }
}

// Each node has an arrow to the next.
pub spec fn Board.is_chain(self, nodes: [Node]) -> Bool {
  (every node in nodes { node < @placement.occupants.size })
    and every i in 1..nodes.size { @arrows(nodes[i - 1]).has(nodes[i]) }
}

// Moves a token along an arrow to a dead end. If a token is home there, it's nudged aside.
pub fn Board.nudge(edit self, from: Node, to: Node) {
  proved require from < @graph.node_count(), @arrows(from).has(to), @arrows(to).is_empty()
  claim @has_gained_on(old self)
  claim every node in 0..@graph.node_count() {
    node == from or node == to or @arrows(node) == (old self).arrows(node)
  }

  mover = @placement.token_on(from)
  if @placement.occupants[to] is some(resident) {
    @routes[resident].step_aside(@graph, from)
    @travelers.add(resident)
  }

  advance(@graph, edit @routes, edit @travelers, mover, to)
  @placement.swap(from, to)
}

// Moves every token on a loop of arrows one hop along it.
pub fn Board.rotate(edit self, nodes: [Node]) {
  proved require nodes.size > 0, are_distinct(nodes), @is_chain(nodes)
  proved require @arrows(nodes[nodes.size - 1]).has(nodes[0])
  claim @has_gained_on(old self)
  claim every node in 0..@graph.node_count() {
    nodes.has(node) or @arrows(node) == (old self).arrows(node)
  }

  prove nodes.size > 1
  prove every i in 1..nodes.size { is_edge(@graph.edges, nodes[i - 1], nodes[i]) }
  prove every i in 0..nodes.size { @arrows(nodes[i]).has(next_on_loop(nodes, i)) }
  for done, node in nodes {
    // Each token's hop pays for one swap, and the rotation needs one fewer than that.
    invariant debt(@routes) <= debt(old @routes) - done
    invariant are_routes_for(@graph, @tokens, @routes) and lists_travelers(@travelers, @routes)
    invariant every id in 0..@routes.size {
      identical(@routes[id], (old @routes)[id])
        or any i in 0..done { nodes[i] == (old @routes)[id].node }
    }

    invariant every i in 0..done {
      @placement.occupants[nodes[i]] is some(id) and @routes[id].node == next_on_loop(nodes, i)
    }

    advance(
      @graph,
      edit @routes,
      edit @travelers,
      @placement.token_on(node),
      next_on_loop(nodes, done),
    )
  }

  @placement.rotate(nodes)
}

fn next_on_loop(nodes: [Node], at: Size) -> Node {
  require at < nodes.size

  nodes[if at + 1 < nodes.size { at + 1 } else { 0 }]
}

fn advance(
  graph: Graph,
  edit routes: List<Route>,
  edit travelers: Set<TokenId>,
  id: TokenId,
  to: Node,
) {
  proved require id < routes.size, routes[id].is_valid(graph), routes[id].arrows().has(to)

  routes[id].advance(graph, to)
  if routes[id].is_home() { _ = travelers.swap_remove(id) }
}
