// Where one token is, and the arrows that lead from there toward its target.

import ../terms { Edge, Token, are_connected, is_distance, is_edge, is_within }
import ./graph { Graph, Node }
import ./search { Layers, Search, lead_to }

// The last layer is cut down to the neighbors of `node`, so it holds just the arrows.
pub type Route { pub readonly node: Node, pub readonly target: Node, layers: Layers }

pub spec fn Route.is_valid(self, graph: Graph) -> Bool {
  opaque

  claim if result {
    @node < graph.node_count()
      and @arrows().is_empty() == @is_home()
      and (not @is_home() or @node == @target)
  }

  claim if result {
    every next in @arrows() {
      next < graph.node_count() and is_edge(graph.edges, @node, next)
    }
  }

  claim if result { @has_true_arrows(graph.edges) }

  @node < graph.node_count()
    and @target < graph.node_count()
    and lead_to(graph.edges, @layers, @node, @target)
    and every next in @arrows() { is_edge(graph.edges, @node, next) }
}

// The token has an arrow to every neighbor that's nearer to its target, and to no other node.
pub spec fn Route.has_true_arrows(self, edges: [Edge]) -> Bool {
  opaque

  is_distance(edges, @node, @target, @hops()) and every next: Node {
    @arrows().has(next)
      == (is_edge(edges, @node, next) and is_within(edges, next, @target, @hops() - 1))
  }
}

pub fn Route.find(graph: Graph, edit search: Search, token: Token) -> Route {
  proved require search.suits(graph)
  proved require 0 <= token.start < graph.node_count(), 0 <= token.target < graph.node_count()
  proved require are_connected(graph.edges, token.start, token.target)
  claim search.suits(graph)
  claim result.is_valid(graph) and result.node == token.start and result.target == token.target
  claim is_distance(graph.edges, token.start, token.target, result.hops())

  layers = search.shortest_paths(graph, token.start, token.target)
  var route = Route { node: token.start, target: token.target, layers }
  route.aim(graph)
  route
}

// How far the token still has to go.
pub fn Route.hops(self) -> Size { @layers.size }

pub fn Route.is_home(self) -> Bool { @layers.is_empty() }

// The neighbors that are one hop nearer to the target, in order.
pub fn Route.arrows(self) -> [Node] {
  if @is_home() { [] } else { @layers[@layers.size - 1] }
}

// Follows one of the arrows.
pub fn Route.advance(edit self, graph: Graph, to: Node) {
  proved require @is_valid(graph), @arrows().has(to)
  claim @is_valid(graph)
    and @node == to
    and @target == old @target
    and @hops() == (old self).hops() - 1

  @node = to
  _ = @layers.pop()
  @aim(graph)
}

// Moves a token that's home to a neighbor, from where its only arrow points back.
pub fn Route.step_aside(edit self, graph: Graph, to: Node) {
  proved require @is_valid(graph), @is_home(), is_edge(graph.edges, to, @node)
  claim @is_valid(graph) and @node == to and @target == old @target and @hops() == 1

  @node = to
  @layers = [[@target]]
}

fn Route.aim(edit self, graph: Graph) {
  proved require @node < graph.node_count(), @target < graph.node_count()
  proved require lead_to(graph.edges, @layers, @node, @target)
  claim @is_valid(graph) and @hops() == (old self).hops()

  if @is_home() { return }
  node = @node
  @layers[@layers.size - 1].retain(next => graph.has_edge(node, next))
}
