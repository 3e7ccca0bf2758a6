// Decides whether proposed swaps do the job, by replaying them.

import ../planner/graph { Graph }
import ../planner/placement { Placement }
import ../terms { Swap, Token, all_move_tokens, bring_home, have_own_places, use_edges }

pub fn does_the_job(graph: Graph, tokens: [Token], swaps: [Swap]) -> Bool {
  proved require have_own_places(graph.node_count(), tokens)
  claim if result {
    use_edges(swaps, graph.edges) and bring_home(swaps, tokens) and all_move_tokens(swaps, tokens)
  }

  var placement = Placement(graph, tokens)
  for done, (a, b) in swaps {
    invariant placement.is_for(graph, tokens) and placement.swaps == swaps[..done]

    if not (0 <= a < graph.node_count() and 0 <= b < graph.node_count()) { return false }
    if not graph.has_edge(a, b) { return false }
    if placement.occupants[a] is none and placement.occupants[b] is none { return false }
    placement.swap(a, b)
  }

  every id, token in tokens { placement.occupants[token.target] == id }
}
