// Moves tokens to their target nodes using only swaps along a graph's edges.

pub module

import ./planner/board { Board }
import ./planner/graph { Graph }
import ./planner/request
import ./planner/solver
import ./terms { are_connected, bring_home, can_all_arrive, is_well_formed, use_edges }

pub type Edge = terms.Edge
pub type Swap = terms.Swap
pub type Token = terms.Token
pub type Refusal = request.Refusal

pub data Plan {
  // The swaps to make, one after another.
  swaps: List<Swap>,
}

// Plans swaps that put every token on its target. The nodes are `0..node_count`, and edges go both
// ways. A node that no token starts on is empty, or holds something that may end up anywhere.
pub fn plan(node_count: Size, edges: [Edge], tokens: [Token]) -> Plan fails Refusal {
  // Every swap uses a real edge, and replaying the swaps puts every token on its target.
  claim if succeeds {
    use_edges(result.swaps, edges) and bring_home(result.swaps, tokens)
  }

  // A well-formed request is refused as unreachable exactly when some token's target lies in a
  // different piece, and otherwise gets a plan. The refusal names such a token.
  spec well_formed = is_well_formed(node_count, edges, tokens)
  claim succeeds == (well_formed and can_all_arrive(edges, tokens))
  claim (fails :unreachable(_)) == (well_formed and not can_all_arrive(edges, tokens))
  claim if fails :unreachable(id) {
    tokens.get(id) is some(token) and not are_connected(edges, token.start, token.target)
  }

  claim terminates

  request.check(node_count, edges, tokens)
  var board = Board(Graph(node_count, edges), tokens)
  solver.solve(edit board)
  Plan { swaps: board.placement.swaps }
}
