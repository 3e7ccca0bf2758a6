// Moves tokens to their target nodes using only swaps along a graph's edges, and packs the swaps
// into rounds that can run together.

pub module

import ./planner/board { Board }
import ./planner/graph { Graph }
import ./planner/request
import ./planner/rounds
import ./planner/solver
import ./terms {
  are_connected, bring_home, can_all_arrive, can_run_together, in_order, is_well_formed, use_edges,
}

pub type Edge = terms.Edge
pub type Swap = terms.Swap
pub type Token = terms.Token
pub type Refusal = request.Refusal

pub data Plan {
  // The swaps to make, one after another.
  swaps: List<Swap>,
  // The same swaps in groups. Those of one round can run together, once the round before has ended.
  rounds: List<List<Swap>>,
}

// Plans swaps that put every token on its target. The nodes are `0..node_count`, and edges go both
// ways. A node that no token starts on is empty, or holds something that may end up anywhere.
pub fn plan(node_count: Size, edges: [Edge], tokens: [Token]) -> Plan fails Refusal {
  // Every swap uses a real edge, and replaying the swaps puts every token on its target.
  claim if succeeds {
    use_edges(result.swaps, edges) and bring_home(result.swaps, tokens)
  }

  // The rounds hold those same swaps, and replaying them puts every token on its target too.
  claim if succeeds {
    is_permutation(in_order(result.rounds), result.swaps)
      and bring_home(in_order(result.rounds), tokens)
  }

  // No round is empty, or has a node twice.
  claim if succeeds {
    every round in result.rounds { not round.is_empty() and can_run_together(round) }
  }

  // A well-formed request is refused as unreachable exactly when some token's target lies in a
  // different piece, and otherwise gets a plan. The refusal names such a token.
  spec well_formed = is_well_formed(node_count, edges, tokens)
  claim succeeds == (well_formed and can_all_arrive(edges, tokens))
  claim (fails :unreachable(_)) == (well_formed and not can_all_arrive(edges, tokens))
  claim if fails :unreachable(id) {
    tokens.get(id) is some(token) and not are_connected(edges, token.start, token.target)
  }

  claim terminates

  request.check(node_count, edges, tokens)
  var board = Board(Graph(node_count, edges), tokens)
  solver.solve(edit board)
  swaps = board.placement.swaps
  Plan { swaps, rounds: rounds.pack(node_count, swaps) }
}
