// Moves tokens to their target nodes using only swaps along a graph's edges, and packs the swaps
// into rounds that can run together.

pub module

import ./planner/board { Board }
import ./planner/bound
import ./planner/graph { Graph }
import ./planner/pieces
import ./planner/request
import ./planner/rounds
import ./planner/search { Search }
import ./planner/solver
import ./quick/check
import ./quick/proposal
import ./terms {
  all_move_tokens, are_distances, bring_home, can_all_arrive, can_run_together, do_the_job,
  in_order, is_first_fault, is_longest, is_well_formed, keep_to, none_can_run_sooner,
  none_wait_needlessly, swaps_on, use_edges,
}

pub type Edge = terms.Edge
pub type Swap = terms.Swap
pub type Token = terms.Token
pub type Refusal = terms.Refusal

pub data Plan {
  // The swaps to make, one after another.
  swaps: List<Swap>,
  // The same swaps in groups. Those of one round can run together, once the round before has ended.
  rounds: List<List<Swap>>,
  // How many edges each token starts from its target, in the order of the request.
  distances: List<Int>,
  // Half the total distance, rounded up. No plan has fewer swaps, though the best may need more.
  lower_bound: Int,
  // The longest distance, or 0 if there are no tokens. With a cap, it's `lower_bound` divided by
  // the cap and rounded up, if that's larger. No plan that keeps to the cap has fewer rounds.
  lower_bound_on_rounds: Int,
}

// Makes the ordinary plan, which puts every token on its target with few swaps. The nodes are
// `0..node_count`, and edges go both ways. A node that no token starts on is empty, or holds
// something that may end up anywhere. A `cap` is the most swaps that one round may hold.
pub fn plan(node_count: Size, edges: [Edge], tokens: [Token], cap: Int? = none) -> Plan
    fails Refusal {
  // Every swap uses a real edge, and replaying the swaps puts every token on its target.
  claim if succeeds {
    use_edges(result.swaps, edges) and bring_home(result.swaps, tokens)
  }

  // No swap is between two nodes that are both empty at the time.
  claim if succeeds { all_move_tokens(result.swaps, tokens) }

  // The rounds hold those same swaps, and replaying them puts every token on its target too.
  claim if succeeds {
    is_permutation(in_order(result.rounds), result.swaps)
      and bring_home(in_order(result.rounds), tokens)
  }

  // No round is empty, or has a node twice.
  claim if succeeds {
    every round in result.rounds { not round.is_empty() and can_run_together(round) }
  }

  // No round has more swaps than the cap.
  claim if succeeds { keep_to(result.rounds, cap) }

  // Each node makes its swaps in the same order either way, and with no cap, each swap is in the
  // earliest round that this order allows.
  claim if succeeds {
    every node: Int {
      swaps_on(in_order(result.rounds), node) == swaps_on(result.swaps, node)
    }
  }

  claim if succeeds and cap is none { none_can_run_sooner(result.rounds) }

  // With a cap, each round takes all the swaps that are ready, or as many as the cap allows.
  claim if succeeds and cap is some(most) { none_wait_needlessly(result.rounds, most) }

  // The lower bound is half the total of the true distances, and no swaps can do the job in fewer.
  claim if succeeds {
    are_distances(edges, tokens, result.distances)
      and result.lower_bound == (result.distances.sum() + 1) / 2
  }

  claim if succeeds {
    every other: List<Swap> {
      if use_edges(other, edges) and bring_home(other, tokens) { other.size >= result.lower_bound }
    }
  }

  // So this plan has at most four times as many swaps as the best one.
  claim if succeeds {
    result.swaps.size <= 2 * result.distances.sum() <= 4 * result.lower_bound
  }

  // The lower bound on rounds is the longest distance. With a cap, it's the larger of that and the
  // rounds that `lower_bound` swaps would fill.
  claim if succeeds {
    any longest: Int {
      is_longest(result.distances, longest)
        and result.lower_bound_on_rounds
          == if cap is some(most) {
            max(longest, (result.lower_bound + most - 1) / most)
          } else {
            longest
          }
    }
  }

  // No rounds that keep to the cap can do the job in fewer.
  claim if succeeds {
    every other: List<List<Swap>> {
      if do_the_job(other, edges, tokens) and keep_to(other, cap) {
        other.size >= result.lower_bound_on_rounds
      }
    }
  }

  // A well-formed request is refused as unreachable exactly when some token's target lies in a
  // different piece, and otherwise gets a plan.
  spec well_formed = is_well_formed(node_count, edges, tokens, cap)
  claim succeeds == (well_formed and can_all_arrive(edges, tokens))
  claim (fails :unreachable(_)) == (well_formed and not can_all_arrive(edges, tokens))

  // A refusal names a fault that the request really has, and of several it names the first.
  claim if fails refusal { is_first_fault(node_count, edges, tokens, cap, refusal) }

  // A refusal comes before any search for a token's paths, which is where the time and memory go.
  claim if fails { Search.shortest_paths never called }

  // Every call ends, with a plan or a refusal.
  claim terminates
  claim never panics

  request.check(node_count, edges, tokens, cap)
  graph = Graph(node_count, edges)
  pieces.check(graph, tokens)

  var board = Board(graph, tokens)
  distances = board.routes.map(route => Int(route.hops()))
  proof bound.cannot_be_beaten(node_count, edges, tokens, cap, distances)

  solver.solve(edit board)
  swaps = board.placement.swaps
  Plan {
    swaps,
    rounds: rounds.schedule(node_count, swaps, cap),
    distances,
    lower_bound: bound.lower_bound(distances),
    lower_bound_on_rounds: bound.lower_bound_on_rounds(distances, cap),
  }
}

// Makes the quick plan for the same request, which may make more swaps to finish in fewer rounds.
// If its swaps would take longer under the cap than the ordinary plan's, it's the ordinary plan.
pub fn quick_plan(node_count: Size, edges: [Edge], tokens: [Token], cap: Int? = none) -> Plan
    fails Refusal {
  // It never has more rounds than the ordinary plan with the same cap, and has the same distances
  // and lower bounds.
  claim if succeeds {
    plan(node_count, edges, tokens, cap) returns ordinary
      and result.rounds.size <= ordinary.rounds.size
      and result.distances == ordinary.distances
      and result.lower_bound == ordinary.lower_bound
      and result.lower_bound_on_rounds == ordinary.lower_bound_on_rounds
  }

  // The rest are the ordinary plan's claims, less its limit on swaps.
  claim if succeeds {
    use_edges(result.swaps, edges) and bring_home(result.swaps, tokens)
  }

  claim if succeeds { all_move_tokens(result.swaps, tokens) }
  claim if succeeds {
    is_permutation(in_order(result.rounds), result.swaps)
      and bring_home(in_order(result.rounds), tokens)
  }

  claim if succeeds {
    every round in result.rounds { not round.is_empty() and can_run_together(round) }
  }

  claim if succeeds { keep_to(result.rounds, cap) }
  claim if succeeds {
    every node: Int {
      swaps_on(in_order(result.rounds), node) == swaps_on(result.swaps, node)
    }
  }

  claim if succeeds and cap is none { none_can_run_sooner(result.rounds) }
  claim if succeeds and cap is some(most) { none_wait_needlessly(result.rounds, most) }

  spec well_formed = is_well_formed(node_count, edges, tokens, cap)
  claim succeeds == (well_formed and can_all_arrive(edges, tokens))
  claim (fails :unreachable(_)) == (well_formed and not can_all_arrive(edges, tokens))
  claim if fails refusal { is_first_fault(node_count, edges, tokens, cap, refusal) }

  claim if fails { Search.shortest_paths never called }
  claim terminates
  claim never panics

  ordinary = plan(node_count, edges, tokens, cap)
  graph = Graph(node_count, edges)
  swaps = proposal.propose(graph, tokens, ordinary.distances, ordinary.swaps)

  // Only a bug in the proposal could fail this test, and the ordinary plan is then still right.
  if not check.does_the_job(graph, tokens, swaps) { return ordinary }

  // Extra swaps can cost more rounds than they save, if there's a cap. Without one, only a bug
  // could.
  packed = rounds.schedule(node_count, swaps, cap)
  if packed.size > ordinary.rounds.size { return ordinary }

  Plan { ..ordinary, swaps, rounds: packed }
}

// A cap changes neither the ordinary plan's swaps, nor its distances or its lower bound on swaps.
pub proof fn cap_keeps_the_swaps(node_count: Size, edges: [Edge], tokens: [Token], cap: Int) {
  claim if plan(node_count, edges, tokens, cap) returns capped
      and plan(node_count, edges, tokens) returns uncapped {
    capped.swaps == uncapped.swaps
      and capped.distances == uncapped.distances
      and capped.lower_bound == uncapped.lower_bound
  }
}
