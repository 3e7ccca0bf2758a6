// The lower bounds on the numbers of swaps and rounds, and why nothing can beat them.

import ../terms {
  Edge, Swap, Token, after_swaps, are_distances, are_in_range, bring_home, can_run_together,
  do_the_job, have_own_places, in_order, is_edge, is_valid_cap, is_well_formed, is_within, keep_to,
  use_edges,
}
import ./lemmas { distance_is_least, more_hops_suffice, one_more_hop }

// A swap moves at most two tokens, by one hop each, so this is half the total distance, rounded up.
pub fn lower_bound(distances: [Int]) -> Int {
  proved require every distance in distances { distance >= 0 }
  claim result == (distances.sum() + 1) / 2

  distances.sum().ceil_div(2)
}

// A round moves a token by one hop at most, and makes no more swaps than the cap.
pub fn lower_bound_on_rounds(distances: [Int], cap: Int?) -> Int {
  proved require is_valid_cap(cap), every distance in distances { distance >= 0 }

  longest = distances.max() else 0
  if cap is some(most) { max(longest, lower_bound(distances).ceil_div(most)) } else { longest }
}

// Whatever does the job has at least as many swaps and rounds as those two bounds.
pub proof fn cannot_be_beaten(
  node_count: Size,
  edges: [Edge],
  tokens: [Token],
  cap: Int?,
  distances: [Int],
) {
  require is_well_formed(node_count, edges, tokens, cap), are_distances(edges, tokens, distances)
  claim every swaps: List<Swap> {
    if use_edges(swaps, edges) and bring_home(swaps, tokens) { distances.sum() <= 2 * swaps.size }
  } by {
    swaps_cover_the_distance(node_count, edges, tokens, distances, swaps)
  }

  claim every rounds: List<List<Swap>> {
    if do_the_job(rounds, edges, tokens) {
      every distance in distances { distance <= rounds.size }
    }
  } by {
    rounds_cover_each_distance(node_count, edges, tokens, distances, rounds)
  }

  claim every rounds: List<List<Swap>> {
    if cap is some(most) and do_the_job(rounds, edges, tokens) and keep_to(rounds, cap) {
      ((distances.sum() + 1) / 2).ceil_div(most) <= rounds.size
    }
  } by {
    capped_rounds_cover_the_distance(node_count, edges, tokens, distances, rounds, cap else 1)
  }
}

proof fn swaps_cover_the_distance(
  node_count: Size,
  edges: [Edge],
  tokens: [Token],
  distances: [Int],
  swaps: [Swap],
) {
  require is_well_formed(node_count, edges, tokens, none), are_distances(edges, tokens, distances)
  require use_edges(swaps, edges), bring_home(swaps, tokens)
  claim distances.sum() <= 2 * swaps.size

  prove every i, token in tokens { distances[i] <= times_moved(swaps, token.start) } by {
    each_move_is_one_hop(node_count, edges, swaps, token.start)
    distance_is_least(
      edges,
      token.start,
      token.target,
      distances[i],
      times_moved(swaps, token.start),
    )
  }

  each_swap_moves_at_most_two(node_count, tokens, swaps)
}

// How many of the swaps move what starts on this node.
spec fn times_moved(swaps: [Swap], start: Int) -> Int {
  claim 0 <= result <= swaps.size

  (a, b) = swaps.last() else return 0
  earlier = swaps[..swaps.size - 1]
  times_moved(earlier, start)
    + Int(after_swaps(earlier, start) == a or after_swaps(earlier, start) == b)
}

proof fn each_move_is_one_hop(node_count: Size, edges: [Edge], swaps: [Swap], start: Int) {
  require are_in_range(node_count, edges), use_edges(swaps, edges)
  claim is_within(edges, start, after_swaps(swaps, start), times_moved(swaps, start))

  if swaps.size > 0 {
    earlier = swaps[..swaps.size - 1]
    each_move_is_one_hop(node_count, edges, earlier, start)
    from = after_swaps(earlier, start)
    to = after_swaps(swaps, start)
    if from != to {
      one_more_hop(edges, start, from, to, times_moved(earlier, start))
    }
  }
}

proof fn each_swap_moves_at_most_two(node_count: Int, tokens: [Token], swaps: [Swap]) {
  require have_own_places(node_count, tokens)
  claim tokens.sum(token => times_moved(swaps, token.start)) <= 2 * swaps.size

  if swaps.last() is some((a, b)) {
    earlier = swaps[..swaps.size - 1]
    each_swap_moves_at_most_two(node_count, tokens, earlier)
    tokens_never_meet(node_count, tokens, earlier, a)
    tokens_never_meet(node_count, tokens, earlier, b)
    prove tokens.sum(token => times_moved(swaps, token.start))
      <= tokens.sum(token => times_moved(earlier, token.start))
        + tokens.count(token => after_swaps(earlier, token.start) == a)
        + tokens.count(token => after_swaps(earlier, token.start) == b)
  }
}

proof fn tokens_never_meet(node_count: Int, tokens: [Token], swaps: [Swap], node: Int) {
  require have_own_places(node_count, tokens)
  claim tokens.count(token => after_swaps(swaps, token.start) == node) <= 1

  if swaps.last() is some(last) {
    tokens_never_meet(node_count, tokens, swaps[..swaps.size - 1], terms.after_swap(last, node))
  }
}

// A round moves a token by one hop at most.
proof fn rounds_cover_each_distance(
  node_count: Size,
  edges: [Edge],
  tokens: [Token],
  distances: [Int],
  rounds: [List<Swap>],
) {
  require is_well_formed(node_count, edges, tokens, none)
  require are_distances(edges, tokens, distances), do_the_job(rounds, edges, tokens)
  claim every distance in distances { distance <= rounds.size }

  prove every i, token in tokens { distances[i] <= rounds.size } by {
    each_round_is_one_hop(node_count, edges, rounds, token.start)
    distance_is_least(edges, token.start, token.target, distances[i], rounds.size)
  }
}

proof fn each_round_is_one_hop(node_count: Size, edges: [Edge], rounds: [List<Swap>], start: Int) {
  require are_in_range(node_count, edges), use_edges(in_order(rounds), edges)
  require every round in rounds { can_run_together(round) }
  claim is_within(edges, start, after_swaps(in_order(rounds), start), rounds.size)

  if rounds.size > 0 {
    earlier = rounds[..rounds.size - 1]
    last = rounds[rounds.size - 1]
    each_round_is_one_hop(node_count, edges, earlier, start)
    one_swap_in_a_round(in_order(earlier), last, start)
    from = after_swaps(in_order(earlier), start)
    to = after_swaps(in_order(rounds), start)
    if from == to {
      more_hops_suffice(edges, start, to, earlier.size, rounds.size)
    } else {
      one_more_hop(edges, start, from, to, earlier.size)
    }
  }
}

// Once a token has moved, it's on a node of that swap, which the round doesn't use again.
proof fn one_swap_in_a_round(before: [Swap], round: [Swap], start: Int) {
  require can_run_together(round)

  spec from = after_swaps(before, start)
  spec to = after_swaps(before + round, start)
  claim from == to or is_edge(round, from, to)

  if round.size > 0 {
    earlier = round[..round.size - 1]
    one_swap_in_a_round(before, earlier, start)
  }
}

// The rounds need room for as many swaps as the lower bound.
proof fn capped_rounds_cover_the_distance(
  node_count: Size,
  edges: [Edge],
  tokens: [Token],
  distances: [Int],
  rounds: [List<Swap>],
  cap: Int,
) {
  require is_well_formed(node_count, edges, tokens, none), are_distances(edges, tokens, distances)
  require do_the_job(rounds, edges, tokens), cap >= 1, every round in rounds { round.size <= cap }
  claim ((distances.sum() + 1) / 2).ceil_div(cap) <= rounds.size

  swaps_cover_the_distance(node_count, edges, tokens, distances, in_order(rounds))
  rounds_hold_at_most(rounds, cap)
}

proof fn rounds_hold_at_most(rounds: [List<Swap>], cap: Int) {
  require every round in rounds { round.size <= cap }
  claim in_order(rounds).size <= cap * rounds.size

  if rounds.size > 0 { rounds_hold_at_most(rounds[..rounds.size - 1], cap) }
}
