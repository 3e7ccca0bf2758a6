// Checks a request where it comes in, so that the rest of the planner can trust its numbers.

import ../terms { Edge, Refusal, Token, have_own_places, is_first_fault, is_well_formed }

pub fn check(node_count: Size, edges: [Edge], tokens: [Token], cap: Int?) fails Refusal {
  claim succeeds == is_well_formed(node_count, edges, tokens, cap)
  claim if fails refusal { is_first_fault(node_count, edges, tokens, cap, refusal) }
  claim never fails :unreachable(_)

  if cap is some(most) and most < 1 { fail :cap_below_one }
  for index, (a, b) in edges {
    if not (0 <= a < node_count and 0 <= b < node_count) { fail :edge_off_graph(index) }
  }

  check_tokens(node_count, tokens)
}

fn check_tokens(node_count: Size, tokens: [Token]) fails Refusal {
  claim succeeds == have_own_places(node_count, tokens)
  claim if fails refusal { is_first_fault(node_count, [], tokens, none, refusal) }
  claim never fails :unreachable(_)

  var by_start = Map<Int, Size>(), by_target = Map<Int, Size>()
  for index, Token { start, target } in tokens {
    // The earlier tokens have no fault, so any that this one has is the first.
    invariant have_own_places(node_count, tokens[..index])
    invariant every i in 0..index {
      by_start.has(tokens[i].start) and by_target.has(tokens[i].target)
    }

    invariant every node, i in by_start { i < index and tokens[i].start == node }
    invariant every node, i in by_target { i < index and tokens[i].target == node }

    if not (0 <= start < node_count and 0 <= target < node_count) { fail :token_off_graph(index) }
    if by_start.put(start, index) is some(earlier) { fail :shared_start(earlier, index) }
    if by_target.put(target, index) is some(earlier) { fail :shared_target(earlier, index) }
  }
}
