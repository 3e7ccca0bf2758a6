// What requests and refusals are made of, and the terms that the package's claims are written in.

pub module

// Two nodes that can trade contents. Their order doesn't matter.
pub type Edge = (Int, Int)

// Two nodes that do trade contents.
pub type Swap = (Int, Int)

// The node that a token sits on, and the node where it belongs.
pub data Token { start: Int, target: Int }

// Why a request has no plan. Each number is a position in the request's edges or tokens.
pub type Refusal =
  | edge_off_graph(Int)
  | token_off_graph(Int)
  | shared_start(Int, Int)
  | shared_target(Int, Int)
  | unreachable(Int)
  | cap_below_one

pub Refusal is Shown {
  fn text(self) -> Text {
    match self {
      :edge_off_graph(edge) => "edge {edge} names a node that isn't in the graph"
      :token_off_graph(token) => "token {token} names a node that isn't in the graph"
      :shared_start(first, second) => "tokens {first} and {second} start on the same node"
      :shared_target(first, second) => "tokens {first} and {second} have the same target"
      :unreachable(token) => "token {token} has its target in a different piece of the graph"
      :cap_below_one => "the cap has to allow at least one swap in a round"
    }
  }
}

// Both ends of each pair are among the nodes `0..node_count`.
pub spec fn are_in_range(node_count: Int, pairs: [Edge]) -> Bool {
  every pair in pairs { 0 <= pair.0 < node_count and 0 <= pair.1 < node_count }
}

pub spec fn is_on_graph(node_count: Int, token: Token) -> Bool {
  0 <= token.start < node_count and 0 <= token.target < node_count
}

// Each token starts and ends on one of the nodes, and no two share a start or a target.
pub spec fn have_own_places(node_count: Int, tokens: [Token]) -> Bool {
  (every token in tokens { is_on_graph(node_count, token) }) and every j in 0..tokens.size {
    every i in 0..j {
      tokens[i].start != tokens[j].start and tokens[i].target != tokens[j].target
    }
  }
}

// There's no cap, or it allows a swap.
pub spec fn is_valid_cap(cap: Int?) -> Bool {
  if cap is some(most) { most >= 1 } else { true }
}

// The request has no fault, unless it's that a target is out of reach.
pub spec fn is_well_formed(node_count: Int, edges: [Edge], tokens: [Token], cap: Int?) -> Bool {
  is_valid_cap(cap) and are_in_range(node_count, edges) and have_own_places(node_count, tokens)
}

// These are two different nodes, and an edge joins them.
pub spec fn is_edge(edges: [Edge], a: Int, b: Int) -> Bool {
  a != b and any edge in edges {
    (edge.0 == a and edge.1 == b) or (edge.0 == b and edge.1 == a)
  }
}

// Some walk of at most `hops` edges leads from one node to the other.
pub spec fn is_within(edges: [Edge], from: Int, to: Int, hops: Int) -> Bool {
  if hops <= 0 { return hops == 0 and from == to }
  from == to or any next: Int {
    is_edge(edges, from, next) and is_within(edges, next, to, hops - 1)
  }
}

// The shortest walk from one node to the other has `hops` edges.
pub spec fn is_distance(edges: [Edge], from: Int, to: Int, hops: Int) -> Bool {
  is_within(edges, from, to, hops) and not is_within(edges, from, to, hops - 1)
}

// The two nodes lie in the same connected piece.
pub spec fn are_connected(edges: [Edge], from: Int, to: Int) -> Bool {
  any hops: Int { is_within(edges, from, to, hops) }
}

pub spec fn use_edges(swaps: [Swap], edges: [Edge]) -> Bool {
  every swap in swaps { is_edge(edges, swap.0, swap.1) }
}

// Where a swap leaves the contents of `node`.
pub spec fn after_swap(swap: Swap, node: Int) -> Int {
  if node == swap.0 { swap.1 } else if node == swap.1 { swap.0 } else { node }
}

// Where the contents of `node` end up, if the swaps are made in order.
pub spec fn after_swaps(swaps: [Swap], node: Int) -> Int {
  last = swaps.last() else return node
  after_swap(last, after_swaps(swaps[..swaps.size - 1], node))
}

// Some token is on this node once the swaps are made.
pub spec fn is_occupied(swaps: [Swap], tokens: [Token], node: Int) -> Bool {
  any token in tokens { after_swaps(swaps, token.start) == node }
}

// No swap is between two nodes that are both empty at the time.
pub spec fn all_move_tokens(swaps: [Swap], tokens: [Token]) -> Bool {
  (a, b) = swaps.last() else return true
  earlier = swaps[..swaps.size - 1]
  all_move_tokens(earlier, tokens)
    and (is_occupied(earlier, tokens, a) or is_occupied(earlier, tokens, b))
}

pub spec fn can_all_arrive(edges: [Edge], tokens: [Token]) -> Bool {
  every token in tokens { are_connected(edges, token.start, token.target) }
}

// The request has this fault, and none that comes before it. The cap comes first, then edges and
// then tokens, each in the order given, and an unreachable target comes last. So only one refusal
// fits a request.
pub spec fn is_first_fault(
  node_count: Int,
  edges: [Edge],
  tokens: [Token],
  cap: Int?,
  refusal: Refusal,
) -> Bool {
  match refusal {
    :cap_below_one => not is_valid_cap(cap)
    :edge_off_graph(index) => edges.get(index) is some(edge)
      and is_well_formed(node_count, edges[..index], [], cap)
      and not are_in_range(node_count, [edge])
    :token_off_graph(id) => tokens.get(id) is some(token)
      and is_well_formed(node_count, edges, tokens[..id], cap)
      and not is_on_graph(node_count, token)
    :shared_start(first, second) => 0 <= first < second < tokens.size
      and is_well_formed(node_count, edges, tokens[..second], cap)
      and is_on_graph(node_count, tokens[second])
      and tokens[first].start == tokens[second].start
    :shared_target(first, second) => 0 <= first < second < tokens.size
      and is_well_formed(node_count, edges, tokens[..second], cap)
      and is_on_graph(node_count, tokens[second])
      and (every id in 0..second { tokens[id].start != tokens[second].start })
      and tokens[first].target == tokens[second].target
    :unreachable(id) => tokens.get(id) is some(token)
      and is_well_formed(node_count, edges, tokens, cap)
      and can_all_arrive(edges, tokens[..id])
      and not are_connected(edges, token.start, token.target)
  }
}

// The numbers say how far each token starts from its target.
pub spec fn are_distances(edges: [Edge], tokens: [Token], distances: [Int]) -> Bool {
  distances.size == tokens.size
    and every i, token in tokens { is_distance(edges, token.start, token.target, distances[i]) }
}

// This is the longest of the distances, or 0 if there are none.
pub spec fn is_longest(distances: [Int], longest: Int) -> Bool {
  if distances.is_empty() { return longest == 0 }
  (any distance in distances { distance == longest })
    and every distance in distances { distance <= longest }
}

// Making the swaps in order puts every token on its target.
pub spec fn bring_home(swaps: [Swap], tokens: [Token]) -> Bool {
  every token in tokens { after_swaps(swaps, token.start) == token.target }
}

// The rounds' swaps, one round after another.
pub spec fn in_order(rounds: [List<Swap>]) -> [Swap] { rounds.flat_map(round => round) }

pub spec fn are_apart(a: Swap, b: Swap) -> Bool {
  a.0 != b.0 and a.0 != b.1 and a.1 != b.0 and a.1 != b.1
}

// No two of the swaps share a node.
pub spec fn can_run_together(round: [Swap]) -> Bool {
  every j in 0..round.size {
    every i in 0..j { are_apart(round[i], round[j]) }
  }
}

// The rounds can be run on this graph, and put every token on its target.
pub spec fn do_the_job(rounds: [List<Swap>], edges: [Edge], tokens: [Token]) -> Bool {
  use_edges(in_order(rounds), edges)
    and bring_home(in_order(rounds), tokens)
    and every round in rounds { can_run_together(round) }
}

// No round has more swaps than the cap, if there is one.
pub spec fn keep_to(rounds: [List<Swap>], cap: Int?) -> Bool {
  most = cap else return true
  every round in rounds { round.size <= most }
}

// The swaps that a node takes part in, in order.
pub spec fn swaps_on(swaps: [Swap], node: Int) -> [Swap] {
  swaps.filter(swap => swap.0 == node or swap.1 == node)
}

// Each swap after the first round shares a node with one in the round just before it.
pub spec fn none_can_run_sooner(rounds: [List<Swap>]) -> Bool {
  every at in 1..rounds.size {
    every swap in rounds[at] {
      any earlier in rounds[at - 1] { not are_apart(earlier, swap) }
    }
  }
}

// A round with room for more leaves no ready swap behind. Each swap of a later round shares a node
// with one that runs from that round on, but before it.
pub spec fn none_wait_needlessly(rounds: [List<Swap>], cap: Int) -> Bool {
  every at, round in rounds {
    every swap in round {
      every roomy in 0..at {
        if rounds[roomy].size < cap { is_held_up(rounds, roomy, at, swap) }
      }
    }
  }
}

// The swap shares a node with one in the rounds `from..until`.
pub spec fn is_held_up(rounds: [List<Swap>], from: Int, until: Int, swap: Swap) -> Bool {
  any at, round in rounds {
    from <= at < until and any earlier in round { not are_apart(earlier, swap) }
  }
}
