// Facts about the package's terms that hold whatever the planner does.

import ../terms { Edge, is_distance, is_edge, is_within }

pub proof fn more_hops_suffice(edges: [Edge], from: Int, to: Int, hops: Int, more: Int) {
  require is_within(edges, from, to, hops), hops <= more
  decreases hops
  claim is_within(edges, from, to, more)

  if hops > 0 {
    prove every next: Int {
      if is_within(edges, next, to, hops - 1) { is_within(edges, next, to, more - 1) }
    } by {
      more_hops_suffice(edges, next, to, hops - 1, more - 1)
    }
  }
}

pub proof fn distance_is_least(edges: [Edge], from: Int, to: Int, distance: Int, hops: Int) {
  require is_distance(edges, from, to, distance), is_within(edges, from, to, hops)
  claim distance <= hops

  if hops < distance { more_hops_suffice(edges, from, to, hops, distance - 1) }
}

// A lemma's numbers can be of any size, but a walk only passes through nodes that an Int can hold.
spec fn fits(node: Int) -> Bool { Int.min_value() <= node <= Int.max_value() }

pub proof fn one_more_hop(edges: [Edge], from: Int, via: Int, to: Int, hops: Int) {
  require is_within(edges, from, via, hops), is_edge(edges, via, to), fits(to)
  decreases hops
  claim is_within(edges, from, to, hops + 1)

  if hops > 0 {
    prove every next: Int {
      if is_within(edges, next, via, hops - 1) { is_within(edges, next, to, hops) }
    } by {
      one_more_hop(edges, next, via, to, hops - 1)
    }
  }
}

// If two walks end on one node, the first and the reverse of the second make a walk.
pub proof fn walks_join(edges: [Edge], a: Int, b: Int, end: Int, from_a: Size, from_b: Size) {
  require is_within(edges, a, end, from_a), is_within(edges, b, end, from_b), fits(b)
  decreases from_b
  claim is_within(edges, a, b, from_a + from_b)

  if b == end {
    more_hops_suffice(edges, a, b, from_a, from_a + from_b)
  } else {
    prove every next: Int {
      if is_edge(edges, b, next) and is_within(edges, next, end, from_b - 1) {
        is_within(edges, a, b, from_a + from_b)
      }
    } by {
      walks_join(edges, a, next, end, from_a, from_b - 1)
      one_more_hop(edges, a, next, b, from_a + from_b - 1)
    }
  }
}
