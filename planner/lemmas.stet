// Facts about the package's terms that hold whatever the planner does.

import ../terms { Edge, is_distance, is_edge, is_within }

pub proof fn more_hops_suffice(edges: [Edge], from: Int, to: Int, hops: Int, more: Int) {
  require is_within(edges, from, to, hops), hops <= more
  decreases hops
  claim is_within(edges, from, to, more)

  if hops > 0 {
    prove every next: Int {
      if is_within(edges, next, to, hops - 1) { is_within(edges, next, to, more - 1) }
    } by {
      more_hops_suffice(edges, next, to, hops - 1, more - 1)
    }
  }
}

pub proof fn distance_is_least(edges: [Edge], from: Int, to: Int, distance: Int, hops: Int) {
  require is_distance(edges, from, to, distance), is_within(edges, from, to, hops)
  claim distance <= hops

  if hops < distance { more_hops_suffice(edges, from, to, hops, distance - 1) }
}

pub proof fn one_more_hop(edges: [Edge], from: Int, via: Int, to: Int, hops: Int) {
  require is_within(edges, from, via, hops), is_edge(edges, via, to)
  decreases hops
  claim is_within(edges, from, to, hops + 1)

  if hops > 0 {
    prove every next: Int {
      if is_within(edges, next, via, hops - 1) { is_within(edges, next, to, hops) }
    } by {
      one_more_hop(edges, next, via, to, hops - 1)
    }
  }
}
