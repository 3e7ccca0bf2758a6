// Where the contents of each node belong, and which node holds the contents that belong on each.

import ../planner/graph { Node }
import ./draft { are_places }

pub type Contents { pub readonly homes: List<Node>, pub readonly holders: List<Node> }
  claim @holders.size == @homes.size and every node in @holders { node < @homes.size }
  claim every node in @homes { node < @homes.size }

// An empty node's contents belong where they are, unless a token belongs there. They then belong
// where the chain of tokens that ends there begins, so they only go where tokens have come from.
pub fn Contents.new(targets: [Node?]) -> Contents {
  proved require are_places(targets)
  claim result.homes.size == targets.size

  var is_wanted = List.filled(targets.size, false)
  for target in targets {
    if target is some(node) { is_wanted[node] = true }
  }

  var homes = List<Node>.filled_by(targets.size, node => targets[node] else node)
  for first in 0..targets.size {
    if is_wanted[first] { continue }
    var last: Node = first
    for _ in 0..targets.size { last = targets[last] else break }
    homes[last] = first
  }

  var holders = List<Node>.filled(targets.size, 0)
  for node, home in homes { holders[home] = node }
  Contents { homes, holders }
}

pub fn Contents.swap(edit self, a: Node, b: Node) {
  proved require a < @homes.size, b < @homes.size
  claim @homes.size == old @homes.size

  @homes.swap(a, b)
  @holders[@homes[a]] = a
  @holders[@homes[b]] = b
}
