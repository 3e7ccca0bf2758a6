// Says which round a swap can run in: the first after all the earlier swaps on its two nodes.
//
// Whatever counts rounds should count them here. The quick plan chooses among swaps before they're
// packed into rounds, and only chooses well if its counts are those that packing will give.

import ../terms { Swap, are_in_range }
import ./graph { Node }

// Rounds are numbered from 0, so `free_from` also says how many rounds each node's swaps take.
pub type Timeline { pub readonly free_from: List<Size> }

// The timeline has this many nodes, and all their swaps fit in this many rounds.
pub spec fn Timeline.fits(self, node_count: Int, rounds: Int) -> Bool {
  @free_from.size == node_count and every round in @free_from { round <= rounds }
}

pub fn Timeline.new(node_count: Size) -> Timeline {
  Timeline { free_from: List<Size>.filled(node_count, 0) }
}

// The timeline once these swaps have been added in order.
pub fn Timeline.after(node_count: Size, swaps: [Swap]) -> Timeline {
  proved require are_in_range(node_count, swaps)
  claim result.free_from.size == node_count

  var timeline = Timeline(node_count)
  for done, (a, b) in swaps {
    invariant timeline.fits(node_count, done)

    timeline.add(a, b)
  }

  timeline
}

// The first round in which both nodes are free.
pub fn Timeline.earliest(self, a: Node, b: Node) -> Size {
  require a < @free_from.size, b < @free_from.size

  max(@free_from[a], @free_from[b])
}

// How many rounds it takes until all these nodes are free.
pub fn Timeline.rounds_for(self, nodes: [Node]) -> Size {
  proved require every node in nodes { node < @free_from.size }

  var rounds: Size = 0
  for node in nodes { rounds = max(rounds, @free_from[node]) }
  rounds
}

// Puts a swap in its earliest round.
pub fn Timeline.add(edit self, a: Node, b: Node) {
  proved require a < @free_from.size, b < @free_from.size, @earliest(a, b) < Size.largest()

  @add_at(@earliest(a, b), a, b)
}

// Puts a swap in this round, which may be a later one if there's a cap.
pub fn Timeline.add_at(edit self, round: Size, a: Node, b: Node) {
  proved require a < @free_from.size, b < @free_from.size, @earliest(a, b) <= round < Size.largest()

  @free_from[a] = round + 1
  @free_from[b] = round + 1
}
