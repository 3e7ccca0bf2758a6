// Swaps that are being tried out on one connected piece, and where they leave its tokens.

import ../planner/graph { Node }
import ../planner/timeline { Timeline }
import ../terms { Swap, are_in_range }

pub type Draft {
  pub readonly targets: List<Node?>,  // Where the token that's now on each node belongs.
  pub readonly swaps: List<Swap>,
  pub readonly timeline: Timeline,
  pub readonly rounds: Size,
  pub readonly rounds_to_beat: Size,
  max_swaps: i128,
}
  claim are_places(@targets) and are_in_range(@targets.size, @swaps)
  claim @timeline.fits(@targets.size, @swaps.size)

// Each item is a number below `count`, or nothing.
pub spec fn are_below(slots: [Size?], count: Int) -> Bool {
  every slot in slots {
    if slot is some(number) { number < count }
  }
}

// Each item names a position in this same list, or nothing.
pub spec fn are_places(places: [Size?]) -> Bool { are_below(places, places.size) }

pub fn Draft.new(take targets: List<Node?>, rounds_to_beat: Size, max_swaps: i128) -> Draft {
  proved require are_places(targets)
  claim result.targets.size == old targets.size

  timeline = Timeline(targets.size)
  Draft { targets, swaps: [], timeline, rounds: 0, rounds_to_beat, max_swaps }
}

// Swapping two empty nodes would change nothing, so that's left out.
pub fn Draft.swap(edit self, a: Node, b: Node) {
  proved require a < @targets.size, b < @targets.size
  claim @targets.size == old @targets.size

  if @targets[a] is none and @targets[b] is none { return }
  @targets.swap(a, b)
  @swaps.push((a, b))
  @timeline.add(a, b)
  @rounds = max(@rounds, @timeline.free_from[a])
}

// A draft that's late will be thrown away, so there's no use in going on with it.
pub fn Draft.is_late(self) -> Bool { @rounds >= @rounds_to_beat }

// Whether it's late or has made all the swaps that it may. Only halving asks, since only its swaps
// can get out of hand. A draft that's done by then is still good, unless it's late.
pub fn Draft.should_give_up(self) -> Bool { @is_late() or @swaps.size >= @max_swaps }

pub fn Draft.is_settled(self, node: Node) -> Bool {
  require node < @targets.size

  @targets[node] is none or @targets[node] == node
}

pub fn Draft.is_done(self) -> Bool {
  every node in 0..@targets.size { @is_settled(node) }
}

// Gives the empty nodes the places that no token wants, in order, so that they needn't pass each
// other.
pub fn fill_places(places: [Size?]) -> List<Size> {
  proved require are_places(places)
  claim result.size == places.size and every place in result { place < places.size }

  var is_taken = List.filled(places.size, false)
  for place in places {
    if place is some(at) { is_taken[at] = true }
  }

  var filled = List<Size>(), spare: Size = 0
  for place in places {
    if place is none {
      while spare < places.size - 1 and is_taken[spare] { spare += 1 }
      is_taken[spare] = true
    }

    filled.push(place else spare)
  }

  filled
}
