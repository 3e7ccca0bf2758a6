import random
import ../tests/model

test "a swap waits for the earlier swaps on its two nodes, and for no others" {
  timeline = Timeline.after(6, [(0, 1), (1, 2), (3, 4)])
  expect timeline.free_from == [1, 2, 2, 1, 1, 0]
  expect timeline.earliest(0, 2) == 2 and timeline.earliest(4, 5) == 1
  expect timeline.rounds_for([0, 1, 2]) == 2 and timeline.rounds_for([5]) == 0
}

test "a swap that's put off holds up the later ones on its nodes" {
  var timeline = Timeline(3)
  timeline.add_at(4, 0, 1)
  timeline.add(1, 2)
  expect timeline.free_from == [5, 6, 6]
}

test "each node is free from the end of its last round in the model" (seed: u64) {
  var rng = random.new(seed)
  swaps: List<Swap> = List.filled_by(rng.below(40), _ => (rng.below(12), rng.below(12)))
  rounds = model.capped_rounds(swaps, Int.max_value())
  for node, free_from in Timeline.after(12, swaps).free_from {
    last = rounds.find_last_where(round => round.any(((a, b)) => a == node or b == node))
    expect free_from == if last is some(at) { at + 1 } else { 0 }
  }
}
