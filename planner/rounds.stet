// Packs a sequence of swaps into rounds that can run together.

import ../terms {
  Swap, after_swaps, are_apart, are_in_range, can_run_together, in_order, is_valid_cap, keep_to,
  none_can_run_sooner, none_wait_needlessly, swaps_on,
}
import ./timeline { Timeline }

// Groups the swaps into rounds, which keep to the cap if there is one.
pub fn schedule(node_count: Size, swaps: [Swap], cap: Int?) -> List<List<Swap>> {
  proved require are_in_range(node_count, swaps), is_valid_cap(cap)
  claim are_equivalent(in_order(result), swaps) and are_runnable(result) and keep_to(result, cap)
  claim if cap is some(most) {
    none_wait_needlessly(result, most)
  } else {
    none_can_run_sooner(result)
  }

  uncapped = pack(node_count, swaps)
  if cap is some(most) { regroup(node_count, uncapped, most) } else { uncapped }
}

// Puts each swap in the first round that comes after all the earlier swaps on its two nodes.
fn pack(node_count: Size, swaps: [Swap]) -> List<List<Swap>> {
  proved require are_in_range(node_count, swaps)
  claim are_rounds_of(result, swaps)
  claim every round in result { are_in_range(node_count, round) }

  var rounds = List<List<Swap>>(), timeline = Timeline(node_count)
  for done, swap in swaps {
    invariant timeline.free_from.size == node_count and are_free(rounds, timeline)
    invariant were_busy(rounds, timeline)
    invariant are_rounds_of(rounds, swaps[..done])

    at = timeline.earliest(swap.0, swap.1)
    add_to_round(edit rounds, at, swap)
    timeline.add_at(at, swap.0, swap.1)
    prove swaps[..done + 1] == swaps[..done] + [swap]
  }

  rounds
}

// Regroups the rounds that `pack` made, so that none has more than `cap` swaps. Each round takes
// the swaps that are ready, and if there are too many, those that come first in `uncapped`.
//
// That needs no queue. A swap waits for one of the uncapped round before its own, and every round
// from there on is full but the last. So it goes in that last round, or else in one after it.
fn regroup(node_count: Size, take uncapped: List<List<Swap>>, cap: Int) -> List<List<Swap>> {
  proved require cap >= 1, every batch in uncapped { are_in_range(node_count, batch) }
  proved require none_can_run_sooner(uncapped), are_runnable(uncapped)
  claim are_equivalent(in_order(result), in_order(uncapped)) and are_runnable(result)
  claim keep_to(result, cap) and none_wait_needlessly(result, cap)

  var rounds = List<List<Swap>>(), timeline = Timeline(node_count)
  spec batches = uncapped
  for done, batch in take uncapped {
    invariant if done == 0 {
      rounds.is_empty()
    } else {
      are_full_after(rounds, timeline, batches[done - 1], cap)
    }

    spec before = in_order(rounds)
    add_batch(edit rounds, edit timeline, batch, cap)
    proof both_go_on(before, in_order(batches[..done]), batch)
  }

  rounds
}

// Adds the swaps of one uncapped round. They fill the unfinished round if they're ready for it, and
// then new rounds one by one.
fn add_batch(edit rounds: List<List<Swap>>, edit timeline: Timeline, batch: [Swap], cap: Int) {
  proved require cap >= 1, are_capped(rounds, timeline, cap)
  proved require are_in_range(timeline.free_from.size, batch), can_run_together(batch)
  proved require every swap in batch {
    are_full(rounds, timeline.earliest(swap.0, swap.1), rounds.size - 1, cap)
  }

  claim timeline.free_from.size == old timeline.free_from.size and are_capped(rounds, timeline, cap)
  claim are_equivalent(in_order(rounds), in_order(old rounds) + batch)
  claim are_full_after(rounds, timeline, batch, cap)

  unfinished = max(rounds.size - 1, 0)
  for done, swap in batch {
    invariant old rounds.size <= rounds.size
      and are_full(rounds, unfinished + 1, rounds.size - 1, cap)
    invariant every i in 0..done {
      unfinished < min(timeline.free_from[batch[i].0], timeline.free_from[batch[i].1])
    }

    invariant every i in done..batch.size {
      timeline.free_from[batch[i].0] == (old timeline).free_from[batch[i].0]
        and timeline.free_from[batch[i].1] == (old timeline).free_from[batch[i].1]
    }

    ready = timeline.earliest(swap.0, swap.1)
    at = round_with_room(rounds, max(ready, unfinished), cap)

    // No round that the swap passes over had room for it.
    prove are_full(rounds, ready, at, cap)

    spec before = in_order(rounds)
    book(edit rounds, edit timeline, at, swap, cap)
    proof both_go_on(before, in_order(old rounds) + batch[..done], [swap])
    prove in_order(old rounds) + batch[..done + 1] == in_order(old rounds) + batch[..done] + [swap]
  }
}

// Puts a swap in the first round that has room for it, once its nodes are free.
fn book(edit rounds: List<List<Swap>>, edit timeline: Timeline, at: Size, swap: Swap, cap: Int) {
  proved require cap >= 1, are_capped(rounds, timeline, cap)
  proved require are_in_range(timeline.free_from.size, [swap])
  proved require timeline.earliest(swap.0, swap.1) <= at <= rounds.size
  proved require are_full(rounds, timeline.earliest(swap.0, swap.1), at, cap)
  proved require at == rounds.size or rounds[at].size < cap
  claim are_capped(rounds, timeline, cap)
  claim are_equivalent(in_order(rounds), in_order(old rounds) + [swap])
  claim rounds.size == max(old rounds.size, at + 1)
  claim every i in 0..old rounds.size { (old rounds)[i].size <= rounds[i].size }
  claim timeline.free_from
    == (old timeline).free_from.with_item_at(swap.0, at + 1).with_item_at(swap.1, at + 1)

  add_to_round(edit rounds, at, swap)
  timeline.add_at(at, swap.0, swap.1)
}

// The round `wanted` if it has room, or else the last round if that has, or else a new one.
fn round_with_room(rounds: [List<Swap>], wanted: Size, cap: Int) -> Size {
  proved require wanted <= rounds.size

  if wanted == rounds.size or rounds[wanted].size < cap { return wanted }
  if rounds[rounds.size - 1].size < cap { rounds.size - 1 } else { rounds.size }
}

fn add_to_round(edit rounds: List<List<Swap>>, at: Size, swap: Swap) {
  proved require at <= rounds.size
  proved require every later in at..rounds.size {
    every other in rounds[later] { are_apart(other, swap) }
  }

  claim are_equivalent(in_order(rounds), in_order(old rounds) + [swap])

  if at == rounds.size {
    rounds.push([swap])
  } else {
    spec front = in_order(rounds[..at]) + rounds[at]
    spec back = in_order(rounds[at + 1..])
    proof split_at_round(rounds, at)
    proof swap_can_wait(front, swap, back)
    rounds[at].push(swap)
    prove in_order(rounds) == front + [swap] + back
  }
}

spec fn are_rounds_of(rounds: [List<Swap>], swaps: [Swap]) -> Bool {
  are_equivalent(in_order(rounds), swaps) and none_can_run_sooner(rounds) and are_runnable(rounds)
}

spec fn are_runnable(rounds: [List<Swap>]) -> Bool {
  every round in rounds { not round.is_empty() and can_run_together(round) }
}

// All that holds of the rounds while they're filled under a cap.
spec fn are_capped(rounds: [List<Swap>], timeline: Timeline, cap: Int) -> Bool {
  are_free(rounds, timeline)
    and were_busy(rounds, timeline)
    and are_runnable(rounds)
    and keep_to(rounds, cap)
    and none_wait_needlessly(rounds, cap)
}

// None of the rounds `from..until` has room.
spec fn are_full(rounds: [List<Swap>], from: Int, until: Int, cap: Int) -> Bool {
  every at, round in rounds {
    if from <= at < until { round.size >= cap }
  }
}

// Whatever waits for a swap of this batch finds no room before the last round.
spec fn are_full_after(rounds: [List<Swap>], timeline: Timeline, batch: [Swap], cap: Int) -> Bool {
  are_in_range(timeline.free_from.size, batch) and every (a, b) in batch {
    are_full(rounds, min(timeline.free_from[a], timeline.free_from[b]), rounds.size - 1, cap)
  }
}

// The two lists have the same swaps, with the same order and the same effect on every node.
spec fn are_equivalent(a: [Swap], b: [Swap]) -> Bool {
  is_permutation(a, b) and every node: Int {
    swaps_on(a, node) == swaps_on(b, node) and after_swaps(a, node) == after_swaps(b, node)
  }
}

// No round uses a node from its `free_from` on.
spec fn are_free(rounds: [List<Swap>], timeline: Timeline) -> Bool {
  (every at in timeline.free_from { at <= rounds.size }) and every at, round in rounds {
    are_in_range(timeline.free_from.size, round) and every swap in round {
      at < timeline.free_from[swap.0] and at < timeline.free_from[swap.1]
    }
  }
}

// The round just before a node's `free_from` does use it.
spec fn were_busy(rounds: [List<Swap>], timeline: Timeline) -> Bool {
  every node, at in timeline.free_from {
    if 0 < at <= rounds.size {
      any swap in rounds[at - 1] { swap.0 == node or swap.1 == node }
    }
  }
}

proof fn split_at_round(rounds: [List<Swap>], at: Size) {
  require at < rounds.size
  claim in_order(rounds) == in_order(rounds[..at]) + rounds[at] + in_order(rounds[at + 1..])
}

// A swap can be put off until after others that it shares no node with.
proof fn swap_can_wait(front: [Swap], swap: Swap, back: [Swap]) {
  require every other in back { are_apart(other, swap) }
  claim are_equivalent(front + [swap] + back, front + back + [swap])

  prove every node: Int {
    swaps_on(front + [swap] + back, node) == swaps_on(front + back + [swap], node)
  } by {
    prove swaps_on([swap], node).is_empty() or swaps_on(back, node).is_empty()
  }

  if back.size > 0 { swap_can_wait(front, swap, back[..back.size - 1]) }
}

// Equivalent lists still are once the same swaps follow each.
proof fn both_go_on(a: [Swap], b: [Swap], more: [Swap]) {
  require are_equivalent(a, b)
  claim are_equivalent(a + more, b + more)

  if more.size > 0 { both_go_on(a, b, more[..more.size - 1]) }
}
