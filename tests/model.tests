// The spec's rules, checked in the plainest way and with none of the package's code.

import tokenswap { Edge, Plan, Swap, Token }
import ../samples/requests { span }

pub fn expect_valid(node_count: Size, edges: [Edge], tokens: [Token], plan: Plan) {
  expect_job_done(node_count, edges, tokens, plan)
  expect_each_swap_helps(node_count, edges, tokens, plan.swaps)

  distances = tokens.filter_map(token => distance(edges, token))
  total = distances.sum()
  expect plan.distances == distances and plan.lower_bound == total / 2 + total % 2
  expect plan.lower_bound <= plan.swaps.size <= 2 * total
  expect (distances + [0]).sorted().last() == plan.lower_bound_on_rounds
  expect plan.lower_bound_on_rounds <= plan.rounds.size
}

// The rules of a quick plan that hold for every shape, given the ordinary plan for that request.
pub fn expect_valid_quick(
  node_count: Size,
  edges: [Edge],
  tokens: [Token],
  quick: Plan,
  ordinary: Plan,
) {
  expect_job_done(node_count, edges, tokens, quick)
  expect quick.distances == ordinary.distances and quick.lower_bound == ordinary.lower_bound
  expect quick.lower_bound_on_rounds == ordinary.lower_bound_on_rounds
  expect quick.lower_bound_on_rounds <= quick.rounds.size <= ordinary.rounds.size

  for piece in pieces(node_count, edges) {
    swaps = quick.swaps.count(((a, _)) => piece.has(a))
    if swaps > ordinary.swaps.count(((a, _)) => piece.has(a)) {
      expect rounds_for(quick, piece) < rounds_for(ordinary, piece)
    }

    if tokens.all(token => token.start == token.target or not piece.has(token.start)) {
      expect swaps == 0
    }
  }
}

// The rules of a plan with a cap, given the plan that it should get its swaps from.
pub fn expect_valid_capped(
  node_count: Size,
  edges: [Edge],
  tokens: [Token],
  cap: Int,
  capped: Plan,
  uncapped: Plan,
) {
  expect_job_done(node_count, edges, tokens, capped)
  expect capped.rounds.all(round => round.size <= cap)
  expect capped.swaps == uncapped.swaps and capped.rounds == capped_rounds(uncapped.swaps, cap)
  expect capped.distances == uncapped.distances and capped.lower_bound == uncapped.lower_bound

  var bound = uncapped.lower_bound_on_rounds
  while i128(bound) * cap < uncapped.lower_bound { bound += 1 }
  expect capped.lower_bound_on_rounds == bound and bound <= capped.rounds.size
}

// The rounds that these swaps make under a cap, worked out one round at a time. Each takes the
// swaps that are ready, and of too many, those that run earliest with no cap and then the first.
pub fn capped_rounds(swaps: [Swap], cap: Int) -> List<List<Swap>> {
  var uncapped_round = List<Int>()
  for id, swap in swaps {
    earlier = span(0, id).filter(other => share_a_node(swaps[other], swap))
    uncapped_round.push(earlier.map(other => uncapped_round[other] + 1).max() else 0)
  }

  var waiting = span(0, swaps.size), rounds = List<List<Swap>>()
  while not waiting.is_empty() {
    ready = waiting.filter(id => {
      not waiting.any(other => other < id and share_a_node(swaps[other], swaps[id]))
    })

    chosen = ready.sorted_by(id => (uncapped_round[id], id))[..min(cap, ready.size)]
    rounds.push(chosen.map(id => swaps[id]))
    waiting.retain(id => not chosen.has(id))
  }

  rounds
}

fn share_a_node(a: Swap, b: Swap) -> Bool { [a.0, a.1].any(node => node == b.0 or node == b.1) }

// How many rounds it takes until no swap touches these nodes again.
pub fn rounds_for(plan: Plan, nodes: Set<Int>) -> Int {
  last = plan.rounds.find_last_where(round => round.any(((a, b)) => nodes.has(a) or nodes.has(b)))
  if last is some(at) { at + 1 } else { 0 }
}

fn pieces(node_count: Size, edges: [Edge]) -> List<Set<Int>> {
  var found = List<Set<Int>>()
  for node in 0..node_count {
    if found.any(piece => piece.has(node)) { continue }
    var piece = Set.of([Int(node)])
    while edges.any(((a, b)) => piece.has(a) != piece.has(b)) {
      for (a, b) in edges {
        if piece.has(a) or piece.has(b) { piece.extend([a, b]) }
      }
    }

    found.push(piece)
  }

  found
}

fn expect_job_done(node_count: Size, edges: [Edge], tokens: [Token], plan: Plan) {
  listed = Set.of(edges)
  for (a, b) in plan.swaps { expect a != b and (listed.has((a, b)) or listed.has((b, a))) }

  expect_all_home(node_count, tokens, plan.swaps)
  expect_valid_rounds(node_count, tokens, plan)
}

fn expect_valid_rounds(node_count: Size, tokens: [Token], plan: Plan) {
  var forward = List<Swap>(), each_round_reversed = List<Swap>()
  for round in plan.rounds {
    var nodes = Set<Int>()
    for (a, b) in round { nodes.extend([a, b]) }
    expect nodes.size == 2 * round.size and not round.is_empty()
    forward.extend(round)
    each_round_reversed.extend(round.reversed())
  }

  expect forward.sorted() == plan.swaps.sorted()
  expect_all_home(node_count, tokens, forward)
  expect_all_home(node_count, tokens, each_round_reversed)
}

fn expect_all_home(node_count: Size, tokens: [Token], swaps: [Swap]) {
  var cells = List<Token?>.filled(node_count, none)
  for token in tokens { cells[token.start] = token }
  for (a, b) in swaps {
    expect cells[a] is not none or cells[b] is not none
    cells.swap(a, b)
  }

  for token in tokens { expect cells[token.target] == token }
}

// Whether it's a nudge or part of a rotation, a swap takes some token along one of its arrows.
fn expect_each_swap_helps(node_count: Size, edges: [Edge], tokens: [Token], swaps: [Swap]) {
  var targets = List<Int?>.filled(node_count, none)
  for token in tokens { targets[token.start] = token.target }
  for (a, b) in swaps {
    expect gets_nearer(edges, a, b, targets[a]) or gets_nearer(edges, b, a, targets[b])
    targets.swap(a, b)
  }
}

fn gets_nearer(edges: [Edge], from: Int, to: Int, bound_for: Int?) -> Bool {
  bound_for is some(target)
    and distance(edges, Token { start: to, target }) is some(after)
    and distance(edges, Token { start: from, target }) == after + 1
}

// How far a token is from its target, or none if that's in another piece.
pub fn distance(edges: [Edge], token: Token) -> Int? {
  var reached = Set.of([token.start])
  for hops in 0..=edges.size {
    if reached.has(token.target) { return hops }
    touched = edges.filter(((a, b)) => reached.has(a) or reached.has(b))
    for (a, b) in touched { reached.extend([a, b]) }
  }

  none
}

// The fewest swaps that sort each full arrangement, given as the target of each node's token. Those
// that can't be sorted are left out.
pub fn fewest_swaps(node_count: Size, edges: [Edge]) -> Map<List<Int>, Int> {
  var fewest = Map<List<Int>, Int>(), queue = Deque<(List<Int>, Int)>()
  queue.push_back((List.filled_by(node_count, node => Int(node)), 0))
  while queue.pop_front() is some((targets, count)) {
    if fewest.has(targets) { continue }
    fewest[targets] = count
    for (a, b) in edges {
      var next = copy targets
      next.swap(a, b)
      queue.push_back((next, count + 1))
    }
  }

  fewest
}
