// Times quick plans on large graphs with hubs, and fails if one is slow to make or has the wrong
// size. test/hubs.sh runs it.

import random
import tokenswap { Edge, Plan, Token }
import ../samples/requests { clique, laid_on, line, renamed, ring, span, spokes, tokens_to, turn }

type Request { node_count: Size, edges: List<Edge>, tokens: List<Token> }

type Missed { expected: Text }

Missed is Shown {
  fn text(self) -> Text { "expected {@expected}" }
}

fn timed(name: Str, request: Request, cap: Int? = none, limit: Duration = 10s) -> Plan {
  started = Clock.monotonic()
  plan = tokenswap.quick_plan(request.node_count, request.edges, request.tokens, cap)
  elapsed = Clock.monotonic() - started

  size = "{plan.swaps.size} swaps in {plan.rounds.size} rounds"
  Console.print("{name}: {size}, {elapsed.float_seconds().to_fixed(2)} s")
  if elapsed >= limit { fail Missed { expected: "under {limit} for {name}" } }
  plan
}

fn expect_size(plan: Plan, swaps: Int, rounds: Int) {
  if (plan.swaps.size, plan.rounds.size) != (swaps, rounds) {
    fail Missed { expected: "{swaps} swaps in {rounds} rounds" }
  }
}

fn expect_within(plan: Plan, rounds: Int) {
  if plan.rounds.size > rounds { fail Missed { expected: "at most {rounds} rounds" } }
}

// Adds a token that's home on each empty node.
fn filled(node_count: Size, tokens: [Token]) -> List<Token> {
  starts = Set.of(tokens.map(token => token.start))
  empty = span(0, node_count).filter(node => not starts.has(node))
  tokens + empty.map(node => Token { start: node, target: node })
}

// Some machines are all joined, and the first serves the rest of 10,000 nodes.
fn cluster(machines: Size, take tokens: List<Token>) -> Request {
  edges = clique(machines) + spokes(0, span(machines, 10_000))
  Request { node_count: 10_000, edges, tokens }
}

fn two_tokens_on_a_cluster() {
  trade = cluster(1000, turn([1, 1000]))
  names = span(0, 10_000).map(node => (371 * node + 5000) % 10_000)
  (edges, tokens) = renamed(trade.edges, trade.tokens, names)
  full = cluster(500, filled(10_000, trade.tokens))
  expect_size(timed("two tokens on a cluster of 1,000", trade), 3, 3)
  expect_size(timed("the same, with a cap of 1", trade, cap: 1), 3, 3)
  expect_size(timed("the same, renumbered", Request { ..trade, edges, tokens }), 3, 3)
  expect_size(timed("two on a full cluster of 500", full), 3, 3)
}

fn two_tokens_on_a_star() {
  edges = spokes(0, span(1, 40_000)) + [(1, 2)]
  early = Request { node_count: 40_000, edges, tokens: turn([3, 4]) }
  late = Request { ..early, tokens: turn([39_998, 39_999]) }
  expect_size(timed("two tokens on a star of 40,000 with one more edge", early), 3, 3)
  expect_size(timed("the same, on its last two nodes", late), 3, 3)
}

fn tokens_on_two_hubs() {
  shared = span(2, 100_000)
  edges = spokes(0, shared) + spokes(1, shared)
  trade = Request { node_count: 100_000, edges, tokens: turn([0, 1]) }
  expect_size(timed("tokens on two hubs that share 99,998 nodes", trade), 4, 2)
  expect_size(timed("the same, with a cap of 2", trade, cap: 2), 4, 2)
  expect_size(timed("the same, with a cap of 1", trade, cap: 1), 3, 3)
}

fn many_tokens_on_a_cluster() {
  expect_within(timed("a turn of a cluster of 500", cluster(500, turn(span(1, 500)))), 20)

  mixed = cluster(500, tokens_to(span(0, 10_000).map(node => 371 * node % 10_000)))
  ordinary = tokenswap.plan(10_000, mixed.edges, mixed.tokens)
  expect_within(timed("a shuffle of it and its clients", mixed, limit: 20s), ordinary.rounds.size)
}

type Shape = line | ring | star | cluster | mesh

fn joined(shape: Shape, nodes: [Int], edit rng: random.Rng) -> List<Edge> {
  count = nodes.size
  edges = match shape {
    :line => line(count)
    :ring => ring(count)
    :star => spokes(0, span(1, count))
    :cluster => clique(count)
    :mesh => line(count) + span(0, count).map(node => (node, rng.below(count)))
  }

  laid_on(edges, nodes)
}

// A few hubs in a core of any shape, with racks of any shape hanging on them. A rack is joined to
// one hub or to several, by one of its nodes or by all.
fn any_network(node_count: Size, edit rng: random.Rng) -> List<Edge> {
  hub_count = [1, 1, 2, 3, 8][rng.below(5)]
  core = span(0, hub_count + [0, 20, 500][rng.below(3)])
  var edges = joined(Shape.all[rng.below(5)], core, edit rng), first = core.size

  shape = Shape.all[rng.below(5)]
  largest = [1, 1, 3, 12, if shape == :cluster { 24 } else { node_count }][rng.below(5)]
  (uplinks, gates) = (1 + rng.below(min(hub_count, 3)), [1, largest][rng.below(2)])
  while first < node_count {
    rack = span(first, min(first + 1 + rng.below(largest), node_count))
    edges.extend(joined(shape, rack, edit rng))
    for _ in 0..uplinks {
      edges.extend(spokes(rng.below(hub_count), rack.first_items(gates)))
    }

    first += rack.size
  }

  edges
}

// Up to twenty tokens move, and perhaps a hub's among them. The other nodes are empty or in order.
fn any_request(node_count: Size, edit rng: random.Rng) -> Request {
  var movers = span(1, node_count)
  rng.shuffle(edit movers)
  movers.truncate(2 + rng.below(19))
  if rng.chance(0.5) { movers[0] = 0 }

  network = any_network(node_count, edit rng)
  trips = if rng.chance(0.3) { filled(node_count, turn(movers)) } else { turn(movers) }

  var names = span(0, node_count)
  if rng.chance(0.5) { names.reverse() }
  if rng.chance(0.4) { rng.shuffle(edit names) }
  (edges, tokens) = renamed(network, trips, names)
  Request { node_count, edges, tokens }
}

// Wherever the hubs are and however the nodes are numbered, a few tokens only take seconds.
fn few_tokens_on_any_network() {
  for seed in 0..60 {
    var rng = random.new(u64(seed))
    request = any_request(50_000, edit rng)
    cap: Int? = if rng.chance(0.3) { 1 + rng.below(4) } else { none }
    _ = timed("a few tokens on network {seed}", request, cap)
  }
}

fn main() {
  two_tokens_on_a_cluster()
  two_tokens_on_a_star()
  tokens_on_two_hubs()
  many_tokens_on_a_cluster()
  few_tokens_on_any_network()
}
