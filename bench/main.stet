// Times large requests of several shapes, and replays each plan to see that it works. It prints
// the rows of a table in README.md, and test/large.sh compares the two.

import tokenswap { Edge, Plan, Refusal, Swap, Token }
import ../samples/requests {
  broken_grid, grid, line, reversal, shuffle, span, tokens_to, tree, turn,
}

// Lists a grid's edges a node at a time, and not all those across before all those down.
fn by_node(edges: [Edge]) -> List<Edge> { edges.sorted_by(((_, later)) => later) }

// Joins each node of one half to each node of the other.
fn two_halves(half: Size) -> List<Edge> {
  List.filled_by(half * half, index => (index / half, half + index % half))
}

fn brings_home(swaps: [Swap], tokens: [Token]) -> Bool {
  var targets = tokens.map(token => token.target)
  for (a, b) in swaps { targets.swap(a, b) }
  targets.is_sorted()
}

// Returns a plan that has been replayed, and how long it took to make.
fn time(tokens: [Token], make_plan: fn() -> Plan fails Refusal) -> (Plan, Text) {
  started = Clock.monotonic()
  plan = make_plan()
  elapsed = Clock.monotonic() - started

  if not brings_home(plan.swaps, tokens) { panic("the swaps don't work") }
  if not brings_home(plan.rounds.flat_map(round => round), tokens) {
    panic("the rounds don't work")
  }

  (plan, "{elapsed.float_seconds().to_fixed(2)} s")
}

// There's a token on every node, in the order of the nodes.
fn measure(name: Str, edges: [Edge], tokens: [Token], cap: Int? = none) {
  (ordinary, ordinary_time) = time(tokens, () => tokenswap.plan(tokens.size, edges, tokens, cap))
  (quick, quick_time) = time(tokens, () => tokenswap.quick_plan(tokens.size, edges, tokens, cap))
  sizes = [
    ordinary.lower_bound,
    ordinary.swaps.size,
    quick.swaps.size,
    ordinary.lower_bound_on_rounds,
    ordinary.rounds.size,
    quick.rounds.size,
  ]

  cells = sizes.map(size => size.with_commas()).join(" | ")
  Console.print("| {name} | {cells} | {ordinary_time} | {quick_time} |")
}

fn main() {
  million = 1_000_000
  (small, large, huge) = (by_node(grid(30, 30)), by_node(grid(100, 100)), by_node(grid(1000, 1000)))
  short_trips = tokens_to(span(0, million).map(node => node ^ 3))
  (few, many) = (shuffle(900, seed: 1), shuffle(10_000, seed: 1))

  measure("30 × 30 grid, shuffled", small, few)
  measure("100 × 100 grid, shuffled", large, many)
  measure("100 × 100 grid with 7% of links broken, shuffled", by_node(broken_grid(100, 7)), many)
  measure("1,000 × 1,000 grid, with short trips", huge, short_trips)
  measure("line of 2,000, reversed", line(2000), reversal(2000))
  measure("line of a million, shifted by one", line(million), turn(span(0, million)))
  measure("binary tree of 10,000, shuffled", tree(10_000, node => (node - 1) / 2), many)
  measure("star of 10,000, shuffled", tree(10_000, _ => 0), many)
  measure("graph of two joined halves of 500, shuffled", two_halves(500), shuffle(1000, seed: 1))

  measure("30 × 30 grid, shuffled, cap of 50", small, few, cap: 50)
  measure("30 × 30 grid, shuffled, cap of 10", small, few, cap: 10)
  measure("100 × 100 grid, shuffled, cap of 1,000", large, many, cap: 1000)
  measure("1,000 × 1,000 grid, with short trips, cap of 2", huge, short_trips, cap: 2)
  measure("line of 1,000, reversed, cap of 1", line(1000), reversal(1000), cap: 1)
}
