// Times large requests of several shapes, and replays each plan to see that it works. It prints
// the rows of the table in README.md, and test/large.sh compares the two.

import random
import tokenswap { Edge, Plan, Refusal, Swap, Token }

fn grid(width: Size, height: Size) -> List<Edge> {
  var edges = List<Edge>()
  for node in 0..width * height {
    if node % width > 0 { edges.push((node - 1, node)) }
    if node >= width { edges.push((node - width, node)) }
  }

  edges
}

// A square grid that lacks the link to the right of every seventh node.
fn broken_grid(side: Size) -> List<Edge> {
  grid(side, side).filter(((a, b)) => b != a + 1 or a % 7 != 0)
}

fn tree(node_count: Size, parent_of: fn(Int) -> Int) -> List<Edge> {
  List.filled_by(node_count - 1, index => (index + 1, parent_of(index + 1)))
}

// Joins each node of one half to each node of the other.
fn two_halves(half: Size) -> List<Edge> {
  List.filled_by(half * half, index => (index / half, half + index % half))
}

fn tokens_by(count: Size, target_of: fn(Int) -> Int) -> List<Token> {
  List.filled_by(count, start => Token { start, target: target_of(start) })
}

fn shuffled(count: Size) -> List<Token> {
  var rng = random.new(1), targets = List.filled_by(count, node => Int(node))
  rng.shuffle(edit targets)
  tokens_by(count, start => targets[start])
}

fn brings_home(swaps: [Swap], tokens: [Token]) -> Bool {
  var targets = tokens.map(token => token.target)
  for (a, b) in swaps { targets.swap(a, b) }
  targets.is_sorted()
}

// Returns a plan that has been replayed, and how long it took to make.
fn time(tokens: [Token], make_plan: fn() -> Plan fails Refusal) -> (Plan, Text) {
  started = Clock.monotonic()
  plan = make_plan()
  elapsed = Clock.monotonic() - started

  if not brings_home(plan.swaps, tokens) { panic("the swaps don't work") }
  if not brings_home(plan.rounds.flat_map(round => round), tokens) {
    panic("the rounds don't work")
  }

  (plan, "{elapsed.float_seconds().to_fixed(2)} s")
}

// There's a token on every node, in the order of the nodes.
fn measure(name: Str, edges: [Edge], tokens: [Token], cap: Int? = none) {
  (ordinary, ordinary_time) = time(tokens, () => tokenswap.plan(tokens.size, edges, tokens, cap))
  (quick, quick_time) = time(tokens, () => tokenswap.quick_plan(tokens.size, edges, tokens, cap))
  sizes = [
    ordinary.lower_bound,
    ordinary.swaps.size,
    quick.swaps.size,
    ordinary.lower_bound_on_rounds,
    ordinary.rounds.size,
    quick.rounds.size,
  ]

  cells = sizes.map(size => size.with_commas()).join(" | ")
  Console.print("| {name} | {cells} | {ordinary_time} | {quick_time} |")
}

fn main() {
  million = 1_000_000
  measure("30 × 30 grid, shuffled", grid(30, 30), shuffled(900))
  measure("100 × 100 grid, shuffled", grid(100, 100), shuffled(10_000))
  measure("100 × 100 grid with 7% of links broken, shuffled", broken_grid(100), shuffled(10_000))
  measure(
    "1,000 × 1,000 grid, with short trips",
    grid(1000, 1000),
    tokens_by(million, node => node ^ 3),
  )
  measure("line of 2,000, reversed", grid(2000, 1), tokens_by(2000, node => 1999 - node))
  measure(
    "line of a million, shifted by one",
    grid(million, 1),
    tokens_by(million, node => (node + 1) % million),
  )
  measure("binary tree of 10,000, shuffled", tree(10_000, node => (node - 1) / 2), shuffled(10_000))
  measure("star of 10,000, shuffled", tree(10_000, _ => 0), shuffled(10_000))
  measure("graph of two joined halves of 500, shuffled", two_halves(500), shuffled(1000))

  measure("30 × 30 grid, shuffled, cap of 50", grid(30, 30), shuffled(900), cap: 50)
  measure("30 × 30 grid, shuffled, cap of 10", grid(30, 30), shuffled(900), cap: 10)
  measure("100 × 100 grid, shuffled, cap of 1,000", grid(100, 100), shuffled(10_000), cap: 1000)
  measure(
    "1,000 × 1,000 grid, with short trips, cap of 2",
    grid(1000, 1000),
    tokens_by(million, node => node ^ 3),
    cap: 2,
  )
  measure(
    "line of 1,000, reversed, cap of 1",
    grid(1000, 1),
    tokens_by(1000, node => 999 - node),
    cap: 1,
  )
}
