// Large requests that need little work. Each takes about a second, but would run far past a test's
// limit of 30 seconds if every token cost a search of the whole graph. So don't raise that limit.

import tokenswap { Edge }
import ./requests { grid, tokens_to }

test "a request that would take gigabytes to plan is refused at once for its last token" {
  targets = List.filled_by(40_000, node => 39_999 - node) + [40_001]
  expect tokenswap.plan(40_002, grid(200), tokens_to(targets)) fails :unreachable(40_000)
}

test "the tokens on a large star trade places without each searching all of it" {
  star: List<Edge> = List.filled_by(200_000, leaf => (leaf, 200_000))
  plan = tokenswap.plan(200_001, star, tokens_to(List.filled_by(200_000, leaf => leaf ^ 1)))
  expect plan.lower_bound == 200_000 and plan.swaps.size == 300_000
}
