// Large requests that need little work. Each takes about a second, but would run far past a test's
// limit of 30 seconds if every token cost a search of the whole graph. So don't raise that limit.

import tokenswap
import ./requests { grid, tokens_to }

test "a request that would take gigabytes to plan is refused at once for its last token" {
  targets = List.filled_by(40_000, node => 39_999 - node) + [40_001]
  expect tokenswap.plan(40_002, grid(200), tokens_to(targets)) fails :unreachable(40_000)
}
