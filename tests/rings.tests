// How many rounds it takes to turn a full ring.

import tokenswap { Edge, Token }
import ./requests { renamed, ring, span, tokens_to }

fn turn(node_count: Size, steps: Int) -> List<Token> {
  tokens_to(span(0, node_count).map(node => (node + steps) % node_count))
}

fn expect_quick_half_turn(node_count: Size, edges: [Edge], tokens: [Token]) {
  expect tokenswap.plan(node_count, edges, tokens).rounds.size < 4 * node_count
  expect tokenswap.quick_plan(node_count, edges, tokens).rounds.size <= node_count
}

test "half a turn is quick with one pair of tokens listed out of order" {
  (node_count, first) = each((60, 48), (1000, 750), (2000, 1500))
  var tokens = turn(node_count, node_count / 2)
  tokens.swap(first, first + 1)
  expect_quick_half_turn(node_count, ring(node_count), tokens)
}

test "half a turn is quick with its tokens listed round the ring from the middle" {
  (node_count, first) = each((40, 19), (1000, 499))
  tokens = turn(node_count, node_count / 2)
  expect_quick_half_turn(node_count, ring(node_count), tokens[first..] + tokens[..first])
}

test "half a turn is quick when two nodes trade names" {
  var names = span(0, 1000)
  names.swap(750, 751)
  (edges, tokens) = renamed(ring(1000), turn(1000, 500), names)
  expect_quick_half_turn(1000, edges, tokens.sorted_by(token => token.start))
}
