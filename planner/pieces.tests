test "each node is labeled with the first node of its piece" {
  expect label_pieces(Graph(0, [])) == []
  expect label_pieces(Graph(6, [(5, 2), (4, 1), (0, 5), (3, 3)])) == [0, 1, 0, 3, 1, 0]
}

test "nodes are grouped by label, with the pieces and their nodes in order" {
  expect nodes_by_label([0, 1, 0, 3, 1, 0]).values() == [[0, 2, 5], [1, 4], [3]]
}

test "the first token that can't arrive is named" {
  tokens = [(0, 1), (1, 2), (2, 0)].map(((start, target)) => Token { start, target })
  expect check(Graph(3, [(0, 1)]), tokens) fails :unreachable(1)
}
