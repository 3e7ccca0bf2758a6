test "no swaps need no rounds" { expect pack(0, []).is_empty() }

test "a swap joins the earliest round that its nodes are ready for" {
  expect pack(5, [(0, 1), (1, 2), (3, 4)]) == [[(0, 1), (3, 4)], [(1, 2)]]
}

test "a swap never overtakes one that it shares a node with" {
  // The first round has room for (2, 3), but that would move a different token.
  expect pack(4, [(0, 1), (1, 2), (2, 3)]) == [[(0, 1)], [(1, 2)], [(2, 3)]]
}
