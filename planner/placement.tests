fn three_on_a_line_of_four() -> Placement {
  Placement(
    Graph(4, [(0, 1), (1, 2), (2, 3)]),
    List.filled_by(3, node => Token { start: node, target: node }),
  )
}

test "a swap with an empty node moves one token" {
  var placement = three_on_a_line_of_four()
  placement.swap(2, 3)
  expect placement.occupants == [0, 1, none, 2] and placement.swaps == [(2, 3)]
}

test "three nodes are rotated by two swaps" {
  var placement = three_on_a_line_of_four()
  placement.rotate([0, 1, 2])
  expect placement.occupants == [2, 0, 1, none] and placement.swaps == [(1, 2), (0, 1)]
}
