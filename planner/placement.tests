fn three_on_a_triangle_with_a_tail() -> Placement {
  Placement(
    Graph(4, [(0, 1), (1, 2), (2, 0), (2, 3)]),
    List.filled_by(3, node => Token { start: node, target: node }),
  )
}

test "a swap with an empty node moves one token" {
  var placement = three_on_a_triangle_with_a_tail()
  placement.swap(2, 3)
  expect placement.occupants == [0, 1, none, 2] and placement.swaps == [(2, 3)]
}

test "three nodes are rotated by two swaps" {
  var placement = three_on_a_triangle_with_a_tail()
  placement.rotate([0, 1, 2])
  expect placement.occupants == [2, 0, 1, none] and placement.swaps == [(1, 2), (0, 1)]
}

test "a rotation comes last to the node that's busiest, and moves the tokens alike" {
  var placement = three_on_a_triangle_with_a_tail()
  placement.swap(2, 3)
  placement.rotate(each([0, 1, 2], [1, 2, 0], [2, 0, 1]))
  expect placement.occupants == [none, 0, 1, 2] and placement.swaps == [(2, 3), (0, 1), (2, 0)]
}
