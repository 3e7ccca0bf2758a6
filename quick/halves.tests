test "a line is cut in the middle" {
  expect sides(Graph(4, [(0, 1), (1, 2), (2, 3)])) == [:right, :right, :left, :left]
}

test "the halves stay connected, even if that makes them uneven" {
  expect sides(Graph(4, [(0, 1), (0, 2), (0, 3)])) == [:left, :left, :right, :left]
}
