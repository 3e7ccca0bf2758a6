test "a line is cut in the middle" {
  expect Cut(Graph(4, [(0, 1), (1, 2), (2, 3)])).sides == [:right, :right, :left, :left]
}

test "the halves stay connected, even if that makes them uneven" {
  expect Cut(Graph(4, [(0, 1), (0, 2), (0, 3)])).sides == [:left, :left, :right, :left]
}
