test "a line is cut in the middle" {
  cut = Cut(Graph(4, [(0, 1), (1, 2), (2, 3)]))
  expect cut.sides == [:right, :right, :left, :left] and cut.parts() == [[2, 3], [0, 1]]
}

test "the halves stay connected, even if that makes them uneven" {
  expect Cut(Graph(4, [(0, 1), (0, 2), (0, 3)])).sides == [:left, :left, :right, :left]
}
