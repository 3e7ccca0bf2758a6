// 0 - 1 - 2
// |   |   |
// 3 - 4 - 5
const rack = [(0, 1), (1, 2), (3, 4), (4, 5), (0, 3), (1, 4), (2, 5)]

test "a path climbs only until the ways from its two ends meet" {
  tree = Tree(Graph(6, rack), [0])
  expect tree.path(4, 5) == [4, 1, 2, 5] and tree.path(5, 1) == [5, 2, 1]
  expect tree.path(3, 3) == [3]
}

test "a path keeps to the stem, even where there's a shorter way" {
  expect Tree(Graph(6, rack), [0, 3, 4, 5, 2]).path(0, 2) == [0, 3, 4, 5, 2]
}
