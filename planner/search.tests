// 0 - 1 - 2
// |   |   |    6 - 7
// 3 - 4 - 5
fn grid_and_pair() -> Graph {
  Graph(8, [(0, 1), (1, 2), (3, 4), (4, 5), (0, 3), (1, 4), (2, 5), (6, 7)])
}

test "the layers have every shortest path and no other, whatever was searched for before" {
  graph = grid_and_pair()
  var search = Search(graph)
  (first, end) = each((0, 6), (6, 8))
  _ = search.shortest_paths(graph, each(first..end), each(first..end))
  expect search.shortest_paths(graph, 0, 5) == [[5], [2, 4], [1, 3]]
  expect search.shortest_paths(graph, 0, 2) == [[2], [1]]
  expect search.shortest_paths(graph, 7, 6) == [[6]]
  expect search.shortest_paths(graph, 4, 4) == []
}
