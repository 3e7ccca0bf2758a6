test "a second path goes round the first, where that's no longer" {
  // Each of 0 and 1 can reach each of 4 and 5, by way of either 2 or 3.
  graph = Graph(6, [(0, 2), (0, 3), (1, 2), (1, 3), (2, 4), (2, 5), (3, 4), (3, 5)])
  hops = find_paths(graph, [0, 1], [false, false, false, false, true, true]).keys()
  expect hops.map(((_, to)) => to).sorted() == [2, 3, 4, 5]
}

test "paths that go opposite ways on an edge cancel out" {
  graph = Graph(5, [(0, 1), (1, 2), (2, 3), (3, 4)])
  traffic = find_paths(graph, [2, 0], [false, true, false, false, true])
  expect traffic == Map.of_pairs([((0, 1), 1), ((2, 1), 0), ((2, 3), 1), ((3, 4), 1)])
}
