test "an edge goes both ways, and joins only its own ends" {
  graph = Graph(4, [(0, 1), (2, 1), (1, 0)])
  a = each(0..4)
  b = each(0..4)
  expect graph.has_edge(a, b) == [(0, 1), (1, 0), (1, 2), (2, 1)].has((a, b))
}

test "a node is never its own neighbor" { expect not Graph(1, [(0, 0)]).has_edge(0, 0) }
