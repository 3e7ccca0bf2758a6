// 0 - 1 - 2
// |   |   |
// 3 - 4 - 5
test "the arrows follow a token home, and back there after a nudge" {
  graph = Graph(6, [(0, 1), (1, 2), (3, 4), (4, 5), (0, 3), (1, 4), (2, 5)])
  var search = Search(graph)
  var route = Route.find(graph, edit search, Token { start: 0, target: 5 })
  expect route.hops() == 3 and route.arrows() == [1, 3]

  // Node 2 is as near to the target as 4 is, but it isn't beside 3.
  route.advance(graph, 3)
  expect route.arrows() == [4]

  route.advance(graph, 4)
  route.advance(graph, 5)
  expect route.is_home() and route.arrows().is_empty()

  route.step_aside(graph, 2)
  expect route.node == 2 and route.arrows() == [5]
}
