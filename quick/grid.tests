// 0 - 1 - 2
// |   |   |
// 3 - 4 - 5
const rack = [(0, 1), (1, 2), (3, 4), (4, 5), (0, 3), (1, 4), (2, 5)]

test "a grid's rows run along its shorter side" {
  expect Grid.find(Graph(6, rack)) is some(found) and found.rows == [[0, 3], [1, 4], [2, 5]]
}

test "a grid that lacks an edge, or has a node too many, isn't whole" {
  broken = each(0..rack.size)
  expect Grid.find(Graph(6, rack.filter(edge => edge != rack[broken]))) is none
  expect Grid.find(Graph(7, rack[..] + [(each(0..6), 6)])) is none
}
