fn takes_0_to_2(swaps: [Swap]) -> Bool {
  does_the_job(Graph(3, [(0, 1), (1, 2)]), [Token { start: 0, target: 2 }], swaps)
}

test "swaps pass only if they use edges, move tokens and bring every token home" {
  expect takes_0_to_2([(0, 1), (2, 1)])
  expect not takes_0_to_2([(0, 1)])
  expect not takes_0_to_2([(0, 2)])
  expect not takes_0_to_2([(1, 2), (0, 1), (1, 2)])
  expect not takes_0_to_2([(0, 1), each((1, 1), (1, 3), (-1, 1)), (1, 2)])
}
