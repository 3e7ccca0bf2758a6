test "a swap by the region's numbers is made on the draft's nodes, after its earlier swaps" {
  var draft = Draft([1, 0, 4, none, 2], 3, 100)
  draft.swap(3, 4)

  var work = Workspace(Graph(5, [(0, 1), (1, 2), (2, 3), (3, 4)]), [2, 3, 4], draft)
  expect work.region.targets == [2, 0, none] and work.earliest(0, 1) == 1
  work.swap(0, 1)
  expect not work.should_give_up()
  work.swap(1, 2)
  expect work.should_give_up()

  finished = work.into_draft()
  expect finished.swaps == [(3, 4), (2, 3), (3, 4)] and finished.targets == [1, 0, 2, none, 4]
}
