test "a draft counts rounds, and leaves out a swap of two empty nodes" {
  var draft = Draft([2, none, none, none], 2)
  draft.swap(2, 3)
  draft.swap(0, 1)
  expect draft.swaps == [(0, 1)] and not draft.is_late() and not draft.is_done()
  draft.swap(1, 2)
  expect draft.rounds == 2 and draft.is_late() and draft.is_done()
}

test "empty nodes get the spare places in order" {
  expect fill_places([]) == []
  expect fill_places([none, 0, none, 2, none]) == [1, 0, 3, 2, 4]
}
