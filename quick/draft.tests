test "a draft counts rounds, and leaves out a swap of two empty nodes" {
  var draft = Draft([2, none, none, none], 2, 100)
  draft.swap(2, 3)
  draft.swap(0, 1)
  expect draft.swaps == [(0, 1)] and not draft.is_late() and not draft.is_done()
  draft.swap(1, 2)
  expect draft.rounds == 2 and draft.is_late() and draft.is_done()
}

test "a draft should be given up at its limit on rounds, or at its limit on swaps" {
  (rounds_to_beat, max_swaps) = each((2, 100), (100, 2))
  var draft = Draft([3, none, none, none], rounds_to_beat, max_swaps)
  draft.swap(0, 1)
  expect not draft.should_give_up()
  draft.swap(1, 2)
  expect draft.should_give_up() and draft.is_late() == (rounds_to_beat == 2)
}

test "empty nodes get the spare places in order" {
  expect fill_places([]) == []
  expect fill_places([none, 0, none, 2, none]) == [1, 0, 3, 2, 4]
}
