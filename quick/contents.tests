test "empty nodes close the chains of tokens, or else stay where they are" {
  var contents = Contents([2, none, 4, 5, none, none])
  expect contents.homes == [2, 1, 4, 5, 0, 3] and contents.holders == [4, 1, 0, 5, 2, 3]
  contents.swap(0, 2)
  expect contents.homes == [4, 1, 2, 5, 0, 3] and contents.holders == [4, 1, 2, 5, 0, 3]
}
