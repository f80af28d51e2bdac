test "an amount is shared in proportion" {
  expect share_out(300, [100, 200, 0, 700]) == [30, 60, 0, 210]
}

test "odd pennies go to the largest remainders, and then to the earliest items" {
  expect share_out(10, [100, 200, 400]) == [1, 3, 6]
  expect share_out(101, [500, 500, 500]) == [34, 34, 33]
}

test "everything or nothing can be shared" {
  expect share_out(7, [3, 0, 4]) == [3, 0, 4]
  expect share_out(0, [0, 0]) == [0, 0]
  expect share_out(0, []).is_empty()
}

test "the largest amounts don't overflow" {
  most = 99_999_999_99
  expect share_out(2 * most - 2, [most, most]) == [most - 1, most - 1]
}
