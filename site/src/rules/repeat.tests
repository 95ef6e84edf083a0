test "a count that divides the segments is kept" {
  wanted = each(1, 2, 3, 4, 6, 8, 12, 24)
  expect snap(wanted, 24) == wanted
}

test "any other count goes to the nearest that does, up or down" {
  expect snap(9, 24) == 8
  expect snap(11, 24) == 12
  expect snap(70, 24) == 24
  expect period(11, 24) == 2
}

test "a tie goes to the smaller count" {
  expect snap(5, 24) == 4
  expect snap(10, 24) == 8
}

test "a prime number of segments allows one repeat, or one on each segment" {
  expect snap(7, 13) == 1
  expect snap(8, 13) == 13
}
