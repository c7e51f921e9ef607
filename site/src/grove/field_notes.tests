test "the usual ways of writing a line all read alike" {
  line =
    each("4 12.5 -1.25", "4,12.5,-1.25", "4, 12.5, -1.25", "4;12,5;-1,25", "4\t12,5\t-1,2504\r\n")
  expect read(line) == [Reading { at: Spot { east: 4, south: 12.5 }, height: -1.25 }]
}

expect read("East,South,Height\n1,2,3\n\n4,5,6").size == 2

test "a line that isn't a reading is named" {
  line = each(
    "1 2",
    "1 2 3 4",
    "1 two 3",
    "101 2 3",
    "-1 2 3",
    "1 2 9000",
    "1 2 1e99",
    "1 2 NaN",
    "a b c",
  )
  expect read("1 2 3\n\n{line}") fails BadLine { number: 3 }
}

test "a line with an empty cell isn't read by cutting a number at its decimal comma" {
  line = each("4,5\t12\t", "4;12,5;", "4;;12,5", "4,5 12", "4\t\t1 250,5")
  expect read(line) fails BadLine { number: 1 }
}
