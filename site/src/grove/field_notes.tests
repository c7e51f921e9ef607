test "the usual ways of writing a line all read alike" {
  line =
    each("4 12.5 -1.25", "4,12.5,-1.25", "4, 12.5, -1.25", "4;12,5;-1,25", "4\t12,5\t-1,2504\r\n")
  expect read(line) == [Reading { at: Spot { east: 4, south: 12.5 }, height: -1.25 }]
}

expect read("East,South,Height\n1,2,3\n\n4,5,6").size == 2

test "a line that isn't a reading is named" {
  line = each(
    "1 2",
    "1 2 3 4",
    "1 two 3",
    "101 2 3",
    "-1 2 3",
    "1 2 9000",
    "1 2 1e99",
    "1 2 NaN",
    "a b c",
  )
  expect read("1 2 3\n\n{line}") fails BadLine { number: 3 }
}

test "a line with an empty cell isn't read by cutting a number at its decimal comma" {
  line = each("4,5\t12\t", "4;12,5;", "4;;12,5", "4,5 12", "4\t\t1 250,5")
  expect read(line) fails BadLine { number: 1 }
}

type Centimetres = Int where 0 <= it <= 10_000

// A number as it's written down, with no decimals if it's whole.
fn written(number: Metres, mark: Str) -> Text { "{number}".replace(".00", "").replace(".", mark) }

test "a line is read as it was written, or refused if any of its cells is empty" (
  cells: [(Centimetres, Bool); 3],
) {
  (gap, mark) = each(
    ("\t", "."),
    ("\t", ","),
    (";", "."),
    (";", ","),
    ("; ", ","),
    (" ", "."),
    (" ", ","),
    (", ", "."),
    (", ", ","),
    (" ,", "."),
    (",", "."),
  )
  numbers = cells.map(((cm, is_whole)) => Metres.units(if is_whole { cm / 100 * 100 } else { cm }))
  words = numbers.map(it => written(it, mark))
  expect read(words.join(gap))
    == [Reading { at: Spot { east: numbers[0], south: numbers[1] }, height: numbers[2] }]
  for empty in 0..3 {
    line = List.filled_by(3, i => if i == empty { "" } else { words[i] }).join(gap)
    expect read(line) fails BadLine { number: 1 }
  }
}
