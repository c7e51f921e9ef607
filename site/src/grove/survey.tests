import ./plot { Distance, Spot }
import ./samples

fn set_aside(spots: [(Distance, Distance)]) -> List<Bool> {
  Survey(spots.map(((east, south)) => Reading { at: Spot { east, south }, height: 1 })).is_set_aside
}

test "a metre is far enough, in any direction, and a centimetre less isn't" {
  expect set_aside([(10, 10), (10, 11), (9, 10), (10.6, 9.2)]) == [false, false, false, false]
  expect set_aside([(10, 10), (10, 10.99), (9.01, 10), (10.6, 9.21)]) == [false, true, true, true]
}

test "a height that's set aside sets no other aside, so the order matters" {
  expect set_aside([(10, 10), (10, 10.5), (10, 11.2)]) == [false, true, false]
  expect set_aside([(10, 10.5), (10, 10), (10, 11.2)]) == [false, true, true]
}

test "of two heights on one spot, which only a saved plan can have, the second is set aside" {
  expect set_aside([(1, 1), (1, 1)]) == [false, true]
}

test "the example has none that's set aside" {
  expect Survey(samples.example().readings).in_use == samples.example().readings
}
