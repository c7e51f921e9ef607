import ./plan { Elevation }
import ./plot { Distance, Metres, Spot }
import ./survey { Survey }

fn reading(east: Distance, south: Distance, height: Elevation) -> Reading {
  Reading { at: Spot { east, south }, height }
}

test "heights in a plane give that plane, even beyond them" {
  ground = Spline([reading(0, 0, 5), reading(10, 0, 4), reading(0, 10, 3), reading(10, 10, 2)])
  expect ground.height(vec2(30.0, 5.0)).is_near(1.0, 0.001)
  expect (ground.fall(vec2(3.0, 3.0)) - vec2(0.1, 0.2)).length() < 0.001
}

test "the ground passes through each height" (centimetres: [u8; 9]) {
  readings = List.filled_by(9, i => {
    reading(
      Metres.units(i % 3 * 700),
      Metres.units(i * 250),
      Metres.units(145_000 + Int(centimetres[i])),
    )
  })

  ground = Spline(readings)
  for each in readings {
    expect ground.height(each.at.point()).is_near(to_float(each.height), 0.001)
  }
}

test "too few heights still give some ground" {
  expect Spline([]).height(vec2(4.0, 4.0)) == 0.0
  expect Spline([reading(1, 1, 7)]).height(vec2(40.0, 4.0)).is_near(7.0, 0.001)
  expect Spline([reading(0, 0, 2), reading(0, 10, 1)]).height(vec2(30.0, 5.0)).is_near(1.5, 0.001)
}

test "any heights at all give a number" (readings: List<Reading>) {
  expect Spline(Survey(readings).in_use).height(vec2(50.0, 50.0)).is_finite()
}

test "heights along one line don't fix a slope" {
  line: List<Reading> = [reading(0, 0, 3), reading(5, 5.1, 2), reading(9, 9, 1)]
  expect not fixes_a_slope([]) and not fixes_a_slope(line[..1]) and not fixes_a_slope(line)
  expect fixes_a_slope(line + [reading(9, 0, 1)])
}
