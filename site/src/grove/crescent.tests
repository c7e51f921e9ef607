const facing_south = Crescent {
  id: 1,
  tree: Spot { east: 10, south: 10 },
  facing: 180,
  radius: 2,
  bank_cm: 30,
}

fn is_at(point: Point, x: F64, y: F64) -> Bool { (point - vec2(x, y)).length() < 0.001 }

test "looking south from the centre, the left tip is to the east" {
  expect is_at(facing_south.centre(), 10.0, 9.0) and is_at(facing_south.belly(), 10.0, 11.0)
  expect is_at(facing_south.left_tip(), 12.0, 9.0) and is_at(facing_south.right_tip(), 8.0, 9.0)
}

test "a crescent turns about its tree" {
  turned = Crescent { ..facing_south, facing: 90 }
  expect is_at(turned.belly(), 11.0, 10.0) and is_at(turned.left_tip(), 9.0, 8.0)
}

test "a bearing is the same after it has been a direction" (bearing: Bearing) {
  expect bearing_of(direction_of(F64(bearing))) == bearing
}

test "the earth is the bank's length times its section" {
  // It's 6.283 m long, 25 cm wide on top and 85 cm at the foot.
  expect facing_south.earth().is_near(6.283 * 0.3 * (0.25 + 0.85) / 2.0, 0.001)
}

fn earth_of(radius: Radius, bank_cm: BankCm, dug_cm: DugCm) -> Text {
  Crescent { ..facing_south, radius, bank_cm, dug_cm }.earth().to_fixed(2)
}

// It's the bank's or the hole's, whichever is more.
test earth_of {
  2.5, 30, 0  => "1.30"
  2.5, 30, 5  => "1.30"
  2.5, 30, 10 => "1.30"
  4, 20, 5    => "1.13"
  4, 20, 10   => "2.06"
}

test "the hole's earth is that of its layers, each a millimetre thick" (
  radius: Radius,
  bank_cm: BankCm,
  dug_cm: DugCm,
) {
  foot = to_float(radius) - 0.125 - F64(bank_cm) / 100.0
  layers = List.filled_by(10 * dug_cm, i => foot - (F64(i) + 0.5) / 1000.0)
  hole = layers.sum(out => pi * out * out / 2.0 / 1000.0)
  undug = Crescent { ..facing_south, radius, bank_cm }
  expect Crescent { ..undug, dug_cm }.earth().is_near(max(undug.earth(), hole), 0.0001)
}

test "crescents overlap only if one reaches into the other" {
  // Each foot is 2.425 m from its centre peg.
  expect facing_south.overlaps(facing_south)
  expect facing_south.overlaps(Crescent { ..facing_south, tree: Spot { east: 14.8, south: 10 } })
  expect not facing_south.overlaps(Crescent {
    ..facing_south,
    tree: Spot { east: 14.9, south: 10 },
  })

  expect not facing_south.overlaps(Crescent {
    ..facing_south,
    tree: Spot { east: 10, south: 12.5 },
  })
}
