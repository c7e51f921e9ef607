import ./grounds { gully }

// The bed is at 30, 10 and 20, between a rim of 90 and a rim of 50.
fn trough() -> Basin {
  Basin(Frozen.of(gully([90, 30, 10, 20, 50, 0])), Set.of([7, 8, 9]))
}

test "a basin holds what lies below the lower of its rims" {
  basin = trough()
  expect basin.rim == Rim { height: 50, inside: 9, outside: 10 }
  expect basin.capacity == 20 + 40 + 30
}

test "the water rises level, and then spills" {
  var basin = trough()
  expect basin.level() == 10
  expect basin.fill(20) == 0
  expect basin.level() == 25
  expect basin.fill(75) == 5
  expect basin.fill(7) == 7
  expect (basin.level(), basin.held, basin.spilled) == (50, 90, 12)
}
