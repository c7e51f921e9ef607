import ./grounds { Bump, bumpy, gully }

test "a ridge parts the water between a pit and the edge" {
  drainage = Drainage(gully([90, 50, 10, 60, 70, 20, 0]))
  expect drainage.end[8..13].map(end => end - 7) == [2, 2, 2, 6, 6]
}

test "a stream follows the true slope, whichever way that falls" {
  angle = F64(each(0..36) * 10).to_radians()
  heights = List.filled_by(101 * 101, i => {
    (-20_000.0 * (F64(i % 101) * angle.cos() + F64(i / 101) * angle.sin())).to_int_clamped()
  })

  drainage = Drainage(Surface { columns: 101, heights })
  path = drainage.path(50 * 101 + 50)
  expect path.size == 51
  for patch in path {
    (x, y) = (F64(patch % 101 - 50), F64(patch / 101 - 50))
    expect (x * angle.sin() - y * angle.cos()).abs() < 2.0
  }
}

test "every drop comes to rest, and never climbs" (bumps: List<Bump>) {
  surface = bumpy(bumps)
  drainage = Drainage(surface)
  for patch in 0..surface.heights.size {
    heights = drainage.path(patch).map(step => surface.heights[step])
    expect heights == heights.sorted().reversed()
  }
}
