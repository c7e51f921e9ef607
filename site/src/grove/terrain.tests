import vectors { vec2 }
import ./slopes { even_slope, fullest }

test "the patches cover the plot exactly" {
  plot = each(Plot { width: 13, length: 10 }, Plot { width: 60, length: 45 })
  terrain = Terrain(plot, [])
  patches = terrain.drainage.surface.plot_patches()
  expect terrain.grid.square_metres(patches.size) == F64(plot.width * plot.length)
  expect terrain.grid.litres(1000 * patches.size) == plot.width * plot.length
  expect patches.all(patch => terrain.grid.patch_at(terrain.grid.middle_of(patch)) == patch)
}

test "rain runs straight down an even slope, and off the bottom" {
  terrain = Terrain(even_slope().plot, even_slope().readings)
  end = terrain.drainage.end[terrain.grid.patch_at(vec2(7.1, 3.0))]
  expect terrain.grid.middle_of(end) == vec2(7.125, 20.125)
}

test "a height between patches is the spline's to half a centimetre, on the plot or off it" {
  plan = fullest(:bowl)
  terrain = Terrain(Plot { width: 55, length: 60 }, plan.readings)
  for step in 0..1000 {
    point = vec2(F64(step * 37 % 590) / 10.0 - 2.0, F64(step * 53 % 640) / 10.0 - 2.0)
    expect terrain.height(point).is_near(terrain.spline.height(point), 0.005)
  }
}
