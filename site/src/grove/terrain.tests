import random
import vectors { vec2 }
import ./plot { Metres }
import ./slopes { fullest, rolling, slope_needing_300, terrain_of }

test "the patches cover the plot exactly" {
  plot = each(Plot { width: 13, length: 10 }, Plot { width: 60, length: 45 })
  terrain = Terrain(plot, [])
  patches = terrain.drainage.surface.plot_patches()
  expect terrain.grid.square_metres(patches.size) == F64(plot.width * plot.length)
  expect terrain.grid.litres(1000 * patches.size) == plot.width * plot.length
  expect patches.all(patch => terrain.grid.patch_at(terrain.grid.middle_of(patch)) == patch)
}

test "rain runs straight down an even slope, and off the bottom" {
  terrain = terrain_of(slope_needing_300())
  end = terrain.drainage.end[terrain.grid.patch_at(vec2(7.1, 3.0))]
  expect terrain.grid.middle_of(end) == vec2(7.125, 20.125)
}

test "a height between patches is the spline's to half a centimetre, on the plot or off it" {
  plan = fullest(:bowl)
  terrain = Terrain(Plot { width: 55, length: 60 }, plan.readings)
  for step in 0..1000 {
    point = vec2(F64(step * 37 % 590) / 10.0 - 2.0, F64(step * 53 % 640) / 10.0 - 2.0)
    expect terrain.height(point).is_near(terrain.spline.height(point), 0.005)
  }
}

// The first 25 heights are 5 m apart. Each of the others is entered at some time after its
// neighbour.
test "wrong heights that are under a metre from earlier ones change no ground" (seed: u64) {
  var rng = random.new(seed)
  plan = rolling(edit rng, Plot { width: 20, length: 20 }, 0.2 * rng.float(), 0.3 * rng.float())
  var readings = copy plan.readings
  for _ in 0..=rng.below(20) {
    near = plan.readings[rng.below(25)]
    at = plan.plot.moved(near.at, rng.below(199) - 99, rng.below(199) - 99)
    if (at.point() - near.at.point()).length() > 0.99999 { continue }
    first = 1 + (readings.find(near) else panic("it's still listed"))
    height = near.height + Metres.units(1 + rng.below(100))
    readings.insert(first + rng.below(readings.size - first + 1), Reading { at, height })
  }

  (with_them, without) = (Terrain(plan.plot, readings), terrain_of(plan))
  expect with_them.overall_fall() == without.overall_fall() and with_them == without
}
