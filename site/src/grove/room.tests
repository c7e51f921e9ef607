// The room and the rim of a plain basin, alone and between neighbours, against the slow model.
import random
import ./bank_model { Site, expect_as_modelled, model_of }
import ./crescent { Crescent }
import ./drawn_sites { draw_neighbours, draw_site }
import ./grid { in_metres }
import ./grove { Grove }
import ./plot { Plot, Spot }
import ./samples { example }
import ./slopes { terrain_of }
import ./watering { Watering }

test "any lone crescent has the room, the level and the warning that its bank gives it" (
  seed: u64,
) {
  set_time_limit(120s)
  var rng = random.new(seed)
  for _ in 0..4 { expect_as_modelled(draw_site(edit rng)) }
}

test "the example's uneven ground gets the same bank" {
  plan = example()
  terrain = terrain_of(plan)
  grove = Grove(terrain, plan.crescents)
  levels = Watering.brimful(grove.hillside).levels
  for tree in grove.trees {
    model = model_of(tree.crescent, point => terrain.spline.height(point))
    level = levels.get(tree.crescent.id) else panic("each of them holds water")
    expect F64(terrain.grid.litres(tree.capacity)).is_near(model.litres, model.litres / 10.0)
    expect in_metres(level).is_near(min(model.lower_tip, model.lowest_top), 0.005)
  }
}

test "on a large plot, a close neighbour doesn't dam a basin's overflow" {
  crescent = Crescent {
    id: 1,
    tree: Spot { east: 11.67, south: 21.32 },
    facing: 45,
    radius: 2.8,
    bank_cm: 36,
  }

  site = Site {
    plot: Plot { width: 52, length: 53 },
    north_east: -3.68,
    south_west: 3.75,
    crescent,
  }

  neighbour = Crescent { ..crescent, id: 2, tree: Spot { east: 15.2, south: 26.5 }, facing: 27 }
  expect_as_modelled(site, neighbours: [neighbour])
}

test "a close neighbour gives no pond to a crescent that faces across the slope" {
  crescent = Crescent {
    id: 1,
    tree: Spot { east: 12.19, south: 9.2 },
    facing: 46,
    radius: 5.91,
    bank_cm: 10,
  }

  site = Site { plot: Plot { width: 52, length: 52 }, north_east: 0.84, south_west: 1.23, crescent }
  neighbour = Crescent { ..crescent, id: 2, tree: Spot { east: 1.15, south: 3.82 } }
  expect_as_modelled(site, neighbours: [neighbour])
}

// These stood 54 mm and 7 mm above their rims. The overflow got below the bank, but then into a
// corner between two walls.
test "a close neighbour's wall doesn't trap the overflow just past a tip" {
  sideways = Crescent {
    id: 1,
    tree: Spot { east: 30.44, south: 47 },
    facing: 72,
    radius: 3.51,
    bank_cm: 20,
  }

  expect_as_modelled(
    Site {
      plot: Plot { width: 52, length: 51 },
      north_east: 0.93,
      south_west: 7.44,
      crescent: sideways,
    },
    neighbours: [Crescent { ..sideways, id: 2, tree: Spot { east: 26.49, south: 40.17 } }],
  )

  steep = Crescent {
    id: 1,
    tree: Spot { east: 27.18, south: 13.24 },
    facing: 327,
    radius: 3.68,
    bank_cm: 27,
  }

  expect_as_modelled(
    Site {
      plot: Plot { width: 52, length: 53 },
      north_east: 11.06,
      south_west: -4.78,
      crescent: steep,
    },
    neighbours: [
      Crescent { ..steep, id: 2, tree: Spot { east: 20.95, south: 18.85 } },
      Crescent { ..steep, id: 3, tree: Spot { east: 33.34, south: 7.89 } },
    ],
  )
}

test "neighbours whose banks are clear of a basin's leave it its room and rim" (seed: u64) {
  set_time_limit(120s)
  var rng = random.new(seed)
  for _ in 0..4 {
    site = draw_site(edit rng)
    expect_as_modelled(site, neighbours: draw_neighbours(edit rng, site))
  }
}
