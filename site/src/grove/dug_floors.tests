// What a dug floor does to a basin's room, by hand and against the slow model.
import random
import ./bank_model { Site, expect_as_modelled }
import ./crescent { Crescent }
import ./drawn_sites { draw_dug_site, draw_neighbours }
import ./grove { Grove }
import ./harvest { Harvest }
import ./plot { Metres, Plot }
import ./slopes { dug, harvest_of, notched, plane, slope_needing_450, terrain_of, usual_at }

test "a dug floor keeps the water that its tree would have spilled to the one below" {
  var plan = slope_needing_450()
  plan.weather.soil = :crusted
  lower = [usual_at(6.5, 15), usual_at(13.5, 15)]
  undug = harvest_of(plan, [usual_at(10, 8)] + lower).outcomes
  expect (undug[0].share.held, undug[0].share.spilled, undug[0].spills_to)
    == (699, 310, some(:tree(2)))
  outcomes = harvest_of(plan, [dug(usual_at(10, 8), 10)] + lower).outcomes
  expect (outcomes[0].capacity - 1360).abs() <= 10 and (outcomes[0].share.held - 1009).abs() <= 10
  expect outcomes[0].share.spilled == 0 and outcomes[1].share.received == 0
}

test "five dug floors have their known rooms, in the model and on the patches" {
  (fall, radius_cm, bank_cm, dug_cm, room) = each(
    (80, 250, 30, 5, 588.0),
    (80, 250, 30, 10, 906.0),
    (80, 400, 20, 5, 2450.0),
    (80, 400, 20, 10, 3470.0),
    (0, 250, 30, 10, 644.0),
  )
  crescent = Crescent { ..usual_at(10, 15), radius: Metres.units(radius_cm), bank_cm, dug_cm }
  plot = Plot { width: 20, length: 20 }
  site = Site { plot, north_east: 0, south_west: Metres.units(-fall), crescent }
  expect site.model().litres.is_near(room, room / 200.0)
  expect_as_modelled(site)
}

test "a dug floor adds its room, and leaves the rim where it was" (seed: u64) {
  set_time_limit(120s)
  var rng = random.new(seed)
  for _ in 0..4 { expect_as_modelled(draw_dug_site(edit rng)) }
}

test "between close neighbours, a dug floor adds its room and keeps its rim" (seed: u64) {
  set_time_limit(120s)
  var rng = random.new(seed)
  for _ in 0..4 {
    site = draw_dug_site(edit rng)
    expect_as_modelled(site, neighbours: draw_neighbours(edit rng, site))
  }
}

// The litres "at most" of a site's crescent, at each depth from 0 to 20 cm.
fn rooms_by_depth(site: Site, older: [Crescent] = [], newer: [Crescent] = []) -> List<Int> {
  plan = plane(site.plot, 0, site.north_east, site.south_west)
  terrain = terrain_of(plan)
  List.filled_by(21, dug_cm => {
    grove = Grove(terrain, older + [dug(site.crescent, dug_cm)] + newer)
    Harvest(grove, plan.weather, 60).outcomes[older.size].capacity
  })
}

test "on an even slope, digging deeper never gives a basin less room" (seed: u64, is_alone: Bool) {
  set_time_limit(120s)
  var rng = random.new(seed)
  site = draw_dug_site(edit rng)
  rooms = rooms_by_depth(site, newer: if is_alone { [] } else { draw_neighbours(edit rng, site) })
  expect rooms == rooms.sorted()
}

// The sites are fixed, since README.md has a rare exception here, of a few litres. In the first,
// digging let the water out sooner.
test "digging deeper gives no less room to these crescents that cross the plot's edge" {
  set_time_limit(120s)
  var rng = random.new(each([9151314438422265857] + List.filled_by(60, seed => u64(seed))))
  var site = draw_dug_site(edit rng)
  site.crescent.tree.east = Metres.units(rng.below(200))
  rooms = rooms_by_depth(site)
  expect rooms == rooms.sorted()
}

// These had 239 L and 946 L at one depth, which stood far above the rim, and much less at the next.
test "a dug floor holds nothing above a rim that's off the plot" {
  (plot, north_east, south_west, crescent) = each(
    (
      Plot { width: 20, length: 15 },
      Metres.units(139),
      Metres.units(-15),
      Crescent { ..usual_at(1.97, 6.69), facing: 186, radius: 4.19, bank_cm: 60 },
    ),
    (
      Plot { width: 53, length: 51 },
      Metres.units(422),
      Metres.units(43),
      notched(Crescent { ..usual_at(0.87, 7.36), facing: 256, radius: 6, bank_cm: 60 }, 0, 1),
    ),
  )
  rooms = rooms_by_depth(Site { plot, north_east, south_west, crescent })
  expect rooms == rooms.sorted()
}

test "where floors overlap, the deeper one counts, so digging the other doesn't fill it in" {
  other = Crescent { ..dug(usual_at(11, 14), each(0, 17)), id: 2 }
  plot = Plot { width: 20, length: 20 }
  site = Site { plot, north_east: 0, south_west: each(0, -0.8), crescent: usual_at(10, 15) }
  rooms = rooms_by_depth(site, older: [other])
  expect rooms == rooms.sorted() and rooms[20] > rooms[0] + 500
}

// These had a pond that didn't reach the bank, or a second one further along the cut. With no
// outlet, it stood above the rim at one depth and not at the next.
test "a floor that faces up a steep slope has one pond along its cut, which spills at the rim" {
  (width, length, north_east, south_west, crescent) = each(
    (17, 18, -655, -122, Crescent { ..usual_at(12.89, 5.55), facing: 281, radius: 6, bank_cm: 10 }),
    (20, 20, 593, 329, Crescent { ..usual_at(7.9, 5.6), facing: 121, radius: 4.93, bank_cm: 25 }),
    (
      20,
      15,
      -147,
      -1257,
      Crescent { ..usual_at(15.39, 2.32), facing: 357, radius: 4.38, bank_cm: 58 },
    ),
    (
      53,
      52,
      215,
      -3019,
      Crescent { ..usual_at(2.24, 50.86), facing: 3, radius: 2.06, bank_cm: 10 },
    ),
    (53, 52, 0, -5200, Crescent { ..usual_at(25.32, 19.34), facing: 0, radius: 5.96, bank_cm: 38 }),
  )
  site = Site {
    plot: Plot { width, length },
    north_east: Metres.units(north_east),
    south_west: Metres.units(south_west),
    crescent,
  }

  rooms = rooms_by_depth(site)
  expect rooms == rooms.sorted()
  for dug_cm in [1, 19, 20] {
    expect_as_modelled(Site { ..site, crescent: dug(crescent, dug_cm) })
  }
}
