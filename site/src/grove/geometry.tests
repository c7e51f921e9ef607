// Compares basins with a slow model of the bank on the staking sheet. The model has no patches,
// and does all of its own geometry.
import math { pi }
import random { Rng }
import vectors { vec2 }
import ./crescent { Crescent, Id, Spillway }
import ./grid { in_metres }
import ./grove { Grove }
import ./harvest { Harvest }
import ./plot { Metres, Plot, Point, Spot, to_float, to_metres }
import ./samples { example }
import ./slopes { dug, notched, plane, terrain_of, usual_at }
import ./watering { Watering }

// The north-west corner is at height 0.
data Site { plot: Plot, north_east: Metres, south_west: Metres, crescent: Crescent }

// The point that's `out` metres from the centre peg, and `turn` radians round from the belly.
fn point_at(crescent: Crescent, turn: F64, out: F64) -> Point {
  (facing, back) = (F64(crescent.facing).to_radians(), to_float(crescent.radius) / 2.0)
  vec2(
    to_float(crescent.tree.east) - back * facing.sin() + out * (facing + turn).sin(),
    to_float(crescent.tree.south) + back * facing.cos() - out * (facing + turn).cos(),
  )
}

// `sill` is none unless there's a spillway.
data Model { lower_tip: F64, lowest_top: F64, sill: F64?, litres: F64 = 0.0 }

fn Model.rim(self) -> F64 { min(min(@lower_tip, @lowest_top), @sill else @lower_tip) }

fn peg_of(crescent: Crescent, spillway: Spillway) -> Point {
  point_at(crescent, F64(spillway.position).to_radians(), to_float(crescent.radius))
}

fn Site.model(self) -> Model {
  rise = vec2(to_float(@north_east) / F64(@plot.width), to_float(@south_west) / F64(@plot.length))
  model_of(@crescent, point => rise.dot(point))
}

fn model_of(crescent: Crescent, ground: fn(Point) -> F64) -> Model {
  steps = 150
  (radius, height) = (to_float(crescent.radius), F64(crescent.bank_cm) / 100.0)
  (turn_step, out_step) = (pi / F64(steps), radius / F64(steps))
  turns = List.filled_by(steps, i => (F64(i) + 0.5) * turn_step - pi / 2.0)
  lower_tip =
    min(ground(point_at(crescent, -pi / 2.0, radius)), ground(point_at(crescent, pi / 2.0, radius)))
  var lowest_top = lower_tip + height
  for turn in turns {
    lowest_top = min(lowest_top, ground(point_at(crescent, turn, radius)) + height)
  }

  sill = crescent.spillway.map(it => ground(peg_of(crescent, it)) + F64(it.sill_cm) / 100.0)
  var model = Model { lower_tip, lowest_top, sill }
  for turn in turns {
    top = ground(point_at(crescent, turn, radius)) + height
    for i in 0..steps {
      out = (F64(i) + 0.5) * out_step
      side = top - max(0.0, radius - 0.125 - out)
      floor = ground(point_at(crescent, turn, out)) - F64(crescent.dug_cm) / 100.0
      depth = model.rim() - max(floor, side)
      model.litres += 1000.0 * max(0.0, depth) * out * turn_step * out_step
    }
  }

  model
}

fn expect_as_modelled(site: Site, neighbours: [Crescent] = []) {
  model = site.model()
  plan = plane(site.plot, 0, site.north_east, site.south_west)
  grove = Grove(terrain_of(plan), [site.crescent] + neighbours)
  highest = model.rim() + 0.005
  margin = max(model.litres / 10.0, 20.0)

  // The runoff begins in the 19th minute, when a stray puddle could be the tree's only water.
  for minute in [19, 60] {
    result = Harvest(grove, plan.weather, minute)
    expect F64(result.outcomes[0].capacity).is_near(model.litres, margin)
    expect F64(result.outcomes[0].share.held) <= model.litres + margin
    if result.watering.levels.get(1) is some(level) { expect in_metres(level) <= highest }
  }

  brimful = Watering.brimful(grove.hillside)
  if brimful.levels.get(1) is some(level) { expect in_metres(level) <= highest }
  expect not grove.trees[0].may_flood
  if model.sill is some(sill) and sill < min(model.lower_tip, model.lowest_top) + 0.001 {
    if sill > min(model.lower_tip, model.lowest_top) - 0.001 { return }
    expect not grove.trees[0].may_breach
    if neighbours.is_empty() { expect_spills_at_the_peg(grove, brimful) }
  } else if model.litres > 0.0 and (model.lowest_top - model.lower_tip).abs() > 0.02 {
    expect grove.trees[0].may_breach == (model.lowest_top < model.lower_tip)
  }
}

fn expect_spills_at_the_peg(grove: Grove, brimful: Watering) {
  (crescent, grid) = (grove.trees[0].crescent, grove.hillside.grid)
  peg = peg_of(crescent, crescent.spillway else panic("it has a spillway"))
  for spill in brimful.spills_from(1) {
    expect [spill.rim.inside, spill.rim.outside].any(patch => {
      (grid.middle_of(patch) - peg).length() <= 2.0 * grid.patch_width()
    })
  }
}

// A third of the time it's one end of the range or the other.
fn draw(edit rng: Rng, low: Int, high: Int) -> Int {
  match rng.below(6) {
    0 => low
    1 => high
    else => low + rng.below(high - low + 1)
  }
}

// Half of the plots have the wider patches. Most slopes are gentle and most crescents face roughly
// down them, but some slopes are as steep as 45 degrees, and some crescents face uphill.
fn draw_site(edit rng: Rng) -> Site {
  (shortest, longest) = if rng.chance(0.5) { (15, 20) } else { (51, 53) }
  plot = Plot {
    width: draw(edit rng, shortest, longest),
    length: draw(edit rng, shortest, longest),
  }

  slope = F64(draw(edit rng, 0, [100, 200, 400, 1000][rng.below(4)])) / 1000.0
  downhill = if rng.chance(0.3) { 45 * rng.below(8) } else { rng.below(360) }
  askew = [0, 20, 80, 180][rng.below(4)]
  crescent = Crescent {
    id: 1,
    tree: Spot { east: 0, south: 0 },
    facing: (downhill + draw(edit rng, -askew, askew)).floor_mod(360),
    radius: Metres.units(draw(edit rng, 150, 600)),
    bank_cm: draw(edit rng, 10, 60),
  }

  Site {
    plot,
    north_east: to_metres(-slope * F64(downhill).to_radians().sin() * F64(plot.width)),
    south_west: to_metres(slope * F64(downhill).to_radians().cos() * F64(plot.length)),
    crescent: Crescent { ..crescent, tree: draw_spot(edit rng, plot, crescent) },
  }
}

// Anywhere that keeps the bank's top on the plot, for a crescent whose tree is now at 0, 0.
fn draw_spot(edit rng: Rng, plot: Plot, crescent: Crescent) -> Spot {
  out = to_float(crescent.radius) + 0.125
  edge = List.filled_by(181, i => point_at(crescent, F64(i - 90).to_radians(), out))
  Spot {
    east: draw_distance(edit rng, plot.width, edge.map(it => to_metres(it.x).units)),
    south: draw_distance(edit rng, plot.length, edge.map(it => to_metres(it.y).units)),
  }
}

fn draw_distance(edit rng: Rng, side: Int, offsets_cm: [Int]) -> Metres {
  Metres.units(draw(edit rng, -(offsets_cm.min() else 0), 100 * side - (offsets_cm.max() else 0)))
}

// A copy of a crescent off its left or right tip, with up to 40 cm between the feet of their banks.
fn draw_neighbour(edit rng: Rng, site: Site, id: Id, degrees: Int) -> Crescent? {
  crescent = site.crescent
  apart_cm = 2 * (crescent.radius.units + crescent.bank_cm) + 25 + draw(edit rng, 1, 40)
  turn = F64(degrees + draw(edit rng, -20, 20)).to_radians()
  tree = crescent.tree.point()
    + point_at(crescent, turn, F64(apart_cm) / 100.0)
    - point_at(crescent, 0.0, 0.0)
  if not site.plot.covers(tree) { return none }
  Crescent { ..crescent, id, tree: Spot { east: to_metres(tree.x), south: to_metres(tree.y) } }
}

test "the model gives the rooms that were worked out by hand" {
  (fall, facing, room) = each((400, 180, 352.0), (120, 180, 394.0), (200, 195, 290.0))
  crescent = Crescent {
    id: 1,
    tree: Spot { east: 10, south: 15 },
    facing,
    radius: 2.5,
    bank_cm: 30,
  }

  plot = Plot { width: 20, length: 20 }
  site = Site { plot, north_east: 0, south_west: Metres.units(-fall), crescent }
  expect site.model().litres.is_near(room, 1.0)
}

test "any lone crescent has the room, the level and the warning that its bank gives it" (
  seed: u64,
) {
  set_time_limit(120s)
  var rng = random.new(seed)
  for _ in 0..4 { expect_as_modelled(draw_site(edit rng)) }
}

test "on a large plot, a close neighbour doesn't dam a basin's overflow" {
  crescent = Crescent {
    id: 1,
    tree: Spot { east: 11.67, south: 21.32 },
    facing: 45,
    radius: 2.8,
    bank_cm: 36,
  }

  site = Site {
    plot: Plot { width: 52, length: 53 },
    north_east: -3.68,
    south_west: 3.75,
    crescent,
  }

  neighbour = Crescent { ..crescent, id: 2, tree: Spot { east: 15.2, south: 26.5 }, facing: 27 }
  expect_as_modelled(site, neighbours: [neighbour])
}

test "nor does it give a pond to a crescent that faces across the slope" {
  crescent = Crescent {
    id: 1,
    tree: Spot { east: 12.19, south: 9.2 },
    facing: 46,
    radius: 5.91,
    bank_cm: 10,
  }

  site = Site { plot: Plot { width: 52, length: 52 }, north_east: 0.84, south_west: 1.23, crescent }
  neighbour = Crescent { ..crescent, id: 2, tree: Spot { east: 1.15, south: 3.82 } }
  expect_as_modelled(site, neighbours: [neighbour])
}

// These stood 54 mm and 7 mm above their rims. The overflow got below the bank, but then into a
// corner between two walls.
test "nor does its wall trap the overflow just past a tip" {
  sideways = Crescent {
    id: 1,
    tree: Spot { east: 30.44, south: 47 },
    facing: 72,
    radius: 3.51,
    bank_cm: 20,
  }

  expect_as_modelled(
    Site {
      plot: Plot { width: 52, length: 51 },
      north_east: 0.93,
      south_west: 7.44,
      crescent: sideways,
    },
    neighbours: [Crescent { ..sideways, id: 2, tree: Spot { east: 26.49, south: 40.17 } }],
  )

  steep = Crescent {
    id: 1,
    tree: Spot { east: 27.18, south: 13.24 },
    facing: 327,
    radius: 3.68,
    bank_cm: 27,
  }

  expect_as_modelled(
    Site {
      plot: Plot { width: 52, length: 53 },
      north_east: 11.06,
      south_west: -4.78,
      crescent: steep,
    },
    neighbours: [
      Crescent { ..steep, id: 2, tree: Spot { east: 20.95, south: 18.85 } },
      Crescent { ..steep, id: 3, tree: Spot { east: 33.34, south: 7.89 } },
    ],
  )
}

test "nor do any neighbours whose banks are clear of its own" (seed: u64) {
  set_time_limit(120s)
  var rng = random.new(seed)
  for _ in 0..4 {
    site = draw_site(edit rng)
    sides = [draw_neighbour(edit rng, site, 2, -90), draw_neighbour(edit rng, site, 3, 90)]
    expect_as_modelled(site, neighbours: sides.filter_map(it => it))
  }
}

// Most sills are low, since a high one is usually idle.
fn draw_spillway(edit rng: Rng, crescent: Crescent) -> Crescent {
  highest = if rng.chance(0.5) { 5 } else { crescent.bank_cm - 5 }
  notched(crescent, 10 * draw(edit rng, -8, 8), draw(edit rng, 0, highest))
}

test "a spillway that's lower than the rim becomes the rim, and the overflow leaves there" (
  seed: u64,
) {
  set_time_limit(120s)
  var rng = random.new(seed)
  for _ in 0..4 {
    var site = draw_site(edit rng)
    site.crescent = draw_spillway(edit rng, site.crescent)
    expect_as_modelled(site)
  }
}

test "it's still the rim between close neighbours" (seed: u64) {
  set_time_limit(120s)
  var rng = random.new(seed)
  for _ in 0..4 {
    var site = draw_site(edit rng)
    site.crescent = draw_spillway(edit rng, site.crescent)
    sides = [draw_neighbour(edit rng, site, 2, -90), draw_neighbour(edit rng, site, 3, 90)]
    expect_as_modelled(site, neighbours: sides.filter_map(it => it))
  }
}

// These had a second pond by the notch, which the real one had to rise to reach.
test "a sill on the ground leaves one pond, which stands no higher" {
  (plot, north_east, south_west, crescent) = each(
    (
      Plot { width: 16, length: 18 },
      Metres.units(194),
      Metres.units(177),
      notched(Crescent { ..usual_at(13.12, 14.9), facing: 309, radius: 2.75, bank_cm: 54 }, 80, 0),
    ),
    (
      Plot { width: 18, length: 20 },
      Metres.units(681),
      Metres.units(260),
      notched(Crescent { ..usual_at(3.83, 8.52), facing: 289, radius: 2.4, bank_cm: 60 }, 10, 0),
    ),
  )
  expect_as_modelled(Site { plot, north_east, south_west, crescent })
}

test "nor is a puddle left between its tip and a neighbour's" {
  crescent =
    notched(Crescent { ..usual_at(6.11, 45.69), facing: 277, radius: 4.92, bank_cm: 10 }, 20, 0)
  expect_as_modelled(
    Site { plot: Plot { width: 53, length: 51 }, north_east: 2.87, south_west: 2.86, crescent },
    neighbours: [Crescent { ..crescent, id: 2, tree: Spot { east: 8.87, south: 35.37 } }],
  )
}

test "the example's uneven ground gets the same bank" {
  plan = example()
  terrain = terrain_of(plan)
  grove = Grove(terrain, plan.crescents)
  levels = Watering.brimful(grove.hillside).levels
  for tree in grove.trees {
    model = model_of(tree.crescent, point => terrain.spline.height(point))
    level = levels.get(tree.crescent.id) else panic("each of them holds water")
    expect F64(terrain.grid.litres(tree.capacity)).is_near(model.litres, model.litres / 10.0)
    expect in_metres(level).is_near(min(model.lower_tip, model.lowest_top), 0.005)
  }
}

// Some have a spillway too.
fn draw_dug_site(edit rng: Rng) -> Site {
  var site = draw_site(edit rng)
  if rng.chance(0.3) { site.crescent = draw_spillway(edit rng, site.crescent) }
  site.crescent.dug_cm = draw(edit rng, 1, 20)
  site
}

fn draw_neighbours(edit rng: Rng, site: Site) -> List<Crescent> {
  [draw_neighbour(edit rng, site, 2, -90), draw_neighbour(edit rng, site, 3, 90)].filter_map(
    it => it
  )
}

test "the model gives the ticket's rooms for dug floors" {
  (fall, radius_cm, bank_cm, dug_cm, room) = each(
    (80, 250, 30, 5, 588.0),
    (80, 250, 30, 10, 906.0),
    (80, 400, 20, 5, 2450.0),
    (80, 400, 20, 10, 3470.0),
    (0, 250, 30, 10, 644.0),
  )
  crescent = Crescent { ..usual_at(10, 15), radius: Metres.units(radius_cm), bank_cm, dug_cm }
  plot = Plot { width: 20, length: 20 }
  site = Site { plot, north_east: 0, south_west: Metres.units(-fall), crescent }
  expect site.model().litres.is_near(room, room / 200.0)
  expect_as_modelled(site)
}

test "a dug floor adds its room, and leaves the rim where it was" (seed: u64) {
  set_time_limit(120s)
  var rng = random.new(seed)
  for _ in 0..4 { expect_as_modelled(draw_dug_site(edit rng)) }
}

test "so it does between close neighbours" (seed: u64) {
  set_time_limit(120s)
  var rng = random.new(seed)
  for _ in 0..4 {
    site = draw_dug_site(edit rng)
    expect_as_modelled(site, neighbours: draw_neighbours(edit rng, site))
  }
}

// The litres "at most" of a site's crescent, at each depth from 0 to 20 cm.
fn rooms_by_depth(site: Site, older: [Crescent] = [], newer: [Crescent] = []) -> List<Int> {
  plan = plane(site.plot, 0, site.north_east, site.south_west)
  terrain = terrain_of(plan)
  List.filled_by(21, dug_cm => {
    grove = Grove(terrain, older + [dug(site.crescent, dug_cm)] + newer)
    Harvest(grove, plan.weather, 60).outcomes[older.size].capacity
  })
}

test "on an even slope, digging deeper never gives a basin less room" (seed: u64, is_alone: Bool) {
  set_time_limit(120s)
  var rng = random.new(seed)
  site = draw_dug_site(edit rng)
  rooms = rooms_by_depth(site, newer: if is_alone { [] } else { draw_neighbours(edit rng, site) })
  expect rooms == rooms.sorted()
}

// The sites are fixed, since README.md has a rare exception here, of a few litres. In the first,
// digging let the water out sooner.
test "nor does it where the crescent crosses the plot's edge" {
  set_time_limit(120s)
  var rng = random.new(each([9151314438422265857] + List.filled_by(60, seed => u64(seed))))
  var site = draw_dug_site(edit rng)
  site.crescent.tree.east = Metres.units(rng.below(200))
  rooms = rooms_by_depth(site)
  expect rooms == rooms.sorted()
}

// These had 239 L and 946 L at one depth, which stood far above the rim, and much less at the next.
test "a dug floor holds nothing above a rim that's off the plot" {
  (plot, north_east, south_west, crescent) = each(
    (
      Plot { width: 20, length: 15 },
      Metres.units(139),
      Metres.units(-15),
      Crescent { ..usual_at(1.97, 6.69), facing: 186, radius: 4.19, bank_cm: 60 },
    ),
    (
      Plot { width: 53, length: 51 },
      Metres.units(422),
      Metres.units(43),
      notched(Crescent { ..usual_at(0.87, 7.36), facing: 256, radius: 6, bank_cm: 60 }, 0, 1),
    ),
  )
  rooms = rooms_by_depth(Site { plot, north_east, south_west, crescent })
  expect rooms == rooms.sorted()
}

test "where floors overlap, the deeper one counts, so digging the other doesn't fill it in" {
  other = Crescent { ..dug(usual_at(11, 14), each(0, 17)), id: 2 }
  plot = Plot { width: 20, length: 20 }
  site = Site { plot, north_east: 0, south_west: each(0, -0.8), crescent: usual_at(10, 15) }
  rooms = rooms_by_depth(site, older: [other])
  expect rooms == rooms.sorted() and rooms[20] > rooms[0] + 500
}

// These had a pond that didn't reach the bank, or a second one further along the cut. With no
// outlet, it stood above the rim at one depth and not at the next.
test "a floor that faces up a steep slope has one pond along its cut, which spills at the rim" {
  (width, length, north_east, south_west, crescent) = each(
    (17, 18, -655, -122, Crescent { ..usual_at(12.89, 5.55), facing: 281, radius: 6, bank_cm: 10 }),
    (20, 20, 593, 329, Crescent { ..usual_at(7.9, 5.6), facing: 121, radius: 4.93, bank_cm: 25 }),
    (
      20,
      15,
      -147,
      -1257,
      Crescent { ..usual_at(15.39, 2.32), facing: 357, radius: 4.38, bank_cm: 58 },
    ),
    (
      53,
      52,
      215,
      -3019,
      Crescent { ..usual_at(2.24, 50.86), facing: 3, radius: 2.06, bank_cm: 10 },
    ),
    (53, 52, 0, -5200, Crescent { ..usual_at(25.32, 19.34), facing: 0, radius: 5.96, bank_cm: 38 }),
  )
  site = Site {
    plot: Plot { width, length },
    north_east: Metres.units(north_east),
    south_west: Metres.units(south_west),
    crescent,
  }

  rooms = rooms_by_depth(site)
  expect rooms == rooms.sorted()
  for dug_cm in [1, 19, 20] {
    expect_as_modelled(Site { ..site, crescent: dug(crescent, dug_cm) })
  }
}
