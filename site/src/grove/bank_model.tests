// A slow model of the bank on the staking sheet, for the tests to compare basins with. It has no
// patches, and does all of its own geometry.
import math { pi }
import vectors { vec2 }
import ./crescent { Crescent, Spillway }
import ./grid { in_metres }
import ./grove { Grove }
import ./harvest { Harvest }
import ./plot { Metres, Plot, Point, Spot, to_float }
import ./slopes { plane, terrain_of }
import ./watering { Watering }

// One crescent on an even slope, whose north-west corner is at height 0.
pub data Site { plot: Plot, north_east: Metres, south_west: Metres, crescent: Crescent }

// The point that's `out` metres from the centre peg, and `turn` radians round from the belly.
pub fn point_at(crescent: Crescent, turn: F64, out: F64) -> Point {
  (facing, back) = (F64(crescent.facing).to_radians(), to_float(crescent.radius) / 2.0)
  vec2(
    to_float(crescent.tree.east) - back * facing.sin() + out * (facing + turn).sin(),
    to_float(crescent.tree.south) + back * facing.cos() - out * (facing + turn).cos(),
  )
}

// `sill` is none unless there's a spillway.
pub data Model { lower_tip: F64, lowest_top: F64, sill: F64?, litres: F64 = 0.0 }

fn Model.rim(self) -> F64 { min(min(@lower_tip, @lowest_top), @sill else @lower_tip) }

fn peg_of(crescent: Crescent, spillway: Spillway) -> Point {
  point_at(crescent, F64(spillway.position).to_radians(), to_float(crescent.radius))
}

pub fn Site.model(self) -> Model {
  rise = vec2(to_float(@north_east) / F64(@plot.width), to_float(@south_west) / F64(@plot.length))
  model_of(@crescent, point => rise.dot(point))
}

pub fn model_of(crescent: Crescent, ground: fn(Point) -> F64) -> Model {
  steps = 150
  (radius, height) = (to_float(crescent.radius), F64(crescent.bank_cm) / 100.0)
  (turn_step, out_step) = (pi / F64(steps), radius / F64(steps))
  turns = List.filled_by(steps, i => (F64(i) + 0.5) * turn_step - pi / 2.0)
  lower_tip =
    min(ground(point_at(crescent, -pi / 2.0, radius)), ground(point_at(crescent, pi / 2.0, radius)))
  var lowest_top = lower_tip + height
  for turn in turns {
    lowest_top = min(lowest_top, ground(point_at(crescent, turn, radius)) + height)
  }

  sill = crescent.spillway.map(it => ground(peg_of(crescent, it)) + F64(it.sill_cm) / 100.0)
  var model = Model { lower_tip, lowest_top, sill }
  for turn in turns {
    top = ground(point_at(crescent, turn, radius)) + height
    for i in 0..steps {
      out = (F64(i) + 0.5) * out_step
      side = top - max(0.0, radius - 0.125 - out)
      floor = ground(point_at(crescent, turn, out)) - F64(crescent.dug_cm) / 100.0
      depth = model.rim() - max(floor, side)
      model.litres += 1000.0 * max(0.0, depth) * out * turn_step * out_step
    }
  }

  model
}

pub fn expect_as_modelled(site: Site, neighbours: [Crescent] = []) {
  model = site.model()
  plan = plane(site.plot, 0, site.north_east, site.south_west)
  grove = Grove(terrain_of(plan), [site.crescent] + neighbours)
  highest = model.rim() + 0.005
  margin = max(model.litres / 10.0, 20.0)

  // The runoff begins in the 19th minute, when a stray puddle could be the tree's only water.
  for minute in [19, 60] {
    result = Harvest(grove, plan.weather, minute)
    expect F64(result.outcomes[0].capacity).is_near(model.litres, margin)
    expect F64(result.outcomes[0].share.held) <= model.litres + margin
    if result.watering.levels.get(1) is some(level) { expect in_metres(level) <= highest }
  }

  brimful = Watering.brimful(grove.hillside)
  if brimful.levels.get(1) is some(level) { expect in_metres(level) <= highest }
  expect not grove.trees[0].may_flood
  if model.sill is some(sill) and sill < min(model.lower_tip, model.lowest_top) + 0.001 {
    if sill > min(model.lower_tip, model.lowest_top) - 0.001 { return }
    expect not grove.trees[0].may_breach
    if neighbours.is_empty() { expect_spills_at_the_peg(grove, brimful) }
  } else if model.litres > 0.0 and (model.lowest_top - model.lower_tip).abs() > 0.02 {
    expect grove.trees[0].may_breach == (model.lowest_top < model.lower_tip)
  }
}

fn expect_spills_at_the_peg(grove: Grove, brimful: Watering) {
  (crescent, grid) = (grove.trees[0].crescent, grove.hillside.grid)
  peg = peg_of(crescent, crescent.spillway else panic("it has a spillway"))
  for spill in brimful.spills_from(1) {
    expect [spill.rim.inside, spill.rim.outside].any(patch => {
      (grid.middle_of(patch) - peg).length() <= 2.0 * grid.patch_width()
    })
  }
}

test "the model gives the rooms that were worked out by hand" {
  (fall, facing, room) = each((400, 180, 352.0), (120, 180, 394.0), (200, 195, 290.0))
  crescent = Crescent {
    id: 1,
    tree: Spot { east: 10, south: 15 },
    facing,
    radius: 2.5,
    bank_cm: 30,
  }

  plot = Plot { width: 20, length: 20 }
  site = Site { plot, north_east: 0, south_west: Metres.units(-fall), crescent }
  expect site.model().litres.is_near(room, 1.0)
}
