// Ground, crescents and plans for the tests. On an even slope, their answers can be worked out by
// hand.
import random { Rng }
import ../water/storm { Storm }
import ./crescent { Crescent, DugCm, Position, SillCm, Spillway }
import ./grove { Grove }
import ./harvest { Harvest }
import ./hillside { Hillside }
import ./plan { Elevation, Plan, Reading, Weather }
import ./plot { Distance, Metres, Plot, Spot, to_metres }
import ./samples { usual_crescent }
import ./terrain { Terrain }

// An even slope, from the heights of three corners. Of its storm's 30 mm, 16 soak in and 14 run,
// and a tree needs 300 litres.
pub fn plane(
  plot: Plot,
  north_west: Elevation,
  north_east: Elevation,
  south_west: Elevation,
) -> Plan {
  var plan = Plan(plot, Weather { storm: Storm { mm: 30, minutes: 60 }, soil: :loam, need: 300 })
  (east, south) = (Metres.units(plot.width * 100), Metres.units(plot.length * 100))
  plan.measure(Reading { at: Spot { east: 0, south: 0 }, height: north_west })
  plan.measure(Reading { at: Spot { east, south: 0 }, height: north_east })
  plan.measure(Reading { at: Spot { east: 0, south }, height: south_west })
  plan
}

// A plot 20 m square that falls to the south, and is measured at three corners. On a fall of one
// in ten, a small crescent has room for the 300 litres that a tree needs.
pub fn slope_needing_300(percent: Int = 10) -> Plan {
  top = Metres.units(percent * 20)
  plane(Plot { width: 20, length: 20 }, top, top, 0)
}

// The same plot measured at all four corners, where a tree needs the page's usual 450 litres.
pub fn slope_needing_450(north: Elevation = 2, south: Elevation = 0) -> Plan {
  var plan = plane(Plot { width: 20, length: 20 }, north, north, south)
  plan.measure(Reading { at: Spot { east: 20, south: 20 }, height: south })
  plan.weather.need = 450
  plan
}

// That plot with more heights, each given as east, south and height.
pub fn bumpy(heights: [(Distance, Distance, Elevation)]) -> Plan {
  var plan = slope_needing_450()
  for (east, south, height) in heights {
    plan.measure(Reading { at: Spot { east, south }, height })
  }

  plan
}

// It faces south, with a radius of 2 m and a bank of 25 cm.
pub fn small_at(east: Distance, south: Distance) -> Crescent {
  Crescent { id: 1, tree: Spot { east, south }, facing: 180, radius: 2, bank_cm: 25 }
}

// It faces south, with the page's usual radius of 2.5 m and bank of 30 cm.
pub fn usual_at(east: Distance, south: Distance) -> Crescent {
  Crescent { ..usual_crescent, tree: Spot { east, south } }
}

pub fn notched(crescent: Crescent, position: Position, sill_cm: SillCm) -> Crescent {
  Crescent { ..crescent, spillway: Spillway { position, sill_cm } }
}

pub fn dug(crescent: Crescent, dug_cm: DugCm) -> Crescent { Crescent { ..crescent, dug_cm } }

// The plan numbers the crescents as it plants them.
pub fn planted(take plan: Plan, crescents: [Crescent]) -> Plan {
  for crescent in crescents { plan.plant(crescent) }

  plan
}

pub fn terrain_of(plan: Plan) -> Terrain { Terrain(plan.plot, plan.readings) }

pub fn grove_of(plan: Plan) -> Grove { Grove(terrain_of(plan), plan.crescents) }

// What a plan's whole storm leaves, once these crescents are planted on it.
pub fn harvest_of(plan: Plan, crescents: [Crescent]) -> Harvest {
  Harvest(grove_of(planted(plan, crescents)), plan.weather, plan.weather.storm.minutes)
}

// The banks on a fall of one in ten. These crescents keep the numbers that they're given.
pub fn hillside_with(crescents: [Crescent]) -> Hillside {
  Hillside(terrain_of(slope_needing_300()), crescents)
}

// Most of its floors are dug, each to a depth of its own.
pub fn with_dug_floors(edit rng: Rng, take plan: Plan) -> Plan {
  for crescent in copy plan.crescents {
    if rng.chance(0.7) { plan.reshape(dug(crescent, 1 + rng.below(20))) }
  }

  plan
}

// Its foot may still be over the edge.
pub fn has_string_on(plot: Plot, crescent: Crescent) -> Bool {
  crescent.bank_points().all(it => plot.covers(it))
}

// A slope that falls in any direction, measured at 25 spots. Each is up to `bump` metres higher or
// lower than it would be on even ground.
pub fn rolling(edit rng: Rng, plot: Plot, slope: F64, bump: F64) -> Plan {
  var plan = Plan(plot, slope_needing_300().weather)
  downhill = F64(rng.below(360)).to_radians()
  for i in 0..25 {
    at = Spot {
      east: Metres.units(i % 5 * plot.width * 25),
      south: Metres.units(i / 5 * plot.length * 25),
    }

    even = slope * (at.point().y * downhill.cos() - at.point().x * downhill.sin())
    plan.measure(Reading { at, height: to_metres(even + bump * (2.0 * rng.float() - 1.0)) })
  }

  plan
}

pub type Landform = slope | level | bowl | valley | rough | mistyped

fn Landform.centimetres(self, east: Int, south: Int) -> Int {
  match self {
    :slope => -9 * south - 2 * east
    :level => 0
    :bowl => ((east - 50).pow(2) + (south - 50).pow(2)) / 10
    :valley => (east - south).abs() * 8
    :rough => (east * 37 + south * south * 11) % 170
    :mistyped => if east == 45 and south == 45 { 480_000 } else { -9 * south }
  }
}

// A plan at all of its limits: a hectare, with 100 heights and 200 trees.
pub fn fullest(land: Landform) -> Plan {
  var plan = Plan(Plot { width: 100, length: 100 }, slope_needing_300().weather)
  for i in 0..100 {
    (east, south) = (5 + i % 10 * 10, 5 + i / 10 * 10)
    at = Spot { east: Metres.units(east * 100), south: Metres.units(south * 100) }
    plan.measure(Reading { at, height: Metres.units(land.centimetres(east, south)) })
  }

  for i in 0..200 {
    plan.plant(small_at(Metres.units(400 + i % 15 * 650), Metres.units(600 + i / 15 * 700)))
  }

  plan
}
