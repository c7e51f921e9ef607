// Compares levelled crescents with a slow model, which finds each turn that levels the tips to a
// small part of a degree. The model does all of its own geometry.
import random { Rng }
import vectors { vec2 }
import ./crescent { Crescent }
import ./layout { Rows, in_rows, levelled }
import ./plan { Plan }
import ./plot { Metres, Plot, to_float }
import ./slopes { bumpy, rolling, terrain_of, usual_at }
import ./terrain { Terrain }

// How many metres higher one tip would be than the other, at any facing.
pub fn rise_at(terrain: Terrain, crescent: Crescent, degrees: F64) -> F64 {
  (facing, radius) = (degrees.to_radians(), to_float(crescent.radius))
  centre = crescent.tree.point() - vec2(facing.sin(), -facing.cos()) * (radius / 2.0)
  to_tip = vec2(facing.cos(), facing.sin()) * radius
  terrain.spline.height(centre + to_tip) - terrain.spline.height(centre - to_tip)
}

// `least_rise` is the best that 30 degrees can do, and `level_turns` has each turn from straight
// downhill at which the tips pass through level.
pub data Choices { downhill: F64, least_rise: F64, level_turns: List<F64> }

pub fn Choices.new(terrain: Terrain, crescent: Crescent) -> Choices {
  fall = terrain.spline.fall(crescent.tree.point())
  downhill = fall.x.atan2(-fall.y).to_degrees().round()
  var least_rise = 1_000.0, level_turns = List<F64>()
  for turn in -91..=90 {
    var low = downhill + F64(turn), high = low + 1.0
    rise = rise_at(terrain, crescent, low)
    if turn.abs() <= 30 { least_rise = min(least_rise, rise.abs()) }
    if rise * rise_at(terrain, crescent, high) > 0.0 { continue }
    for _ in 0..10 {
      middle = (low + high) / 2.0
      if rise * rise_at(terrain, crescent, middle) > 0.0 { low = middle } else { high = middle }
    }

    if (low - downhill).abs() < 90.5 { level_turns.push(low - downhill) }
  }

  Choices { downhill, least_rise, level_turns }
}

pub fn Choices.has_none(self) -> Bool { @least_rise > 0.02 and @level_turns.is_empty() }

// Twenty crescents of any size and facing, on ground that's bumpy, rough or very steep.
pub fn draw_rough_grove(edit rng: Rng) -> Plan {
  (slope, bump) = [(0.1, 0.3), (0.1, 0.6), (0.1, 1.0), (1.0, 0.1)][rng.below(4)]
  var plan = rolling(edit rng, Plot { width: 20, length: 20 }, slope, bump)
  for _ in 0..20 {
    plan.plant(Crescent {
      ..usual_at(Metres.units(rng.below(2001)), Metres.units(rng.below(2001))),
      facing: rng.below(360),
      radius: Metres.units(150 + rng.below(451)),
      bank_cm: 10 + rng.below(51),
    })
  }

  plan
}

fn expect_levelled(terrain: Terrain, crescent: Crescent) {
  // Level ground has no downhill, and a crescent is left as it is there.
  if terrain.spline.fall(crescent.tree.point()).length() < 0.0001 { return }
  choices = Choices(terrain, crescent)
  turn = (F64(crescent.facing) - choices.downhill + 180.0).floor_mod(360.0) - 180.0
  if choices.least_rise <= 0.02 or choices.has_none() {
    expect turn.abs() <= 30.0
    expect rise_at(terrain, crescent, F64(crescent.facing)).abs().is_near(choices.least_rise, 1e-9)
    return
  }

  // One of the whole degrees on either side of a level turn, whichever leaves the tips closer.
  rise = rise_at(terrain, crescent, F64(crescent.facing)).abs()
  expect choices.level_turns.any(level => {
    beside = F64(crescent.facing) + if level < turn { -1.0 } else { 1.0 }
    (level - turn).abs() < 1.0 and rise <= rise_at(terrain, crescent, beside).abs() + 1e-9
  })

  expect choices.level_turns.all(it => it.abs() > turn.abs() - 1.0)
}

fn expect_a_grove_levelled(seed: u64) {
  var rng = random.new(seed)
  plan = draw_rough_grove(edit rng)
  terrain = terrain_of(plan)
  for crescent in plan.crescents {
    turned = levelled(terrain, crescent)
    expect Crescent { ..turned, facing: crescent.facing } == crescent
    expect_levelled(terrain, turned)
  }
}

test "a crescent is turned to the level facing that's nearest to downhill, if need be" (seed: u64) {
  set_time_limit(120s)
  expect_a_grove_levelled(seed)
}

test "a crescent is levelled where its tips pass through level a degree either side of its facing" {
  expect_a_grove_levelled(15832639482751712301)
}

test "each crescent in rows gets the level facing that's nearest to downhill" (seed: u64) {
  set_time_limit(120s)
  var rng = random.new(seed)
  plan = draw_rough_grove(edit rng)
  terrain = terrain_of(plan)
  for crescent in in_rows(terrain, usual_at(0, 0), Rows {
    along: 6,
    between: 6,
    is_staggered: true,
  }) {
    expect_levelled(terrain, crescent)
  }
}

test "beside a dip, the tips are left within half a centimetre" {
  plan = bumpy([(10, 10, 0.6), (10, 13, 0.7)])
  terrain = terrain_of(plan)
  facing = levelled(terrain, usual_at(9, 10)).facing
  expect facing == 161 and rise_at(terrain, usual_at(9, 10), F64(facing)).abs() < 0.005
}
