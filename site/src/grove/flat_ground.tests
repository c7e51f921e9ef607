// Dug basins on level ground, where no direction is downhill.
import random { Rng }
import vectors { vec2 }
import ./crescent { Crescent }
import ./grove { Grove }
import ./harvest { Harvest }
import ./layout { Rows, in_rows }
import ./plot { Metres, Plot, Point, Spot, to_float }
import ./slopes { dug, harvest_of, notched, plane, slope_needing_450, terrain_of, usual_at }

// 14 mm run off the 9.8 m² inside its string, and off no more than the 3.3 m² that are a patch
// round that.
test "on level ground, only a dug floor holds anything, whichever way it faces" {
  crescent = usual_at(10, 15).turned(each(0, 45, 90, 180, 250))
  expect harvest_of(slope_needing_450(north: 0), [crescent]).outcomes[0].capacity == 0
  outcome = harvest_of(slope_needing_450(north: 0), [dug(crescent, 10)]).outcomes[0]
  expect (outcome.capacity - 644).abs() <= 5 and 137 <= outcome.share.held <= 184
}

test "a dug basin on level ground is thirsty, with about 170 L, at every facing" {
  set_time_limit(120s)
  plan = slope_needing_450(north: 0)
  terrain = terrain_of(plan)
  crescent = dug(usual_at(10, each(10, 15)), 10)
  for facing in 0..360 {
    grove = Grove(terrain, [Crescent { ..crescent, facing }])
    outcome = Harvest(grove, plan.weather, 60).outcomes[0]
    expect (facing, outcome.verdict, outcome.share.pooled) == (facing, :thirsty, 0)
    expect (outcome.share.held - 170).abs() <= 17
  }
}

// Whether a point is within `margin` metres of the inside of a crescent's string and tips.
fn is_by(crescent: Crescent, point: Point, margin: F64) -> Bool {
  (facing, radius) = (F64(crescent.facing).to_radians(), to_float(crescent.radius))
  forward = vec2(facing.sin(), -facing.cos())
  offset = point - crescent.tree.point() + forward * (radius / 2.0)
  offset.length() <= radius + margin and offset.dot(forward) >= -margin
}

// They can be anywhere in the plot's first 20 m, so some cross its edge, and some overlap.
fn draw_dug(edit rng: Rng, id: Int) -> Crescent {
  crescent = Crescent {
    id,
    tree: Spot { east: Metres.units(rng.below(2001)), south: Metres.units(rng.below(2001)) },
    facing: rng.below(360),
    radius: Metres.units(150 + rng.below(451)),
    bank_cm: 10 + rng.below(51),
    dug_cm: 1 + rng.below(20),
  }

  if rng.chance(0.2) { notched(crescent, 10 * rng.below(17) - 80, rng.below(2)) } else { crescent }
}

fn expect_only_its_own_rain(seed: u64) {
  var rng = random.new(seed)
  (side, height) = (if rng.chance(0.7) { 20 } else { 51 }, Metres.units(rng.below(300_000)))
  var plan = plane(Plot { width: side, length: side }, height, height, height)
  plan.weather.storm.mm = 20 + rng.below(81)
  terrain = terrain_of(plan)
  crescents = List.filled_by(1 + rng.below(2), i => draw_dug(edit rng, i + 1))
  grove = Grove(terrain, crescents)
  harvest = Harvest(grove, plan.weather, 60)
  margin = 2.0 * terrain.grid.patch_width()
  for tree in grove.trees {
    for point in tree.catchment.map(it => terrain.grid.middle_of(it)) {
      expect crescents.any(it => is_by(it, point, margin))
    }
  }

  // Two that all but touch can share the rain between them, and overflow into each other.
  if crescents is [one, other] {
    gap = (one.centre() - other.centre()).length() - one.reach() - other.reach()
    if gap < 2.0 * margin { return }
  }

  expect harvest.outcomes.all(it => it.share.received == 0 and it.share.pooled == 0)
  expect harvest.account.in_hollows == 0 and not grove.trees.any(it => it.may_flood)
}

test "on any level plot, only the rain that falls in or by a crescent reaches it" (seed: u64) {
  set_time_limit(120s)
  for i in 0..5 { expect_only_its_own_rain(seed +% u64(i)) }
}

test "on level ground, dug basins in rows are all thirsty, however close they're laid out" {
  set_time_limit(120s)
  plan = plane(Plot { width: each(30, 60), length: 45 }, 0, 0, 0)
  rows = Rows { along: each(6, 8), between: each(4, 7), is_staggered: true }
  model = Crescent { ..dug(usual_at(0, 0), 10), facing: each(4, 180, 344) }
  outcomes = harvest_of(plan, in_rows(terrain_of(plan), model, rows)).outcomes
  expect outcomes.size > 10 and outcomes.all(it => it.verdict == :thirsty and it.share.pooled == 0)
}
