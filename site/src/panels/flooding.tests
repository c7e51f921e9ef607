// Compares the warning of flooding with a slow model of the deepest that water could ever stand.
// The model has no basins and no storm.
import random { Rng }
import ../grove/crescent { Crescent }
import ../grove/grid { to_height }
import ../grove/grove { Grove }
import ../grove/layout { levelled }
import ../grove/plan { Plan }
import ../grove/plot { Metres, Plot }
import ../grove/samples { example }
import ../grove/slopes {
  notched, rolling, slope_needing_450, terrain_of, usual_at, with_dug_floors,
}
import ../grove/terrain { Terrain }
import ../water/surface { Height, Surface }
import ./advice

// Water can rise over a patch until it has a way off the plot. This works inward from the edge,
// lowest way first.
fn deluge(surface: Surface) -> List<Height> {
  var levels = surface.heights, waiting = Heap<(Height, Int)>()
  var is_done = List.filled_by(levels.size, patch => not surface.is_on_plot(patch))
  for patch, height in surface.heights {
    if is_done[patch] { waiting.push((height, patch), (a, b) => a < b) }
  }

  while waiting.pop((a, b) => a < b) is some((level, patch)) {
    for other in surface.neighbours(patch) {
      if not surface.is_on_plot(other) or is_done[other] { continue }
      is_done[other] = true
      levels[other] = max(level, surface.heights[other])
      waiting.push((levels[other], other), (a, b) => a < b)
    }
  }

  levels
}

pub fn sill_of(terrain: Terrain, crescent: Crescent) -> Height? {
  spillway = try crescent.spillway
  ground = terrain.spline.height(crescent.on_bank(F64(spillway.position)))
  to_height(ground + F64(spillway.sill_cm) / 100.0)
}

// Returns the trees that are warned.
fn expect_as_modelled(plan: Plan) -> ignorable List<Int> {
  terrain = terrain_of(plan)
  grove = Grove(terrain, plan.crescents)
  surface = grove.hillside.drainage.surface
  levels = deluge(surface)
  wet = surface.plot_patches().filter(patch => levels[patch] > surface.heights[patch])
  var warned = List<Int>()
  for i, tree in grove.trees {
    rim = min(
      grove.hillside.banks[i].uncut_rim,
      sill_of(terrain, tree.crescent) else Int.max_value(),
    )
    own = wet.filter(patch => grove.hillside.holder_of(patch) == :tree(tree.crescent.id))
    is_warned = advice.warnings(tree).any(it => it.contains("flooded"))
    if own.any(patch => levels[patch] > rim + 20_000) { expect is_warned }
    if own.all(patch => levels[patch] <= rim + 5_000) { expect not is_warned }
    if is_warned { warned.push(tree.crescent.id) }
  }

  warned
}

pub fn draw_grove(edit rng: Rng, is_dug: Bool) -> Plan {
  // The longer plot has the wider patches.
  plot = if rng.chance(0.8) {
    Plot { width: 20, length: 20 }
  } else {
    Plot { width: 26, length: 100 }
  }

  var plan = rolling(edit rng, plot, 0.1 * rng.float(), [0.05, 0.2, 1.0][rng.below(3)])
  terrain = terrain_of(plan)
  for _ in 0..1 + rng.below(8) {
    crescent = Crescent {
      ..usual_at(Metres.units(rng.below(2001)), Metres.units(rng.below(2001))),
      facing: rng.below(360),
      radius: Metres.units(150 + rng.below(251)),
      bank_cm: 10 + rng.below(51),
    }

    plan.plant(if rng.chance(0.5) { levelled(terrain, crescent) } else { crescent })
  }

  if is_dug { with_dug_floors(edit rng, plan) } else { plan }
}

pub fn with_spillways(edit rng: Rng, take plan: Plan) -> Plan {
  for crescent in copy plan.crescents {
    sill_cm = rng.below(if rng.chance(0.5) { 6 } else { crescent.bank_cm - 4 })
    if rng.chance(0.7) {
      plan.reshape(notched(crescent, 10 * rng.below(17) - 80, sill_cm))
    }
  }

  plan
}

test "a tree is warned just when some storm could leave its water above its rim" (seed: u64) {
  set_time_limit(120s)
  var rng = random.new(seed)
  expect_as_modelled(draw_grove(edit rng, each(false, true)))
}

test "a tree whose largest pond is at its rim is warned if a higher one reaches into its crescent" {
  var plan = slope_needing_450()
  plan.plant(usual_at(10, 10))
  plan.plant(Crescent { ..usual_at(10, 12), radius: 4, bank_cm: 50 })
  expect expect_as_modelled(plan) == [2]
}

test "where a spillway runs, the warning of flooding goes by its sill" (seed: u64) {
  set_time_limit(120s)
  var rng = random.new(seed)
  plan = draw_grove(edit rng, each(false, true))
  expect_as_modelled(with_spillways(edit rng, plan))
}

test "no tree of the example is warned" { expect expect_as_modelled(example()) == [] }
