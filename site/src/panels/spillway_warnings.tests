// What a spillway's warnings, or the lack of any, promise on generated groves.
import random
import ../grove/crescent { Crescent }
import ../grove/grove { Grove }
import ../grove/harvest { Harvest }
import ../grove/slopes { terrain_of }
import ./advice
import ./flooding { draw_grove, sill_of, with_spillways }

test "a crescent with a spillway and no warning fills to its sill, and spills nowhere else" (
  seed: u64,
) {
  set_time_limit(120s)
  var rng = random.new(seed)
  uncut = draw_grove(edit rng, each(false, true))
  var plan = with_spillways(edit rng, uncut)
  terrain = terrain_of(plan)
  (grove, grid) = (Grove(terrain, plan.crescents), terrain.grid)
  for mm in [18, 22, 35, 100] {
    plan.weather.storm.mm = mm
    watering = Harvest(grove, plan.weather, 60).watering
    for tree in grove.trees {
      (id, peg) = (tree.crescent.id, tree.crescent.spillway_peg() else continue)
      if not advice.warnings(tree).is_empty() { continue }
      sill = sill_of(terrain, tree.crescent) else panic("it has a spillway")
      expect (watering.high_water(grove.hillside).get(id) else sill) <= sill + 10_000

      // A pond that it shares beyond its notch has an outlet of its own.
      for spill in watering.spills_from(id) {
        if grove.hillside.place_of(spill.rim.inside) != :tree(id) { continue }
        expect (grid.middle_of(spill.rim.inside) - peg).length() <= 2.5 * grid.patch_width()
      }
    }
  }
}

test "on any ground, an idle spillway changes no figure" (seed: u64) {
  set_time_limit(120s)
  var rng = random.new(seed)
  uncut = draw_grove(edit rng, each(false, true))
  plan = with_spillways(edit rng, uncut)
  terrain = terrain_of(plan)
  grove = Grove(terrain, plan.crescents)
  without = grove.trees.map(tree => {
    is_idle = advice.warnings(tree).any(it => it.contains("too high to run"))
    if is_idle { Crescent { ..tree.crescent, spillway: none } } else { tree.crescent }
  })

  expect Harvest(grove, plan.weather, 60) == Harvest(Grove(terrain, without), plan.weather, 60)
}
