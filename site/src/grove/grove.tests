import random
import ./plot { Metres, Plot }
import ./slopes {
  grove_of, planted, rolling, slope_needing_300, small_at, terrain_of, with_dug_floors,
}

fn trees(crescents: [Crescent], percent: Int = 10) -> List<Tree> {
  grove_of(planted(slope_needing_300(percent), crescents)).trees
}

test "a tree's rivals are those above it that take its ground, greediest first" {
  found = trees([small_at(7, 5), small_at(11.5, 5), small_at(10, 12), small_at(10, 17)])
  expect found.map(tree => tree.rivals.map(it => Int(it.id))) == [[], [], [2, 1], [3, 2, 1]]
}

test "the bank that turns runoff aside is blamed, and not the tree lower down that gets it" {
  backward = Crescent { ..small_at(10, 8), radius: 4, facing: 0 }
  found = trees([backward, small_at(10, 13), small_at(14.5, 17), small_at(5.5, 17)])
  expect found[1].rivals.map(it => Int(it.id)) == [1]
}

test "a tree below isn't blamed for catching what a crescent lets slip" {
  wide = Crescent { ..small_at(10, 16), radius: 4 }
  expect trees([small_at(10, 8).turned(180), wide])[0].rivals == []
}

test "a tree has lost just the ground that it would also have if it stood alone" (seed: u64) {
  set_time_limit(120s)
  var rng = random.new(seed)

  // The longer plot has the wider patches.
  plot = if rng.chance(0.8) {
    Plot { width: 20, length: 20 }
  } else {
    Plot { width: 26, length: 100 }
  }

  var plan = rolling(edit rng, plot, 0.2 * rng.float(), [0.0, 0.1, 1.0][rng.below(3)])
  for _ in 0..4 {
    spot = small_at(Metres.units(rng.below(2001)), Metres.units(rng.below(2001)))
    plan.plant(Crescent {
      ..spot,
      facing: rng.below(360),
      radius: Metres.units(150 + rng.below(451)),
    })
  }

  if each(false, true) { plan = with_dug_floors(edit rng, plan) }
  terrain = terrain_of(plan)
  for tree in Grove(terrain, plan.crescents).trees {
    alone = Hillside(terrain, [tree.crescent]).catchments().get(:tree(tree.crescent.id)) else []
    kept = Set.of(tree.catchment)
    expect tree.lost_ground().sorted() == alone.filter(patch => not kept.has(patch))
    expect tree.rivals.all(it => it.id != tree.crescent.id)
  }
}

test "a crooked basin spills round a tip, and not over its bank" {
  expect not trees([small_at(10, 10).turned(each(-10, 10))])[0].may_breach
}

test "on steep ground, a low bank is overtopped before the water reaches its tips" {
  // The ground falls 40 cm from the tips to the belly.
  expect trees([small_at(10, 10)], percent: 20)[0].may_breach
  expect not trees([Crescent { ..small_at(10, 10), bank_cm: 50 }], percent: 20)[0].may_breach
}

test "banks that cross each other or the plot's edge are noticed" {
  found = trees([small_at(1, 10), small_at(4, 10), small_at(17.6, 10)])
  expect found.map(it => it.crosses_edge) == [true, false, false]
  expect found.map(tree => tree.overlaps.map(id => Int(id))) == [[2], [1], []]
}
