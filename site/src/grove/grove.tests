import ./slopes { crescent_at, even_slope }

fn trees(crescents: [Crescent], percent: Int = 10) -> List<Tree> {
  var plan = even_slope(percent)
  for crescent in crescents { plan.plant(crescent) }

  Grove(Terrain(plan.plot, plan.readings), plan.crescents).trees
}

test "a tree's rivals are those above it that take its ground, greediest first" {
  found = trees([crescent_at(7, 5), crescent_at(11.5, 5), crescent_at(10, 12), crescent_at(10, 17)])
  expect found.map(tree => tree.rivals.map(it => Int(it.id))) == [[], [], [2, 1], [3, 2, 1]]
}

test "a tree below isn't blamed for catching what a crescent lets slip" {
  wide = Crescent { ..crescent_at(10, 16), radius: 4 }
  expect trees([crescent_at(10, 8).turned(180), wide])[0].rivals == []
}

test "a crooked basin spills round a tip, and not over its bank" {
  expect not trees([crescent_at(10, 10).turned(each(-10, 10))])[0].may_breach
}

test "on steep ground, a low bank is overtopped before the water reaches its tips" {
  // The ground falls 40 cm from the tips to the belly.
  expect trees([crescent_at(10, 10)], percent: 20)[0].may_breach
  expect not trees([Crescent { ..crescent_at(10, 10), bank_cm: 50 }], percent: 20)[0].may_breach
}

test "banks that cross each other or the plot's edge are noticed" {
  found = trees([crescent_at(1, 10), crescent_at(4, 10), crescent_at(18, 10)])
  expect found.map(it => it.crosses_edge) == [true, false, false]
  expect found.map(tree => tree.overlaps.map(id => Int(id))) == [[2], [1], []]
}
