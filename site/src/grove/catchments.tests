// Compares the ground that drains to each tree with a slow model, which follows drops of rain down
// the smooth fitted ground. The model has no patches, and does all of its own geometry.
import random { Rng }
import vectors { vec2 }
import ./crescent { Crescent }
import ./grove { Grove }
import ./layout { Rows, in_rows, levelled }
import ./plan { Plan }
import ./plot { Metres, Plot, Point, to_float }
import ./samples { example, usual_crescent }
import ./slopes { has_string_on, plane, planted, rolling, small_at, terrain_of, with_dug_floors }
import ./terrain { Terrain }

const drops_a_square_metre = 4
const stride = 0.25

data Arc { centre: Point, forward: Point, radius: F64 }

// `falls` has the way down at every whole metre, and `nearby` the arcs round each of those points.
data Hill { plot: Plot, arcs: List<Arc>, falls: List<Point>, nearby: List<List<Int>> }

fn Hill.new(terrain: Terrain, crescents: [Crescent]) -> Hill {
  arcs = crescents.map(it => {
    (facing, radius) = (F64(it.facing).to_radians(), to_float(it.radius))
    forward = vec2(facing.sin(), -facing.cos())
    Arc { centre: it.tree.point() - forward * (radius / 2.0), forward, radius }
  })

  columns = terrain.plot.width + 1
  points = List.filled_by(
    columns * (terrain.plot.length + 1),
    i => vec2(F64(i % columns), F64(i / columns)),
  )
  all = List.filled_by(arcs.size, i => i)
  Hill {
    plot: terrain.plot,
    falls: points.map(point => terrain.spline.fall(point)),
    nearby: points.map(
      point => all.filter(i => (point - arcs[i].centre).length() < arcs[i].radius + 1.5)
    ),
    arcs,
  }
}

// The position in the list of the crescent that catches a drop. It's none if the drop leaves the
// plot, or comes to rest in a hollow.
fn Hill.catcher(self, start: Point) -> Int? {
  var point = start
  for step in 0..2000 {
    if not (0.0 <= point.x < F64(@plot.width) and 0.0 <= point.y < F64(@plot.length)) {
      return none
    }

    north = point.y.to_int_clamped() * (@plot.width + 1) + point.x.to_int_clamped()
    for i in @nearby[north] {
      arc = @arcs[i]
      offset = point - arc.centre
      ahead = offset.dot(arc.forward)
      if ahead < 0.0 or offset.length() >= arc.radius { continue }

      // It fell inside, or came in between the tips. Otherwise it runs along the back of the bank.
      if step == 0 or ahead <= stride { return i }
      point = arc.centre + offset * (arc.radius / offset.length())
    }

    (south, x, y) = (north + @plot.width + 1, point.x - point.x.floor(), point.y - point.y.floor())
    fall = (@falls[north] * (1.0 - x) + @falls[north + 1] * x) * (1.0 - y)
      + (@falls[south] * (1.0 - x) + @falls[south + 1] * x) * y
    point += (try fall.normalize()) * stride
  }

  none
}

// In square metres. Steps of these two sizes scatter the drops evenly, and not in rows.
fn Hill.areas(self) -> List<F64> {
  var areas = List.filled(@arcs.size, 0.0)
  for i in 0..@plot.width * @plot.length * drops_a_square_metre {
    start = vec2(
      (F64(i) * 0.754877666).floor_mod(1.0) * F64(@plot.width),
      (F64(i) * 0.569840291).floor_mod(1.0) * F64(@plot.length),
    )
    if @catcher(start) is some(at) { areas[at] += 1.0 / F64(drops_a_square_metre) }
  }

  areas
}

data Catchment { found: F64, modelled: F64 }

fn compared(plan: Plan) -> List<Catchment> {
  terrain = terrain_of(plan)
  (trees, areas) = (Grove(terrain, plan.crescents).trees, Hill(terrain, plan.crescents).areas())
  List.filled_by(trees.size, i => {
    Catchment { found: terrain.grid.square_metres(trees[i].catchment.size), modelled: areas[i] }
  })
}

// Levelled crescents of 2 to 3 m in radius, scattered with a metre or more between them, on a slope
// of 5 to 15% whose bumps are gentle.
fn draw_grove(edit rng: Rng, side: Int, is_even: Bool) -> Plan {
  slope = 0.05 + 0.1 * rng.float()
  bump = if is_even { 0.0 } else { slope * F64(side) / 20.0 }
  var plan = rolling(edit rng, Plot { width: side, length: side }, slope, bump)
  terrain = terrain_of(plan)
  for _ in 0..side * side / 20 {
    tree = plan.plot.nearest_spot(vec2(rng.float(), rng.float()) * F64(side))
    radius = Metres.units(200 + rng.below(101))
    crescent = levelled(terrain, Crescent { ..usual_crescent, tree, radius })
    is_clear = plan.crescents.all(
      it => (it.centre() - crescent.centre()).length() > it.reach() + crescent.reach() + 1.0
    )
    if is_clear and has_string_on(plan.plot, crescent) { plan.plant(crescent) }
  }

  plan
}

test "the model gives the areas that were worked out by hand" {
  var plan = plane(Plot { width: 20, length: 20 }, 2, 2, 0)
  plan.plant(small_at(10, 11))
  plan.plant(small_at(10, 16))

  // A strip 4 m by 10 m with half a circle of 2 m, and then the 5 m of that strip between the two.
  areas = compared(plan).map(it => it.modelled)
  expect areas[0].is_near(40.0 + 6.3, 1.0) and areas[1].is_near(4.0 * 5.0, 1.0)
}

test "each of the example's catchments is within a fifth of the smooth ground's" {
  for tree in compared(example()) {
    expect tree.found.is_near(tree.modelled, tree.modelled / 5.0)
  }
}

// One tree can be far out, since a stream that passes close to a tip is either all caught or all
// missed. So the margins are for a grove as a whole. A side of 52 m has the wider patches.
test "a grove catches the ground that it should, and shares it out nearly as it should" (
  seed: u64,
  is_large: Bool,
  is_even: Bool,
) {
  set_time_limit(120s)
  var rng = random.new(seed)
  trees = compared(draw_grove(edit rng, if is_large { 52 } else { 36 }, is_even))
  total = trees.sum(it => it.modelled)
  expect trees.sum(it => it.found).is_near(total, total / 10.0)
  expect trees.sum(it => (it.found - it.modelled).abs())
    <= total * if is_large { 0.25 } else { 0.15 }
}

test "nine catchments in ten are within 15%, or a quarter on a large plot" {
  set_time_limit(120s)
  (side, margin) = each((36, 0.15), (52, 0.25))
  (is_even, is_dug) = (each(true, false), each(false, true))
  var rng = random.new(1), trees = List<Catchment>()
  while trees.size < 300 {
    plan = draw_grove(edit rng, side, is_even)
    trees += compared(if is_dug { with_dug_floors(edit rng, plan) } else { plan })
  }

  expect 10 * trees.count(it => it.found.is_near(it.modelled, it.modelled * margin))
    >= 9 * trees.size
}

// In rows, the same error can be repeated at every tree.
test "in rows, nine catchments in ten are within 15%, or eight within a quarter on a large plot" {
  set_time_limit(120s)
  (side, margin, in_ten) = each((36, 0.15, 9), (52, 0.25, 8))
  var rng = random.new(1), trees = List<Catchment>()
  while trees.size < 500 {
    slope = 0.05 + 0.1 * rng.float()
    plan = rolling(edit rng, Plot { width: side, length: side }, slope, slope * F64(side) / 20.0)
    rows = Rows {
      along: Metres.units(600 + rng.below(300)),
      between: Metres.units(600 + rng.below(300)),
      is_staggered: rng.chance(0.5),
    }

    trees += compared(planted(plan, in_rows(terrain_of(plan), usual_crescent, rows)))
  }

  expect 10 * trees.count(it => it.found.is_near(it.modelled, it.modelled * margin))
    >= in_ten * trees.size
}
