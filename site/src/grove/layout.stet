// Ways of placing and turning crescents for the grower.
import vectors { vec2 }
import ./crescent { Crescent, bearing_of }
import ./plot { Metres, to_float }
import ./terrain { Terrain }

// Tips that differ by no more than this many metres are level enough.
pub const level_enough = 0.02

pub const closest_spacing: Metres = 3
pub const widest_spacing: Metres = 30

pub type Spacing = Metres
  where closest_spacing <= it <= widest_spacing, "Give a distance from 3 to 30 m."

// `along` is the distance between the trees of a row, and `between` that between rows.
pub data Rows { along: Spacing, between: Spacing, is_staggered: Bool }

// How many metres higher the ground is at the left tip than at the right.
pub fn tilt(terrain: Terrain, crescent: Crescent) -> F64 {
  terrain.spline.height(crescent.left_tip()) - terrain.spline.height(crescent.right_tip())
}

// A crescent that's been turned as Level the tips turns it. `is_stuck` says that no facing would
// level them.
pub data Levelling { crescent: Crescent, is_stuck: Bool = false }

pub fn Levelling.new(terrain: Terrain, crescent: Crescent) -> Levelling {
  fall = terrain.spline.fall(crescent.tree.point())
  if fall.length() < 0.0001 { return Levelling { crescent } }
  downhill = Crescent { ..crescent, facing: bearing_of(fall) }
  var best = downhill, least_tilt = tilt(terrain, downhill).abs()
  for turn in -30..=30 {
    turned = downhill.turned(turn)
    its_tilt = tilt(terrain, turned).abs()
    if its_tilt < least_tilt { (best, least_tilt) = (turned, its_tilt) }
  }

  if least_tilt <= level_enough { return Levelling { crescent: best } }
  nearest = level_facings(terrain, downhill).max_by(it => it.forward().dot(fall).ordered_bits())
  Levelling { crescent: nearest else best, is_stuck: nearest is none }
}

// Each turn of up to 90 degrees that levels the tips to the nearest degree: they pass through level
// on the way to the next degree, and are no closer there.
fn level_facings(terrain: Terrain, downhill: Crescent) -> List<Crescent> {
  turned = List.filled_by(183, i => downhill.turned(i - 91))
  tilts = turned.map(it => tilt(terrain, it))
  var found = List<Crescent>()
  for i in 1..turned.size - 1 {
    is_level = [tilts[i - 1], tilts[i + 1]].any(
      next => tilts[i] * next <= 0.0 and tilts[i].abs() <= next.abs()
    )
    if is_level { found.push(turned[i]) }
  }

  found
}

// Turns a crescent to face downhill, with both of its tips on one contour if they can be.
pub fn levelled(terrain: Terrain, crescent: Crescent) -> Crescent {
  Levelling(terrain, crescent).crescent
}

// Copies of `model` in rows across the slope, from the top down, wherever there's room for one.
pub fn in_rows(terrain: Terrain, model: Crescent, rows: Rows) -> List<Crescent> {
  plot = terrain.plot
  down = terrain.overall_fall().normalize() else vec2(0.0, 1.0)
  across = vec2(down.y, -down.x)
  (along, between) = (to_float(rows.along), to_float(rows.between))
  steps = (plot.middle().length() / min(along, between)).ceil().to_int_clamped()
  var placed = List<Crescent>()
  for row in -steps..=steps {
    shift = if rows.is_staggered and row % 2 != 0 { 0.5 } else { 0.0 }
    for step in -steps..=steps {
      point = plot.middle() + down * (F64(row) * between) + across * ((F64(step) + shift) * along)
      if not plot.covers(point) { continue }
      crescent = levelled(terrain, Crescent { ..model, tree: plot.nearest_spot(point) })
      if crescent.is_within(plot) and not placed.any(it => it.overlaps(crescent)) {
        placed.push(crescent)
      }
    }
  }

  placed
}
