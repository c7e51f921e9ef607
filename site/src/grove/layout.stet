// Ways of placing and turning crescents for the grower.
import vectors { vec2 }
import ./crescent { Crescent, bearing_of }
import ./plot { Metres, to_float }
import ./terrain { Terrain }

pub type Spacing = Metres where 3 <= it <= 30, "Give a distance from 3 to 30 m."

// `along` is the distance between the trees of a row, and `between` that between rows.
pub data Rows { along: Spacing, between: Spacing, is_staggered: Bool }

// How many metres higher the ground is at the left tip than at the right.
pub fn tilt(terrain: Terrain, crescent: Crescent) -> F64 {
  terrain.spline.height(crescent.left_tip()) - terrain.spline.height(crescent.right_tip())
}

// Turns a crescent to face downhill, with both of its tips on one contour.
pub fn levelled(terrain: Terrain, crescent: Crescent) -> Crescent {
  fall = terrain.spline.fall(crescent.tree.point())
  if fall.length() < 0.0001 { return crescent }
  downhill = Crescent { ..crescent, facing: bearing_of(fall) }
  var best = downhill, least_tilt = tilt(terrain, downhill).abs()
  for turn in -30..=30 {
    turned = downhill.turned(turn)
    its_tilt = tilt(terrain, turned).abs()
    if its_tilt < least_tilt { (best, least_tilt) = (turned, its_tilt) }
  }

  best
}

// Copies of `model` in rows across the slope, from the top down, wherever there's room for one.
pub fn in_rows(terrain: Terrain, model: Crescent, rows: Rows) -> List<Crescent> {
  plot = terrain.plot
  down = terrain.overall_fall().normalize() else vec2(0.0, 1.0)
  across = vec2(down.y, -down.x)
  (along, between) = (to_float(rows.along), to_float(rows.between))
  steps = (plot.middle().length() / min(along, between)).ceil().to_int_clamped()
  var placed = List<Crescent>()
  for row in -steps..=steps {
    shift = if rows.is_staggered and row % 2 != 0 { 0.5 } else { 0.0 }
    for step in -steps..=steps {
      point = plot.middle() + down * (F64(row) * between) + across * ((F64(step) + shift) * along)
      if not plot.covers(point) { continue }
      crescent = levelled(terrain, Crescent { ..model, tree: plot.nearest_spot(point) })
      if crescent.is_within(plot) and not placed.any(it => it.overlaps(crescent)) {
        placed.push(crescent)
      }
    }
  }

  placed
}
