// The bank that the staking sheet has the grower build, as it stands on the ground.
import vectors { vec2 }
import ../water/surface { Height, centimetre }
import ./crescent { Crescent, top_width }
import ./grid { in_metres, to_height }
import ./plot { Point }
import ./terrain { Terrain }

// A full basin could spill over the ground at a tip's peg, over the bank's top, or by a spillway.
pub type Way = tip | top | spillway
pub data Sill { at: Point, height: Height, way: Way }

// `rim` is the lowest sill, and `uncut_rim` is the height that it would have with no spillway.
// `lowest_ground` is the least height under the string.
pub data Bank {
  crescent: Crescent,
  centre: Point,
  forward: Point,
  rim: Sill,
  uncut_rim: Height,
  lowest_ground: Height,
}

pub fn Bank.new(terrain: Terrain, crescent: Crescent) -> Bank {
  claim result.crescent == crescent

  // A spillway is the rim just when it's the lowest way out, so a rim is never above a sill.
  claim match spillway_sill(terrain, crescent) {
    some(sill) => result.rim.height == min(sill.height, result.uncut_rim)
      and (result.rim.way == :spillway) == (sill.height < result.uncut_rim)
    none => result.rim.height == result.uncut_rim and result.rim.way != :spillway
  }

  tips = [crescent.left_tip(), crescent.right_tip()].map(at => {
    Sill { at, height: to_height(terrain.spline.height(at)), way: :tip }
  })

  lowest = List
      .filled_by(89, step => crescent.on_bank(F64(2 * step - 88)))
      .min_by(at => to_height(terrain.height(at)))
    else panic("a bank has points")
  lowest_ground = to_height(terrain.height(lowest))
  top = Sill { at: lowest, height: lowest_ground + to_height(crescent.bank_height()), way: :top }

  // Of two level tips, it's the one to the north, or else to the west, that spills.
  var rim = (tips + [top]).min_by(it => (it.height, terrain.grid.patch_at(it.at)))
    else panic("a bank has sills")
  uncut_rim = rim.height
  if spillway_sill(terrain, crescent) is some(sill) and sill.height < uncut_rim { rim = sill }
  Bank {
    crescent,
    centre: crescent.centre(),
    forward: crescent.forward(),
    rim,
    uncut_rim,
    lowest_ground,
  }
}

pub fn spillway_sill(terrain: Terrain, crescent: Crescent) -> Sill? {
  (at, sill_cm) = (try crescent.spillway_peg(), try crescent.spillway?.sill_cm)
  Sill { at, height: to_height(terrain.spline.height(at)) + sill_cm * centimetre, way: :spillway }
}

// Whether the bank alone holds any. It's false if that faces uphill, or stands on level ground.
pub fn Bank.holds_water(self) -> Bool { @lowest_ground < @uncut_rim }

// How many metres a point is inside the circle that the string draws.
pub fn Bank.inset(self, point: Point) -> F64 { @crescent.reach() - (point - @centre).length() }

// How many metres a point is from the line between the tips, toward the belly.
pub fn Bank.ahead(self, point: Point) -> F64 { (point - @centre).dot(@forward) }

// The nearest point on the bank's middle line, which is a tip for any point behind them.
pub fn Bank.line_by(self, point: Point) -> Point {
  offset = point - @centre
  if @ahead(point) > 0.0 {
    return @centre + offset * (@crescent.reach() / offset.length())
  }

  to_right = vec2(-@forward.y, @forward.x) * @crescent.reach()
  if @forward.cross(offset) < 0.0 { @centre - to_right } else { @centre + to_right }
}

// The nearest point on the line between the tips, where a dug floor ends in an upright cut.
pub fn Bank.cut_by(self, point: Point) -> Point {
  (to_right, reach) = (vec2(-@forward.y, @forward.x), @crescent.reach())
  @centre + to_right * (point - @centre).dot(to_right).clamp(-reach, reach)
}

// The metres of water over the floor or the bank's side, behind a bank that's full to `level`.
pub fn Bank.depth_at(self, terrain: Terrain, point: Point, level: Height) -> F64 {
  inset = @inset(point)
  if inset <= top_width / 2.0 { return 0.0 }
  side = terrain.height(@line_by(point)) + @crescent.rise_at(inset)
  max(0.0, in_metres(level) - max(terrain.height(point) - @crescent.dug_depth(), side))
}
