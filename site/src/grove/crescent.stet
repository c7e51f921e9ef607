// The shape of one crescent: half a circle of earth, with its tree inside the curve.
import json { Json }
import math { pi }
import vectors { vec2 }
import ./plot { Metres, Plot, Point, Spot, to_float }

// A bank has a flat top this many metres wide, and sides that slope at 45 degrees.
pub const top_width = 0.25

// A spillway's notch is drawn, and cut, this many metres wide.
pub const notch_width = 0.5

// Feet that overlap by no more than this many metres only touch.
const touching = 0.005

pub type Id = Int where 1 <= it <= 999_999

// A type's message can't name a constant, so it has to be changed along with its limits.
pub const smallest_radius: Metres = 1.5
pub const largest_radius: Metres = 6

pub type Radius = Metres
  where smallest_radius <= it <= largest_radius, "Give a radius from 1.5 to 6 m."

pub const lowest_bank_cm = 10
pub const highest_bank_cm = 60

pub type BankCm = Int
  where lowest_bank_cm <= it <= highest_bank_cm, "Give a height from 10 to 60 cm."

// A bank's slider stops at each multiple of this.
pub const bank_step_cm = 5

// How far the floor inside a bank is dug below the ground.
pub const deepest_dig_cm = 20
pub type DugCm = Int where 0 <= it <= deepest_dig_cm

// Degrees clockwise from north.
pub const last_bearing = 359
pub type Bearing = Int where 0 <= it <= last_bearing

// Degrees to the right of the belly, so that those to its left are negative.
pub const furthest_position = 80
pub const position_step = 10

pub type Position = Int
  where -furthest_position <= it <= furthest_position and it % position_step == 0

// A sill is at least this many centimetres below the top of its bank.
const least_notch_cm = 5

// Centimetres above the ground at a spillway's peg.
pub type SillCm = Int where 0 <= it <= highest_bank_cm - least_notch_cm

// A notch in the bank, which lets a basin's surplus out.
pub data Spillway is Json { position: Position, sill_cm: SillCm }

// `facing` is the way that the belly points, which should be downhill. The tree stays where it is
// when its bank is turned or resized, since it may have stood there for a century.
pub data Crescent {
  key id: Id,
  tree: Spot,
  facing: Bearing,
  radius: Radius,
  bank_cm: BankCm,
  spillway: Spillway? = none,
  dug_cm: DugCm = 0,
} where spillway is not some(notch) or notch.sill_cm <= bank_cm - least_notch_cm

pub Crescent is Json { omits_defaults = true }

pub fn bearing_of(direction: Point) -> Bearing {
  direction.x.atan2(-direction.y).to_degrees().round().to_int_clamped(-180, 180).floor_mod(360)
}

pub fn direction_of(degrees: F64) -> Point {
  vec2(degrees.to_radians().sin(), -degrees.to_radians().cos())
}

pub fn Crescent.reach(self) -> F64 { to_float(@radius) }

pub fn Crescent.bank_height(self) -> F64 { F64(@bank_cm) / 100.0 }

pub fn Crescent.is_dug(self) -> Bool { @dug_cm > 0 }

pub fn Crescent.dug_depth(self) -> F64 { F64(@dug_cm) / 100.0 }

pub fn Crescent.base_width(self) -> F64 { top_width + 2.0 * @bank_height() }

// How far each foot of the bank is from its string, on level ground.
pub fn Crescent.half_base(self) -> F64 { @base_width() / 2.0 }

fn Crescent.mean_width(self) -> F64 { top_width + @bank_height() }

// How far a bank's top or side is above the ground at its string, at so many metres from there.
pub fn Crescent.rise_at(self, from_string: F64) -> F64 {
  @bank_height() - max(0.0, from_string.abs() - top_width / 2.0)
}

pub fn Crescent.forward(self) -> Point { direction_of(F64(@facing)) }

pub fn Crescent.turned(self, degrees: Int) -> Crescent {
  Crescent { ..self, facing: (@facing + degrees).floor_mod(360) }
}

pub fn Crescent.highest_sill(self) -> SillCm { @bank_cm - least_notch_cm }

pub fn Crescent.with_new_spillway(self) -> Crescent {
  Crescent { ..self, spillway: Spillway { position: 0, sill_cm: @highest_sill() } }
}

pub fn Crescent.with_bank(self, bank_cm: BankCm) -> Crescent {
  claim result.bank_cm == bank_cm and result.spillway?.position == @spillway?.position
  claim (result.id, result.tree, result.facing, result.radius) == (@id, @tree, @facing, @radius)
  claim result.dug_cm == @dug_cm

  // A sill is lowered as far as it must be, and no further.
  claim if @spillway is some(notch) { result.spillway?.sill_cm == min(notch.sill_cm, bank_cm - 5) }

  spillway =
    @spillway.map(it => Spillway { ..it, sill_cm: min(it.sill_cm, bank_cm - least_notch_cm) })
  Crescent { ..self, bank_cm, spillway }
}

// It's none if the bank is as high as it goes.
pub fn Crescent.with_next_bank(self) -> Crescent? {
  @with_bank(try BankCm.of(@bank_cm - @bank_cm % bank_step_cm + bank_step_cm))
}

pub fn Crescent.is_widest(self) -> Bool { @radius == largest_radius }

// The peg that the curve is drawn round. The tree is halfway from there to the belly.
pub fn Crescent.centre(self) -> Point { @tree.point() - @forward() * (@reach() / 2.0) }

// A point on the bank's top, from -90 degrees at the left tip to 90 at the right. Left and right
// are for someone who stands at the centre and looks at the belly.
pub fn Crescent.on_bank(self, degrees: F64) -> Point {
  @centre() + direction_of(F64(@facing) + degrees) * @reach()
}

pub fn Crescent.left_tip(self) -> Point { @on_bank(-90.0) }

pub fn Crescent.belly(self) -> Point { @on_bank(0.0) }

pub fn Crescent.right_tip(self) -> Point { @on_bank(90.0) }

pub fn Crescent.spillway_peg(self) -> Point? { @spillway.map(it => @on_bank(F64(it.position))) }

// Points along the bank, close enough together to stand for the whole curve.
pub fn Crescent.bank_points(self) -> List<Point> {
  List.filled_by(37, step => @on_bank(F64(step * 5 - 90)))
}

// Whether a point is within the curve, and below the line between the tips.
pub fn Crescent.encloses(self, point: Point) -> Bool {
  offset = point - @centre()
  offset.length() < @reach() and offset.dot(@forward()) >= 0.0
}

// A crescent covers a half disc about its centre peg, out to its bank's foot on level ground.
fn Crescent.foot_radius(self) -> F64 { @reach() + @half_base() }

// How far that half disc gets in one direction, from the plot's north-west corner.
fn Crescent.extent(self, way: Point) -> F64 {
  share = if way.dot(@forward()) >= 0.0 { 1.0 } else { way.cross(@forward()).abs() }
  @centre().dot(way) + share * @foot_radius()
}

fn Crescent.centre_and_corners(self) -> [Point; 3] {
  to_corner = direction_of(F64(@facing + 90)) * @foot_radius()
  [@centre(), @centre() - to_corner, @centre() + to_corner]
}

pub fn Crescent.is_within(self, plot: Plot) -> Bool {
  plot.covers(vec2(-@extent(vec2(-1.0, 0.0)), -@extent(vec2(0.0, -1.0))))
    and plot.covers(vec2(@extent(vec2(1.0, 0.0)), @extent(vec2(0.0, 1.0))))
}

// Two half discs are apart if, in some direction, one ends before the other begins. The shortest
// way between them is square to a straight side, or else in line with a centre or corner of each.
pub fn Crescent.overlaps(self, other: Crescent) -> Bool {
  if (@centre() - other.centre()).length() >= @foot_radius() + other.foot_radius() { return false }
  ways = @centre_and_corners()
    .flat_map(from => other.centre_and_corners().filter_map(to => (to - from).normalize()))
  (ways + [-@forward(), other.forward()]).all(way => @extent(way) + other.extent(-way) > touching)
}

// How far it is from the centre peg to the bank's inner foot, on level ground.
fn Crescent.floor_radius(self) -> F64 { @reach() - @half_base() }

// The earth to move, in cubic metres. What's dug from the floor goes into the bank.
pub fn Crescent.earth(self) -> F64 { max(@bank_earth(), @hole_earth()) }

fn Crescent.bank_earth(self) -> F64 { pi * @reach() * @bank_height() * @mean_width() }

// The hole is a slice of half a cone, whose side slopes at 45 degrees.
fn Crescent.hole_earth(self) -> F64 {
  (top, bottom) = (@floor_radius(), @floor_radius() - @dug_depth())
  pi / 6.0 * (top * top * top - bottom * bottom * bottom)
}
