// The grower's plot, and positions on it, which are measured from its north-west corner.
import json { Json }
import vectors { Vec2, vec2 }

pub type Metres = Decimal(2)
pub type Side = Int where 10 <= it <= 100, "Give a whole number from 10 to 100 m."

pub const furthest_distance: Metres = 100
pub type Distance = Metres where 0 <= it <= furthest_distance, "Give a distance from 0 to 100 m."

// A position to calculate with, in metres. `x` runs east and `y` south, as they do on the map.
pub type Point = Vec2<F64>

// A position as it's saved, to the centimetre.
pub data Spot is Json { east: Distance, south: Distance }

pub data Plot is Json { width: Side, length: Side }

pub fn to_float(metres: Metres) -> F64 { F64(metres.units) / 100.0 }

pub fn to_metres(number: F64) -> Metres { Metres.units((number * 100.0).round().to_int_clamped()) }

pub fn Spot.point(self) -> Point { vec2(to_float(@east), to_float(@south)) }

pub fn Plot.has(self, spot: Spot) -> Bool {
  spot.east.units <= @width * 100 and spot.south.units <= @length * 100
}

pub fn Plot.covers(self, point: Point) -> Bool {
  0.0 <= point.x.round_to(2) <= F64(@width) and 0.0 <= point.y.round_to(2) <= F64(@length)
}

pub fn Plot.middle(self) -> Point { vec2(F64(@width), F64(@length)) * 0.5 }

// The nearest spot on the plot, to 10 cm, which is as fine as anyone digs.
pub fn Plot.nearest_spot(self, point: Point) -> Spot {
  claim @has(result)

  Spot { east: snap(point.x, @width), south: snap(point.y, @length) }
}

fn snap(metres: F64, side: Side) -> Distance {
  Metres.units((metres * 10.0).round().to_int_clamped(0, side * 10) * 10)
}

// Moves a spot by just so many centimetres, or as far as the plot's edge.
pub fn Plot.moved(self, spot: Spot, east_cm: Int, south_cm: Int) -> Spot {
  claim @has(result)

  Spot {
    east: Metres.units((spot.east.units + east_cm).clamp(0, @width * 100)),
    south: Metres.units((spot.south.units + south_cm).clamp(0, @length * 100)),
  }
}
