// The smoothest ground that passes through the measured heights, which is a thin-plate spline.
// Heights that lie in a plane give exactly that plane.
import vectors { vec2 }
import ./plan { Reading }
import ./plot { Point, to_float }

// This trace of slack gives an answer where the readings alone don't: ground that was measured
// along one line doesn't tilt across it.
const slack = 0.001

data Bend { at: Point, weight: F64 }

// A plane through `origin`, bent a little at each reading.
pub type Spline { origin: Point, level: F64, tilt: Point, bends: List<Bend> }

pub spec fn are_a_metre_apart(readings: [Reading]) -> Bool {
  every later, a in readings {
    every earlier, b in readings {
      (east, south) = (a.at.east.units - b.at.east.units, a.at.south.units - b.at.south.units)
      earlier >= later or east * east + south * south >= 100 * 100
    }
  }
}

pub fn Spline.new(readings: [Reading]) -> Spline {
  proved require are_a_metre_apart(readings)

  nowhere = vec2(0.0, 0.0)
  if readings.is_empty() {
    return Spline { origin: nowhere, level: 0.0, tilt: nowhere, bends: [] }
  }

  points = readings.map(reading => reading.at.point())
  count = points.size
  var origin = nowhere
  for point in points { origin += point / F64(count) }

  answer = solve(equations(readings, origin))
  Spline {
    origin,
    level: answer[count],
    tilt: vec2(answer[count + 1], answer[count + 2]),
    bends: List.filled_by(count, i => Bend { at: points[i], weight: answer[i] }),
  }
}

// In metres.
pub fn Spline.height(self, point: Point) -> F64 {
  var height = @level + @tilt.dot(point - @origin)
  for bend in @bends { height += bend.weight * influence(bend.at, point) }

  height
}

// Points downhill, and its length is the metres that the ground falls in each metre.
pub fn Spline.fall(self, point: Point) -> Point {
  (east, south) = (vec2(0.5, 0.0), vec2(0.0, 0.5))
  vec2(
    @height(point - east) - @height(point + east),
    @height(point - south) - @height(point + south),
  )
}

// Readings only fix a slope if some three of them make a triangle at least half a metre thick.
pub fn fixes_a_slope(readings: [Reading]) -> Bool {
  first = readings.first() else return false
  offsets = readings.map(reading => reading.at.point() - first.at.point())
  line = offsets.max_by(offset => offset.length().ordered_bits())?.normalize() else return false
  offsets.any(offset => offset.cross(line).abs() >= 0.5)
}

fn influence(a: Point, b: Point) -> F64 {
  squared = (a - b).length_squared()
  if squared == 0.0 { 0.0 } else { squared * squared.ln() }
}

// The unknowns are each bend's weight, and then the plane's level and its two tilts. There's a row
// for each reading, and three more which say that the bends add up to no plane of their own.
fn equations(readings: [Reading], origin: Point) -> List<List<F64>> {
  points = readings.map(reading => reading.at.point() - origin)
  var rows = List<List<F64>>()
  for i, point in points {
    var row = points.map(other => influence(point, other))
    row[i] = slack
    rows.push(row + [1.0, point.x, point.y, to_float(readings[i].height)])
  }

  tilt_slack = if fixes_a_slope(readings) { 0.0 } else { slack }
  rows.push(points.map(_ => 1.0) + [0.0, 0.0, 0.0, 0.0])
  rows.push(points.map(point => point.x) + [0.0, -tilt_slack, 0.0, 0.0])
  rows.push(points.map(point => point.y) + [0.0, 0.0, -tilt_slack, 0.0])
  rows
}

// Gauss-Jordan elimination. Each row ends with its right-hand side.
fn solve(take rows: List<List<F64>>) -> List<F64> {
  size = rows.size
  for column in 0..size {
    for row in column + 1..size {
      if rows[row][column].abs() > rows[column][column].abs() { rows.swap(row, column) }
    }

    for row in 0..size {
      if row == column { continue }
      factor = rows[row][column] / rows[column][column]
      for at in column..=size { rows[row][at] -= factor * rows[column][at] }
    }
  }

  List.filled_by(size, row => rows[row][size] / rows[row][row])
}
