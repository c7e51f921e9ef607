// Reads a drawing's path data back, so that tests can ask what it covers.
import vectors { vec2 }
import ../grove/plot { Point }

pub fn rings_of(path: Str) -> List<List<Point>> {
  var rings = List<List<Point>>()
  for ring in path.replace("Z", "").split('M') {
    if not ring.is_empty() { rings.push(ring.split('L').list().map(read_point)) }
  }

  rings
}

fn read_point(text: Str) -> Point {
  [x, y] = text.words().list().filter_map(word => word.to_float()) else panic("it isn't a point")
  vec2(x, y)
}

// A point is inside if a ray from it crosses the outline an odd number of times.
pub fn encloses(path: Str, x: F64, y: F64) -> Bool {
  var crossings = 0
  for ring in rings_of(path) {
    for i, a in ring {
      b = ring[(i + 1) % ring.size]
      if (a.y > y) != (b.y > y) and x < a.x + (b.x - a.x) * (y - a.y) / (b.y - a.y) {
        crossings += 1
      }
    }
  }

  crossings % 2 == 1
}
