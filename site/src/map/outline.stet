// Turns groups of patches into the smooth outlines that the map draws.
import vectors { vec2 }
import ../grove/grid { Grid }
import ../grove/plot { Point }
import ../water/surface { Height, Patch }

// One side of a patch that's in a region, where the patch a step away isn't.
data Edge { column: Int, row: Int, step_x: Int, step_y: Int }

// The outline of some patches, as SVG path data.
pub fn round_patches(grid: Grid, patches: [Patch]) -> Text {
  members = Set.of(patches)
  rings = trace_rings(grid, patches, patch => if members.has(patch) { 1.0 } else { -1.0 })
  rings.map(ring => polyline(smoothed(ring, is_ring: true)) + "Z").join("")
}

// The outline of all the ground that's higher than `level`.
pub fn contour(grid: Grid, heights: [Height], level: Height) -> Text {
  higher = List.filled_by(heights.size, patch => patch).filter(patch => heights[patch] > level)
  rings = trace_rings(grid, higher, patch => F64(heights[patch] - level))
  rings.map(ring => polyline(ring) + "Z").join("")
}

// A line through the middles of some patches, with its steps smoothed away.
pub fn along_patches(grid: Grid, patches: [Patch]) -> Text {
  polyline(smoothed(patches.map(patch => grid.middle_of(patch)), is_ring: false))
}

pub fn polyline(points: [Point]) -> Text {
  "M" + points.map(point => "{point.x.round_to(2)} {point.y.round_to(2)}").join("L")
}

// `depth` is positive for just the patches of the region, and the outline runs where it's zero.
// Every ring, even that of a hole, passes the north side of some patch, so each is begun there.
fn trace_rings(grid: Grid, region: [Patch], depth: fn(Patch) -> F64) -> List<List<Point>> {
  var rings = List<List<Point>>(), passed = Set<Patch>()
  for patch in region {
    start = Edge { column: patch % grid.columns, row: patch / grid.columns, step_x: 0, step_y: -1 }
    if depth_at(grid, start.column, start.row - 1, depth) > 0.0 or passed.has(patch) { continue }
    var ring = List<Point>(), edge = start
    while ring.is_empty() or edge != start {
      if edge.step_y == -1 { passed.add(edge.row * grid.columns + edge.column) }
      ring.push(crossing(grid, edge, depth))
      edge = next_edge(grid, edge, depth)
    }

    rings.push(ring)
  }

  rings
}

fn depth_at(grid: Grid, column: Int, row: Int, depth: fn(Patch) -> F64) -> F64 {
  if 0 <= column < grid.columns and 0 <= row < grid.rows {
    depth(row * grid.columns + column)
  } else {
    -1.0
  }
}

fn crossing(grid: Grid, edge: Edge, depth: fn(Patch) -> F64) -> Point {
  patch = edge.row * grid.columns + edge.column
  outside = depth_at(grid, edge.column + edge.step_x, edge.row + edge.step_y, depth)
  share = depth(patch) / (depth(patch) - outside)
  grid.middle_of(patch) + vec2(F64(edge.step_x), F64(edge.step_y)) * (share * grid.patch_width())
}

// Walks clockwise: round this patch's corner, straight on, or into an inner corner.
fn next_edge(grid: Grid, edge: Edge, depth: fn(Patch) -> F64) -> Edge {
  (ahead_x, ahead_y) = (-edge.step_y, edge.step_x)
  (column, row) = (edge.column + ahead_x, edge.row + ahead_y)
  if depth_at(grid, column, row, depth) <= 0.0 {
    return Edge { ..edge, step_x: ahead_x, step_y: ahead_y }
  }

  if depth_at(grid, column + edge.step_x, row + edge.step_y, depth) <= 0.0 {
    return Edge { ..edge, column, row }
  }

  Edge { column: column + edge.step_x, row: row + edge.step_y, step_x: -ahead_x, step_y: -ahead_y }
}

// Draws each point toward its neighbours a few times. The ends of an open line stay put.
pub fn smoothed(line: [Point], is_ring: Bool) -> List<Point> {
  size = line.size
  var points: List<Point> = line
  for _ in 0..3 {
    points = List.filled_by(size, i => {
      if not is_ring and (i == 0 or i == size - 1) { return points[i] }
      points[i] * 0.5 + (points[(i + size - 1) % size] + points[(i + 1) % size]) * 0.25
    })
  }

  points
}
