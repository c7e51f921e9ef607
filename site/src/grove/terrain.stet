// The bare hillside, before any bank is built.
import vectors { vec2 }
import ../water/drainage { Drainage }
import ../water/surface { Surface }
import ./grid { Grid, in_metres, to_height }
import ./plan { Reading }
import ./plot { Plot, Point }
import ./spline { Spline }
import ./survey { Survey }

pub type Terrain {
  pub readonly plot: Plot,
  pub readonly grid: Grid,
  pub readonly spline: Spline,
  pub readonly drainage: Drainage,
}
  claim @grid.fits(@plot) and @grid.is_grid_of(@drainage.surface)

pub fn Terrain.new(plot: Plot, readings: [Reading]) -> Terrain {
  claim result.plot == plot

  (grid, spline) = (Grid(plot), Spline(Survey(readings).in_use))
  heights = List.filled_by(grid.size(), patch => to_height(spline.height(grid.middle_of(patch))))
  Terrain { plot, grid, spline, drainage: Drainage(Surface { columns: grid.columns, heights }) }
}

// In metres. On the plot it's read between the four nearest patches, which is far quicker than the
// spline, and the same on an even slope.
pub fn Terrain.height(self, point: Point) -> F64 {
  (x, y) = (point.x * F64(@grid.per_metre) + 0.5, point.y * F64(@grid.per_metre) + 0.5)
  if not (0.0 <= x < F64(@grid.columns - 1) and 0.0 <= y < F64(@grid.rows - 1)) {
    return @spline.height(point)
  }

  heights = @drainage.surface.heights
  north = y.to_int_clamped() * @grid.columns + x.to_int_clamped()
  south = north + @grid.columns
  between(
    between(in_metres(heights[north]), in_metres(heights[north + 1]), x - x.floor()),
    between(in_metres(heights[south]), in_metres(heights[south + 1]), x - x.floor()),
    y - y.floor(),
  )
}

fn between(from: F64, to: F64, share: F64) -> F64 { from + (to - from) * share }

// The fall of the plot as a whole, taken between the middles of its opposite sides. It's rounded so
// that level ground has none at all.
pub fn Terrain.overall_fall(self) -> Point {
  Point { x, y } = @plot.middle()
  east = (@spline.height(vec2(0.0, y)) - @spline.height(vec2(2.0 * x, y))) / (2.0 * x)
  south = (@spline.height(vec2(x, 0.0)) - @spline.height(vec2(x, 2.0 * y))) / (2.0 * y)
  vec2(east.round_to(4), south.round_to(4))
}
