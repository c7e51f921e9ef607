// The bare hillside, before any bank is built.
import vectors { vec2 }
import ../water/drainage { Drainage }
import ../water/surface { Surface }
import ./grid { Grid, to_height }
import ./plan { Reading }
import ./plot { Plot, Point }
import ./spline { Spline }

pub data Terrain { plot: Plot, grid: Grid, spline: Spline, drainage: Drainage }

pub fn Terrain.new(plot: Plot, readings: [Reading]) -> Terrain {
  (grid, spline) = (Grid(plot), Spline(readings))
  heights = List.filled_by(grid.size(), patch => to_height(spline.height(grid.middle_of(patch))))
  Terrain { plot, grid, spline, drainage: Drainage(Surface { columns: grid.columns, heights }) }
}

// The fall of the plot as a whole, taken between the middles of its opposite sides. It's rounded so
// that level ground has none at all.
pub fn Terrain.overall_fall(self) -> Point {
  Point { x, y } = @plot.middle()
  east = (@spline.height(vec2(0.0, y)) - @spline.height(vec2(2.0 * x, y))) / (2.0 * x)
  south = (@spline.height(vec2(x, 0.0)) - @spline.height(vec2(x, 2.0 * y))) / (2.0 * y)
  vec2(east.round_to(4), south.round_to(4))
}
