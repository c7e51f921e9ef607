// The bare hillside, before any bank is built.
import ../water/drainage { Drainage }
import ../water/surface { Surface }
import ./grid { Grid, to_height }
import ./plan { Reading }
import ./plot { Plot }
import ./spline { Spline }

pub data Terrain { plot: Plot, grid: Grid, spline: Spline, drainage: Drainage }

pub fn Terrain.new(plot: Plot, readings: [Reading]) -> Terrain {
  (grid, spline) = (Grid(plot), Spline(readings))
  heights = List.filled_by(grid.size(), patch => to_height(spline.height(grid.middle_of(patch))))
  Terrain { plot, grid, spline, drainage: Drainage(Surface { columns: grid.columns, heights }) }
}
