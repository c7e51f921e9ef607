// The part of the world that the map shows: the plot, and a margin for its rulers.
import vectors { vec2 }
import ../grove/plot { Plot, Point }

// These are in metres. `unit` is about a pixel, so that lettering is as large on any plot.
pub data Frame { left: F64, top: F64, width: F64, height: F64, unit: F64 }

pub fn Frame.new(plot: Plot) -> Frame {
  (width, length) = (F64(plot.width), F64(plot.length))
  unit = max(width / 800.0, length / 520.0)
  Frame {
    left: -30.0 * unit,
    top: -26.0 * unit,
    width: width + 60.0 * unit,
    height: length + 38.0 * unit,
    unit,
  }
}

// The point that's drawn at `pixel`, when the frame is fitted into the middle of a box of `size`.
pub fn Frame.point_at(self, pixel: Point, size: Point) -> Point {
  metres_a_pixel = max(@width / size.x, @height / size.y)
  vec2(@left + @width / 2.0, @top + @height / 2.0) + (pixel - size * 0.5) * metres_a_pixel
}
