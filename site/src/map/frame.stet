// The part of the world that the map shows: the plot, and a margin for its rulers.
import ../grove/plot { Plot }

// These are in metres. `unit` is about a pixel, so that lettering is as large on any plot.
pub data Frame { left: F64, top: F64, width: F64, height: F64, unit: F64 }

pub fn Frame.new(plot: Plot) -> Frame {
  (width, length) = (F64(plot.width), F64(plot.length))
  unit = max(width / 800.0, length / 520.0)
  Frame {
    left: -30.0 * unit,
    top: -26.0 * unit,
    width: width + 60.0 * unit,
    height: length + 38.0 * unit,
    unit,
  }
}
