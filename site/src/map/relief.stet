// The ground as a stack of contours, like a model that's cut from card.
import ../grove/terrain { Terrain }
import ../water/surface { Height, centimetre }
import ./outline

const most_layers = 20

// `tone` runs from 0 for the lowest layer to 1 for the highest.
pub data Layer { key level: Height, path: Text, tone: F64 }

pub data Relief { interval: Height, layers: List<Layer> }

pub fn Relief.new(terrain: Terrain) -> Relief {
  heights = terrain.drainage.surface.heights
  (low, high) = (heights.min() else 0, heights.max() else 0)
  interval = round_step(max((high - low) / most_layers, 2 * centimetre))
  first = low.floor_div(interval) + 1
  count = max(0, high.ceil_div(interval) - first)
  layers = List.filled_by(count, i => {
    level = (first + i) * interval
    Layer {
      level,
      path: outline.contour(terrain.grid, heights, level),
      tone: F64(i + 1) / F64(count),
    }
  })

  Relief { interval, layers }
}

// The first of 1, 2, 5, 10, 20, 50 and so on that's at least `least`.
pub fn round_step(least: Int) -> Int {
  var power = 1
  loop {
    for digit in [1, 2, 5] {
      if digit * power >= least { return digit * power }
    }

    power *= 10
  }
}

expect [0, 2, 3, 11, 500].map(round_step) == [1, 2, 5, 20, 500]
