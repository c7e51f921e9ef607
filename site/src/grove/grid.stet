// How the plot is cut into patches, and what a patch comes to in metres and litres.
import vectors { vec2 }
import ../water/surface { Height, Patch, Surface, Volume }
import ./plot { Plot, Point }

// Above this many square metres, patches are 50 cm wide and not 25, to keep dragging quick.
const largest_fine_plot = 2500

// Points this close together give a basin's room to within a few litres.
const samples_a_metre = 8

// Wild readings can bend the ground without limit, so it's cut off at 10 km, up or down.
const max_height = 10_000_000_000

// `columns` and `rows` include the ring of patches just off the plot.
pub data Grid { per_metre: Int, columns: Int, rows: Int } where per_metre == 2 or per_metre == 4

pub fn Grid.new(plot: Plot) -> Grid {
  claim result.fits(plot)

  per_metre = if plot.width * plot.length <= largest_fine_plot { 4 } else { 2 }
  Grid { per_metre, columns: plot.width * per_metre + 2, rows: plot.length * per_metre + 2 }
}

pub spec fn Grid.fits(self, plot: Plot) -> Bool {
  @columns - 2 == plot.width * @per_metre and @rows - 2 == plot.length * @per_metre
}

pub spec fn Grid.is_grid_of(self, surface: Surface) -> Bool {
  surface.columns == @columns and surface.heights.size == @rows * @columns
}

pub fn Grid.size(self) -> Int { @columns * @rows }

pub fn Grid.patch_width(self) -> F64 { 1.0 / F64(@per_metre) }

pub fn Grid.middle_of(self, patch: Patch) -> Point {
  vec2(F64(patch % @columns) - 0.5, F64(patch / @columns) - 0.5) * @patch_width()
}

// The mean of a measure that's taken at points spread evenly over a patch.
pub fn Grid.mean_over(self, patch: Patch, measure: fn(Point) -> F64) -> F64 {
  (count, step) = (samples_a_metre / @per_metre, 1.0 / F64(samples_a_metre))
  first = @middle_of(patch) - vec2(step, step) * (F64(count - 1) / 2.0)
  var total = 0.0
  for row in 0..count {
    for column in 0..count { total += measure(first + vec2(F64(column), F64(row)) * step) }
  }

  total / F64(count * count)
}

// The same for a measure that's 0 behind a line, which runs through `from` and faces `way`. Each
// point stands for a small square, so one that the line cuts is measured in the part that's past
// it.
pub fn Grid.mean_past(
  self,
  patch: Patch,
  from: Point,
  way: Point,
  measure: fn(Point) -> F64,
) -> F64 {
  step = 1.0 / F64(samples_a_metre)
  @mean_over(patch, point => {
    share = (0.5 + (point - from).dot(way) / step).clamp(0.0, 1.0)
    share * measure(point + way * ((1.0 - share) * step / 2.0))
  })
}

// The patch of the plot that's nearest to a point.
pub fn Grid.patch_at(self, point: Point) -> Patch {
  column = (point.x * F64(@per_metre) + 1.0).to_int_clamped(1, @columns - 2)
  row = (point.y * F64(@per_metre) + 1.0).to_int_clamped(1, @rows - 2)
  row * @columns + column
}

// The patches of the plot in a square that extends `reach` metres each way from a point.
pub fn Grid.patches_round(self, point: Point, reach: F64) -> List<Patch> {
  (first, last) = (@patch_at(point - vec2(reach, reach)), @patch_at(point + vec2(reach, reach)))
  var patches = List<Patch>()
  for row in first / @columns..=last / @columns {
    for column in first % @columns..=last % @columns { patches.push(row * @columns + column) }
  }

  patches
}

pub fn Grid.square_metres(self, patches: Int) -> F64 { F64(patches) / F64(@per_metre * @per_metre) }

// A millimetre on a square metre is a litre. This rounds to the nearest one.
pub fn Grid.litres(self, volume: Volume) -> Int {
  claim if volume >= 0 { result >= 0 and @is_nearest(result, volume) }

  litre = 1000 * @per_metre * @per_metre
  (volume + litre / 2) / litre
}

pub fn Grid.volume(self, litres: Int) -> Volume { litres * 1000 * @per_metre * @per_metre }

// The same again for claims: a litre would stand 16 mm deep on a patch of 25 cm, or 4 mm on one
// of 50.
pub spec fn Grid.in_volume(self, litres: Int) -> Int {
  if @per_metre == 4 { litres * 16_000 } else { litres * 4_000 }
}

pub spec fn Grid.is_nearest(self, litres: Int, volume: Int) -> Bool {
  2 * (@in_volume(litres) - volume).abs() <= @in_volume(1)
}

// It's out by less than a litre.
pub spec fn Grid.is_near(self, litres: Int, volume: Int) -> Bool {
  (@in_volume(litres) - volume).abs() < @in_volume(1)
}

pub fn to_height(metres: F64) -> Height {
  (metres * 1_000_000.0).round().to_int_clamped(-max_height, max_height)
}

pub fn in_metres(height: Height) -> F64 { F64(height) / 1_000_000.0 }
