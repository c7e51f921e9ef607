// A cut down the middle of one basin, seen from the side. Heights are stretched to show up.
import vectors { vec2 }
import ../grove/bank { spillway_sill }
import ../grove/crescent { Crescent, top_width }
import ../grove/grid { in_metres }
import ../grove/plot { Point }
import ../map/outline { polyline }
import ../state/playback
import ../state/results

const width = 336.0
const height = 128.0
const sky = 62.0
const samples = 60

// Water that's fewer metres than this over the top of a dug floor's cut is only level with it.
const least_depth = 0.005

// Distances along a cut are metres from the centre peg toward the belly.
data Cut { shape: Crescent, start: F64, end: F64, top: F64, pixels_a_metre: F64 }

fn ground_at(shape: Crescent, along: F64) -> F64 {
  results.terrain.spline.height(shape.centre() + shape.forward() * along)
}

// The bank's top or side, which runs on down below the ground.
fn bank_at(shape: Crescent, along: F64) -> F64 {
  ground_at(shape, shape.reach()) + shape.rise_at(along - shape.reach())
}

// The ground once it's dug, from the cut between the tips to where the bank's side runs down to it.
fn floor_at(shape: Crescent, along: F64) -> F64 {
  ground = ground_at(shape, along)
  bank_at(shape, along).clamp(ground - shape.dug_depth(), ground)
}

// Where the bank's side gets `depth` below the ground, on the way from its top to `limit`. On a
// steep slope it may not get there before that.
fn foot_of(shape: Crescent, limit: F64, depth: F64 = 0.0) -> F64 {
  var above = shape.reach(), below = limit
  for _ in 0..20 {
    middle = (above + below) / 2.0
    if bank_at(shape, middle) > ground_at(shape, middle) - depth {
      above = middle
    } else {
      below = middle
    }
  }

  below
}

// Where the bank's side meets the floor.
fn toe_of(shape: Crescent) -> F64 { foot_of(shape, 0.0, depth: shape.dug_depth()) }

fn sill_level(shape: Crescent) -> F64? {
  spillway_sill(results.terrain, shape).map(it => in_metres(it.height))
}

fn spread(from: F64, to: F64) -> List<F64> {
  List.filled_by(samples + 1, i => from + (to - from) * F64(i) / F64(samples))
}

fn cut_through(shape: Crescent) -> Cut {
  (start, end) = (-0.4 * shape.reach(), 1.15 * shape.reach() + shape.half_base())
  var heights = spread(start, end).map(along => ground_at(shape, along))
  if shape.is_dug() {
    heights += spread(0.0, toe_of(shape)).map(along => floor_at(shape, along))
  }

  if sill_level(shape) is some(level) { heights.push(level) }
  top = max(heights.max() else 0.0, bank_at(shape, shape.reach()))
  range = max(top - (heights.min() else 0.0), 0.4)
  Cut { shape, start, end, top, pixels_a_metre: (height - sky - 10.0) / range }
}

fn Cut.place(self, along: F64, level: F64) -> Point {
  vec2((along - @start) / (@end - @start) * width, sky + (@top - level) * @pixels_a_metre)
}

fn Cut.on_ground(self, along: F64) -> Point { @place(along, ground_at(@shape, along)) }

fn Cut.on_floor(self, along: F64) -> Point { @place(along, floor_at(@shape, along)) }

fn Cut.ground_outline(self) -> List<Point> {
  surface = if @shape.is_dug() {
    spread(@start, 0.0).map(along => @on_ground(along))
      + spread(0.0, toe_of(@shape)).map(along => @on_floor(along))
      + spread(foot_of(@shape, 0.0), @end).map(along => @on_ground(along))
  } else {
    spread(@start, @end).map(along => @on_ground(along))
  }

  surface + [vec2(width, height), vec2(0.0, height)]
}

fn Cut.bank_outline(self) -> List<Point> {
  (middle, inner, outer) = (@shape.reach(), foot_of(@shape, 0.0), foot_of(@shape, @end))
  [inner, middle - top_width / 2.0, middle + top_width / 2.0, outer].map(
    along => @place(along, bank_at(@shape, along))
  ) + [@on_ground(outer), @on_ground(inner)]
}

pub view Section(shape: Crescent) {
  cut = cut_through(shape)
  trunk = cut.on_floor(shape.reach() / 2.0)

  <svg
    class="section"
    viewBox="0 0 {width} {height}"
    role="img"
    aria-label="The basin from the side"
  >
    <g transform="translate({trunk.x} {trunk.y})">
      <path class="trunk" d="M-6 4q6 -18 0 -30l-8 -16l3 -2l10 13l8 -15l3 2l-7 19q-1 14 4 29z"/>
      <path
        class="leaves"
        d="M-24 -36a11 11 0 0 1 -3 -21a15 13 0 0 1 24 -10a15 13 0 0 1 27 8a12 12 0 0 1 -2 23q-10 2 -22 -4q-12 7 -24 4z"
      />
    </g>
    if playback.now.watering.levels.get(shape.id) is some(level) {
      <Pool cut={cut} level={in_metres(level)}/>
    }
    <path class="bank" d={polyline(cut.bank_outline())}/>
    <path class="soil" d={polyline(cut.ground_outline())}/>
    if sill_level(shape) is some(level) {
      (from, to) = (cut.place(0.0, level), cut.place(cut.end, level))
      <path class="sill" d={polyline([from, to])}/>
      <text class="sill-label" x={from.x - 4.0} y={from.y + 4.0}>"Sill"</text>
    }
  </svg>
}

// The water reaches back from its deepest for as long as the ground is below its level. A dug floor
// can be deepest at its cut, so there it's drawn all the way, behind the soil.
view Pool(cut: Cut, level: F64) {
  shape = cut.shape
  (deepest, bed) = spread(0.0, toe_of(shape))
      .map(along => (along, max(floor_at(shape, along), bank_at(shape, along))))
      .min_by(it => it.1.ordered_bits())
    else panic("a floor has points")
  depth_cm = ((level - bed) * 100.0).round()

  if depth_cm < 1.0 { return }

  from = if shape.is_dug() { 0.0 } else { deepest }
  shore = if shape.is_dug() and level < ground_at(shape, 0.0) + least_depth {
    0.0
  } else {
    spread(from, cut.start).first_where(along => ground_at(shape, along) >= level) else cut.start
  }

  (near, far) = (cut.place(shore, level), cut.place(shape.reach(), level))

  <path class="pool" d={polyline([near, far, vec2(far.x, height), vec2(near.x, height)])}/>
  <text x={width - 10.0} y="20">"{depth_cm} cm deep"</text>
}
