// Compares the warnings of the edge and of overlaps with a slow model of the ground that a crescent
// covers. The model walks round each foot, and does all of its own geometry.
import random { Rng }
import vectors { vec2 }
import ./crescent { Crescent }
import ./layout { Rows, in_rows }
import ./plot { Metres, Plot, Point, Spot, to_float, to_metres }
import ./slopes { grove_of, rolling, terrain_of }

// Within this many metres, either answer will do.
const margin = 0.02

const field = Plot { width: 30, length: 24 }

data Foot { centre: Point, forward: Point, sideways: Point, radius: F64 }

fn Foot.new(crescent: Crescent) -> Foot {
  (facing, string) = (F64(crescent.facing).to_radians(), to_float(crescent.radius))
  forward = vec2(facing.sin(), -facing.cos())
  Foot {
    centre: crescent.tree.point() - forward * (string / 2.0),
    forward,
    sideways: vec2(facing.cos(), facing.sin()),
    radius: string + 0.125 + F64(crescent.bank_cm) / 100.0,
  }
}

// Points round the curve and along the straight side, and one in the middle.
fn Foot.points(self) -> List<Point> {
  curve = List.filled_by(181, i => {
    turn = F64(i - 90).to_radians()
    @centre + (@forward * turn.cos() + @sideways * turn.sin()) * @radius
  })

  straight = List.filled_by(101, i => @centre + @sideways * (@radius * F64(i - 50) / 50.0))
  curve + straight + [@centre + @forward * (@radius / 2.0)]
}

// How many metres a point is outside it, which is negative for one inside.
fn Foot.distance(self, point: Point) -> F64 {
  offset = point - @centre
  (ahead, aside) = (offset.dot(@forward), offset.dot(@sideways).abs())
  if ahead < 0.0 { return vec2(max(0.0, aside - @radius), ahead).length() }
  max(offset.length() - @radius, -ahead)
}

fn least(distances: [F64]) -> F64 {
  distances.min_by(it => it.ordered_bits()) else panic("a foot has points")
}

fn gap_between(a: Crescent, b: Crescent) -> F64 {
  (first, second) = (Foot(a), Foot(b))
  least(
    first.points().map(it => second.distance(it)) + second.points().map(it => first.distance(it))
  )
}

fn gap_to_the_edge(crescent: Crescent) -> F64 {
  least(Foot(crescent)
    .points()
    .flat_map(it => [it.x, it.y, F64(field.width) - it.x, F64(field.length) - it.y]))
}

fn expect_as_the_gap_says(is_warned: Bool, gap: F64) {
  if gap.abs() > margin { expect is_warned == (gap < 0.0) }
}

// A third of them are square to the plot, where straight sides can meet.
fn draw_crescent(edit rng: Rng, east: Int, south: Int) -> Crescent {
  Crescent {
    id: 1,
    tree: Spot { east: Metres.units(east), south: Metres.units(south) },
    facing: if rng.chance(0.3) { 90 * rng.below(4) } else { rng.below(360) },
    radius: Metres.units(150 + rng.below(451)),
    bank_cm: 10 + rng.below(51),
  }
}

// Slides a crescent in a straight line, and closes in on where it starts or stops being warned.
fn expect_to_change_at_the_foot(
  crescent: Crescent,
  way: Point,
  is_warned: fn(Crescent) -> Bool,
  gap: fn(Crescent) -> F64,
) {
  var near = 0.0, far = 1.0
  for _ in 0..12 {
    share = (near + far) / 2.0
    at = crescent.tree.point() + way * share
    moved = Crescent { ..crescent, tree: Spot { east: to_metres(at.x), south: to_metres(at.y) } }
    expect_as_the_gap_says(is_warned(moved), gap(moved))
    if is_warned(moved) == is_warned(crescent) { near = share } else { far = share }
  }
}

test "a crescent crosses the edge from just where its foot does" (seed: u64) {
  var rng = random.new(seed)
  crescent = draw_crescent(edit rng, 1500, 1200)
  way = [vec2(15.0, 0.0), vec2(-15.0, 0.0), vec2(0.0, 12.0), vec2(0.0, -12.0)][rng.below(4)]
  expect_to_change_at_the_foot(crescent, way, it => not it.is_within(field), gap_to_the_edge)
}

test "two crescents overlap from just where their feet do, whichever is asked" (seed: u64) {
  var rng = random.new(seed)
  for _ in 0..5 {
    (fixed, sliding) = (draw_crescent(edit rng, 5000, 5000), draw_crescent(edit rng, 5000, 5000))
    turn = F64(rng.below(360)).to_radians()
    expect_to_change_at_the_foot(
      sliding,
      vec2(turn.cos(), turn.sin()) * 16.0,
      it => {
        expect it.overlaps(fixed) == fixed.overlaps(it)
        it.overlaps(fixed)
      },
      it => gap_between(it, fixed),
    )
  }
}

test "each tree of a grove is warned of just the edge and the trees that its foot is on" (
  seed: u64,
) {
  set_time_limit(120s)
  var rng = random.new(seed)
  var plan = rolling(edit rng, field, 0.1, 0.1)
  for _ in 0..5 {
    (east, south) = (rng.below(3001), rng.below(2401))
    plan.plant(draw_crescent(edit rng, east, south))
  }

  for tree in grove_of(plan).trees {
    expect_as_the_gap_says(tree.crosses_edge, gap_to_the_edge(tree.crescent))
    for other in plan.crescents.filter(it => it != tree.crescent) {
      expect_as_the_gap_says(tree.overlaps.has(other.id), gap_between(tree.crescent, other))
    }
  }
}

test "no foot in any rows is off the plot, or on another" (seed: u64) {
  set_time_limit(120s)
  var rng = random.new(seed)
  plan = rolling(edit rng, field, 0.2 * rng.float(), [0.0, 0.1, 1.0][rng.below(3)])
  rows = Rows {
    along: Metres.units(300 + rng.below(700)),
    between: Metres.units(300 + rng.below(700)),
    is_staggered: rng.chance(0.5),
  }

  crescents = in_rows(terrain_of(plan), draw_crescent(edit rng, 0, 0), rows)
  expect not crescents.is_empty()
  for i, crescent in crescents {
    expect gap_to_the_edge(crescent) >= -margin
    expect crescents[..i].all(it => gap_between(it, crescent) >= -margin)
  }
}
