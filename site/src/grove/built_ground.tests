// Checks where, and how far, the built ground differs from the fitted one. The crescents' geometry
// is worked out afresh here.
import random { Rng }
import vectors { vec2 }
import ./crescent { Crescent }
import ./grid { in_metres }
import ./plot { Metres, Plot, Point, Spot, to_float }
import ./slopes { notched, rolling, terrain_of }

// How many metres a point is outside a crescent's string, and behind the line between its tips.
fn position(crescent: Crescent, point: Point) -> (F64, F64) {
  (facing, radius) = (F64(crescent.facing).to_radians(), to_float(crescent.radius))
  forward = vec2(facing.sin(), -facing.cos())
  offset = point - crescent.tree.point() + forward * (radius / 2.0)
  (offset.length() - radius, -offset.dot(forward))
}

// How many metres a crescent may raise a patch. It's none for one that it has to leave alone.
fn earth_on(crescent: Crescent, middle: Point, patch_width: F64, may_be_puddle: Bool) -> F64? {
  (outside, behind) = position(crescent, middle)
  if outside > 1.1 * patch_width or behind > 2.5 * patch_width { return none }
  height = F64(crescent.bank_cm) / 100.0
  is_floor = -outside > 0.25 + 2.0 * height + patch_width
  if is_floor and not may_be_puddle { 0.0 } else { height }
}

// How many metres a dug floor may lower a patch. One by the cut has the room of those behind it
// too. A floor also runs on into the ring of patches just off the plot.
fn dug_at(terrain: Terrain, crescents: [Crescent], middle: Point) -> F64 {
  reach = if terrain.plot.covers(middle) { 1e-9 } else { 1.5 * terrain.grid.patch_width() }
  over = crescents.filter(it => max(position(it, middle).0, position(it, middle).1) <= reach)
  2.0 * F64(over.map(it => it.dug_cm).max() else 0) / 100.0
}

fn expect_only_the_banks(terrain: Terrain, crescents: [Crescent], is_even: Bool) {
  banks = crescents.map(it => Bank(terrain, it))
  width = terrain.grid.patch_width()
  for patch, height in with_banks(terrain, banks).heights {
    if height == terrain.drainage.surface.heights[patch] { continue }
    middle = terrain.grid.middle_of(patch)

    // On uneven ground a bank can dam a dip that's above its rim, and that's filled in.
    earth = banks.filter_map(
      it => earth_on(it.crescent, middle, width, not is_even and height > it.rim.height)
    )
    around = List.filled_by(25, i => {
      terrain.spline.height(middle + vec2(F64(i % 5 - 2), F64(i / 5 - 2)) * (0.75 * width))
    })

    expect not earth.is_empty()
    expect around.any(
      ground => in_metres(height) >= ground - 0.05 - dug_at(terrain, crescents, middle)
    )
    expect around.any(ground => earth.any(bank => in_metres(height) <= ground + bank + 0.01))
  }
}

// They're close enough that many overlap, or cross the plot's edge.
fn draw_crescents(edit rng: Rng) -> List<Crescent> {
  var crescents = List<Crescent>()
  for id in 1..=1 + rng.below(5) {
    crescents.push(Crescent {
      id,
      tree: Spot { east: Metres.units(rng.below(1601)), south: Metres.units(rng.below(1601)) },
      facing: rng.below(360),
      radius: Metres.units(150 + rng.below(451)),
      bank_cm: 10 + rng.below(51),
    })
  }

  for edit crescent in crescents {
    sill_cm = rng.below(if rng.chance(0.5) { 3 } else { crescent.bank_cm - 4 })
    if rng.chance(0.4) {
      crescent = notched(crescent, 10 * rng.below(17) - 80, sill_cm)
    }
  }

  crescents
}

test "the ground is only reshaped by a crescent, and by no more than its bank or its hole" (
  seed: u64,
  is_dug: Bool,
) {
  set_time_limit(120s)
  var rng = random.new(seed)
  side = if rng.chance(0.5) { 16 } else { 51 }
  slope = rng.float() * [0.02, 0.1, 0.3, 1.0][rng.below(4)]
  bump = rng.float() * F64(side) * [0.0, 0.005, 0.03][rng.below(3)]
  plan = rolling(edit rng, Plot { width: side, length: side }, slope, bump)
  var crescents = draw_crescents(edit rng)
  if is_dug {
    for edit crescent in crescents { crescent.dug_cm = rng.below(21) }
  }

  expect_only_the_banks(terrain_of(plan), crescents, bump == 0.0)
}
