// Compares a sketch with the proved drainage and flood, worked out afresh for the changed ground.
import random
import ./flood { Flood }
import ./grounds { gully }

test "after any change, a sketch has the same water on each patch as the flood" (seed: u64) {
  var rng = random.new(seed)

  // With few heights, ties, level ground and nested hollows are common.
  (columns, range, fall) = (5 + rng.below(10), [3, 10, 1000][rng.below(3)], rng.below(4))
  heights =
    List.filled_by(12 * columns, patch => 10 * rng.below(range) - 10 * fall * (patch / columns))
  before = Sketch(Drainage(Surface { columns, heights }))
  changes =
    List.filled_by(rng.below(6), _ => (rng.below(heights.size), 10 * rng.below(range) - 60 * fall))
  var changed = Surface { columns, heights }
  for (patch, height) in changes { changed.heights[patch] = height }

  runoff = rng.below(3 * range)
  (sketch, drainage) = (before.after(changes, runoff), Drainage(changed))
  flood = Flood.dry(drainage).after(runoff)
  expect sketch.end == drainage.end
  for patch in changed.plot_patches() {
    level = flood.basin_at(patch)?.level() else changed.heights[patch]
    rim = flood.basin_at(patch)?.rim.height else changed.heights[patch]
    (store, bed) = (sketch.store_at(Set.of([patch]), _ => true), changed.heights[patch])
    expect (store.held, store.at_most) == (max(0, level - bed), max(0, rim - bed))
    expect store.highest == if rim > bed { rim } else { none }
  }
}

test "a pit's water includes what stands on the ground that drains to it, unless that's another's" {
  // The pit is patch 8, and the pond stands at 50.
  sketch = Sketch(Drainage(gully([99, 30, 10, 40, 50, 0]))).after([], 100)
  expect sketch.store_at(Set.of([8]), _ => false).held == 20 + 40 + 10
  expect sketch.store_at(Set.of([8]), patch => patch == 7).held == 40 + 10
  expect sketch.store_at(Set.of([7]), _ => false).held == 20
}

test "a pond's way out is over its lowest rim, and a higher one once it has risen to that" {
  // The pit is patch 8, between rims of 60 and 50.
  sketch = Sketch(Drainage(gully([0, 60, 10, 40, 50, 0]))).after([], 1)
  expect [49, 50, 60].map(level => sketch.ways_out(Set.of([8]), level).size) == [0, 1, 2]
}
