import ./grounds { Bump, bumpy, gully }

// Pours water on one patch of a dry gully, and returns the depth along it and what ran off.
fn poured(profile: [Int], at: Int, water: Volume) -> (List<Int>, Volume) {
  var flood = Flood.dry(Drainage(gully(profile)))
  flood.pour(profile.size + at, water)
  (List.filled_by(profile.size, i => depth(flood, profile.size + i)), flood.ran_off)
}

fn depth(flood: Flood, patch: Patch) -> Int {
  basin = flood.basin_at(patch) else return 0
  max(0, basin.level() - flood.surface.heights[patch])
}

test "overflow fills each basin in turn, and then leaves" {
  steps = [99, 60, 70, 30, 50, 0]
  expect poured(steps, 1, 10) == ([0, 10, 0, 0, 0, 0], 0)
  expect poured(steps, 1, 14) == ([0, 10, 0, 4, 0, 0], 0)
  expect poured(steps, 1, 37) == ([0, 10, 0, 20, 0, 0], 7)
  expect poured(steps, 3, 37) == ([0, 0, 0, 20, 0, 0], 17)
}

test "two pits in one hollow share water only once it tops the ridge between them" {
  hollow = [99, 20, 30, 10, 50, 0]
  expect poured(hollow, 1, 8) == ([0, 8, 0, 0, 0, 0], 0)
  expect poured(hollow, 1, 15) == ([0, 10, 0, 5, 0, 0], 0)
  expect poured(hollow, 1, 36) == ([0, 12, 2, 22, 0, 0], 0)
  expect poured(hollow, 3, 95) == ([0, 30, 20, 40, 0, 0], 5)
}

test "level ground holds nothing" {
  flood = Flood.dry(Drainage(bumpy([]))).after(3)
  expect (flood.held(), flood.ran_off) == (0, 60)
}

// The slow way to find how high water can stand: drown everything, and let it drain away.
fn drained_levels(surface: Surface) -> List<Int> {
  var levels = copy surface.heights
  for patch in surface.plot_patches() { levels[patch] = 1000 }
  for _ in surface.plot_patches() {
    for patch in surface.plot_patches() {
      for other in surface.neighbours(patch) {
        levels[patch] = min(levels[patch], max(levels[other], surface.heights[patch]))
      }
    }
  }

  levels
}

test "a deluge leaves just the water that can't drain away" (bumps: [Bump; 42]) {
  surface = bumpy(bumps)
  flood = Flood.dry(Drainage(surface)).after(100)
  levels = drained_levels(surface)
  depths = surface.plot_patches().map(patch => levels[patch] - surface.heights[patch])
  expect surface.plot_patches().map(patch => depth(flood, patch)) == depths
  expect flood.held() == depths.sum()
}

test "water is never left standing above the ground or water beside it" (
  bumps: [Bump; 42],
  runoff: Bump,
) {
  surface = bumpy(bumps)
  flood = Flood.dry(Drainage(surface)).after(runoff)
  for patch in surface.plot_patches() {
    if depth(flood, patch) == 0 { continue }
    for other in surface.neighbours(patch) {
      expect surface.heights[patch] + depth(flood, patch)
        <= surface.heights[other] + depth(flood, other)
    }
  }
}

test "it doesn't matter which patch's rain arrives first" (bumps: [Bump; 42], runoff: Bump) {
  drainage = Drainage(bumpy(bumps))
  flood = Flood.dry(drainage).after(runoff)
  var backward = Flood.dry(drainage)
  for patch in drainage.surface.plot_patches().reversed() { backward.pour(patch, runoff) }
  expect backward.ran_off == flood.ran_off
  for patch in 0..42 { expect depth(backward, patch) == depth(flood, patch) }
}
