// Where the rain on each patch runs, before any basin has filled.
import ./surface { Patch, Surface }

const golden_ratio = 1.618033988749895
const diagonal = 2.0.sqrt()

// `next` is the patch that each one sheds its water onto, and `end` is where that water comes to
// rest. A pit is its own `next`, and so is a patch that's off the plot.
pub type Drainage {
  pub readonly surface: Frozen<Surface>,
  pub readonly next: List<Patch>,
  pub readonly end: List<Patch>,
}
  claim @next.size == @surface.heights.size and @end.size == @next.size
  // Water never flows uphill, and never stops while there's a way down.
  claim every patch in 0..@next.size { is_fair_step(@surface, patch, @next[patch]) }
  // Each patch drains to exactly one place, which is where its steps lead.
  claim every patch in 0..@next.size { is_end_of(@next, @end, patch) }

spec fn is_fair_step(surface: Surface, from: Patch, to: Patch) -> Bool {
  heights = surface.heights
  if not surface.is_on_plot(from) { return to == from }
  if to == from {
    return every other in surface.neighbours(from) { heights[other] >= heights[from] }
  }

  0 <= to < heights.size
    and surface.touches(from, to)
    and heights[to] <= heights[from]
    and surface.is_below(to, from)
}

spec fn is_end_of(next: [Patch], end: [Patch], patch: Patch) -> Bool {
  0 <= end[patch] < next.size
    and next[end[patch]] == end[patch]
    and end[patch] == if next[patch] == patch { patch } else { end[next[patch]] }
}

pub fn Drainage.new(take surface: Surface) -> Drainage {
  claim result.surface.columns == surface.columns and result.surface.heights == surface.heights

  next = List.filled_by(surface.heights.size, patch => step_down(surface, patch))
  end = find_ends(next)
  Drainage { surface: Frozen.of(surface), next, end }
}

// The patches that a drop crosses, from `start` to where it comes to rest.
pub fn Drainage.path(self, start: Patch) -> List<Patch> {
  require 0 <= start < @next.size
  claim result.first() == start and result.last() == @end[start]
  claim every i in 1..result.size {
    @surface.heights[result[i]] <= @surface.heights[result[i - 1]]
  }

  var path: List<Patch> = [start], patch = start
  while @next[patch] != patch {
    invariant path.last() == patch and every step in path { 0 <= step < @next.size }

    patch = @next[patch]
    path.push(patch)
  }

  path
}

pub fn step_down(surface: Surface, patch: Patch) -> Patch {
  claim is_fair_step(surface, patch, result)

  if not surface.is_on_plot(patch) { return patch }
  proposed = along_fall_line(surface, patch)
  if surface.heights[proposed] < surface.heights[patch] { return proposed }
  steepest_step(surface, patch)
}

// Always taking the steepest of eight steps would bend every stream to a multiple of 45 degrees,
// and send it to the wrong tree. So this mixes straight and diagonal steps in the proportion that
// follows the true slope. A whole row decides alike, which keeps streams side by side.
fn along_fall_line(surface: Surface, patch: Patch) -> Patch {
  claim surface.touches(patch, result)

  east = F64(surface.heights[patch - 1] - surface.heights[patch + 1])
  south = F64(surface.heights[patch - surface.columns] - surface.heights[patch + surface.columns])
  across = if east < 0.0 { -1 } else { 1 }
  down = if south < 0.0 { -surface.columns } else { surface.columns }
  if south.abs() >= east.abs() {
    patch + down + if east.abs() > south.abs() * threshold(surface.row(patch)) { across } else { 0 }
  } else {
    patch
      + across
      + if south.abs() > east.abs() * threshold(surface.column(patch)) { down } else { 0 }
  }
}

// Any run of lines gets thresholds that are spread evenly between 0 and 1.
fn threshold(line: Int) -> F64 {
  turns = F64(line) * golden_ratio
  turns - turns.floor()
}

fn steepest_step(surface: Surface, patch: Patch) -> Patch {
  require surface.is_on_plot(patch)
  claim is_fair_step(surface, patch, result)

  var best = patch, best_slope = 0.0
  for at, other in surface.neighbours(patch) {
    if not surface.is_below(other, patch) { continue }
    drop = F64(surface.heights[patch] - surface.heights[other])
    slope = if at < 4 { drop } else { drop / diagonal }
    if best == patch or slope > best_slope { (best, best_slope) = (other, slope) }
  }

  best
}

// Each walk stops at the first patch whose end is known, so no stretch is walked twice.
fn find_ends(next: [Patch]) -> List<Patch> {
  proved require every to in next { 0 <= to < next.size }
  claim result.size == next.size
  claim every patch in 0..next.size { is_end_of(next, result, patch) }

  unknown = -1
  var end = List.filled(next.size, unknown), trail = List<Patch>()
  for start in 0..next.size {
    while end[start] == unknown {
      patch = trail.pop() else start
      if end[patch] != unknown { continue }
      if next[patch] == patch {
        end[patch] = patch
      } else if end[next[patch]] != unknown {
        end[patch] = end[next[patch]]
      } else {
        trail.push(patch)
        trail.push(next[patch])
      }
    }
  }

  end
}
