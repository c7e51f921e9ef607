// Joins all the crescents' earthworks into one ground, and gives each basin its outlet there.
import ../water/drainage { Drainage }
import ../water/surface { Height, Patch, Surface }
import ./bank { Bank }
import ./earthwork { Earthwork, is_by }
import ./terrain { Terrain }

// The ground is as it was fitted, except inside a crescent or one patch from there.
pub spec fn is_bare_elsewhere(terrain: Terrain, banks: [Bank], heights: [Height]) -> Bool {
  bare = terrain.drainage.surface.heights
  heights.size == bare.size and every patch, height in heights {
    height == bare[patch] or any bank in banks { is_by(terrain, bank, patch) }
  }
}

// The ground with its banks on it. Where they overlap, the higher one counts, except that a dug
// floor goes through all but a wall.
pub fn with_banks(terrain: Terrain, banks: [Bank]) -> Surface {
  claim terrain.grid.is_grid_of(result) and is_bare_elsewhere(terrain, banks, result.heights)

  works = banks.map(bank => Earthwork(terrain, bank))
  var ground = Ground(terrain)
  for work in works { ground.lay(work) }

  for work in works { ground.cut_outlet(work) }

  for work in works {
    invariant is_bare_elsewhere(terrain, banks, ground.heights)

    ground.close_level_gaps(work)
  }

  Surface { columns: terrain.grid.columns, heights: ground.heights }
}

// The earthworks that have been laid so far. `walls` has the rims of those whose wall is on each
// patch, and `floors` has the height of the lowest floor that's dug there.
pub type Ground {
  bare: read Drainage,
  heights: List<Height>,
  walls: Map<Patch, List<Height>> = Map(),
  ponds: Set<Patch> = Set(),
  built: Set<Patch> = Set(),
  floors: Map<Patch, Height> = Map(),
}

pub fn Ground.new(terrain: Terrain) -> Ground {
  Ground { bare: terrain.drainage, heights: terrain.drainage.surface.heights }
}

pub fn Ground.into_heights(take self) -> List<Height> { take @heights }

pub fn Ground.lay(edit self, work: Earthwork) {
  claim @heights.size == (old @heights).size
  claim every patch, height in @heights {
    height == (old @heights)[patch] or work.heights.has(patch)
  }

  for patch, height in work.heights {
    if not @built.has(patch) or height > @heights[patch] { @heights[patch] = height }
    @built.add(patch)
  }

  for patch in work.wall { @walls.get_or_insert(patch, []).push(work.bank.rim.height) }

  for patch in work.pond { @ponds.add(patch) }

  for patch in work.floor {
    height = work.height(patch)
    @floors[patch] = min(height, @floors.get(patch) else height)
  }

  for patch, _ in work.heights {
    if @floors.get(patch) is some(floor) and not @walls.has(patch) { @heights[patch] = floor }
  }
}

// Lowers a wall to its rim at one patch, as near as can be to where the real bank spills. Two walls
// can meet where their banks don't, so it has to be a patch from which the water gets away.
pub fn Ground.cut_outlet(edit self, work: Earthwork) {
  claim @heights.size == (old @heights).size
  claim every patch, height in @heights { height == (old @heights)[patch] or work.wall.has(patch) }

  rim = work.bank.rim
  places = work.wall.keys()
    .filter(patch => not @is_others_wall(work, patch) and not work.pond_beside(patch).is_empty())
    .sorted_by(patch => work.from_rim(patch).ordered_bits())
  outlet = places.first_where(patch => @leads_away(work, patch))
  if outlet is some(patch) {
    @heights[patch] = rim.height
  } else {
    if places.first() is some(nearest) { @heights[nearest] = rim.height }
    @part_walls(work)
  }
}

// Too small a pond may have no such patch. Then its wall makes way wherever it touches another,
// as far as it can without draining either pond.
fn Ground.part_walls(edit self, work: Earthwork) {
  claim @heights.size == (old @heights).size
  claim every patch, height in @heights { height == (old @heights)[patch] or work.wall.has(patch) }

  for patch in work.wall {
    if not @bare.surface.neighbours(patch).any(it => @is_others_wall(work, it)) { continue }
    if not work.pond_beside(patch).is_empty() {
      @heights[patch] = @walls.get(patch)?.max() else panic("every wall is listed")
    } else if not @is_others_wall(work, patch) {
      @heights[patch] = @bare.surface.heights[patch]
    }
  }
}

// Rain crosses level ground from patch to patch, and would pour into a dug floor by any gap that's
// level too, such as its outlet. A micrometre more keeps that out, and still lets the overflow go.
pub fn Ground.close_level_gaps(edit self, work: Earthwork) {
  claim @heights.size == (old @heights).size
  claim every patch, height in @heights {
    height == (old @heights)[patch] or is_by(work.terrain, work.bank, patch)
  }

  level = work.bank.uncut_rim
  if work.bank.lowest_ground != level { return }
  for patch in work.around(work.pond.keys()) {
    if @bare.surface.is_on_plot(patch) and @heights[patch] == level { @heights[patch] += 1 }
  }
}

fn Ground.is_others_wall(self, work: Earthwork, patch: Patch) -> Bool {
  @walls.get(patch) is some(rims) and (rims.size > 1 or not work.wall.has(patch))
}

// Whether overflow could get off the plot, or into another basin, without rising to the rim again.
// Getting below the bank isn't enough, since a neighbour's wall may dam it there.
fn Ground.leads_away(self, work: Earthwork, outlet: Patch) -> Bool {
  var trail: List<Patch> = [outlet], seen = Set.of([outlet])
  while trail.last() is some(patch) {
    if not @bare.surface.is_on_plot(patch) { return true }
    if patch != outlet and (@ponds.has(patch) or @bare.next[patch] == patch) { return true }

    // It goes by the lowest way that it hasn't tried, and turns back from a dead end.
    var lowest = patch, height = work.bank.rim.height
    for other in @bare.surface.neighbours(patch) {
      is_open = @heights[other] < height and not seen.has(other) and not work.pond.has(other)
      if is_open { (lowest, height) = (other, @heights[other]) }
    }

    if lowest == patch {
      _ = trail.pop()
    } else {
      seen.add(lowest)
      trail.push(lowest)
    }
  }

  false
}
