// Fills every basin with the runoff that drains to it, and passes the overflow downhill.
import ./basin { Basin, are_on_plot }
import ./drainage { Drainage }
import ./surface { Height, Patch, Surface, Volume }

// A basin is known by one of its pits, and `basin_of` gives that for each patch that drains to it.
pub type Flood {
  pub readonly surface: Frozen<Surface>,
  pub readonly basins: Map<Patch, Basin>,
  pub readonly basin_of: List<Patch>,
  pub readonly ran_off: Volume = 0,
}
  claim @ran_off >= 0 and @basin_of.size == @surface.heights.size
  claim every _, basin in @basins { identical(basin.surface, @surface) }
  // Only a patch that drains off the plot is in no basin.
  claim every patch, pit in @basin_of {
    if @surface.is_on_plot(pit) { @basins.get(pit) is some(basin) and basin.patches.has(patch) }
  }
  // No patch is in two basins.
  claim every pit, basin in @basins {
    every patch in basin.patches { @basin_of[patch] == pit }
  }

// The basins before any rain.
pub fn Flood.dry(drainage: Drainage) -> Flood {
  claim identical(result.surface, drainage.surface)
  claim held_in(result.basins) == 0 and result.ran_off == 0

  Flood { surface: drainage.surface, basins: empty_basins(drainage), basin_of: drainage.end }
}

// Where the water ends up once every patch of the plot has shed `runoff` more.
pub fn Flood.after(self, runoff: Height) -> Flood {
  require runoff >= 0
  claim identical(result.surface, @surface)
  claim held_in(result.basins) + result.ran_off
    == held_in(@basins) + @ran_off + runoff * @surface.plot_patches().size

  var flood = self
  arriving = @runoff_by_end(runoff)
  for end, water in arriving {
    invariant held_in(flood.basins) + flood.ran_off
      == held_in(@basins) + @ran_off + arriving[..end].sum()

    flood.pour(end, water)
  }

  flood
}

pub spec fn held_in(basins: Map<Patch, Basin>) -> Int { basins.values().sum(basin => basin.held) }

pub fn Flood.held(self) -> Volume {
  claim result == held_in(@basins)

  @basins.values().sum(basin => basin.held)
}

// It's none for a patch that drains off the plot.
pub fn Flood.basin_at(self, patch: Patch) -> read Basin? { @basins.get(@basin_of[patch]) }

// Overflow never climbs: the basin that takes it can't fill higher than the one that it left.
pub proof fn overflow_goes_down(flood: Flood, from: Patch, to: Patch) {
  claim if flood.basins.get(from) is some(upper) and flood.basins.get(to) is some(lower) {
    if lower.patches.has(upper.rim.outside) { lower.rim.height <= upper.rim.height }
  }
}

// Follows water from `start`, through each basin that it fills, until it's all held or gone.
fn Flood.pour(edit self, start: Patch, water: Volume) {
  require water >= 0
  claim held_in(@basins) + @ran_off == held_in(old @basins) + old @ran_off + water
  claim identical(@surface, old @surface)

  var patch = start, left = water
  while left > 0 {
    invariant held_in(@basins) + @ran_off + left == held_in(old @basins) + old @ran_off + water

    pit = @basin_of[patch]
    edit basin = @basins.get(pit) else break
    left = basin.fill(left)
    patch = basin.rim.outside
    if left > 0 and @would_spill_back(pit, @basin_of[patch]) { @join(pit, @basin_of[patch]) }
  }

  @ran_off += left
}

fn Flood.would_spill_back(self, from: Patch, to: Patch) -> Bool {
  @basins.get(to) is some(basin) and basin.is_full() and @basin_of[basin.rim.outside] == from
}

// Two full basins that spill into each other are one sheet of water, which goes on rising.
fn Flood.join(edit self, a: Patch, b: Patch) {
  require a != b
  claim held_in(@basins) == held_in(old @basins) and @ran_off == old @ran_off
  claim identical(@surface, old @surface)

  first = @basins.swap_remove(a) else panic("only basins are joined")
  second = @basins.swap_remove(b) else panic("only basins are joined")
  var joined = Basin(@surface, first.patches.union(second.patches))
  if joined.fill(first.held + second.held) > 0 { panic("a joined basin has room for both") }
  prove every _, other in @basins {
    every patch in other.patches { not joined.patches.has(patch) }
  }

  relabel(edit @basin_of, joined.patches, a)
  @basins[a] = joined
}

fn relabel(edit basin_of: [Patch], patches: Set<Patch>, pit: Patch) {
  claim every patch in 0..basin_of.size {
    basin_of[patch] == if patches.has(patch) { pit } else { (old basin_of)[patch] }
  }

  for patch in patches { basin_of[patch] = pit }
}

fn empty_basins(drainage: Drainage) -> Map<Patch, Basin> {
  claim every _, basin in result { basin.held == 0 }
  claim every patch, pit in drainage.end {
    if drainage.surface.is_on_plot(pit) {
      result.get(pit) is some(basin) and basin.patches.has(patch)
    }
  }

  claim every pit, basin in result {
    identical(basin.surface, drainage.surface)
      and every patch in basin.patches { drainage.end[patch] == pit }
  }

  var basins = Map<Patch, Basin>()
  found = catchments(drainage)
  for pit, patches in found {
    invariant every done, its_patches in found {
      _rest.has(done)
        or (basins.get(done) is some(basin) and identical(basin.patches, Frozen.of(its_patches)))
    }

    basins[pit] = Basin(drainage.surface, copy patches)
  }

  basins
}

// The patches that drain to each pit.
fn catchments(drainage: Drainage) -> Map<Patch, Set<Patch>> {
  claim every patch, pit in drainage.end {
    if drainage.surface.is_on_plot(pit) { result.get(pit) is some(patches) and patches.has(patch) }
  }

  claim every pit, patches in result {
    are_on_plot(drainage.surface, patches) and every patch in patches { drainage.end[patch] == pit }
  }

  var found = Map<Patch, Set<Patch>>()
  for patch, end in drainage.end {
    if drainage.surface.is_on_plot(end) { found.get_or_insert(end, Set()).add(patch) }
  }

  found
}

fn Flood.runoff_by_end(self, runoff: Height) -> List<Volume> {
  claim result.sum() == runoff * @surface.plot_patches().size

  var water = List.filled(@basin_of.size, 0)
  for patch in @surface.plot_patches() { water[@basin_of[patch]] += runoff }

  water
}
