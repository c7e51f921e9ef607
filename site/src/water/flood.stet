// Fills every basin with the runoff that drains to it, and passes the overflow downhill.
import ./basin { Basin, are_on_plot, no_way_out_is_lower }
import ./drainage { Drainage }
import ./surface { Height, Patch, Surface, Volume }

part flood_proofs

// A basin is known by one of its pits, and `basin_of` gives that for each patch that drains to it.
pub type Flood {
  pub readonly surface: Frozen<Surface>,
  pub readonly basins: Map<Patch, Basin>,
  pub readonly basin_of: List<Patch>,
  pub readonly ran_off: Volume = 0,
}
  claim @ran_off >= 0 and @basin_of.size == @surface.heights.size
  claim every pit, basin in @basins {
    identical(basin.surface, @surface) and basin.patches.has(pit)
  }
  // Only a patch that drains off the plot is in no basin.
  claim every patch, pit in @basin_of {
    if @surface.is_on_plot(pit) { @basins.get(pit) is some(basin) and basin.patches.has(patch) }
  }
  claim every pit in @basin_of { 0 <= pit < @basin_of.size }
  // No patch is in two basins.
  claim every pit, basin in @basins {
    every patch in basin.patches { @basin_of[patch] == pit }
  }

// The basins before any rain.
pub fn Flood.dry(drainage: Drainage) -> Flood {
  claim identical(result.surface, drainage.surface)
  claim held_in(result.basins) == 0 and result.ran_off == 0
  claim result.basin_of == drainage.end and result.is_dry()

  Flood { surface: drainage.surface, basins: empty_basins(drainage), basin_of: drainage.end }
}

pub spec fn Flood.is_dry(self) -> Bool {
  @ran_off == 0 and every _, basin in @basins { basin.held == 0 and basin.spilled == 0 }
}

// No basin has any patch whose rain would run off the plot, according to `ends`.
pub spec fn Flood.lies_within(self, ends: [Patch]) -> Bool {
  every _, basin in @basins {
    every patch in basin.patches { ends.get(patch) is some(end) and @surface.is_on_plot(end) }
  }
}

// No basin has gone missing: a patch is in one just when `ends` has it drain to the plot.
pub spec fn Flood.covers(self, ends: [Patch]) -> Bool {
  @basin_of.size == ends.size and every patch, end in ends {
    @surface.is_on_plot(@basin_of[patch]) == @surface.is_on_plot(end)
  }
}

// Each patch that's in a basin is in the same one as its end.
pub spec fn Flood.follows(self, ends: [Patch]) -> Bool {
  @covers(ends) and every _, basin in @basins { is_whole(basin.patches, @surface, ends) }
}

// Each basin has had its own runoff, and the overflow of those whose rims lead into it, and nothing
// else. So overflow can't go astray, or be counted as run off.
pub spec fn Flood.is_routed(self, runoff: Height) -> Bool {
  every _, basin in @basins {
    basin.held + basin.spilled
      == runoff_on(basin.patches, @surface.plot_patches(), runoff)
        + overflow_onto(basin.patches, @basins)
  }
}

// The runoff that starts on some ground, if each of `shedding` sheds the same depth.
spec fn runoff_on(ground: Set<Patch>, shedding: [Patch], depth: Height) -> Int {
  shedding.sum(patch => if ground.has(patch) { depth } else { 0 })
}

spec fn overflow_onto(ground: Set<Patch>, basins: Map<Patch, Basin>) -> Int {
  basins.values().sum(basin => if ground.has(basin.rim.outside) { basin.spilled } else { 0 })
}

// Where the water ends up once every patch of the plot has shed `runoff` more.
pub fn Flood.after(self, runoff: Height) -> Flood {
  require runoff >= 0
  claim identical(result.surface, @surface)
  claim held_in(result.basins) + result.ran_off
    == held_in(@basins) + @ran_off + runoff * @surface.plot_patches().size
  claim if @is_dry() { result.is_routed(runoff) }
  claim result.lies_within(@basin_of) and result.follows(@basin_of)
  claim terminates

  var flood = self
  arriving = @runoff_by_end(runoff)
  for end, water in arriving {
    invariant held_in(flood.basins) + flood.ran_off
      == held_in(@basins) + @ran_off + arriving[..end].sum()
    invariant flood.has_taken(self, runoff, end)
    invariant flood.covers(@basin_of)

    proof one_more_end(self, end, runoff)
    flood.pour(end, water)
  }

  prove every pit, basin in flood.basins { @is_whole(basin.patches) } by {
    one_is_whole(flood, pit, basin)
  }

  proof if @is_dry() { all_is_routed(self, flood, runoff) }

  flood
}

pub spec fn held_in(basins: Map<Patch, Basin>) -> Int { basins.values().sum(basin => basin.held) }

pub fn Flood.held(self) -> Volume {
  claim result == held_in(@basins)

  @basins.values().sum(basin => basin.held)
}

// It's none for a patch that drains off the plot.
pub fn Flood.basin_at(self, patch: Patch) -> read Basin? { @basins.get(@basin_of[patch]) }

// Overflow never climbs: the basin that takes it can't fill higher than the one that it left.
pub proof fn overflow_goes_down(flood: Flood, from: Patch, to: Patch) {
  claim if flood.basins.get(from) is some(upper) and flood.basins.get(to) is some(lower) {
    if lower.patches.has(upper.rim.outside) { lower.rim.height <= upper.rim.height }
  }

  if flood.basins.get(from) is some(upper) and flood.basins.get(to) is some(lower) {
    no_way_out_is_lower(lower, upper.rim.outside, upper.rim.inside)
  }
}

// Follows water from `start`, through each basin that it fills, until it's all held or gone.
fn Flood.pour(edit self, start: Patch, water: Volume) {
  require water >= 0
  claim held_in(@basins) + @ran_off == held_in(old @basins) + old @ran_off + water
  claim identical(@surface, old @surface)
  claim @has_moved(old self, water, start, 0, start) and @covers(old @basin_of)

  // Overflow can't go round and round.
  claim terminates

  var patch = start, left = water
  while left > 0 {
    // Whatever isn't held yet is still on its way.
    invariant held_in(@basins) + @ran_off + left == held_in(old @basins) + old @ran_off + water
    invariant @has_moved(old self, water, start, left, patch)
    invariant @covers(old @basin_of)
    decreases (
      min(left, 1),
      @basins.size,
      @rank(patch).0,
      @rank(patch).1,
      @rank(patch).2,
      @rank(patch).3,
    )

    spec before = self
    spec from = patch
    pit = @basin_of[patch]
    if not @basins.has(pit) { break }
    (patch, left) = @fill_at(patch, left)
    proof if left > 0 { rank_falls(before, self, from, patch) }
    if left > 0 and @would_spill_back(pit, @basin_of[patch]) { @join(pit, @basin_of[patch]) }
    prove left == 0
      or @basins.size < before.basins.size
      or (@basins.size == before.basins.size and is_less(@rank(patch), before.rank(from)))
  }

  @ran_off += left
}

// Fills the basin that a patch drains to. Returns where the overflow lands, and how much there is.
fn Flood.fill_at(edit self, patch: Patch, water: Volume) -> (Patch, Volume) {
  require water >= 0
  claim identical(self, Flood { ..old self, basins: @basins })
  claim result.1 >= 0 and held_in(@basins) + result.1 == held_in(old @basins) + water
  claim @basin_at(patch) is some(basin)
    and result.0 == basin.rim.outside
    and (result.1 == 0 or basin.is_full())
  claim @has_moved(old self, water, patch, result.1, result.0)
  claim @has_only_filled(old self, @basin_of[patch])

  edit basin = @basins[@basin_of[patch]]
  (basin.rim.outside, basin.fill(water))
}

fn Flood.would_spill_back(self, from: Patch, to: Patch) -> Bool {
  @basins.get(to) is some(basin) and basin.is_full() and @basin_of[basin.rim.outside] == from
}

// Only two full basins that spill into each other are ever joined.
fn Flood.join(edit self, a: Patch, b: Patch) {
  require a != b
  proved require @would_spill_back(a, b) and @would_spill_back(b, a)
  claim @has_moved(old self, 0, a, 0, a) and @basins.size < (old @basins).size
  claim @covers(old @basin_of)
  claim held_in(@basins) == held_in(old @basins) and @ran_off == old @ran_off
  claim identical(@surface, old @surface)

  first = @basins.swap_remove(a) else panic("only basins are joined")
  second = @basins.swap_remove(b) else panic("only basins are joined")
  joined = first.joined(second)
  prove @surface.is_on_plot(a)
    and every patch in joined.patches { @surface.is_on_plot(@basin_of[patch]) }
  relabel(edit @basin_of, joined.patches, a)
  proof joining_keeps_the_books(old self, a, b, joined, @basin_of)
  prove every pit, other in @basins {
    pit != a and pit != b and identical((old @basins).get(pit), some(other))
  }

  prove every pit, other in @basins {
    every patch in other.patches { @basin_of[patch] == pit }
  }

  prove held_in(@basins) + joined.held == held_in(old @basins)
  prove every ground: Set<Patch> {
    gain_of(@basins, ground)
      == gain_of(old @basins, ground) - net_gain(first, ground) - net_gain(second, ground)
  }

  @basins[a] = joined
}

fn relabel(edit basin_of: [Patch], patches: Set<Patch>, pit: Patch) {
  claim every patch in 0..basin_of.size {
    basin_of[patch] == if patches.has(patch) { pit } else { (old basin_of)[patch] }
  }

  for patch in patches { basin_of[patch] = pit }
}

fn empty_basins(drainage: Drainage) -> Map<Patch, Basin> {
  claim every _, basin in result { basin.held == 0 and basin.spilled == 0 }
  claim every patch, pit in drainage.end {
    if drainage.surface.is_on_plot(pit) {
      result.get(pit) is some(basin) and basin.patches.has(patch)
    }
  }

  claim every pit, basin in result {
    identical(basin.surface, drainage.surface)
      and basin.patches.has(pit)
      and every patch in basin.patches { drainage.end[patch] == pit }
  }

  var basins = Map<Patch, Basin>()
  found = catchments(drainage)
  for pit, patches in found {
    invariant every done, its_patches in found {
      _rest.has(done)
        or (basins.get(done) is some(basin) and identical(basin.patches, Frozen.of(its_patches)))
    }

    basins[pit] = Basin(drainage.surface, copy patches)
  }

  basins
}

// The patches that drain to each pit.
fn catchments(drainage: Drainage) -> Map<Patch, Set<Patch>> {
  claim every patch, pit in drainage.end {
    if drainage.surface.is_on_plot(pit) { result.get(pit) is some(patches) and patches.has(patch) }
  }

  claim every pit, patches in result { is_catchment(drainage, pit, patches) }

  var found = Map<Patch, Set<Patch>>()
  for patch, end in drainage.end {
    invariant every pit, patches in found { is_catchment(drainage, pit, patches) }
    invariant every done, pit in drainage.end[..patch] {
      if drainage.surface.is_on_plot(pit) { found.get(pit) is some(patches) and patches.has(done) }
    }

    prove if drainage.surface.is_on_plot(end) {
      drainage.surface.is_on_plot(patch) and drainage.end[end] == end
    }

    if drainage.surface.is_on_plot(end) { found.get_or_insert(end, Set()).add(patch) }
  }

  found
}

fn Flood.runoff_by_end(self, runoff: Height) -> List<Volume> {
  claim result.sum() == runoff * @surface.plot_patches().size
  claim result.size == @basin_of.size
  claim every end, water in result { water == @runoff_to(end, @surface.plot_patches(), runoff) }

  var water = List.filled(@basin_of.size, 0)
  for patch in @surface.plot_patches() { water[@basin_of[patch]] += runoff }

  water
}
