// The lemmas behind flood.stet's claims, and the words that only they and its private claims use.
part of flood

// Whether some ground is made of whole basins. Unlike one basin's, its books can still be kept
// after two of them have joined.
spec fn Flood.is_whole(self, ground: Set<Patch>) -> Bool { is_whole(ground, @surface, @basin_of) }

spec fn is_whole(ground: Set<Patch>, surface: Surface, basin_of: [Patch]) -> Bool {
  are_on_plot(surface, ground)
    and every patch, pit in basin_of { ground.has(patch) == ground.has(pit) }
}

spec fn on(ground: Set<Patch>, patch: Patch, water: Int) -> Int {
  if ground.has(patch) { water } else { 0 }
}

// The water that the basins on some ground have taken in, apart from overflow.
spec fn Flood.taken(self, ground: Set<Patch>) -> Int { gain_of(@basins, ground) }

spec fn gain_of(basins: Map<Patch, Basin>, ground: Set<Patch>) -> Int {
  basins.values().sum(basin => net_gain(basin, ground))
}

spec fn net_gain(basin: Basin, ground: Set<Patch>) -> Int {
  (if ground.has(basin.rim.inside) { basin.held + basin.spilled } else { 0 })
    - (if ground.has(basin.rim.outside) { basin.spilled } else { 0 })
}

// Since `before`, the basins have taken `water` from `start`, all but `left`, which has got to
// `end`.
spec fn Flood.has_moved(
  self,
  before: Flood,
  water: Int,
  start: Patch,
  left: Int,
  end: Patch,
) -> Bool {
  every ground: Set<Patch> {
    if @is_whole(ground) {
      before.is_whole(ground)
        and @taken(ground) + on(ground, end, left)
          == before.taken(ground) + on(ground, start, water)
    }
  }
}

// Since `before`, the basins have taken the runoff that drains to any patch up to `end`.
spec fn Flood.has_taken(self, before: Flood, runoff: Height, end: Int) -> Bool {
  every ground: Set<Patch> {
    if @is_whole(ground) {
      before.is_whole(ground)
        and @taken(ground)
          == before.taken(ground)
            + runoff_on(ground, before.ending_before(before.surface.plot_patches(), end), runoff)
    }
  }
}

spec fn Flood.runoff_to(self, end: Patch, shedding: [Patch], depth: Height) -> Int {
  shedding.sum(patch => if @basin_of.get(patch) == end { depth } else { 0 })
}

spec fn Flood.ending_before(self, patches: [Patch], end: Int) -> [Patch] {
  patches.filter(patch => (@basin_of.get(patch) else 0) < end)
}

proof fn one_more_end(flood: Flood, end: Int, depth: Height) {
  spec patches = flood.surface.plot_patches()
  claim every ground: Set<Patch> {
    if flood.is_whole(ground) {
      runoff_on(ground, flood.ending_before(patches, end + 1), depth)
        == runoff_on(ground, flood.ending_before(patches, end), depth)
          + on(ground, end, flood.runoff_to(end, patches, depth))
    }
  } by {
    one_more_end_on(flood, patches, ground, end, depth)
  }
}

proof fn one_more_end_on(
  flood: Flood,
  patches: [Patch],
  ground: Set<Patch>,
  end: Int,
  depth: Height,
) {
  require flood.is_whole(ground), every patch in patches { 0 <= patch < flood.basin_of.size }
  claim runoff_on(ground, flood.ending_before(patches, end + 1), depth)
    == runoff_on(ground, flood.ending_before(patches, end), depth)
      + if ground.has(end) { flood.runoff_to(end, patches, depth) } else { 0 }
}

proof fn all_is_routed(dry: Flood, flood: Flood, runoff: Height) {
  require dry.is_dry(), identical(dry.surface, flood.surface)
  require flood.has_taken(dry, runoff, dry.basin_of.size)
  claim flood.is_routed(runoff)

  prove dry.ending_before(dry.surface.plot_patches(), dry.basin_of.size)
    == dry.surface.plot_patches()
  prove every pit, basin in flood.basins {
    flood.is_whole(basin.patches)
      and dry.taken(basin.patches) == 0
      and flood.taken(basin.patches)
        == basin.held + basin.spilled - overflow_onto(basin.patches, flood.basins)
  } by {
    one_is_whole(flood, pit, basin)
    taken_by_one(flood, pit, basin)
    sum_bounds(dry.basins.values(), it => net_gain(it, basin.patches), 0, 0)
  }
}

proof fn taken_by_one(flood: Flood, pit: Patch, basin: Basin) {
  require identical(flood.basins.get(pit), some(basin))
  claim flood.taken(basin.patches)
    == basin.held + basin.spilled - overflow_onto(basin.patches, flood.basins)

  ground = basin.patches
  at = flood.basins.keys().find(pit) else 0
  sum_differs_at(
    flood.basins.values(),
    at,
    it => net_gain(it, ground),
    it => -1 * (if ground.has(it.rim.outside) { it.spilled } else { 0 }),
  )
  sum_scaled(
    flood.basins.values(),
    -1,
    it => if ground.has(it.rim.outside) { it.spilled } else { 0 },
    it => -1 * (if ground.has(it.rim.outside) { it.spilled } else { 0 }),
  )
}

spec fn is_catchment(drainage: Drainage, pit: Patch, patches: Set<Patch>) -> Bool {
  drainage.surface.is_on_plot(pit)
    and drainage.end[pit] == pit
    and are_on_plot(drainage.surface, patches)
    and every patch in patches { drainage.end[patch] == pit }
}

proof fn one_is_whole(flood: Flood, pit: Patch, basin: Basin) {
  require identical(flood.basins.get(pit), some(basin))
  claim flood.is_whole(basin.patches)

  prove every patch, its_pit in flood.basin_of { basin.patches.has(patch) == (its_pit == pit) }
}

// What two basins have spilled into each other cancels out.
proof fn joining_keeps_the_books(
  flood: Flood,
  a: Patch,
  b: Patch,
  joined: Basin,
  basin_of: [Patch],
) {
  require a != b, flood.basins.has(a), flood.basins.has(b)

  spec (first, second, before) = (flood.basins[a], flood.basins[b], flood.basin_of)

  require first.spills_into(second), second.spills_into(first)
  require joined.held == first.held + second.held, joined.spilled == 0
  require every patch: Patch {
    joined.patches.has(patch) == (first.patches.has(patch) or second.patches.has(patch))
  }

  require basin_of.size == before.size
  require every patch in 0..before.size {
    basin_of[patch] == if joined.patches.has(patch) { a } else { before[patch] }
  }

  claim every patch, pit in before {
    basin_of[patch] == if pit == b { a } else { pit }
  }

  claim every ground: Set<Patch> {
    if is_whole(ground, flood.surface, basin_of) {
      flood.is_whole(ground)
        and net_gain(joined, ground) == net_gain(first, ground) + net_gain(second, ground)
    }
  }

  prove basin_of[b] == a and basin_of[joined.rim.inside] == a
  prove basin_of[first.rim.inside] == a and basin_of[second.rim.inside] == a
}

spec fn Flood.has_only_filled(self, before: Flood, filled: Patch) -> Bool {
  @basin_of == before.basin_of and @basins.size == before.basins.size and every pit: Patch {
    if pit == filled {
      @basins.get(pit)?.rim == before.basins.get(pit)?.rim
    } else {
      identical(@basins.get(pit), before.basins.get(pit))
    }
  }
}

// How far water on a patch may still have to go. Each rim that it crosses is lower than the last,
// unless it comes straight back, which it can only do once before the two basins join.
spec fn Flood.rank(self, patch: Patch) -> (Int, Int, Int, Int) {
  opaque

  claim result.0 >= 0 and result.1 >= 0 and result.2 >= 0 and result.3 >= 0

  pit = @basin_of.get(patch) else return (0, 0, 0, 0)
  basin = @basins.get(pit) else return (0, 0, 0, 0)
  rim = basin.rim
  may_come_back = @basins.get(@basin_of[rim.outside]) is some(next) and next.held < next.capacity
  (
    rim.height - Int.min_value() + 1,
    min(rim.inside, rim.outside),
    max(rim.inside, rim.outside),
    if may_come_back { 1 } else { 0 },
  )
}

proof fn rank_falls(before: Flood, flood: Flood, from: Patch, to: Patch) {
  require 0 <= from < flood.basin_of.size and flood.has_only_filled(before, flood.basin_of[from])
  require flood.basins.get(flood.basin_of[from]) is some(it)
    and it.is_full()
    and it.rim.outside == to
  claim flood.would_spill_back(flood.basin_of[from], flood.basin_of[to])
    or is_less(flood.rank(to), before.rank(from))

  unfold flood.rank(to)
  unfold before.rank(from)
  if flood.basins.get(flood.basin_of[to]) is some(lower) {
    no_way_out_is_lower(lower, to, flood.basins[flood.basin_of[from]].rim.inside)
  }
}

spec fn is_less(a: (Int, Int, Int, Int), b: (Int, Int, Int, Int)) -> Bool {
  a.0 < b.0
    or (a.0 == b.0 and (a.1 < b.1 or (a.1 == b.1 and (a.2 < b.2 or (a.2 == b.2 and a.3 < b.3)))))
}
