// One moment of a storm as the grower sees it: the ponds, the spills and each tree's share.
import ../water/basin { Basin, Rim, room_below }
import ../water/flood { Flood, held_in }
import ../water/surface { Height, Patch, Surface, Volume }
import ./crescent { Id }
import ./hillside { Hillside, Place }

// A sheet of standing water, and the patches that are under it.
pub data Pond { level: Height, patches: List<Patch> }

// Water that has gone over a rim. It left the trees in `from`, which may share a pond, and
// `lands_in` is across that rim. `to` is the same, but past any hollows that it only runs through.
pub data Spill { rim: Rim, volume: Volume, from: List<Id>, lands_in: Place, to: Place }

// `levels` has the height of the water's surface at each tree that has any.
pub data Watering {
  ponds: List<Pond> = [],
  spills: List<Spill> = [],
  held: Map<Place, Volume> = Map(),
  levels: Map<Id, Height> = Map(),
}

// The places hold `total` between them. Each has the water that stands on its own ground, give or
// take a film of one micrometre.
spec fn Watering.shares_out(self, hillside: Hillside, total: Int) -> Bool {
  @held.values().sum() == total
    and not @held.has(:off_plot)
    and (every _, volume in @held { volume >= 0 })
    and every place: Place {
      0
        <= (@held.get(place) else 0)
          - @ponds.sum(pond => standing(hillside, pond.patches, pond.level, place))
        <= @ponds.sum(pond => pond.patches.size)
    }
}

spec fn standing(hillside: Hillside, patches: [Patch], level: Height, place: Place) -> Int {
  patches.sum(patch => if hillside.is_held_by(patch, place) {
    depth(hillside.drainage.surface, patch, level)
  } else {
    0
  })
}

spec fn depth(surface: Surface, patch: Patch, level: Height) -> Int {
  level - (surface.heights.get(patch) else level)
}

// A pond is one basin's water: it's no higher than the rim, and covers the ground that's under it.
spec fn Pond.is_of(self, basin: Basin) -> Bool {
  @level <= basin.rim.height
    and room_below(basin.surface, basin.patches, @level) <= basin.held
    and (basin.is_full() or basin.held < room_below(basin.surface, basin.patches, @level + 1))
    and (@level == basin.rim.height or not basin.is_full())
    and @patches == basin.patches.keys().filter(patch => basin.surface.heights[patch] <= @level)
}

// Each basin that has any water has one pond, and there are no others.
spec fn Watering.has_ponds_of(self, basins: [Basin]) -> Bool {
  @ponds.size == basins.count(it => it.held > 0) and every basin in basins {
    basin.held <= 0 or any pond in @ponds { pond.is_of(basin) }
  }
}

// A spill is one basin's overflow, and comes from just the trees that have a pit in that basin. It
// only lands in a tree that has one across the rim, and only in a hollow if no tree has. It leaves
// the plot just when the ground across the rim drains off it.
spec fn Spill.is_real(self, hillside: Hillside, flood: Flood) -> Bool {
  pit = flood.basin_of.get(@rim.inside) else return false
  across = flood.basin_of.get(@rim.outside) else return false
  basin = flood.basins.get(pit) else return false
  @rim == basin.rim
    and @volume == basin.spilled
    and (every id in @from { has_pit_in(hillside, flood, id, pit) })
    and if @lands_in is :tree(id) {
      hillside.drains_to(@rim.outside, @lands_in) or has_pit_in(hillside, flood, id, across)
    }
    and (@lands_in == :off_plot) == hillside.drains_to(@rim.outside, :off_plot)
    and (@lands_in == :hollow or @to == @lands_in)
    and every patch, id in hillside.floors {
      is_pit = hillside.drainage.next.get(patch) == patch
      (not is_pit or flood.basin_of.get(patch) != pit or @from.has(id))
        and (not is_pit or flood.basin_of.get(patch) != across or @lands_in != :hollow)
    }
}

spec fn has_pit_in(hillside: Hillside, flood: Flood, id: Id, basin: Patch) -> Bool {
  any patch, owner in hillside.floors {
    owner == id
      and hillside.drainage.next.get(patch) == patch
      and flood.basin_of.get(patch) == basin
  }
}

pub spec fn Watering.describes(self, hillside: Hillside, flood: Flood) -> Bool {
  identical(flood.surface, hillside.drainage.surface)
    and @has_ponds_of(flood.basins.values())
    and @shares_out(hillside, held_in(flood.basins))
    and @spills.sum(it => it.volume) == flood.basins.values().sum(it => it.spilled)
    and every spill in @spills { spill.volume > 0 and spill.is_real(hillside, flood) }
}

pub fn Watering.new(hillside: Hillside, flood: Flood) -> Watering {
  proved require identical(flood.surface, hillside.drainage.surface)
    and flood.lies_within(hillside.drainage.end)
  claim result.describes(hillside, flood)

  trees = trees_by_basin(hillside, flood)
  var watering = Watering {}

  // The largest come last, so a tree's level is that of its pond, and not of a puddle by its bank.
  basins = flood.basins.values().sorted_by(it => it.held)
  for done, basin in basins {
    invariant watering.shares_out(hillside, basins[..done].sum(it => it.held))
    invariant watering.has_ponds_of(basins[..done])
    invariant every spill in watering.spills { spill.volume > 0 and spill.is_real(hillside, flood) }
    invariant watering.spills.sum(it => it.volume) == basins[..done].sum(it => it.spilled)

    from = trees.get(flood.basin_of[basin.rim.inside]) else []
    if basin.held > 0 { watering.add_pond(hillside, basin) }
    if basin.spilled > 0 {
      lands_in = owner_of(hillside, flood, trees, basin.rim.outside)
      to = if lands_in == :hollow {
        destination(hillside, flood, trees, basin.rim.outside)
      } else {
        lands_in
      }

      watering.spills.push(Spill { rim: basin.rim, volume: basin.spilled, from, lands_in, to })
    }
  }

  watering
}

// What there would be after rain enough to fill every basin.
pub fn Watering.brimful(hillside: Hillside) -> Watering {
  heights = hillside.drainage.surface.heights
  Watering(hillside, hillside.dry.after((heights.max() else 0) - (heights.min() else 0) + 1))
}

pub fn Watering.held_at(self, place: Place) -> Volume { @held.get(place) else 0 }

// The highest that each tree's water stands, in any of its ponds. `levels` only has the largest.
pub fn Watering.high_water(self, hillside: Hillside) -> Map<Id, Height> {
  var highest = Map<Id, Height>()
  for pond in @ponds {
    for patch in pond.patches {
      is_wet = hillside.drainage.surface.heights[patch] < pond.level
      if is_wet and hillside.holder_of(patch) is :tree(id) {
        highest[id] = max(pond.level, highest.get(id) else pond.level)
      }
    }
  }

  highest
}

// The spills that take water away from a tree, largest first.
pub fn Watering.spills_from(self, id: Id) -> List<Spill> {
  claim result.sum(it => it.volume) == @spilled_from(id)

  @spills.filter(it => it.from.has(id) and it.to != :tree(id)).sorted_by(it => -it.volume)
}

pub spec fn Watering.spilled_from(self, id: Id) -> Int {
  @spills.sum(it => if it.from.has(id) and it.to != :tree(id) { it.volume } else { 0 })
}

// What other trees have spilled toward a tree, as far as that much has come over its rims. Less may
// have, if a hollow on the way has kept some.
pub fn Watering.overflow_to(self, id: Id) -> Volume {
  claim result == min(@sent_to(id), @landed_in(id))
  claim result <= 0 or @is_below_another(id)

  others = @spills.filter(it => not it.from.has(id))
  min(
    others.sum(it => if it.to == :tree(id) and not it.from.is_empty() { it.volume } else { 0 }),
    others.sum(it => if it.lands_in == :tree(id) { it.volume } else { 0 }),
  )
}

pub spec fn Watering.is_below_another(self, id: Id) -> Bool {
  any spill in @spills {
    spill.to == :tree(id) and spill.from.size > 0 and not spill.from.has(id)
  }
}

pub spec fn Watering.sent_to(self, id: Id) -> Int {
  @spills.sum(it => if it.from.size > 0 and not it.from.has(id) and it.to == :tree(id) {
    it.volume
  } else {
    0
  })
}

pub spec fn Watering.landed_in(self, id: Id) -> Int {
  @spills.sum(it => if not it.from.has(id) and it.lands_in == :tree(id) { it.volume } else { 0 })
}

fn Watering.add_pond(edit self, hillside: Hillside, basin: Basin) {
  proved require identical(basin.surface, hillside.drainage.surface) and basin.held > 0
  proved require every patch in basin.patches {
    basin.surface.is_on_plot(hillside.drainage.end[patch])
  }

  proved require @shares_out(hillside, @held.values().sum())
  claim @shares_out(hillside, (old @held).values().sum() + basin.held)
  claim identical(@spills, old @spills)
  claim @ponds.last() is some(pond) and pond.is_of(basin) and @ponds == old @ponds + [pond]

  heights = basin.surface.heights
  level = basin.level()
  patches = basin.patches.keys().filter(patch => heights[patch] <= level)
  proof wet_patches_have_the_room(basin.surface, basin.patches.keys(), level)
  spec film = basin.held - patches.sum(patch => depth(basin.surface, patch, level))
  prove 0 <= film <= patches.size and patches.size > 0
  var left = basin.held
  for at, patch in patches {
    invariant @held.values().sum() + left == (old @held).values().sum() + basin.held
    invariant left
      == if at == patches.size {
        0
      } else {
        film + patches[at..].sum(it => depth(basin.surface, it, level))
      }

    invariant not @held.has(:off_plot) and every _, volume in @held { volume >= 0 }
    invariant every place: Place {
      0
        <= (@held.get(place) else 0)
          - ((old @held).get(place) else 0)
          - standing(hillside, patches[..at], level, place)
        <= if at == patches.size { film } else { 0 }
    }

    // The level was rounded down, so the last patch takes the film of water that's left over.
    share = if at == patches.size - 1 { left } else { level - heights[patch] }
    holder = hillside.holder_of(patch)
    @held.get_or_insert(holder, 0) += share
    if holder is :tree(id) { @levels[id] = level }
    left -= share
  }

  @ponds.push(Pond { level, patches })
}

proof fn wet_patches_have_the_room(surface: Surface, patches: [Patch], level: Height) {
  require every patch in patches { 0 <= patch < surface.heights.size }

  spec wet = patches.filter(patch => surface.heights[patch] <= level)
  spec room = wet.sum(patch => depth(surface, patch, level))
  claim patches.sum(patch => max(0, level - surface.heights[patch])) == room
  claim patches.sum(patch => max(0, level + 1 - surface.heights[patch])) == room + wet.size
}

fn trees_by_basin(hillside: Hillside, flood: Flood) -> Map<Patch, List<Id>> {
  claim every patch, id in hillside.floors {
    if hillside.drainage.next.get(patch) == patch {
      flood.basin_of.get(patch) is some(basin) and result.get(basin) is some(ids) and ids.has(id)
    }
  }

  claim every basin, ids in result {
    every id in ids { has_pit_in(hillside, flood, id, basin) }
  }

  var trees = Map<Patch, List<Id>>()
  for patch, id in hillside.floors {
    is_pit = hillside.drainage.next[patch] == patch
    if not is_pit { continue }
    edit sharing = trees.get_or_insert(flood.basin_of[patch], [])
    if not sharing.has(id) { sharing.push(id) }
  }

  trees
}

// A hollow that has become one pond with a tree's basin counts as that tree's.
fn owner_of(hillside: Hillside, flood: Flood, trees: Map<Patch, List<Id>>, patch: Patch) -> Place {
  place = hillside.place_of(patch)
  if place == :hollow and trees.get(flood.basin_of[patch])?.first() is some(id) {
    :tree(id)
  } else {
    place
  }
}

fn destination(
  hillside: Hillside,
  flood: Flood,
  trees: Map<Patch, List<Id>>,
  start: Patch,
) -> Place {
  var patch = start
  loop {
    place = owner_of(hillside, flood, trees, patch)
    basin = flood.basin_at(patch) else return place
    if place != :hollow or basin.spilled == 0 { return place }
    patch = basin.rim.outside
  }
}
