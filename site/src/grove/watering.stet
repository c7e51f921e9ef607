// One moment of a storm as the grower sees it: the ponds, the spills and each tree's share.
import ../water/basin { Basin, Rim }
import ../water/flood { Flood, held_in }
import ../water/surface { Height, Patch, Surface, Volume }
import ./crescent { Id }
import ./hillside { Hillside, Place }

// A sheet of standing water, and the patches that are under it.
pub data Pond { level: Height, patches: List<Patch> }

// Water that has gone over a rim. It left the trees in `from`, which may share a pond, and `to` is
// the first place that it reaches, apart from hollows that it only runs through.
pub data Spill { rim: Rim, volume: Volume, from: List<Id>, to: Place }

// `levels` has the height of the water's surface at each tree that has any.
pub data Watering {
  ponds: List<Pond> = [],
  spills: List<Spill> = [],
  held: Map<Place, Volume> = Map(),
  levels: Map<Id, Height> = Map(),
}

// The places hold `total` between them. Each has the water that stands on its own ground, give or
// take a film of one micrometre.
pub spec fn Watering.shares_out(self, hillside: Hillside, total: Int) -> Bool {
  @held.values().sum() == total
    and not @held.has(:off_plot)
    and (every _, volume in @held { volume >= 0 })
    and every place: Place {
      0
        <= (@held.get(place) else 0)
          - @ponds.sum(pond => standing(hillside, pond.patches, pond.level, place))
        <= @ponds.sum(pond => pond.patches.size)
    }
}

spec fn standing(hillside: Hillside, patches: [Patch], level: Height, place: Place) -> Int {
  patches.sum(patch => if hillside.is_held_by(patch, place) {
    depth(hillside.drainage.surface, patch, level)
  } else {
    0
  })
}

spec fn depth(surface: Surface, patch: Patch, level: Height) -> Int {
  level - (surface.heights.get(patch) else level)
}

pub fn Watering.new(hillside: Hillside, flood: Flood) -> Watering {
  proved require identical(flood.surface, hillside.drainage.surface)
    and flood.lies_within(hillside.drainage.end)
  claim result.shares_out(hillside, held_in(flood.basins))

  trees = trees_by_basin(hillside, flood)
  var watering = Watering {}

  // The largest come last, so a tree's level is that of its pond, and not of a puddle by its bank.
  basins = flood.basins.values().sorted_by(it => it.held)
  for done, basin in basins {
    invariant watering.shares_out(hillside, basins[..done].sum(it => it.held))

    from = trees.get(flood.basin_of[basin.rim.inside]) else []
    if basin.held > 0 { watering.add_pond(hillside, basin) }
    if basin.spilled > 0 {
      to = destination(hillside, flood, trees, basin.rim.outside)
      watering.spills.push(Spill { rim: basin.rim, volume: basin.spilled, from, to })
    }
  }

  watering
}

// What there would be after rain enough to fill every basin.
pub fn Watering.brimful(hillside: Hillside) -> Watering {
  heights = hillside.drainage.surface.heights
  Watering(hillside, hillside.dry.after((heights.max() else 0) - (heights.min() else 0) + 1))
}

pub fn Watering.held_at(self, place: Place) -> Volume { @held.get(place) else 0 }

// The spills that take water away from a tree, largest first.
pub fn Watering.spills_from(self, id: Id) -> List<Spill> {
  @spills.filter(it => it.from.has(id) and it.to != :tree(id)).sorted_by(it => -it.volume)
}

fn Watering.add_pond(edit self, hillside: Hillside, basin: Basin) {
  proved require identical(basin.surface, hillside.drainage.surface) and basin.held > 0
  proved require every patch in basin.patches {
    basin.surface.is_on_plot(hillside.drainage.end[patch])
  }

  proved require @shares_out(hillside, @held.values().sum())
  claim @shares_out(hillside, (old @held).values().sum() + basin.held)
  claim identical(@spills, old @spills)

  heights = basin.surface.heights
  level = basin.level()
  patches = basin.patches.keys().filter(patch => heights[patch] <= level)
  proof wet_patches_have_the_room(basin.surface, basin.patches.keys(), level)
  spec film = basin.held - patches.sum(patch => depth(basin.surface, patch, level))
  prove 0 <= film <= patches.size and patches.size > 0
  var left = basin.held
  for at, patch in patches {
    invariant @held.values().sum() + left == (old @held).values().sum() + basin.held
    invariant left
      == if at == patches.size {
        0
      } else {
        film + patches[at..].sum(it => depth(basin.surface, it, level))
      }

    invariant not @held.has(:off_plot) and every _, volume in @held { volume >= 0 }
    invariant every place: Place {
      0
        <= (@held.get(place) else 0)
          - ((old @held).get(place) else 0)
          - standing(hillside, patches[..at], level, place)
        <= if at == patches.size { film } else { 0 }
    }

    // The level was rounded down, so the last patch takes the film of water that's left over.
    share = if at == patches.size - 1 { left } else { level - heights[patch] }
    holder = hillside.holder_of(patch)
    @held.get_or_insert(holder, 0) += share
    if holder is :tree(id) { @levels[id] = level }
    left -= share
  }

  @ponds.push(Pond { level, patches })
}

proof fn wet_patches_have_the_room(surface: Surface, patches: [Patch], level: Height) {
  require every patch in patches { 0 <= patch < surface.heights.size }

  spec wet = patches.filter(patch => surface.heights[patch] <= level)
  spec room = wet.sum(patch => depth(surface, patch, level))
  claim patches.sum(patch => max(0, level - surface.heights[patch])) == room
  claim patches.sum(patch => max(0, level + 1 - surface.heights[patch])) == room + wet.size
}

fn trees_by_basin(hillside: Hillside, flood: Flood) -> Map<Patch, List<Id>> {
  var trees = Map<Patch, List<Id>>()
  for patch, id in hillside.floors {
    is_pit = hillside.drainage.next[patch] == patch
    if not is_pit { continue }
    edit sharing = trees.get_or_insert(flood.basin_of[patch], [])
    if not sharing.has(id) { sharing.push(id) }
  }

  trees
}

fn destination(
  hillside: Hillside,
  flood: Flood,
  trees: Map<Patch, List<Id>>,
  start: Patch,
) -> Place {
  var patch = start
  loop {
    place = hillside.place_of(patch)
    basin = flood.basin_at(patch) else return place
    if place != :hollow { return place }
    if trees.get(flood.basin_of[patch])?.first() is some(id) { return :tree(id) }
    if basin.spilled == 0 { return place }
    patch = basin.rim.outside
  }
}
