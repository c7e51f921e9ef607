// One moment of a storm as the grower sees it: the ponds, the spills and each tree's share.
import ../water/basin { Basin, Rim }
import ../water/flood { Flood }
import ../water/surface { Height, Patch, Volume }
import ./crescent { Id }
import ./hillside { Hillside, Place }

// A sheet of standing water, and the patches that are under it.
pub data Pond { level: Height, patches: List<Patch> }

// Water that has gone over a rim. It left the trees in `from`, which may share a pond, and `to` is
// the first place that it reaches, apart from hollows that it only runs through.
pub data Spill { rim: Rim, volume: Volume, from: List<Id>, to: Place }

// `levels` has the height of the water's surface at each tree that has any.
pub data Watering {
  ponds: List<Pond> = [],
  spills: List<Spill> = [],
  held: Map<Place, Volume> = Map(),
  levels: Map<Id, Height> = Map(),
}

pub fn Watering.new(hillside: Hillside, flood: Flood) -> Watering {
  trees = trees_by_basin(hillside, flood)
  var watering = Watering {}

  // The largest come last, so a tree's level is that of its pond, and not of a puddle by its bank.
  for basin in flood.basins.values().sorted_by(it => it.held) {
    from = trees.get(flood.basin_of[basin.rim.inside]) else []
    if basin.held > 0 { watering.add_pond(hillside, basin) }
    if basin.spilled > 0 {
      to = destination(hillside, flood, trees, basin.rim.outside)
      watering.spills.push(Spill { rim: basin.rim, volume: basin.spilled, from, to })
    }
  }

  watering
}

// What there would be after rain enough to fill every basin.
pub fn Watering.brimful(hillside: Hillside) -> Watering {
  heights = hillside.drainage.surface.heights
  Watering(hillside, hillside.dry.after((heights.max() else 0) - (heights.min() else 0) + 1))
}

pub fn Watering.held_at(self, place: Place) -> Volume { @held.get(place) else 0 }

// The spills that take water away from a tree, largest first.
pub fn Watering.spills_from(self, id: Id) -> List<Spill> {
  @spills.filter(it => it.from.has(id) and it.to != :tree(id)).sorted_by(it => -it.volume)
}

fn Watering.add_pond(edit self, hillside: Hillside, basin: Basin) {
  heights = basin.surface.heights
  level = basin.level()
  patches = basin.patches.keys().filter(patch => heights[patch] <= level)
  var left = basin.held
  for at, patch in patches {
    // The level was rounded down, so the last patch takes the film of water that's left over.
    share = if at == patches.size - 1 { left } else { level - heights[patch] }
    holder = hillside.holder_of(patch)
    @held.get_or_insert(holder, 0) += share
    if holder is :tree(id) { @levels[id] = level }
    left -= share
  }

  @ponds.push(Pond { level, patches })
}

fn trees_by_basin(hillside: Hillside, flood: Flood) -> Map<Patch, List<Id>> {
  var trees = Map<Patch, List<Id>>()
  for patch, id in hillside.floors {
    is_pit = hillside.drainage.next[patch] == patch
    if not is_pit { continue }
    edit sharing = trees.get_or_insert(flood.basin_of[patch], [])
    if not sharing.has(id) { sharing.push(id) }
  }

  trees
}

fn destination(
  hillside: Hillside,
  flood: Flood,
  trees: Map<Patch, List<Id>>,
  start: Patch,
) -> Place {
  var patch = start
  loop {
    place = hillside.place_of(patch)
    basin = flood.basin_at(patch) else return place
    if place != :hollow { return place }
    if trees.get(flood.basin_of[patch])?.first() is some(id) { return :tree(id) }
    if basin.spilled == 0 { return place }
    patch = basin.rim.outside
  }
}
