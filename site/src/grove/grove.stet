// What can be said of each tree before any rain falls: what drains to it, what its basin can hold,
// and which of the trees above stand in its way.
import ../water/surface { Patch, Volume }
import ./bank { Bank }
import ./crescent { Crescent, Id }
import ./hillside { Hillside, Place, floor_of }
import ./terrain { Terrain }
import ./watering { Watering }

// A tree higher up, and the patches it takes that would otherwise drain to this one.
pub data Rival { id: Id, patches: List<Patch> }

// `may_breach` says that its full basin spills over the top of the bank, which soon cuts through
// it.
pub data Tree {
  crescent: Crescent,
  catchment: List<Patch>,
  capacity: Volume,
  may_breach: Bool,
  rivals: List<Rival>,
  overlaps: List<Id>,
  crosses_edge: Bool,
}

pub data Grove { hillside: Hillside, trees: List<Tree> }

pub fn Grove.new(terrain: Terrain, crescents: [Crescent]) -> Grove {
  claim result.hillside.plot == terrain.plot
    and result.trees.map(tree => tree.crescent) == crescents

  // Each tree has all the patches that drain to it, and no others.
  claim every tree in result.trees {
    tree.catchment == result.hillside.drainage.surface.plot_patches()
      .filter(patch => result.hillside.place_of(patch) == :tree(tree.crescent.id))
  }

  hillside = Hillside(terrain, crescents)
  (catchments, brimful) = (hillside.catchments(), Watering.brimful(hillside))
  trees = hillside.banks.map(bank => {
    crescent = bank.crescent
    Tree {
      crescent,
      catchment: catchments.get(:tree(crescent.id)) else [],
      capacity: brimful.held_at(:tree(crescent.id)),
      may_breach: bank.rim.is_top,
      rivals: rivals_of(terrain, hillside, crescent),
      overlaps: crescents
        .filter(it => it.id != crescent.id and it.overlaps(crescent))
        .map(it => it.id),
      crosses_edge: not crescent.is_within(terrain.plot),
    }
  })

  Grove { hillside, trees }
}

pub fn Tree.lost_ground(self) -> List<Patch> { @rivals.flat_map(it => it.patches) }

// The greediest comes first.
fn rivals_of(terrain: Terrain, hillside: Hillside, crescent: Crescent) -> List<Rival> {
  bare = terrain.drainage.surface.heights
  own_height = bare[terrain.grid.patch_at(crescent.tree.point())]
  var taken = Map<Id, List<Patch>>()
  for patch in natural_catchment(terrain, crescent) {
    :tree(id) = hillside.place_of(patch) else continue
    is_above = bare[hillside.drainage.end[patch]] > own_height
    if id != crescent.id and is_above { taken.get_or_insert(id, []).push(patch) }
  }

  taken.map((id, patches) => Rival { id, patches }).sorted_by(it => (-it.patches.size, it.id))
}

// The patches above a crescent whose rain would reach its floor, if there were no banks at all.
fn natural_catchment(terrain: Terrain, crescent: Crescent) -> List<Patch> {
  floor = Set.of(floor_of(terrain.grid, crescent))
  var found = List<Patch>(), waiting = floor.keys()
  while waiting.pop() is some(patch) {
    for other in terrain.drainage.surface.neighbours(patch) {
      if terrain.drainage.next[other] != patch or floor.has(other) { continue }
      found.push(other)
      waiting.push(other)
    }
  }

  found
}
