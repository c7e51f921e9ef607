// What can be said of each tree before any rain falls: what drains to it, what its basin can hold,
// and which of the trees above stand in its way.
import ../water/basin { Rim }
import ../water/surface { Patch, Volume }
import ./crescent { Crescent, Id }
import ./hillside { Hillside, Place, floor_of, part_at }
import ./terrain { Terrain }
import ./watering { Watering }

// A tree higher up, and the patches it takes that would otherwise drain to this one.
pub data Rival { id: Id, patches: List<Patch> }

// `may_breach` says that its full basin spills over the top of the bank, which soon cuts through
// it.
pub data Tree {
  crescent: Crescent,
  catchment: List<Patch>,
  capacity: Volume,
  may_breach: Bool,
  rivals: List<Rival>,
  overlaps: List<Id>,
  crosses_edge: Bool,
}

pub data Grove { hillside: Hillside, trees: List<Tree> }

pub fn Grove.new(terrain: Terrain, crescents: [Crescent]) -> Grove {
  hillside = Hillside(terrain, crescents)
  (catchments, brimful) = (hillside.catchments(), Watering.brimful(hillside))
  trees = crescents.map(crescent => Tree {
    crescent,
    catchment: catchments.get(:tree(crescent.id)) else [],
    capacity: brimful.held_at(:tree(crescent.id)),
    may_breach: brimful.spills_from(crescent.id).first() is some(spill)
      and is_over_the_bank(hillside, crescent, spill.rim),
    rivals: rivals_of(terrain, hillside, crescent),
    overlaps: crescents
      .filter(it => it.id != crescent.id and it.overlaps(crescent))
      .map(it => it.id),
    crosses_edge: not crescent.is_within(terrain.plot),
  })

  Grove { hillside, trees }
}

pub fn Tree.lost_ground(self) -> List<Patch> { @rivals.flat_map(it => it.patches) }

fn is_over_the_bank(hillside: Hillside, crescent: Crescent, rim: Rim) -> Bool {
  is_inside_higher = hillside.drainage.surface.heights[rim.inside] == rim.height
  sill = hillside.grid.middle_of(if is_inside_higher { rim.inside } else { rim.outside })
  part_at(hillside.grid, crescent, sill) == :wall
}

// The greediest comes first.
fn rivals_of(terrain: Terrain, hillside: Hillside, crescent: Crescent) -> List<Rival> {
  bare = terrain.drainage.surface.heights
  own_height = bare[terrain.grid.patch_at(crescent.tree.point())]
  var taken = Map<Id, List<Patch>>()
  for patch in natural_catchment(terrain, crescent) {
    :tree(id) = hillside.place_of(patch) else continue
    is_above = bare[hillside.drainage.end[patch]] > own_height
    if id != crescent.id and is_above { taken.get_or_insert(id, []).push(patch) }
  }

  taken.map((id, patches) => Rival { id, patches }).sorted_by(it => (-it.patches.size, it.id))
}

// The patches above a crescent whose rain would reach its floor, if there were no banks at all.
fn natural_catchment(terrain: Terrain, crescent: Crescent) -> List<Patch> {
  floor = Set.of(floor_of(terrain.grid, crescent))
  var found = List<Patch>(), waiting = floor.keys()
  while waiting.pop() is some(patch) {
    for other in terrain.drainage.surface.neighbours(patch) {
      if terrain.drainage.next[other] != patch or floor.has(other) { continue }
      found.push(other)
      waiting.push(other)
    }
  }

  found
}
