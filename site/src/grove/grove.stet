// What can be said of each tree before any rain falls: what drains to it, what its basin can hold,
// and which of the trees above stand in its way.
import ../water/basin { Rim }
import ../water/surface { Height, Patch, Volume }
import ./crescent { Crescent, Id }
import ./grid { Grid }
import ./hillside { BankPart, Hillside, Place, floor_of, part_at }
import ./plot { Point }
import ./terrain { Terrain }
import ./watering { Watering }

// A tree higher up, and the patches it takes that would otherwise drain to this one.
pub data Rival { id: Id, patches: List<Patch> }

// Where a full basin spills. `part` is none if that isn't on its own bank, as in a natural hollow.
pub data Outlet { height: Height, part: BankPart? }

pub data Tree {
  crescent: Crescent,
  catchment: List<Patch>,
  capacity: Volume,
  outlet: Outlet?,
  rivals: List<Rival>,
  overlaps: List<Id>,
  crosses_edge: Bool,
}

pub data Grove { hillside: Hillside, trees: List<Tree> }

pub fn Grove.new(terrain: Terrain, crescents: [Crescent]) -> Grove {
  hillside = Hillside(terrain, crescents)
  (catchments, brimful) = (hillside.catchments(), Watering.brimful(hillside))
  trees = crescents.map(crescent => Tree {
    crescent,
    catchment: catchments.get(:tree(crescent.id)) else [],
    capacity: brimful.held_at(:tree(crescent.id)),
    outlet: brimful.spills_from(crescent.id)
      .first()
      .map(it => outlet_at(hillside, crescent, it.rim)),
    rivals: rivals_of(terrain, hillside, crescent),
    overlaps: crescents
      .filter(it => it.id != crescent.id and it.overlaps(crescent))
      .map(it => it.id),
    crosses_edge: not crescent.is_within(terrain.plot),
  })

  Grove { hillside, trees }
}

pub fn Tree.lost_ground(self) -> List<Patch> { @rivals.flat_map(it => it.patches) }

// Water that pours over the top of an earth bank soon cuts through it.
pub fn Tree.may_breach(self) -> Bool { @outlet?.part == :wall }

fn outlet_at(hillside: Hillside, crescent: Crescent, rim: Rim) -> Outlet {
  is_inside_higher = hillside.drainage.surface.heights[rim.inside] == rim.height
  sill = hillside.grid.middle_of(if is_inside_higher { rim.inside } else { rim.outside })
  Outlet { height: rim.height, part: part_near(hillside.grid, crescent, sill) }
}

// Water may pass a tip on the bare ground just beyond it.
fn part_near(grid: Grid, crescent: Crescent, point: Point) -> BankPart? {
  if part_at(grid, crescent, point) is some(part) { return part }
  near = crescent.mean_width() + grid.patch_width()
  if (point - crescent.left_tip()).length() < near { return :left_tip }
  if (point - crescent.right_tip()).length() < near { return :right_tip }
  none
}

// The greediest comes first.
fn rivals_of(terrain: Terrain, hillside: Hillside, crescent: Crescent) -> List<Rival> {
  bare = terrain.drainage.surface.heights
  own_height = bare[terrain.grid.patch_at(crescent.tree.point())]
  var taken = Map<Id, List<Patch>>()
  for patch in natural_catchment(terrain, crescent) {
    :tree(id) = hillside.place_of(patch) else continue
    is_above = bare[hillside.drainage.end[patch]] > own_height
    if id != crescent.id and is_above { taken.get_or_insert(id, []).push(patch) }
  }

  taken.map((id, patches) => Rival { id, patches }).sorted_by(it => (-it.patches.size, it.id))
}

// The patches above a crescent whose rain would reach its floor, if there were no banks at all.
fn natural_catchment(terrain: Terrain, crescent: Crescent) -> List<Patch> {
  floor = Set.of(floor_of(terrain.grid, crescent))
  var found = List<Patch>(), waiting = floor.keys()
  while waiting.pop() is some(patch) {
    for other in terrain.drainage.surface.neighbours(patch) {
      if terrain.drainage.next[other] != patch or floor.has(other) { continue }
      found.push(other)
      waiting.push(other)
    }
  }

  found
}
