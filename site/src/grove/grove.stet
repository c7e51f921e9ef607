// What can be said of each tree before any rain falls: what drains to it, what its basin can hold,
// and which of the trees above stand in its way.
import ../water/drainage { step_down }
import ../water/surface { Height, Patch, Volume, centimetre }
import ./bank { Bank }
import ./built_ground { with_banks }
import ./crescent { Crescent, Id }
import ./grid { Grid }
import ./hillside { Hillside, Place, floor_of }
import ./terrain { Terrain }
import ./watering { Watering }

// A basin isn't flooded until its water is a centimetre above its rim.
pub const flood_margin: Height = centimetre

// An outlet is cut within this many patches of its spillway's peg, unless something's in the way.
const notch_reach = 2.5

// A spillway is idle unless its sill is the rim. It's bypassed if it is, but some storm could still
// send the tree's water out by another way, such as a saddle behind the tips.
pub type Outflow = no_spillway | idle | running | bypassed

// Another tree, and the patches whose rain its bank keeps or turns aside. They would drain to this
// one if it stood alone.
pub data Rival { id: Id, patches: List<Patch> }

// `may_breach` says that its full basin spills over the top of the bank, which soon cuts through
// it. `may_flood` says that a large enough storm leaves its water above its rim.
pub data Tree {
  crescent: Crescent,
  catchment: List<Patch>,
  capacity: Volume,
  may_breach: Bool,
  may_flood: Bool,
  outflow: Outflow,
  rivals: List<Rival>,
  overlaps: List<Id>,
  crosses_edge: Bool,
}

pub type Warning = flood | breach | idle_spillway | bypassed_spillway | overlap(List<Id>) | edge

pub data Grove { hillside: Hillside, trees: List<Tree> }

pub fn Grove.new(terrain: Terrain, crescents: [Crescent]) -> Grove {
  claim result.hillside.plot == terrain.plot
    and result.trees.map(tree => tree.crescent) == crescents

  // Each tree has all the patches that drain to it, and no others.
  claim every tree in result.trees {
    tree.catchment == result.hillside.drainage.surface.plot_patches()
      .filter(patch => result.hillside.place_of(patch) == :tree(tree.crescent.id))
  }

  hillside = Hillside(terrain, crescents)
  (catchments, brimful) = (hillside.catchments(), Watering.brimful(hillside))
  high_water = brimful.high_water(hillside)
  trees = hillside.banks.map(bank => {
    crescent = bank.crescent
    catchment = catchments.get(:tree(crescent.id)) else []
    level = max(bank.rim.height, high_water.get(crescent.id) else bank.rim.height)
    may_flood = level > bank.rim.height + flood_margin
    Tree {
      crescent,
      outflow: outflow_of(
        hillside,
        bank,
        catchment,
        if may_flood { bank.rim.height } else { level },
      ),
      catchment,
      capacity: brimful.held_at(:tree(crescent.id)),
      may_breach: bank.rim.way == :top,
      may_flood,
      rivals: rivals_of(terrain, hillside, bank),
      overlaps: crescents
        .filter(it => it.id != crescent.id and it.overlaps(crescent))
        .map(it => it.id),
      crosses_edge: not crescent.is_within(terrain.plot),
    }
  })

  Grove { hillside, trees }
}

pub fn Tree.lost_ground(self) -> List<Patch> { @rivals.flat_map(it => it.patches) }

pub fn Tree.warnings(self) -> List<Warning> {
  var found = List<Warning>()
  if @may_flood { found.push(:flood) }
  if @may_breach { found.push(:breach) }
  if @outflow == :idle { found.push(:idle_spillway) }
  if @outflow == :bypassed { found.push(:bypassed_spillway) }
  if not @overlaps.is_empty() { found.push(:overlap(@overlaps)) }
  if @crosses_edge { found.push(:edge) }
  found
}

pub fn is_at_notch(grid: Grid, bank: Bank, patch: Patch) -> Bool {
  bank.rim.way == :spillway
    and (grid.middle_of(patch) - bank.rim.at).length() <= notch_reach * grid.patch_width()
}

fn outflow_of(hillside: Hillside, bank: Bank, catchment: [Patch], level: Height) -> Outflow {
  if bank.crescent.spillway is none { return :no_spillway }
  if bank.rim.way != :spillway { return :idle }
  surface = hillside.drainage.surface
  for patch in catchment {
    if surface.heights[patch] > level or is_at_notch(hillside.grid, bank, patch) { continue }
    for other in surface.neighbours(patch) {
      is_out = hillside.place_of(other) != :tree(bank.crescent.id)
      if is_out and surface.heights[other] <= level { return :bypassed }
    }
  }

  :running
}

// The greediest comes first.
fn rivals_of(terrain: Terrain, hillside: Hillside, bank: Bank) -> List<Rival> {
  crescent = bank.crescent
  alone = steps_if_alone(terrain, bank)
  own_height = terrain.drainage.surface.heights[terrain.grid.patch_at(crescent.tree.point())]
  var taken = Map<Id, List<Patch>>()

  // This works upstream from the tree's pits. `turn` is where a patch's rain first leaves the way
  // that it would take with no other banks, or else is the pit.
  var waiting = floor_of(terrain.grid, crescent).filter(it => alone[it] == it).map(it => (it, it))
  while waiting.pop() is some((patch, turn_below)) {
    turn = if hillside.drainage.next[patch] == alone[patch] { turn_below } else { patch }
    for other in terrain.drainage.surface.neighbours(patch) {
      if alone[other] == patch { waiting.push((other, turn)) }
    }

    place = hillside.place_of(patch)
    if place == :tree(crescent.id) { continue }
    is_kept_above = terrain.drainage.surface.heights[hillside.drainage.end[patch]] > own_height
    rival = if is_kept_above and place is :tree(id) {
      id
    } else {
      bank_by(hillside, turn, crescent.id)
    }

    taken.get_or_insert(rival, []).push(patch)
  }

  taken.map((id, patches) => Rival { id, patches }).sorted_by(it => (-it.patches.size, it.id))
}

// The patch that each one would shed its water onto, if this were the only bank.
fn steps_if_alone(terrain: Terrain, bank: Bank) -> List<Patch> {
  surface = with_banks(terrain, [bank])
  var next = terrain.drainage.next

  // A bank reshapes nothing two patches beyond its string, and a step only looks one patch away.
  reach = bank.crescent.reach() + 3.0 * terrain.grid.patch_width()
  for patch in terrain.grid.patches_round(bank.centre, reach) {
    next[patch] = step_down(surface, patch)
  }

  next
}

// The tree whose bank is nearest to a patch, apart from one.
fn bank_by(hillside: Hillside, patch: Patch, apart_from: Id) -> Id {
  point = hillside.grid.middle_of(patch)
  hillside.banks
      .filter(it => it.crescent.id != apart_from)
      .min_by(it => (it.line_by(point) - point).length().ordered_bits())?.crescent.id
    else panic("only another bank can take a tree's ground")
}
