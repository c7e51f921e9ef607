// The hillside with its banks built, and the ground that drains to each tree.
import ../water/drainage { Drainage }
import ../water/flood { Flood }
import ../water/surface { Height, Patch, Surface }
import ./crescent { Crescent, Id }
import ./grid { Grid, to_height }
import ./plot { Point }
import ./terrain { Terrain }

// Somewhere that water can end up. A hollow is a pit that isn't inside any crescent.
pub type Place = tree(Id) | hollow | off_plot

// `dry` has the empty basins, which every storm starts from. `floors` gives the tree for each patch
// that's inside a crescent.
pub data Hillside { grid: Grid, drainage: Drainage, dry: Flood, floors: Map<Patch, Id> }

pub fn Hillside.new(terrain: Terrain, crescents: [Crescent]) -> Hillside {
  grid = terrain.grid
  var heights = copy terrain.drainage.surface.heights
  for crescent in crescents {
    for patch in grid.patches_round(crescent.centre(), crescent.reach() + crescent.base_width()) {
      if bank_top(terrain, crescent, patch) is some(top) {
        heights[patch] = max(heights[patch], top)
      }
    }
  }

  drainage = Drainage(Surface { columns: grid.columns, heights })
  Hillside { grid, floors: find_floors(grid, crescents), dry: Flood.dry(drainage), drainage }
}

// Where a patch's rain goes first.
pub fn Hillside.place_of(self, patch: Patch) -> Place {
  end = @drainage.end[patch]
  if not @drainage.surface.is_on_plot(end) { return :off_plot }
  if @floors.get(end) is some(id) { :tree(id) } else { :hollow }
}

// Whose water it is that stands on a patch. Inside a crescent it's that tree's, even if it has only
// backed up there from a flooded hollow.
pub fn Hillside.holder_of(self, patch: Patch) -> Place {
  if @floors.get(patch) is some(id) { :tree(id) } else { @place_of(patch) }
}

// The ground that drains first to each place.
pub fn Hillside.catchments(self) -> Map<Place, List<Patch>> {
  // Each patch of the plot is listed once, under its own place, and nothing else is listed.
  claim every place: Place {
    (result.get(place) else [])
      == @drainage.surface.plot_patches().filter(patch => @place_of(patch) == place)
  }

  var found = Map<Place, List<Patch>>()
  patches = @drainage.surface.plot_patches()
  for done, patch in patches {
    invariant every place: Place {
      (found.get(place) else []) == patches[..done].filter(it => @place_of(it) == place)
    }

    found.get_or_insert(@place_of(patch), []).push(patch)
  }

  found
}

pub fn floor_of(grid: Grid, crescent: Crescent) -> List<Patch> {
  grid.patches_round(crescent.centre(), crescent.reach())
    .filter(patch => crescent.encloses(grid.middle_of(patch)))
}

pub type BankPart = wall | left_tip | right_tip

// A bank is built as a wall of its mean width. But it's always thicker than a patch's diagonal, or
// water would slip between two corners.
pub fn part_at(grid: Grid, crescent: Crescent, point: Point) -> BankPart? {
  offset = point - crescent.centre()
  thickness = max(crescent.mean_width(), 1.42 * grid.patch_width())
  if (offset.length() - crescent.reach()).abs() > thickness / 2.0 { return none }
  ahead = offset.dot(crescent.forward())
  if ahead < 0.0 { return none }
  if ahead > grid.patch_width() { return :wall }
  if crescent.forward().cross(offset) < 0.0 { :left_tip } else { :right_tip }
}

// Each end tapers to the ground's exact height at that tip. So the level at which a basin spills
// doesn't depend on how its tips happen to fall among the patches.
fn bank_top(terrain: Terrain, crescent: Crescent, patch: Patch) -> Height? {
  match try part_at(terrain.grid, crescent, terrain.grid.middle_of(patch)) {
    :wall => terrain.drainage.surface.heights[patch] + to_height(crescent.bank_height())
    :left_tip => to_height(terrain.spline.height(crescent.left_tip()))
    :right_tip => to_height(terrain.spline.height(crescent.right_tip()))
  }
}

// Where crescents overlap, a patch that's inside both goes to the newer one.
fn find_floors(grid: Grid, crescents: [Crescent]) -> Map<Patch, Id> {
  var floors = Map<Patch, Id>()
  for crescent in crescents {
    for patch in floor_of(grid, crescent) { floors[patch] = crescent.id }
  }

  floors
}
