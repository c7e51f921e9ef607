// The hillside with its banks built, and the ground that drains to each tree.
import ../water/drainage { Drainage }
import ../water/flood { Flood }
import ../water/surface { Patch }
import ./bank { Bank }
import ./built_ground { is_bare_elsewhere, with_banks }
import ./crescent { Crescent, Id }
import ./grid { Grid }
import ./plot { Plot }
import ./terrain { Terrain }

// Somewhere that water can end up. A hollow is a pit that isn't inside any crescent.
pub type Place = tree(Id) | hollow | off_plot

// `dry` has the empty basins, which every storm starts from. `floors` gives the tree for each patch
// that's inside a crescent.
pub type Hillside {
  pub readonly plot: Plot,
  pub readonly grid: Grid,
  pub readonly banks: List<Bank>,
  pub readonly drainage: Drainage,
  pub readonly dry: Flood,
  pub readonly floors: Map<Patch, Id>,
}
  claim @grid.fits(@plot) and @grid.is_grid_of(@drainage.surface)
  // The basins are those that the patches drain to.
  claim identical(@dry.surface, @drainage.surface) and @dry.basin_of == @drainage.end
  claim @dry.is_dry()

pub fn Hillside.new(terrain: Terrain, crescents: [Crescent]) -> Hillside {
  claim result.plot == terrain.plot and result.banks.map(bank => bank.crescent) == crescents
  claim is_bare_elsewhere(terrain, result.banks, result.drainage.surface.heights)

  grid = terrain.grid
  banks = crescents.map(crescent => Bank(terrain, crescent))
  drainage = Drainage(with_banks(terrain, banks))
  Hillside {
    plot: terrain.plot,
    grid,
    banks,
    floors: find_floors(grid, crescents),
    dry: Flood.dry(drainage),
    drainage,
  }
}

pub spec fn Hillside.drains_to(self, patch: Patch, place: Place) -> Bool {
  end = @drainage.end.get(patch) else return false
  match place {
    :off_plot => not @drainage.surface.is_on_plot(end)
    :hollow => @drainage.surface.is_on_plot(end) and not @floors.has(end)
    :tree(id) => @drainage.surface.is_on_plot(end) and @floors.get(end) == id
  }
}

pub spec fn Hillside.is_held_by(self, patch: Patch, place: Place) -> Bool {
  if @floors.has(patch) {
    place is :tree(id) and @floors.get(patch) == id
  } else {
    @drains_to(patch, place)
  }
}

// Where a patch's rain goes first.
pub fn Hillside.place_of(self, patch: Patch) -> Place {
  claim every place: Place { @drains_to(patch, place) == (place == result) }

  end = @drainage.end[patch]
  if not @drainage.surface.is_on_plot(end) { return :off_plot }
  if @floors.get(end) is some(id) { :tree(id) } else { :hollow }
}

// Whose water it is that stands on a patch. Inside a crescent it's that tree's, even if it has only
// backed up there from a flooded hollow.
pub fn Hillside.holder_of(self, patch: Patch) -> Place {
  claim every place: Place { @is_held_by(patch, place) == (place == result) }

  if @floors.get(patch) is some(id) { :tree(id) } else { @place_of(patch) }
}

// The ground that drains first to each place.
pub fn Hillside.catchments(self) -> Map<Place, List<Patch>> {
  // Each patch of the plot is listed once, under its own place, and nothing else is listed.
  claim every place: Place {
    (result.get(place) else [])
      == @drainage.surface.plot_patches().filter(patch => @place_of(patch) == place)
  }

  var found = Map<Place, List<Patch>>()
  patches = @drainage.surface.plot_patches()
  for done, patch in patches {
    invariant every place: Place {
      (found.get(place) else []) == patches[..done].filter(it => @place_of(it) == place)
    }

    found.get_or_insert(@place_of(patch), []).push(patch)
  }

  found
}

pub fn floor_of(grid: Grid, crescent: Crescent) -> List<Patch> {
  grid.patches_round(crescent.centre(), crescent.reach())
    .filter(patch => crescent.encloses(grid.middle_of(patch)))
}

// Where crescents overlap, a patch that's inside both goes to the newer one.
fn find_floors(grid: Grid, crescents: [Crescent]) -> Map<Patch, Id> {
  var floors = Map<Patch, Id>()
  for crescent in crescents {
    for patch in floor_of(grid, crescent) { floors[patch] = crescent.id }
  }

  floors
}
