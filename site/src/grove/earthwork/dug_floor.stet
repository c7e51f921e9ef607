// All that digging a floor does to a crescent's patches. The floor ends in an upright cut between
// the tips, and the ground just behind that is its lip.
part of earthwork

// It's 0 for a floor that isn't dug.
fn Earthwork.floor_depth(self) -> Height { @bank.crescent.dug_cm * centimetre }

// The floor stops at the cut, so that its deepest patch is one that's inside the crescent. What's
// too high for the pond is lowered as well, but stays above the rim.
fn Earthwork.dig_floor(edit self, inside: [Patch]) -> Bed {
  proved require every patch in inside { is_inside(@terrain.grid, @bank, patch) }

  @floor = inside.filter(patch => @ahead(patch) >= 0.0)
  dry = @shape_pond(@floor.map(patch => (patch, @dug_ground_under(patch))))
  for (patch, ground) in dry { @heights[patch] = max(ground, @bank.rim.height + 1) }

  Bed { patches: @floor, dry }
}

// A pond by the cut can be narrower than a patch, just as one by the wall can.
fn Earthwork.dug_ground_under(self, patch: Patch) -> Height {
  var ground = @ground_under(patch)
  if @is_by_the_cut(patch) { ground = min(ground, @ground_at_cut(patch)) }
  ground - @floor_depth()
}

fn Earthwork.is_by_the_cut(self, patch: Patch) -> Bool {
  @bank.crescent.is_dug() and @ahead(patch) < 1.0
}

fn Earthwork.ground_at_cut(self, patch: Patch) -> Height {
  to_height(@terrain.height(@bank.cut_by(@terrain.grid.middle_of(patch))))
}

// Only the part of a patch that's past the cut has any room.
fn Earthwork.room_by_the_cut(self, patch: Patch, level: Height) -> Height {
  to_height(@terrain.grid.mean_past(patch, @bank.centre, @bank.forward, point => {
    @bank.depth_at(@terrain, point, level)
  }))
}

// Holds the water in where the wall doesn't: behind the cut, and at the plot's edge.
fn Earthwork.close_floor(edit self) {
  for patch in @lip() { @raise_lip(patch) }

  if not @bank.crescent.is_within(@terrain.plot) { @raise_gaps() }
}

// The lip has a gap wherever the cut is off the plot.
fn Earthwork.lip(self) -> List<Patch> {
  claim every patch in result {
    any other in @floor { @bare.touches(other, patch) }
  }

  @around(@floor.filter(patch => @ahead(patch) < neighbour_reach)).filter(patch => {
    @ahead(patch) < 0.0
      and @inset(patch) > wall_inset
      and @terrain.plot.covers(@bank.cut_by(@terrain.grid.middle_of(patch)))
  })
}

// Where the ground falls away behind the cut, it's the top of the cut that holds the water in.
fn Earthwork.raise_lip(edit self, patch: Patch) {
  proved require is_by(@terrain, @bank, patch)

  (ground, top) = (@bare.heights[patch], @ground_at_cut(patch))
  if top >= ground { @heights[patch] = top + 1 }

  // A pond there may not reach the bank, so its outlet can be cut in the lip.
  if top > ground and top >= @bank.rim.height { @wall.add(patch) }
  @give_room_to_pond(patch)
}

// Nothing is dug off the plot. So water that leaks through a gap at the edge has to rise as far as
// it did before, unless the rim is out there and lower still.
fn Earthwork.raise_gaps(edit self) {
  undug = Earthwork(@terrain, Bank { ..@bank, crescent: Crescent { ..@bank.crescent, dug_cm: 0 } })
  floor = Set.of(@floor)
  for patch in @around(@floor) {
    if floor.has(patch) or @wall.has(patch) { continue }
    ways_in = @bare.neighbours(patch).filter(it => floor.has(it))
    sill = ways_in.map(it => undug.height(it)).min() else panic("it's beside the floor")
    if sill > @height(patch) { @heights[patch] = sill }
    is_open = not @bare.is_on_plot(patch) and not @terrain.plot.covers(@bank.rim.at)
    if is_open and not @pond_beside(patch).is_empty() {
      @heights[patch] = min(@height(patch), @bank.rim.height)
    }
  }
}
