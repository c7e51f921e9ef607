// All that a spillway does to a crescent's patches, when its sill is the rim. The notch itself is
// cut in built_ground.stet, like any other basin's outlet.
part of earthwork

// An outlet is cut beside the pond, and so about a patch nearer to the peg. A pond within this many
// patches of the peg therefore lets that be at the notch, as `notch_reach` in grove.stet has it.
const pond_reach = 3.0

// Behind a low sill, a puddle left just past a tip would stand far above the rim. So all of the
// wall is raised, even where it has no pond beside it.
fn Earthwork.wall_in_with_spillway(edit self, bed: Bed, wall: [Patch]) {
  proved require every patch in bed.patches { is_inside(@terrain.grid, @bank, patch) }
  proved require every it in bed.dry { is_inside(@terrain.grid, @bank, it.0) }
  proved require every patch in wall { is_by(@terrain, @bank, patch) }

  for (patch, ground) in bed.dry { @keep_drained_shape(patch, ground) }

  @lead_to_spillway(bed.patches)
  for patch in wall { @raise_wall(patch) }
}

// What a spillway leaves dry keeps its shape, so that the rain still parts there as it did.
fn Earthwork.keep_drained_shape(edit self, patch: Patch, ground: Height) {
  proved require is_inside(@terrain.grid, @bank, patch)

  drained = @depth_below(patch, ground, @bank.uncut_rim)
  if drained > 0 {
    @heights[patch] = max(@bank.uncut_rim - drained, @bank.rim.height + 1)
  }
}

// A low sill may leave no pond by its notch, or none at all. An outlet is only cut beside a pond,
// so the nearest patch then gets a film.
fn Earthwork.lead_to_spillway(edit self, bed: [Patch]) {
  proved require every patch in bed { is_inside(@terrain.grid, @bank, patch) }

  has_pond_by = @pond.keys().any(patch => @from_rim(patch) < pond_reach)
  if has_pond_by or not @terrain.plot.covers(@bank.rim.at) { return }
  nearest = bed.min_by(patch => @from_rim(patch).ordered_bits()) else return
  @heights[nearest] = @bank.rim.height - 1
  @pond.add(nearest)
}
