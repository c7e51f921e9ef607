// Builds one crescent out of patches. A patch can be wider than a bank, or even than its pond, so
// its height isn't read off at its middle. It's chosen to give the basin its real room and rim.
import ../water/surface { Height, Patch, Surface, centimetre }
import ./bank { Bank }
import ./crescent { Crescent }
import ./grid { Grid, to_height }
import ./terrain { Terrain }

// A wall begins this many patches inside the string. On average, the rain then parts at the string.
const wall_inset = 1.0 / 3.0

// Whether a patch's middle is inside a bank's string, and less than a patch behind its tips.
spec fn is_inside(grid: Grid, bank: Bank, patch: Patch) -> Bool {
  bank.ahead(grid.middle_of(patch)) / grid.patch_width() > -1.0
    and bank.inset(grid.middle_of(patch)) / grid.patch_width() > wall_inset
}

pub spec fn is_by(terrain: Terrain, bank: Bank, patch: Patch) -> Bool {
  any other: Patch {
    is_inside(terrain.grid, bank, other)
      and (other == patch or terrain.drainage.surface.touches(other, patch))
  }
}

// `heights` has the patches that one bank changes, and `pond` those that its full basin covers.
pub type Earthwork {
  pub readonly terrain: read Terrain,
  bare: Frozen<Surface>,
  pub readonly bank: Bank,
  pub readonly heights: Map<Patch, Height> = Map(),
  pub readonly pond: Set<Patch> = Set(),
  pub readonly wall: Set<Patch> = Set(),
}
  claim identical(@bare, @terrain.drainage.surface)
  claim every patch, _ in @heights { is_by(@terrain, @bank, patch) }
  claim every patch in @pond { is_inside(@terrain.grid, @bank, patch) }
  claim every patch in @wall { is_by(@terrain, @bank, patch) }
  claim every method {
    identical(@terrain, old @terrain) and identical(@bank, old @bank)
  }

pub fn Earthwork.new(terrain: Terrain, bank: Bank) -> Earthwork {
  claim identical(result.terrain, terrain) and identical(result.bank, bank)

  var work = Earthwork { terrain, bare: terrain.drainage.surface, bank }

  // This takes in the patches that the line between the tips only just cuts.
  inside = terrain.grid.patches_round(bank.centre, bank.crescent.reach())
    .filter(patch => work.ahead(patch) > -1.0 and work.inset(patch) > wall_inset)

  // A dug floor stops at that line, so that its deepest patch is one that's inside the crescent.
  is_dug = bank.crescent.is_dug()
  bed = inside.filter(patch => not is_dug or work.ahead(patch) >= 0.0)
  if is_dug or bank.holds_water() {
    for patch in bed { work.shape_bed(patch) }
  }

  if bank.rim.way == :spillway { work.lead_to_spillway(bed) }
  for patch in work.wall_round(inside) { work.raise_wall(patch) }

  if is_dug {
    for patch in work.lip_behind(bed) { work.raise_lip(patch) }

    if not bank.crescent.is_within(terrain.plot) { work.raise_gaps(bed) }
  }

  work.fill_puddles(inside)
  work
}

// These three are counted in patches.
fn Earthwork.inset(self, patch: Patch) -> F64 {
  @bank.inset(@terrain.grid.middle_of(patch)) / @terrain.grid.patch_width()
}

fn Earthwork.ahead(self, patch: Patch) -> F64 {
  @bank.ahead(@terrain.grid.middle_of(patch)) / @terrain.grid.patch_width()
}

pub fn Earthwork.from_rim(self, patch: Patch) -> F64 {
  (@terrain.grid.middle_of(patch) - @bank.rim.at).length() / @terrain.grid.patch_width()
}

fn Earthwork.height(self, patch: Patch) -> Height { @heights.get(patch) else @bare.heights[patch] }

fn Earthwork.ground_at_string(self, patch: Patch) -> Height {
  to_height(@terrain.height(@bank.line_by(@terrain.grid.middle_of(patch))))
}

fn Earthwork.ground_at_cut(self, patch: Patch) -> Height {
  to_height(@terrain.height(@bank.cut_by(@terrain.grid.middle_of(patch))))
}

pub fn Earthwork.is_dug(self, patch: Patch) -> Bool {
  @bank.crescent.is_dug()
    and @bare.is_on_plot(patch)
    and @ahead(patch) >= 0.0
    and @inset(patch) > wall_inset
}

fn Earthwork.dug(self) -> Height { @bank.crescent.dug_cm * centimetre }

// The mean depth of water over a patch, in a basin that's full to `level`. It only has to be
// sampled by the shore, the bank or a dug floor's cut.
fn Earthwork.room(self, patch: Patch, level: Height) -> Height {
  if not @bare.is_on_plot(patch) { return 0 }
  depth = level - (@bare.heights[patch] - @dug())
  wet_round = @bare.neighbours(patch).count(other => @bare.heights[other] - @dug() < level)
  if depth <= 0 and wet_round == 0 { return 0 }
  if @bank.crescent.is_dug() and @ahead(patch) < 1.0 {
    return to_height(@terrain.grid.mean_past(patch, @bank.centre, @bank.forward, point => {
      @bank.depth_at(@terrain, point, level)
    }))
  }

  side_width = @bank.crescent.base_width() + 2.0 * @bank.crescent.dug_depth()
  is_clear =
    @bank.inset(@terrain.grid.middle_of(patch)) > side_width + @terrain.grid.patch_width() / 2.0
  if depth > 0 and wet_round == 8 and is_clear { return depth }
  to_height(@terrain.grid.mean_over(patch, point => @bank.depth_at(@terrain, point, level)))
}

pub fn Earthwork.pond_beside(self, patch: Patch) -> List<Patch> {
  @bare.neighbours(patch).filter(other => @pond.has(other))
}

// Sets a patch as far below the rim as gives it its room. Where the bank's side leaves it none, it
// still gets a film too thin to count, which joins the pond into one and leads it to the tip.
fn Earthwork.shape_bed(edit self, patch: Patch) {
  proved require is_inside(@terrain.grid, @bank, patch)

  var ground = @bare.heights[patch]
  is_by_the_wall = @inset(patch) <= wall_inset + 1.0 and @ahead(patch) > 0.0
  if is_by_the_wall { ground = min(ground, @ground_at_string(patch)) }
  is_by_the_cut = @bank.crescent.is_dug() and @ahead(patch) < 1.0
  if is_by_the_cut { ground = min(ground, @ground_at_cut(patch)) }
  ground -= @dug()
  depth = @depth_below(patch, ground, @bank.rim.height)
  if depth > 0 {
    @heights[patch] = @bank.rim.height - depth
    @pond.add(patch)
    return
  }

  // What a spillway leaves dry keeps its shape, so that the rain still parts there as it did.
  drained = if @bank.rim.way == :spillway {
    @depth_below(patch, ground, @bank.uncut_rim)
  } else {
    0
  }

  if drained > 0 {
    @heights[patch] = max(@bank.uncut_rim - drained, @bank.rim.height + 1)
  } else if @bank.crescent.is_dug() {
    @heights[patch] = max(ground, @bank.rim.height + 1)
  }
}

fn Earthwork.depth_below(self, patch: Patch, ground: Height, level: Height) -> Height {
  film = (level - ground).ceil_div(1000)
  max(@room(patch, level), film)
}

// A low sill may leave no pond by its notch, or none at all. An outlet is only cut beside a pond,
// so the nearest patch then gets a film.
fn Earthwork.lead_to_spillway(edit self, inside: [Patch]) {
  proved require every patch in inside { is_inside(@terrain.grid, @bank, patch) }

  has_pond_by = @pond.keys().any(patch => @from_rim(patch) < 3.0)
  if has_pond_by or not @terrain.plot.covers(@bank.rim.at) { return }
  nearest = inside.min_by(patch => @from_rim(patch).ordered_bits()) else return
  @heights[nearest] = @bank.rim.height - 1
  @pond.add(nearest)
}

// It takes in all eight neighbours of each patch, or water would slip between two corners.
pub fn Earthwork.around(self, patches: [Patch]) -> List<Patch> {
  claim every patch in result {
    any other in patches { @bare.touches(other, patch) }
  }

  var found = Set<Patch>()
  for patch in patches {
    invariant every it in found {
      any other in patches { @bare.touches(other, it) }
    }

    for other in @bare.neighbours(patch) { found.add(other) }
  }

  found.keys()
}

// The wall has a gap wherever the string is off the plot.
fn Earthwork.wall_round(self, inside: [Patch]) -> List<Patch> {
  claim every patch in result {
    any other in inside { @bare.touches(other, patch) }
  }

  @around(inside.filter(patch => @inset(patch) < wall_inset + 1.5)).filter(patch => {
    @inset(patch) <= wall_inset
      and @terrain.plot.covers(@bank.line_by(@terrain.grid.middle_of(patch)))
  })
}

fn Earthwork.raise_wall(edit self, patch: Patch) {
  proved require is_by(@terrain, @bank, patch)

  ground = max(@bare.heights[patch], @ground_at_string(patch))
  is_past_tip = @ahead(patch) < 0.0

  // Behind a low sill, a puddle left just past a tip would stand far above the rim.
  if is_past_tip and @pond_beside(patch).is_empty() and @bank.rim.way != :spillway { return }

  // Even just past a tip, the pond mustn't find a way out that's as low as its outlet.
  rise = if is_past_tip { 0 } else { to_height(@bank.crescent.bank_height()) }
  @heights[patch] = max(ground + rise, @bank.rim.height + 1)
  @wall.add(patch)
  @give_room_to_pond(patch)
}

// The patches just behind a dug floor's cut. They have a gap wherever that's off the plot.
fn Earthwork.lip_behind(self, bed: [Patch]) -> List<Patch> {
  claim every patch in result {
    any other in bed { @bare.touches(other, patch) }
  }

  @around(bed.filter(patch => @ahead(patch) < 1.5)).filter(patch => {
    @ahead(patch) < 0.0
      and @inset(patch) > wall_inset
      and @terrain.plot.covers(@bank.cut_by(@terrain.grid.middle_of(patch)))
  })
}

// Where the ground falls away behind the cut, it's the top of the cut that holds the water in.
fn Earthwork.raise_lip(edit self, patch: Patch) {
  proved require is_by(@terrain, @bank, patch)

  (ground, top) = (@bare.heights[patch], @ground_at_cut(patch))
  if top >= ground { @heights[patch] = top + 1 }

  // A pond there may not reach the bank, so its outlet can be cut in the lip.
  if top > ground and top >= @bank.rim.height { @wall.add(patch) }
  @give_room_to_pond(patch)
}

// Nothing is dug off the plot. So water that leaks through a gap at the edge has to rise as far as
// it did before, unless the rim is out there and lower still.
fn Earthwork.raise_gaps(edit self, bed: [Patch]) {
  proved require every patch in bed { is_inside(@terrain.grid, @bank, patch) }

  undug = Earthwork(@terrain, Bank { ..@bank, crescent: Crescent { ..@bank.crescent, dug_cm: 0 } })
  floor = Set.of(bed)
  for patch in @around(bed) {
    if floor.has(patch) or @wall.has(patch) { continue }
    ways_in = @bare.neighbours(patch).filter(it => floor.has(it))
    sill = ways_in.map(it => undug.height(it)).min() else panic("it's beside the bed")
    if sill > @height(patch) { @heights[patch] = sill }
    is_open = not @bare.is_on_plot(patch) and not @terrain.plot.covers(@bank.rim.at)
    if is_open and not @pond_beside(patch).is_empty() {
      @heights[patch] = min(@height(patch), @bank.rim.height)
    }
  }
}

// A wall or a lip holds no water, so any room in its patch goes to the pond beside it.
fn Earthwork.give_room_to_pond(edit self, patch: Patch) {
  shore = @pond_beside(patch)
  if shore.is_empty() { return }
  share = @room(patch, @bank.rim.height) / shore.size
  for other in shore { @heights[other] = @height(other) - share }
}

// Above the pond, the wall's square corners would trap puddles that a round bank doesn't. So any
// pit there is filled until it drains, unless the bare ground has it too.
fn Earthwork.fill_puddles(edit self, inside: [Patch]) {
  proved require every patch in inside { is_by(@terrain, @bank, patch) }

  dry = Set.of(inside.filter(patch => {
    @height(patch) > @bank.rim.height and @terrain.drainage.next[patch] != patch
  }))

  prove every patch in dry { is_by(@terrain, @bank, patch) }
  var waiting = dry.keys()
  while waiting.pop() is some(patch) {
    invariant identical(@terrain, old @terrain) and identical(@bank, old @bank)
    invariant every it in waiting { dry.has(it) }

    (height, around) = (@height(patch), @bare.neighbours(patch))
    if around.any(other => @height(other) < height) { continue }
    @heights[patch] = around.sum(other => @height(other)).floor_div(8) + 1
    waiting += around.filter(other => dry.has(other))
  }
}
