// Builds one crescent out of patches. A patch can be wider than a bank, or even than its pond, so
// its height isn't read off at its middle. It's chosen to give the basin its real room and rim.
// This file has the plain basin. What a dug floor or a spillway adds to that is in its own part.
import ../water/surface { Height, Patch, Surface, centimetre }
import ./bank { Bank }
import ./crescent { Crescent }
import ./grid { Grid, to_height }
import ./terrain { Terrain }

part earthwork/dug_floor, earthwork/spillway

// A wall begins this many patches inside the string. On average, the rain then parts at the string.
const wall_inset = 1.0 / 3.0

// Patches that touch are at most √2 patches apart. So only those within this many of a line can
// have a neighbour across it, and the rest needn't be searched.
const neighbour_reach = 1.5

// A film is this many times shallower than the water would be on the ground there. That's too thin
// to count, but it still falls as the ground does.
const film_scale = 1000

// Whether a patch's middle is inside a bank's string, and less than a patch behind its tips.
spec fn is_inside(grid: Grid, bank: Bank, patch: Patch) -> Bool {
  bank.ahead(grid.middle_of(patch)) / grid.patch_width() > -1.0
    and bank.inset(grid.middle_of(patch)) / grid.patch_width() > wall_inset
}

pub spec fn is_by(terrain: Terrain, bank: Bank, patch: Patch) -> Bool {
  any other: Patch {
    is_inside(terrain.grid, bank, other)
      and (other == patch or terrain.drainage.surface.touches(other, patch))
  }
}

// `heights` has the patches that one bank changes, `pond` those that its full basin covers, and
// `floor` those that are dug.
pub type Earthwork {
  pub readonly terrain: read Terrain,
  bare: Frozen<Surface>,
  pub readonly bank: Bank,
  pub readonly heights: Map<Patch, Height> = Map(),
  pub readonly pond: Set<Patch> = Set(),
  pub readonly wall: Set<Patch> = Set(),
  pub readonly floor: List<Patch> = [],
}
  claim identical(@bare, @terrain.drainage.surface)
  claim every patch, _ in @heights { is_by(@terrain, @bank, patch) }
  claim every patch in @pond { is_inside(@terrain.grid, @bank, patch) }
  claim every patch in @wall { is_by(@terrain, @bank, patch) }
  claim every patch in @floor { is_inside(@terrain.grid, @bank, patch) }
  claim every method {
    identical(@terrain, old @terrain) and identical(@bank, old @bank)
  }

// The patches that a pond could cover. `dry` has those that it leaves above the rim, each with the
// ground that its water would have stood on.
data Bed { patches: List<Patch>, dry: List<(Patch, Height)> }

pub fn Earthwork.new(terrain: Terrain, bank: Bank) -> Earthwork {
  claim identical(result.terrain, terrain) and identical(result.bank, bank)

  var work = Earthwork { terrain, bare: terrain.drainage.surface, bank }

  // This takes in the patches that the line between the tips only just cuts.
  inside = terrain.grid.patches_round(bank.centre, bank.crescent.reach())
    .filter(patch => work.ahead(patch) > -1.0 and work.inset(patch) > wall_inset)

  is_dug = bank.crescent.is_dug()
  bed = if is_dug { work.dig_floor(inside) } else { work.shape_undug_bed(inside) }
  wall = work.wall_round(inside)
  if bank.rim.way == :spillway { work.wall_in_with_spillway(bed, wall) } else { work.wall_in(wall) }

  if is_dug { work.close_floor() }
  work.fill_puddles(inside)
  work
}

// These three are counted in patches.
fn Earthwork.inset(self, patch: Patch) -> F64 {
  @bank.inset(@terrain.grid.middle_of(patch)) / @terrain.grid.patch_width()
}

fn Earthwork.ahead(self, patch: Patch) -> F64 {
  @bank.ahead(@terrain.grid.middle_of(patch)) / @terrain.grid.patch_width()
}

pub fn Earthwork.from_rim(self, patch: Patch) -> F64 {
  (@terrain.grid.middle_of(patch) - @bank.rim.at).length() / @terrain.grid.patch_width()
}

pub fn Earthwork.height(self, patch: Patch) -> Height {
  @heights.get(patch) else @bare.heights[patch]
}

fn Earthwork.ground_at_string(self, patch: Patch) -> Height {
  to_height(@terrain.height(@bank.line_by(@terrain.grid.middle_of(patch))))
}

// The mean depth of water over a patch, in a basin that's full to `level`. It only has to be
// sampled by the shore, the bank or a dug floor's cut.
fn Earthwork.room(self, patch: Patch, level: Height) -> Height {
  if not @bare.is_on_plot(patch) { return 0 }
  depth = level - (@bare.heights[patch] - @floor_depth())
  wet_round = @bare.neighbours(patch).count(other => @bare.heights[other] - @floor_depth() < level)
  if depth <= 0 and wet_round == 0 { return 0 }
  if @is_by_the_cut(patch) { return @room_by_the_cut(patch, level) }
  side_width = @bank.crescent.base_width() + 2.0 * @bank.crescent.dug_depth()
  is_clear =
    @bank.inset(@terrain.grid.middle_of(patch)) > side_width + @terrain.grid.patch_width() / 2.0
  if depth > 0 and wet_round == 8 and is_clear { return depth }
  to_height(@terrain.grid.mean_over(patch, point => @bank.depth_at(@terrain, point, level)))
}

pub fn Earthwork.pond_beside(self, patch: Patch) -> List<Patch> {
  @bare.neighbours(patch).filter(other => @pond.has(other))
}

// A bank that faces uphill, or stands on level ground, leaves its bed as it is.
fn Earthwork.shape_undug_bed(edit self, inside: [Patch]) -> Bed {
  proved require every patch in inside { is_inside(@terrain.grid, @bank, patch) }

  dry = if @bank.holds_water() {
    @shape_pond(inside.map(it => (it, @ground_under(it))))
  } else {
    []
  }

  Bed { patches: inside, dry }
}

// A pond by the wall can be narrower than a patch, so the ground there is taken to be as low as it
// is at the string.
fn Earthwork.ground_under(self, patch: Patch) -> Height {
  is_by_the_wall = @inset(patch) <= wall_inset + 1.0 and @ahead(patch) > 0.0
  if is_by_the_wall {
    min(@bare.heights[patch], @ground_at_string(patch))
  } else {
    @bare.heights[patch]
  }
}

// Sets each patch as far below the rim as gives it its room, and returns those that stay dry.
fn Earthwork.shape_pond(edit self, bed: [(Patch, Height)]) -> List<(Patch, Height)> {
  proved require every it in bed { is_inside(@terrain.grid, @bank, it.0) }
  claim every it in result { bed.has(it) }

  var dry = List<(Patch, Height)>()
  for (patch, ground) in bed {
    depth = @depth_below(patch, ground, @bank.rim.height)
    if depth > 0 {
      @heights[patch] = @bank.rim.height - depth
      @pond.add(patch)
    } else {
      dry.push((patch, ground))
    }
  }

  dry
}

// Where the bank's side leaves a patch no room, it still gets a film, which joins the pond into one
// and leads it to the tip. That's rounded up, so that any ground below the level has some.
fn Earthwork.depth_below(self, patch: Patch, ground: Height, level: Height) -> Height {
  film = (level - ground).ceil_div(film_scale)
  max(@room(patch, level), film)
}

// It takes in all eight neighbours of each patch, or water would slip between two corners.
pub fn Earthwork.around(self, patches: [Patch]) -> List<Patch> {
  claim every patch in result {
    any other in patches { @bare.touches(other, patch) }
  }

  var found = Set<Patch>()
  for patch in patches {
    invariant every it in found {
      any other in patches { @bare.touches(other, it) }
    }

    for other in @bare.neighbours(patch) { found.add(other) }
  }

  found.keys()
}

// The wall has a gap wherever the string is off the plot.
fn Earthwork.wall_round(self, inside: [Patch]) -> List<Patch> {
  claim every patch in result {
    any other in inside { @bare.touches(other, patch) }
  }

  @around(inside.filter(patch => @inset(patch) < wall_inset + neighbour_reach)).filter(patch => {
    @inset(patch) <= wall_inset
      and @terrain.plot.covers(@bank.line_by(@terrain.grid.middle_of(patch)))
  })
}

// Past a tip there's no real bank, so the wall only goes on there while it has the pond beside it.
fn Earthwork.wall_in(edit self, wall: [Patch]) {
  proved require every patch in wall { is_by(@terrain, @bank, patch) }

  for patch in wall {
    if @ahead(patch) >= 0.0 or not @pond_beside(patch).is_empty() { @raise_wall(patch) }
  }
}

fn Earthwork.raise_wall(edit self, patch: Patch) {
  proved require is_by(@terrain, @bank, patch)

  ground = max(@bare.heights[patch], @ground_at_string(patch))

  // Even just past a tip, the pond mustn't find a way out that's as low as its outlet.
  rise = if @ahead(patch) < 0.0 { 0 } else { to_height(@bank.crescent.bank_height()) }
  @heights[patch] = max(ground + rise, @bank.rim.height + 1)
  @wall.add(patch)
  @give_room_to_pond(patch)
}

// A wall or a lip holds no water, so any room in its patch goes to the pond beside it.
fn Earthwork.give_room_to_pond(edit self, patch: Patch) {
  shore = @pond_beside(patch)
  if shore.is_empty() { return }
  share = @room(patch, @bank.rim.height) / shore.size
  for other in shore { @heights[other] = @height(other) - share }
}

// Above the pond, the wall's square corners would trap puddles that a round bank doesn't. So any
// pit there is filled until it drains, unless the bare ground has it too.
fn Earthwork.fill_puddles(edit self, inside: [Patch]) {
  proved require every patch in inside { is_by(@terrain, @bank, patch) }

  dry = Set.of(inside.filter(patch => {
    @height(patch) > @bank.rim.height and @terrain.drainage.next[patch] != patch
  }))

  prove every patch in dry { is_by(@terrain, @bank, patch) }
  var waiting = dry.keys()
  while waiting.pop() is some(patch) {
    invariant identical(@terrain, old @terrain) and identical(@bank, old @bank)
    invariant every it in waiting { dry.has(it) }

    (height, around) = (@height(patch), @bare.neighbours(patch))
    if around.any(other => @height(other) < height) { continue }
    @heights[patch] = around.sum(other => @height(other)).floor_div(8) + 1
    waiting += around.filter(other => dry.has(other))
  }
}
