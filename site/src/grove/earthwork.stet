// Builds the banks out of patches. A patch can be wider than a bank, or even than its pond, so its
// height isn't read off at its middle. It's chosen to give the basin the real bank's room and rim.
import ../water/surface { Height, Patch, Surface }
import ./bank { Bank }
import ./grid { to_height }
import ./terrain { Terrain }

// A wall begins this many patches inside the string. On average, the rain then parts at the string.
const wall_inset = 1.0 / 3.0

// The ground with its banks on it. Where they overlap, the higher one counts.
pub fn with_banks(terrain: Terrain, banks: [Bank]) -> Surface {
  var built = Map<Patch, Height>()
  for bank in banks {
    for patch, height in Earthwork(terrain, bank).heights {
      built[patch] = max(height, built.get(patch) else height)
    }
  }

  var heights = copy terrain.drainage.surface.heights
  for patch, height in built { heights[patch] = height }

  Surface { columns: terrain.grid.columns, heights }
}

// `heights` has the patches that one bank changes, and `pond` those that its full basin covers.
type Earthwork {
  terrain: read Terrain,
  bare: Frozen<Surface>,
  bank: Bank,
  heights: Map<Patch, Height> = Map(),
  pond: Set<Patch> = Set(),
}

fn Earthwork.new(terrain: Terrain, bank: Bank) -> Earthwork {
  var work = Earthwork { terrain, bare: terrain.drainage.surface, bank }

  // This takes in the patches that the line between the tips only just cuts.
  inside = terrain.grid.patches_round(bank.centre, bank.crescent.reach())
    .filter(patch => work.ahead(patch) > -1.0 and work.inset(patch) > wall_inset)
  if bank.holds_water {
    for patch in inside { work.shape_bed(patch) }
  }

  wall = work.wall_round(inside)
  for patch in wall { work.raise_wall(patch) }

  work.cut_outlet(wall)
  work.fill_puddles(inside)
  work
}

// These two are counted in patches.
fn Earthwork.inset(self, patch: Patch) -> F64 {
  @bank.inset(@terrain.grid.middle_of(patch)) / @terrain.grid.patch_width()
}

fn Earthwork.ahead(self, patch: Patch) -> F64 {
  @bank.ahead(@terrain.grid.middle_of(patch)) / @terrain.grid.patch_width()
}

fn Earthwork.height(self, patch: Patch) -> Height { @heights.get(patch) else @bare.heights[patch] }

fn Earthwork.ground_at_string(self, patch: Patch) -> Height {
  to_height(@terrain.height(@bank.line_by(@terrain.grid.middle_of(patch))))
}

// The mean depth of the full basin over a patch.
fn Earthwork.room(self, patch: Patch) -> Height {
  to_height(@terrain.grid.mean_over(patch, point => @bank.depth_at(@terrain, point)))
}

fn Earthwork.pond_beside(self, patch: Patch) -> List<Patch> {
  @bare.neighbours(patch).filter(other => @pond.has(other))
}

// Sets a patch as far below the rim as gives it its room. Where the bank's side leaves it none, it
// still gets a film too thin to count, which joins the pond into one and leads it to the tip.
fn Earthwork.shape_bed(edit self, patch: Patch) {
  var ground = @bare.heights[patch]
  is_by_the_wall = @inset(patch) <= wall_inset + 1.0 and @ahead(patch) > 0.0
  if is_by_the_wall { ground = min(ground, @ground_at_string(patch)) }
  film = (@bank.rim.height - ground).ceil_div(1000)
  depth = max(@room(patch), film)
  if depth == 0 { return }
  @heights[patch] = @bank.rim.height - depth
  @pond.add(patch)
}

// The wall takes in all eight neighbours, or water would slip between two corners. It has a gap
// wherever the string is off the plot.
fn Earthwork.wall_round(self, inside: [Patch]) -> List<Patch> {
  outermost = inside.filter(patch => @inset(patch) < wall_inset + 1.5)
  Set.of(outermost.flat_map(patch => @bare.neighbours(patch))).keys().filter(patch => {
    @inset(patch) <= wall_inset
      and @terrain.plot.covers(@bank.line_by(@terrain.grid.middle_of(patch)))
  })
}

fn Earthwork.raise_wall(edit self, patch: Patch) {
  ground = max(@bare.heights[patch], @ground_at_string(patch))
  shore = @pond_beside(patch)
  if @ahead(patch) >= 0.0 {
    @heights[patch] = ground + to_height(@bank.crescent.bank_height())
  }

  if shore.is_empty() { return }

  // Even just past a tip, the pond mustn't find a way out that's as low as its outlet.
  @heights[patch] = max(@heights.get(patch) else ground, @bank.rim.height + 1)

  // A wall holds no water, so any room in its patch goes to the pond beside it.
  share = @room(patch) / shore.size
  for other in shore { @heights[other] = @height(other) - share }
}

// Lowers the wall to the rim at one patch, as near as can be to where the real bank spills.
fn Earthwork.cut_outlet(edit self, wall: [Patch]) {
  rim = @bank.rim
  outlet = wall
    .filter(patch => not @pond_beside(patch).is_empty() and @leads_away(patch))
    .min_by(patch => (@terrain.grid.middle_of(patch) - rim.at).length().ordered_bits())
  if outlet is some(patch) { @heights[patch] = rim.height }
}

fn Earthwork.leads_away(self, patch: Patch) -> Bool {
  not @bare.is_on_plot(patch)
    or @bare.neighbours(patch).any(it => not @pond.has(it) and @height(it) < @bank.rim.height)
}

// Above the pond, the wall's square corners would trap puddles that a round bank doesn't. So any
// pit there is filled until it drains, unless the bare ground has it too.
fn Earthwork.fill_puddles(edit self, inside: [Patch]) {
  dry = Set.of(inside.filter(patch => {
    @height(patch) > @bank.rim.height and @terrain.drainage.next[patch] != patch
  }))

  var waiting = dry.keys()
  while waiting.pop() is some(patch) {
    (height, around) = (@height(patch), @bare.neighbours(patch))
    if around.any(other => @height(other) < height) { continue }
    @heights[patch] = around.sum(other => @height(other)).floor_div(8) + 1
    waiting += around.filter(other => dry.has(other))
  }
}
