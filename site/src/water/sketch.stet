// A quick copy of the drainage and the flood, for trying thousands of small changes to the ground.
// It only works out afresh the basins that a change touches. None of it is proved, so it's used to
// propose a change, and never for a figure that's shown.
import ./basin { Rim, is_lower }
import ./drainage { Drainage, step_down }
import ./surface { Height, Patch, Surface, Volume }

// A basin. `rims` has its lowest way into each of its neighbours, and the lowest of all is first.
data Pool {
  patches: Frozen<List<Patch>>,
  rims: Frozen<List<Rim>>,
  capacity: Volume,
  held: Volume = 0,
}

// A pool is known by one of its pits. `joined` leads there from the others.
pub type Sketch {
  surface: Surface,
  next: List<Patch>,
  end: List<Patch>,
  pools: Map<Patch, Pool> = Map(),
  joined: Map<Patch, Patch> = Map(),
}

// The basins before any rain.
pub fn Sketch.new(drainage: Drainage) -> Sketch {
  surface = Surface { columns: drainage.surface.columns, heights: drainage.surface.heights }
  var sketch = Sketch { surface, next: drainage.next, end: drainage.end }
  for patch in surface.plot_patches() { sketch.survey(patch) }

  sketch
}

// Where the water ends up if some patches of a dry sketch have new heights, and all shed `runoff`.
pub fn Sketch.after(self, changes: [(Patch, Height)], runoff: Height) -> Sketch {
  var sketch = self
  sketch.reshape(changes)
  for (pit, area) in sketch.pools.map((pit, pool) => (pit, pool.patches.size)) {
    sketch.pour(pit, runoff * area)
  }

  sketch
}

// The water that stands on some ground, and on the rest of the patches that drain to its pits,
// leaving out any that `is_others`.
pub fn Sketch.water_at(self, ground: Set<Patch>, is_others: fn(Patch) -> Bool) -> Volume {
  var water = 0
  for pit in Set.of(ground.map(patch => @pool_of(patch))) {
    pool = @pools.get(pit) else continue
    (level, wet) = @pond_of(pool)
    for patch in wet {
      is_counted = ground.has(patch) or (ground.has(@end[patch]) and not is_others(patch))
      if is_counted { water += level - @surface.heights[patch] }
    }
  }

  water
}

// How much more the basins could take whose pits are on some ground.
pub fn Sketch.room_left_at(self, ground: Set<Patch>) -> Volume {
  pits = ground.keys().filter(patch => @next[patch] == patch)
  Set.of(pits.map(pit => @pool_of(pit))).keys().sum(pit => @pools[pit].capacity - @pools[pit].held)
}

fn Sketch.pool_of(self, patch: Patch) -> Patch {
  var pit = @end[patch]
  while @joined.get(pit) is some(other) { pit = other }

  pit
}

// A pool's level, and the patches that are under it. Spread over too many, the water stands too
// high, so those that are still above it are left out until there are none.
fn Sketch.pond_of(self, pool: Pool) -> (Height, List<Patch>) {
  heights = @surface.heights
  var wet = pool.patches.filter(patch => heights[patch] < pool.rims[0].height)
  while not wet.is_empty() {
    level = (pool.held + wet.sum(patch => heights[patch])).floor_div(wet.size)
    if wet.all(patch => heights[patch] <= level) { return (level, wet) }
    wet.retain(patch => heights[patch] <= level)
  }

  (pool.rims[0].height, wet)
}

fn Sketch.reshape(edit self, changes: [(Patch, Height)]) {
  var nearby = Set<Patch>(), stale = Set<Patch>()
  for (patch, height) in changes {
    @surface.heights[patch] = height
    nearby.add(patch)
    for other in @surface.neighbours(patch) {
      if @surface.is_on_plot(other) { nearby.add(other) }
    }
  }

  for patch in nearby { @next[patch] = step_down(@surface, patch) }

  for patch in nearby {
    var end = patch
    while @next[end] != end { end = @next[end] }

    stale.add(end)
    @redirect(patch, end, edit stale)
  }

  for pit in stale {
    _ = @pools.swap_remove(pit)
    @survey(pit)
  }
}

// Gives a new end to a patch and those upstream. The pools beside them may then have new rims.
fn Sketch.redirect(edit self, start: Patch, end: Patch, edit stale: Set<Patch>) {
  var waiting: List<Patch> = [start]
  while waiting.pop() is some(patch) {
    if @end[patch] == end { continue }
    was = replace(edit @end[patch], end)
    stale.add(was)
    for other in @surface.neighbours(patch) {
      if @next[other] == patch { waiting.push(other) }
      if @end[other] != was and @end[other] != end { stale.add(@end[other]) }
    }
  }
}

// If a patch is a pit, this gives it an empty pool.
fn Sketch.survey(edit self, pit: Patch) {
  if @next[pit] != pit or not @surface.is_on_plot(pit) { return }
  var patches: List<Patch> = [pit], done = 0, lowest = Map<Patch, Rim>()
  while patches.get(done) is some(inside) {
    done += 1
    for outside in @surface.neighbours(inside) {
      if @next[outside] == inside { patches.push(outside) }
      if @end[outside] == pit { continue }
      rim = Rim {
        height: max(@surface.heights[inside], @surface.heights[outside]),
        inside,
        outside,
      }

      if is_lower(rim, lowest.get(@end[outside])) { lowest[@end[outside]] = rim }
    }
  }

  @pools[pit] = Pool(@surface, patches, lowest.values())
}

fn Pool.new(surface: Surface, take patches: List<Patch>, take rims: List<Rim>) -> Pool {
  rims.sort_with((a, b) => is_lower(a, b))
  capacity = patches.sum(patch => max(0, rims[0].height - surface.heights[patch]))
  Pool { patches: Frozen.of(patches), rims: Frozen.of(rims), capacity }
}

fn Sketch.pour(edit self, start: Patch, water: Volume) {
  var pit = @pool_of(start), left = water
  while edit @pools.get(pit) is some(pool) {
    kept = min(left, pool.capacity - pool.held)
    pool.held += kept
    left -= kept
    if left == 0 { return }
    outside = pool.rims[0].outside
    below = @pool_of(outside)
    if @would_spill_back(pit, below) { @join(pit, below) }
    pit = below
  }
}

fn Sketch.would_spill_back(self, from: Patch, to: Patch) -> Bool {
  @pools.get(to) is some(pool)
    and pool.held == pool.capacity
    and @pool_of(pool.rims[0].outside) == from
}

fn Sketch.join(edit self, from: Patch, to: Patch) {
  first = @pools.swap_remove(from) else panic("only pools are joined")
  second = @pools.swap_remove(to) else panic("only pools are joined")
  @joined[from] = to
  rims = (first.rims[..] + second.rims[..]).filter(rim => @pool_of(rim.outside) != to)
  both = Pool(@surface, first.patches[..] + second.patches[..], rims)
  @pools[to] = Pool { ..both, held: first.held + second.held }
}
