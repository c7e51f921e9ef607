// A quick copy of the drainage and the flood, for trying thousands of small changes to the ground.
// It only works out afresh the basins that a change touches. None of it is proved, so it's used to
// propose a change, and never for a figure that's shown.
import ./basin { Rim, is_lower }
import ./drainage { Drainage, step_down }
import ./surface { Height, Patch, Surface, Volume }

// A basin. `rims` has its lowest way into each of its neighbours, and the lowest of all is first.
data Pool {
  patches: Frozen<List<Patch>>,
  rims: Frozen<List<Rim>>,
  capacity: Volume,
  held: Volume = 0,
  has_spilled: Bool = false,
}

// A pool is known by one of its pits. `joined` leads there from the others.
pub type Sketch {
  surface: Surface,
  next: List<Patch>,
  end: List<Patch>,
  pools: Map<Patch, Pool> = Map(),
  joined: Map<Patch, Patch> = Map(),
}

// The basins before any rain.
pub fn Sketch.new(drainage: Drainage) -> Sketch {
  surface = Surface { columns: drainage.surface.columns, heights: drainage.surface.heights }
  var sketch = Sketch { surface, next: drainage.next, end: drainage.end }
  for patch in surface.plot_patches() { sketch.survey(patch) }

  sketch
}

// Where the water ends up if some patches of a dry sketch have new heights, and all shed `runoff`.
pub fn Sketch.after(self, changes: [(Patch, Height)], runoff: Height) -> Sketch {
  var sketch = self
  sketch.reshape(changes)
  for (pit, area) in sketch.pools.map((pit, pool) => (pit, pool.patches.size)) {
    sketch.pour(pit, runoff * area)
  }

  sketch
}

// Where the water ends up if each basin that some ground drains to is given `extra` more.
pub fn Sketch.with_more(self, ground: [Patch], extra: Volume) -> Sketch {
  var sketch = self
  for pit in Set.of(ground.map(patch => @pool_of(patch))) { sketch.pour(pit, extra) }

  sketch
}

// `at_most` is what would stand there if each basin were filled to its rim. It's just what's held
// if water from the ground's own pits is already spilling away.
// `highest` is the highest of those rims that has any room below it.
pub data Store { held: Volume = 0, at_most: Volume = 0, highest: Height? = none }

// The water on some ground, and on the rest of the patches that drain to its pits, leaving out any
// that `is_others`.
pub fn Sketch.store_at(self, ground: Set<Patch>, is_others: fn(Patch) -> Bool) -> Store {
  var store = Store {}, is_spilling = false
  for pit in Set.of(ground.map(patch => @pool_of(patch))) {
    pool = @pools.get(pit) else continue
    (rim, level) = (pool.rims[0], @level_of(pool))
    bed = pool.patches.filter(patch => {
      @surface.heights[patch] <= rim.height
        and (ground.has(patch) or (ground.has(@end[patch]) and not is_others(patch)))
    })

    store.held += bed.sum(patch => max(0, level - @surface.heights[patch]))
    room = bed.sum(patch => rim.height - @surface.heights[patch])
    store.at_most += room
    if room > 0 {
      store.highest = max(rim.height, store.highest else rim.height)
    }

    has_pit = bed.any(patch => @next[patch] == patch)
    if has_pit and pool.has_spilled and not ground.has(@end[rim.outside]) { is_spilling = true }
  }

  if is_spilling { store.at_most = store.held }
  store
}

// The patches that drain to some ground's pits, and from which water at `level` could leave them.
pub fn Sketch.ways_out(self, ground: Set<Patch>, level: Height) -> List<Patch> {
  var found = List<Patch>()
  for pit in Set.of(ground.map(patch => @pool_of(patch))) {
    for patch in @pools.get(pit)?.patches else continue {
      if @surface.heights[patch] > level or not ground.has(@end[patch]) { continue }
      is_open = @surface.neighbours(patch)
        .any(it => @surface.heights[it] <= level and not ground.has(@end[it]))
      if is_open { found.push(patch) }
    }
  }

  found
}

fn Sketch.pool_of(self, patch: Patch) -> Patch {
  var pit = @end[patch]
  while @joined.get(pit) is some(other) { pit = other }

  pit
}

// Spread over too many patches, a pool's water stands too high. So those that are still above it
// are left out, until there are none.
fn Sketch.level_of(self, pool: Pool) -> Height {
  rim = pool.rims[0].height
  if pool.held == pool.capacity { return rim }
  var bed = pool.patches.map(patch => @surface.heights[patch]).filter(height => height < rim)
  loop {
    level = (pool.held + bed.sum()).floor_div(bed.size)
    if bed.all(height => height <= level) { return level }
    bed.retain(height => height <= level)
  }
}

fn Sketch.reshape(edit self, changes: [(Patch, Height)]) {
  var nearby = Set<Patch>(), stale = Set<Patch>()
  for (patch, height) in changes {
    @surface.heights[patch] = height
    nearby.add(patch)
    for other in @surface.neighbours(patch) {
      if @surface.is_on_plot(other) { nearby.add(other) }
    }
  }

  for patch in nearby { @next[patch] = step_down(@surface, patch) }

  for patch in nearby {
    var end = patch
    while @next[end] != end { end = @next[end] }

    stale.add(end)
    @redirect(patch, end, edit stale)
  }

  for pit in stale {
    _ = @pools.swap_remove(pit)
    @survey(pit)
  }
}

// Gives a new end to a patch and those upstream. The pools beside them may then have new rims.
fn Sketch.redirect(edit self, start: Patch, end: Patch, edit stale: Set<Patch>) {
  var waiting: List<Patch> = [start]
  while waiting.pop() is some(patch) {
    if @end[patch] == end { continue }
    was = replace(edit @end[patch], end)
    stale.add(was)
    for other in @surface.neighbours(patch) {
      if @next[other] == patch { waiting.push(other) }
      if @end[other] != was and @end[other] != end { stale.add(@end[other]) }
    }
  }
}

// If a patch is a pit, this gives it an empty pool.
fn Sketch.survey(edit self, pit: Patch) {
  if @next[pit] != pit or not @surface.is_on_plot(pit) { return }
  var patches: List<Patch> = [pit], done = 0, lowest = Map<Patch, Rim>()
  while patches.get(done) is some(inside) {
    done += 1
    for outside in @surface.neighbours(inside) {
      if @next[outside] == inside { patches.push(outside) }
      if @end[outside] == pit { continue }
      rim = Rim {
        height: max(@surface.heights[inside], @surface.heights[outside]),
        inside,
        outside,
      }

      if is_lower(rim, lowest.get(@end[outside])) { lowest[@end[outside]] = rim }
    }
  }

  @pools[pit] = Pool(@surface, patches, lowest.values())
}

fn Pool.new(surface: Surface, take patches: List<Patch>, take rims: List<Rim>) -> Pool {
  rims.sort_with((a, b) => is_lower(a, b))
  capacity = patches.sum(patch => max(0, rims[0].height - surface.heights[patch]))
  Pool { patches: Frozen.of(patches), rims: Frozen.of(rims), capacity }
}

fn Sketch.pour(edit self, start: Patch, water: Volume) {
  var pit = @pool_of(start), left = water
  while edit @pools.get(pit) is some(pool) {
    kept = min(left, pool.capacity - pool.held)
    pool.held += kept
    left -= kept
    if left == 0 { return }
    pool.has_spilled = true
    outside = pool.rims[0].outside
    below = @pool_of(outside)
    if @would_spill_back(pit, below) { @join(pit, below) }
    pit = below
  }
}

fn Sketch.would_spill_back(self, from: Patch, to: Patch) -> Bool {
  @pools.get(to) is some(pool)
    and pool.held == pool.capacity
    and @pool_of(pool.rims[0].outside) == from
}

fn Sketch.join(edit self, from: Patch, to: Patch) {
  first = @pools.swap_remove(from) else panic("only pools are joined")
  second = @pools.swap_remove(to) else panic("only pools are joined")
  @joined[from] = to
  rims = (first.rims[..] + second.rims[..]).filter(rim => @pool_of(rim.outside) != to)
  both = Pool(@surface, first.patches[..] + second.patches[..], rims)
  @pools[to] = Pool { ..both, held: first.held + second.held }
}
