// One hollow in the ground, and how much it holds before it spills.
import ./surface { Height, Patch, Surface, Volume }

// A place where water could leave a basin, by stepping from one patch to the next.
pub data Rim { height: Height, inside: Patch, outside: Patch }

// `patches` is all the ground that drains into the basin, wet or dry.
pub type Basin {
  pub readonly surface: Frozen<Surface>,
  pub readonly patches: Frozen<Set<Patch>>,
  pub readonly rim: Rim,
  pub readonly capacity: Volume,
  pub readonly held: Volume = 0,
  pub readonly spilled: Volume = 0,
}
  claim are_on_plot(@surface, @patches)
  // No basin holds more than its lowest rim allows.
  claim is_lowest_rim(@surface, @patches, @rim)
  claim @capacity == room_below(@surface, @patches, @rim.height)
  claim 0 <= @held <= @capacity
  // Water only goes over the rim once it has risen to it.
  claim @spilled == 0 or (@spilled > 0 and @held == @capacity)

pub spec fn are_on_plot(surface: Surface, patches: Set<Patch>) -> Bool {
  every patch in patches { surface.is_on_plot(patch) }
}

spec fn is_rim(surface: Surface, patches: Set<Patch>, rim: Rim) -> Bool {
  patches.has(rim.inside)
    and not patches.has(rim.outside)
    and surface.touches(rim.inside, rim.outside)
    and rim.height == max(surface.heights[rim.inside], surface.heights[rim.outside])
}

// No way out of the basin from this patch is lower than `lowest`, or would win a tie with it.
spec fn is_sealed(surface: Surface, patches: Set<Patch>, inside: Patch, lowest: Rim?) -> Bool {
  every outside in surface.neighbours(inside) {
    sill = max(surface.heights[inside], surface.heights[outside])
    patches.has(outside) or (lowest is some(rim) and rim.is_no_later(sill, inside, outside))
  }
}

pub spec fn Rim.is_no_later(self, height: Height, a: Patch, b: Patch) -> Bool {
  (first, last) = (min(@inside, @outside), max(@inside, @outside))
  @height < height
    or (@height == height and (first < min(a, b) or (first == min(a, b) and last <= max(a, b))))
}

spec fn is_lowest_rim(surface: Surface, patches: Set<Patch>, rim: Rim) -> Bool {
  is_rim(surface, patches, rim)
    and every inside in patches { is_sealed(surface, patches, inside, rim) }
}

pub spec fn room_below(surface: Surface, patches: Set<Patch>, level: Height) -> Int {
  patches.keys().sum(patch => max(0, level - surface.heights[patch]))
}

// An empty basin.
pub fn Basin.new(take surface: Frozen<Surface>, take patches: Set<Patch>) -> Basin {
  proved require are_on_plot(surface, patches)
  claim result.held == 0 and result.spilled == 0
  claim identical(result.surface, surface) and identical(result.patches, Frozen.of(patches))

  rim = lowest_rim(surface, patches) else panic("the ground off the plot is in no basin")
  capacity = patches.keys().sum(patch => max(0, rim.height - surface.heights[patch]))
  Basin { surface, patches: Frozen.of(patches), rim, capacity }
}

pub fn Basin.is_full(self) -> Bool { @held == @capacity }

// Keeps what there's room for, and returns the rest, which has gone over the rim.
pub fn Basin.fill(edit self, water: Volume) -> Volume {
  require water >= 0
  claim @held == min(old @held + water, @capacity) and result == old @held + water - @held
  claim identical(self, Basin { ..old self, held: @held, spilled: old @spilled + result })

  kept = min(water, @capacity - @held)
  @held += kept
  @spilled += water - kept
  water - kept
}

pub spec fn Basin.spills_into(self, other: Basin) -> Bool {
  @is_full() and other.patches.has(@rim.outside)
}

// Two full basins that spill into each other are one sheet of water, which goes on rising.
pub fn Basin.joined(self, other: Basin) -> Basin {
  proved require @spills_into(other) and other.spills_into(self)
  proved require identical(@surface, other.surface)
  proved require every patch in @patches { not other.patches.has(patch) }
  claim identical(result.surface, @surface)
  claim every patch: Patch {
    result.patches.has(patch) == (@patches.has(patch) or other.patches.has(patch))
  }

  // It has room for the water of both, which stays at the level where it stood.
  claim result.held == @held + other.held and result.spilled == 0
  claim result.held == room_below(@surface, result.patches, @rim.height)
  claim @rim.height == other.rim.height and @rim.height <= result.rim.height

  var both = Basin(@surface, united(@patches, other.patches))
  proof {
    no_way_out_is_lower(self, other.rim.outside, other.rim.inside)
    no_way_out_is_lower(other, @rim.outside, @rim.inside)
    no_way_out_is_lower(self, both.rim.inside, both.rim.outside)
    no_way_out_is_lower(other, both.rim.inside, both.rim.outside)
  }

  prove both.capacity >= room_below(@surface, both.patches, @rim.height) by {
    room_grows(@surface, both.patches, @rim.height, both.rim.height)
  }

  prove room_below(@surface, both.patches, @rim.height) == @held + other.held
  both.held = @held + other.held
  both
}

fn united(first: Set<Patch>, second: Set<Patch>) -> Set<Patch> {
  proved require every patch in first { not second.has(patch) }
  claim result.keys() == first.keys() + second.keys()
  claim every patch: Patch { result.has(patch) == (first.has(patch) or second.has(patch)) }

  var both = first
  more = second.keys()
  for at, patch in more {
    invariant both.keys() == first.keys() + more[..at]

    both.add(patch)
  }

  both
}

// The height of the water's surface, rounded down.
pub fn Basin.level(self) -> Height {
  claim result <= @rim.height
  claim if @is_full() { result == @rim.height }

  // What it holds would fill it to that level, and no higher.
  claim room_below(@surface, @patches, result) <= @held
  claim @is_full() or @held < room_below(@surface, @patches, result + 1)

  if @is_full() { return @rim.height }
  bed = @patches.map(patch => @surface.heights[patch]).filter(height => height < @rim.height)
  var low = bed.min() else @rim.height, high = @rim.height
  prove room_below(@surface, @patches, low) == 0
  while high - low > 1 {
    invariant room_below(@surface, @patches, low) <= @held < room_below(@surface, @patches, high)
    invariant low < high <= @rim.height

    middle = low + (high - low) / 2
    proof bed_has_the_room(@surface, @patches.keys(), @rim.height, middle)
    if bed.sum(height => max(0, middle - height)) <= @held { low = middle } else { high = middle }
  }

  low
}

fn lowest_rim(surface: Surface, patches: Set<Patch>) -> Rim? {
  proved require are_on_plot(surface, patches)
  claim if result is some(rim) { is_lowest_rim(surface, patches, rim) }

  var lowest: Rim? = none
  for inside in patches {
    invariant if lowest is some(rim) { is_rim(surface, patches, rim) }
    invariant every done in patches { _rest.has(done) or is_sealed(surface, patches, done, lowest) }

    lowest = lower_rim_at(surface, patches, inside, lowest)
  }

  lowest
}

// Returns the lowest way out from one patch, or `so_far` if there's none lower than that.
fn lower_rim_at(surface: Surface, patches: Set<Patch>, inside: Patch, so_far: Rim?) -> Rim? {
  proved require patches.has(inside) and surface.is_on_plot(inside)
  claim is_sealed(surface, patches, inside, result)
  claim result == so_far or (result is some(rim) and is_rim(surface, patches, rim))
  claim if so_far is some(before) {
    result is some(rim) and rim.is_no_later(before.height, before.inside, before.outside)
  }

  if so_far is some(rim) and surface.heights[inside] > rim.height { return so_far }
  var lowest = so_far
  for outside in surface.neighbours(inside) {
    rim = Rim { height: max(surface.heights[inside], surface.heights[outside]), inside, outside }
    if is_lower(rim, lowest) and not patches.has(outside) { lowest = rim }
  }

  lowest
}

// A tie is settled in the same way from both sides of a rim. Otherwise, three full basins at one
// level could pass their overflow round and round.
pub fn is_lower(rim: Rim, than: Rim?) -> Bool {
  other = than else return true
  if rim.height != other.height { return rim.height < other.height }
  rim.place() < other.place()
}

fn Rim.place(self) -> (Patch, Patch) { (min(@inside, @outside), max(@inside, @outside)) }

// Ground that's as high as the rim has no room below it.
proof fn bed_has_the_room(surface: Surface, patches: [Patch], rim: Height, level: Height) {
  require level <= rim, every patch in patches { 0 <= patch < surface.heights.size }
  claim patches
      .map(patch => surface.heights[patch])
      .filter(height => height < rim)
      .sum(height => max(0, level - height))
    == patches.sum(patch => max(0, level - surface.heights[patch]))
}

proof fn room_grows(surface: Surface, patches: Set<Patch>, low: Height, high: Height) {
  require are_on_plot(surface, patches), low <= high
  claim room_below(surface, patches, low) <= room_below(surface, patches, high)
}

pub proof fn no_way_out_is_lower(basin: Basin, inside: Patch, outside: Patch) {
  spec heights = basin.surface.heights
  claim if basin.patches.has(inside)
      and not basin.patches.has(outside)
      and basin.surface.touches(inside, outside) {
    basin.rim.is_no_later(max(heights[inside], heights[outside]), inside, outside)
  }
}
