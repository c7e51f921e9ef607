// All that the grower has entered. Everything else on the page is worked out from this.
import json { Json }
import ../water/storm { Soil, Storm }
import ./crescent { Crescent, Id }
import ./plot { Metres, Plot, Spot }

// Past these, the page would be too slow to follow a drag.
pub const max_trees = 200
pub const max_readings = 100

pub const lowest_elevation: Metres = -500
pub const highest_elevation: Metres = 5000

pub type Elevation = Metres
  where lowest_elevation <= it <= highest_elevation, "Give a height from -500 to 5000 m."

// In litres.
pub const least_need = 50
pub const most_need = 2000
pub type Need = Int where least_need <= it <= most_need

// A height that was measured on the ground.
pub data Reading is Json { at: Spot, height: Elevation }

// `need` is how many litres a tree's basin should hold once the storm is over.
pub data Weather is Json { storm: Storm, soil: Soil, need: Need }

pub type Plan {
  pub readonly plot: Plot,
  pub readonly readings: List<Reading>,
  pub readonly crescents: List<Crescent>,
  pub weather: Weather,
}
  claim @readings.size <= max_readings and @crescents.size <= max_trees
  // Every tree stands on the plot, and has a number of its own.
  claim every crescent in @crescents { @plot.has(crescent.tree) }
  // allow(slow-guard): There are at most 200 crescents.
  claim every later in 0..@crescents.size {
    every earlier in 0..later { @crescents[earlier].id < @crescents[later].id }
  }

pub Plan is Json { is_saved = true }

pub fn Plan.new(plot: Plot, weather: Weather) -> Plan {
  Plan { plot, readings: [], crescents: [], weather }
}

pub fn Plan.crescent(self, id: Int) -> Crescent? { @crescents.first_where(it => it.id == id) }

// Adds a crescent under the next free number, which it returns. It's none if the plan is full, or
// the tree is off the plot.
pub fn Plan.plant(edit self, crescent: Crescent) -> ignorable Id? {
  claim if result is some(id) {
    @crescents == old @crescents + [Crescent { ..crescent, id }]
  } else {
    identical(self, old self)
  }

  if @crescents.size == max_trees or not @plot.has(crescent.tree) { return none }
  id = try Id.of((@crescents.last()?.id else 0) + 1)
  @crescents.push(Crescent { ..crescent, id })
  id
}

// Replaces the crescent that has the same number, unless that would put its tree off the plot.
pub fn Plan.reshape(edit self, crescent: Crescent) {
  at = @crescents.find_where(it => it.id == crescent.id) else return
  if @plot.has(crescent.tree) { @crescents[at] = crescent }
}

pub fn Plan.uproot(edit self, id: Int) {
  at = @crescents.find_where(it => it.id == id) else return
  _ = @crescents.remove(at)
}

pub fn Plan.uproot_all(edit self) { @crescents.clear() }

// Trees that are left outside go. Heights stay, since they still say how the ground lies.
pub fn Plan.resize(edit self, plot: Plot) {
  claim @crescents == (old @crescents).filter(it => plot.has(it.tree))

  @crescents.retain(it => plot.has(it.tree))
  @plot = plot
}

// This isn't a claim of the type, since a plan that was saved without it still has to open.
spec fn Plan.has_one_height_a_spot(self) -> Bool {
  every later in 0..@readings.size {
    every earlier in 0..later { @readings[earlier].at != @readings[later].at }
  }
}

// Returns the reading's position in the list, or none if that's full. A second reading of a spot
// replaces the first.
pub fn Plan.measure(edit self, reading: Reading) -> ignorable Size? {
  claim if result is some(at) { @readings.get(at) == reading } else { identical(self, old self) }
  claim every at, other in old @readings { other.at == reading.at or @readings.get(at) == other }
  claim if old @has_one_height_a_spot() { @has_one_height_a_spot() }

  if @readings.find_where(it => it.at == reading.at) is some(at) {
    @readings[at] = reading
    return at
  }

  if @readings.size == max_readings { return none }
  @readings.push(reading)
  @readings.size - 1
}

// Returns false if there's no such reading, or if it would move onto the spot of another.
pub fn Plan.correct_reading(edit self, at: Size, reading: Reading) -> ignorable Bool {
  claim if at < (old @readings).size and not (old @readings).any(it => it.at == reading.at) {
    result
  }

  claim if result { @readings.get(at) == reading } else { identical(self, old self) }
  claim every i, other in old @readings { i == at or @readings.get(i) == other }
  claim if old @has_one_height_a_spot() { @has_one_height_a_spot() }

  if at >= @readings.size { return false }
  if @readings[at].at != reading.at and @readings.any(it => it.at == reading.at) { return false }
  @readings[at] = reading
  true
}

pub fn Plan.forget_reading(edit self, reading: Reading) {
  if @readings.find(reading) is some(at) { _ = @readings.remove(at) }
}

pub fn Plan.forget_readings(edit self) { @readings.clear() }
