// Share water: finds the spillway that would water a starved tree, at no other tree's cost. There
// can be thousands of choices, so each is tried on a sketch, and the full calculation has the last
// word.
import ../water/sketch { Sketch, Store }
import ../water/surface { Height, Patch }
import ./bank { Bank, spillway_sill }
import ./crescent { Crescent, Id, Position, Spillway }
import ./earthwork { with_banks }
import ./grid { to_height }
import ./grove { Grove }
import ./harvest { Harvest }
import ./hillside { Hillside }
import ./plan { Plan, Weather }
import ./terrain { Terrain }

const centimetre: Height = 10_000

// How a plan turns out, once its storm is over.
data Forecast { grove: Grove, harvest: Harvest }

fn Forecast.new(terrain: Terrain, plan: Plan) -> Forecast {
  grove = Grove(terrain, plan.crescents)
  Forecast { grove, harvest: Harvest(grove, plan.weather, plan.weather.storm.minutes) }
}

fn Forecast.waters(self, id: Id) -> Bool {
  @harvest.outcomes.any(it => it.id == id and it.verdict == :watered)
}

// No tree that was watered is left short, and none has a warning that it didn't have.
spec fn is_harmless(was: Forecast, now: Forecast, need: Int) -> Bool {
  (every i, outcome in was.harvest.outcomes {
    outcome.verdict != :watered
      or (now.harvest.outcomes.get(i) is some(it) and it.share.held >= need)
  })
    and every i, tree in now.grove.trees {
      was.grove.trees.get(i) is some(it)
        and every warning in tree.warnings() { it.warnings().has(warning) }
    }
}

// All that has changed is that one tree, which had no spillway, has one.
spec fn only_adds_a_spillway(was: Plan, now: Plan, giver: Id) -> Bool {
  (now.plot, now.weather) == (was.plot, was.weather)
    and now.readings == was.readings
    and now.crescents.size == was.crescents.size
    and (any crescent in now.crescents { crescent.id == giver and crescent.spillway is not none })
    and every i, crescent in now.crescents {
      was.crescents[i]
        == if crescent.id == giver { Crescent { ..crescent, spillway: none } } else { crescent }
    }
}

// A plan in which `giver` has been given a spillway.
pub data Shared { plan: Plan, giver: Id }

// It's none if no one spillway would be enough.
pub fn share_water(terrain: Terrain, plan: Plan, starved: Id) -> Shared? {
  claim if result is some(shared) {
    only_adds_a_spillway(plan, shared.plan, shared.giver)
      and Forecast(terrain, shared.plan).waters(starved)
      and is_harmless(Forecast(terrain, plan), Forecast(terrain, shared.plan), plan.weather.need)
  }

  before = Forecast(terrain, plan)
  var search = Search(terrain, before.grove.hillside, plan)
  watered = before.harvest.outcomes.filter(it => it.verdict == :watered).map(it => it.id)
  for (id, position) in choices(before, starved) {
    giver = plan.crescent(id) else panic("a rival is in the plan")
    if giver.spillway is not none { continue }
    trial = search.lowest_sill(giver, position) else continue
    if not search.may_water(trial, starved) or not watered.all(it => search.may_water(trial, it)) {
      continue
    }

    var shared = plan
    shared.reshape(Crescent { ..giver, spillway: trial.spillway })
    after = Forecast(terrain, shared)
    if after.waters(starved) and does_no_harm(before, after) {
      return Shared { plan: shared, giver: id }
    }
  }

  none
}

fn does_no_harm(before: Forecast, after: Forecast) -> Bool {
  for i, tree in after.grove.trees {
    is_left_short = before.harvest.outcomes[i].verdict == :watered
      and after.harvest.outcomes[i].verdict != :watered
    had = before.grove.trees[i].warnings()
    if is_left_short or not tree.warnings().all(it => had.has(it)) { return false }
  }

  true
}

// Each position on each tree that cuts the starved one off, with the nearest peg first. Distances
// are rounded to a micrometre, so that mirror images tie.
fn choices(before: Forecast, starved: Id) -> List<(Id, Position)> {
  tree = before.grove.trees.first_where(it => it.crescent.id == starved) else return []
  var found = List<(Int, Id, Position)>()
  for other in before.grove.trees {
    crescent = other.crescent
    if not tree.rivals.any(it => it.id == crescent.id) { continue }
    for position in -80..=80 by 10 {
      away = crescent.on_bank(F64(position)) - tree.crescent.tree.point()
      found.push((to_height(away.length()), crescent.id, position))
    }
  }

  found.sorted().map(((_, id, position)) => (id, position))
}

// `floors` has the patches inside each crescent. `levels` has the lowest rim so far at which each
// basin holds enough, which is a close guess for its next position.
type Search {
  terrain: read Terrain,
  hillside: read Hillside,
  dry: Sketch,
  runoff: Height,
  need: Int,
  floors: Map<Id, Set<Patch>>,
  levels: Map<Id, Height> = Map(),
}

// A spillway, and the water that the storm would leave if it were cut.
data Trial { spillway: Spillway, water: Sketch }

fn Search.new(terrain: Terrain, hillside: Hillside, plan: Plan) -> Search {
  Weather { storm, soil, need } = plan.weather
  runoff = storm.rain(storm.minutes) - storm.soaked(soil, storm.minutes)
  var floors = Map.of(plan.crescents, it => (it.id, Set<Patch>()))
  for patch, id in hillside.floors { floors[id].add(patch) }

  Search { terrain, hillside, dry: Sketch(hillside.drainage), runoff, need, floors }
}

// The lowest sill at which a basin can still hold what a tree needs. It's none if that would be
// idle, since an idle spillway brings a warning.
fn Search.lowest_sill(edit self, giver: Crescent, position: Position) -> Trial? {
  on_the_ground = Crescent { ..giver, spillway: Spillway { position, sill_cm: 0 } }
  ground = try spillway_sill(@terrain, on_the_ground)?.height
  rim = Bank(@terrain, giver).rim.height
  var too_low = -1, enough = min(giver.highest_sill() + 1, (rim - ground).ceil_div(centimetre))
  if enough <= 0 { return none }

  // It tries the guess and the sill next to that, and only then searches by halves.
  guess = ((@levels.get(giver.id) else rim) - ground).floor_div(centimetre).clamp(0, enough - 1)
  var sill_cm = guess, lowest: Trial? = none
  while enough - too_low > 1 {
    trial = @try_out(giver, Spillway { position, sill_cm })
    if @has_room(trial, giver.id) { (enough, lowest) = (sill_cm, trial) } else { too_low = sill_cm }
    sill_cm = if sill_cm == guess {
      (guess + if enough == guess { -1 } else { 1 })
    } else {
      (too_low + enough) / 2
    }
  }

  if lowest is not none {
    @levels[giver.id] = min(ground + enough * centimetre, @levels.get(giver.id) else rim)
  }

  lowest
}

// Only the banks whose walls could meet the giver's are built again, with and without its spillway.
fn Search.try_out(self, giver: Crescent, spillway: Spillway) -> Trial {
  margin = 4.0 * @terrain.grid.patch_width()
  near = @hillside.banks.filter(
    it => (it.centre - giver.centre()).length() < it.crescent.reach() + giver.reach() + margin
  )
  cut = Bank(@terrain, Crescent { ..giver, spillway })
  before = with_banks(@terrain, near).heights
  after =
    with_banks(@terrain, near.map(it => if it.crescent.id == giver.id { cut } else { it })).heights
  var changes = List<(Patch, Height)>()
  for patch, height in after {
    if height != before[patch] { changes.push((patch, height)) }
  }

  Trial { spillway, water: @dry.after(changes, @runoff) }
}

fn Search.store(self, trial: Trial, id: Id) -> Store {
  trial.water.store_at(@floors[id], patch => @hillside.floors.has(patch))
}

fn Search.has_room(self, trial: Trial, id: Id) -> Bool {
  @terrain.grid.litres(@store(trial, id).at_most) >= @need
}

// A sketch leaves out the film on top of a pond, which could round the litres up.
fn Search.may_water(self, trial: Trial, id: Id) -> Bool {
  @terrain.grid.litres(@store(trial, id).held) + 1 >= @need
}
