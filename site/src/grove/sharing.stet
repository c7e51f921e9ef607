// Share water: finds the spillway that would water a starved tree, at no other tree's cost. There
// can be thousands of choices, so each is tried on a sketch, and the full calculation has the last
// word.
import ../water/sketch { Sketch, Store }
import ../water/surface { Height, Patch, centimetre }
import ./bank { Bank, spillway_sill }
import ./crescent { Crescent, Id, Position, Spillway, furthest_position, position_step }
import ./earthwork { Earthwork }
import ./grid { to_height }
import ./grove { Grove, flood_margin, is_at_notch }
import ./harvest { Harvest }
import ./hillside { Hillside }
import ./plan { Plan, Weather }
import ./terrain { Terrain }
import ./trial_site { Site }

// How a plan turns out, once its storm is over.
data Forecast { grove: Grove, harvest: Harvest }

fn Forecast.new(terrain: Terrain, plan: Plan) -> Forecast {
  grove = Grove(terrain, plan.crescents)
  Forecast { grove, harvest: Harvest(grove, plan.weather, plan.weather.storm.minutes) }
}

fn Forecast.waters(self, id: Id) -> Bool {
  @harvest.outcomes.any(it => it.id == id and it.verdict == :watered)
}

// No tree that was watered is left short, and none has a warning that it didn't have.
spec fn is_harmless(was: Forecast, now: Forecast, need: Int) -> Bool {
  (every i, outcome in was.harvest.outcomes {
    outcome.verdict != :watered
      or (now.harvest.outcomes.get(i) is some(it) and it.share.held >= need)
  })
    and every i, tree in now.grove.trees {
      was.grove.trees.get(i) is some(it)
        and every warning in tree.warnings() { it.warnings().has(warning) }
    }
}

// All that has changed is that one tree, which had no spillway, has one.
spec fn only_adds_a_spillway(was: Plan, now: Plan, giver: Id) -> Bool {
  (now.plot, now.weather) == (was.plot, was.weather)
    and now.readings == was.readings
    and now.crescents.size == was.crescents.size
    and (any crescent in now.crescents { crescent.id == giver and crescent.spillway is not none })
    and every i, crescent in now.crescents {
      was.crescents[i]
        == if crescent.id == giver { Crescent { ..crescent, spillway: none } } else { crescent }
    }
}

// A plan in which `giver` has been given a spillway.
pub data Shared { plan: Plan, giver: Id }

// It's none if no one spillway would be enough.
pub fn share_water(terrain: Terrain, plan: Plan, starved: Id) -> Shared? {
  claim if result is some(shared) {
    only_adds_a_spillway(plan, shared.plan, shared.giver)
      and Forecast(terrain, shared.plan).waters(starved)
      and is_harmless(Forecast(terrain, plan), Forecast(terrain, shared.plan), plan.weather.need)
  }

  before = Forecast(terrain, plan)
  search = Search(terrain, before.grove.hillside, plan.weather)
  wanted = [starved] + before.harvest.outcomes.filter(it => it.verdict == :watered).map(it => it.id)
  var givers = search.givers(before, starved)
  for (id, position) in choices(plan, givers.keys(), starved) {
    giver = plan.crescent(id) else panic("a giver is in the plan")
    if giver.spillway is not none { continue }
    trial = search.lowest_sill(edit givers[id], position) else continue
    if not wanted.all(it => search.may_water(trial.water, it)) { continue }
    if search.is_sure_to_warn(givers[id], trial) { continue }
    shared = with_spillway(plan, id, trial.spillway)
    after = Forecast(terrain, shared)
    if after.waters(starved) and does_no_harm(before, after, plan.weather.need) {
      return Shared { plan: shared, giver: id }
    }
  }

  none
}

fn with_spillway(plan: Plan, id: Id, spillway: Spillway) -> Plan {
  proved require plan.crescent(id) is some(giver) and giver.spillway is none
  claim only_adds_a_spillway(plan, result, id)

  giver = plan.crescent(id) else panic("a giver is in the plan")
  var shared = plan
  shared.reshape(Crescent { ..giver, spillway })
  shared
}

fn does_no_harm(before: Forecast, after: Forecast, need: Int) -> Bool {
  claim if result { is_harmless(before, after, need) }

  for i, outcome in before.harvest.outcomes {
    if outcome.verdict == :watered and after.harvest.outcomes[i].share.held < need { return false }
  }

  for i, tree in after.grove.trees {
    had = before.grove.trees[i].warnings()
    if not tree.warnings().all(it => had.has(it)) { return false }
  }

  true
}

// Each position on each giver, with the nearest peg to the starved tree first. Distances are
// rounded to a micrometre, so that mirror images tie.
fn choices(plan: Plan, givers: [Id], starved: Id) -> List<(Id, Position)> {
  tree = plan.crescent(starved)?.tree.point() else return []
  var found = List<(Int, Id, Position)>()
  for crescent in plan.crescents {
    if not givers.has(crescent.id) { continue }
    for position in -furthest_position..=furthest_position by position_step {
      away = (crescent.on_bank(F64(position)) - tree).length()
      found.push((to_height(away), crescent.id, position))
    }
  }

  found.sorted().map(((_, id, position)) => (id, position))
}

// `floors` has the patches inside each crescent.
type Search {
  terrain: read Terrain,
  hillside: read Hillside,
  dry: Sketch,
  runoff: Height,
  need: Int,
  floors: Map<Id, Set<Patch>>,
}

// A tree that could be given a spillway. `uncut` has its site's heights without one. `level` is the
// lowest rim so far at which it holds enough, which is a close guess for its next position.
type Giver { bank: Bank, may_flood: Bool, site: Site, uncut: List<Height>, level: Height }

// A spillway, and the water that the storm would leave if it were cut.
data Trial { spillway: Spillway, bank: Bank, water: Sketch }

fn Search.new(terrain: Terrain, hillside: Hillside, weather: Weather) -> Search {
  storm = weather.storm
  runoff = storm.rain(storm.minutes) - storm.soaked(weather.soil, storm.minutes)
  var floors = Map.of(hillside.banks, it => (it.crescent.id, Set<Patch>()))
  for patch, id in hillside.floors { floors[id].add(patch) }

  Search { terrain, hillside, dry: Sketch(hillside.drainage), runoff, need: weather.need, floors }
}

// The trees that cut the starved one off, apart from those with no chance: it would still be short
// if every basin round them were given all the water that they get.
fn Search.givers(self, before: Forecast, starved: Id) -> Map<Id, Giver> {
  var givers = Map<Id, Giver>()
  rivals =
    before.grove.trees.first_where(it => it.crescent.id == starved)?.rivals else return givers
  (grid, wet) = (@terrain.grid, @dry.after([], @runoff))
  works = @hillside.banks.map(bank => Earthwork(@terrain, bank))
  for i, tree in before.grove.trees {
    (id, bank) = (tree.crescent.id, @hillside.banks[i])
    if not rivals.any(it => it.id == id) { continue }

    // A notch can also let out the pond of a crescent that overlaps this one.
    litres = before.harvest.outcomes
      .filter(it => it.id == id or tree.overlaps.has(it.id))
      .sum(it => it.share.held + it.share.spilled)
    reach = tree.crescent.reach() + 4.0 * grid.patch_width()
    at_best = wet.with_more(grid.patches_round(bank.centre, reach), grid.volume(litres))
    if not @may_water(at_best, starved) { continue }
    site = Site(
      @terrain,
      works,
      it => it.crescent.id != id
        and (it.centre - bank.centre).length() < it.crescent.reach() + reach,
    )
    givers[id] = Giver {
      bank,
      may_flood: tree.may_flood,
      uncut: site.heights_with(bank),
      site,
      level: bank.rim.height,
    }
  }

  givers
}

// The lowest sill at which a basin can still hold what a tree needs. It's none if that would be
// idle, since an idle spillway brings a warning.
fn Search.lowest_sill(self, edit giver: Giver, position: Position) -> Trial? {
  crescent = giver.bank.crescent
  on_the_ground = Crescent { ..crescent, spillway: Spillway { position, sill_cm: 0 } }
  ground = try spillway_sill(@terrain, on_the_ground)?.height
  first_idle = (giver.bank.rim.height - ground).ceil_div(centimetre)
  var too_low = -1, enough = min(crescent.highest_sill() + 1, first_idle)
  if enough <= 0 { return none }

  // It tries the guess and the sill next to that, and only then searches by halves.
  guess = (giver.level - ground).floor_div(centimetre).clamp(0, enough - 1)
  var sill_cm = guess, lowest: Trial? = none
  while enough - too_low > 1 {
    trial = @try_out(giver, Spillway { position, sill_cm })
    has_room = @terrain.grid.litres(@store(trial.water, crescent.id).at_most) >= @need
    if has_room { (enough, lowest) = (sill_cm, trial) } else { too_low = sill_cm }
    step = if has_room { -1 } else { 1 }
    sill_cm = if sill_cm == guess { guess + step } else { (too_low + enough) / 2 }
  }

  if lowest is not none { giver.level = min(giver.level, ground + enough * centimetre) }
  lowest
}

fn Search.try_out(self, giver: Giver, spillway: Spillway) -> Trial {
  bank = Bank(@terrain, Crescent { ..giver.bank.crescent, spillway })
  var changes = List<(Patch, Height)>()
  for patch, height in giver.site.heights_with(bank) {
    if height != giver.uncut[patch] { changes.push((patch, height)) }
  }

  Trial { spillway, bank, water: @dry.after(changes, @runoff) }
}

// Where crescents overlap, dozens of choices can flood the giver or be bypassed, which would take
// too long to find out in full.
fn Search.is_sure_to_warn(self, giver: Giver, trial: Trial) -> Bool {
  (id, sill) = (giver.bank.crescent.id, trial.bank.rim.height)
  is_flooded = @store(trial.water, id).highest is some(level) and level > sill + flood_margin
  (is_flooded and not giver.may_flood)
    or trial.water.ways_out(@floors[id], sill)
      .any(it => not is_at_notch(@terrain.grid, trial.bank, it))
}

fn Search.store(self, water: Sketch, id: Id) -> Store {
  water.store_at(@floors[id], patch => @hillside.floors.has(patch))
}

// A sketch leaves out the film on top of a pond, which could round the litres up.
fn Search.may_water(self, water: Sketch, id: Id) -> Bool {
  @terrain.grid.litres(@store(water, id).held) + 1 >= @need
}
