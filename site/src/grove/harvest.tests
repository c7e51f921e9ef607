import random
import ../water/basin { Basin }
import ../water/flood { Flood }
import ../water/storm { RainMm }
import ../water/surface { Patch }
import ./crescent { Bearing, Crescent }
import ./plan { Plan, Reading }
import ./plot { Metres, Plot, Spot }
import ./slopes {
  Landform, fullest, grove_of, harvest_of, planted, rolling, slope_needing_300, small_at,
  with_dug_floors,
}

test "a bare slope keeps only what soaks in" {
  expect harvest_of(slope_needing_300(), []).account
    == Account { rain: 12_000, soaked: 6_400, at_trees: 0, in_hollows: 0, ran_off: 5_600 }
}

test "a tree fills its basin from its own ground, and spills the rest" {
  result = harvest_of(slope_needing_300(), [small_at(10, 11)])
  share = result.outcomes[0].share

  // 14 mm run off 46.3 m², and the basin has room for 337 litres.
  expect (share.caught - 648).abs() < 10 and (share.held - 337).abs() < 10 and share.received == 0
  expect result.outcomes[0].spills_to == :off_plot
  expect (result.account.at_trees, result.account.ran_off) == (share.held, 5_600 - share.held)
}

test "what one tree spills, the next receives" {
  result = harvest_of(slope_needing_300(), [
    Crescent { ..small_at(10, 10), facing: 190 },
    small_at(12.5, 15),
  ])
  expect result.outcomes[0].share.spilled > 300
  expect (result.outcomes[0].share.spilled - result.outcomes[1].share.received).abs() <= 1
}

test "a tree is starved by a wide crescent above it, and watered once that has gone" {
  wide = Crescent { ..small_at(10, 10), radius: 4, bank_cm: 50 }
  expect harvest_of(slope_needing_300(), [wide, small_at(10, 15)]).outcomes[1].verdict == :starved
  expect harvest_of(slope_needing_300(), [small_at(10, 15)]).outcomes[0].verdict == :watered
}

test "the tree above isn't blamed if all that it took still wouldn't be enough" {
  // Alone, the lower tree would get 14 mm off 24.3 m², which is 340 litres. On this slope, it has
  // room for more than it needs.
  pair = [small_at(10, 2.5), small_at(10, 5.5)]
  var plan = slope_needing_300(percent: 12)
  plan.weather.need = 325
  expect harvest_of(plan, pair).outcomes[1].verdict == :starved
  plan.weather.need = 355
  expect harvest_of(plan, pair).outcomes[1].verdict == :thirsty
}

test "the tree above isn't blamed for water that it has passed on" {
  var plan = slope_needing_300()
  plan.weather.storm.mm = 26
  lower = harvest_of(plan, [small_at(9, 2.5).turned(40), small_at(10.5, 5.5)]).outcomes[1]
  expect lower.share.received > 300 - lower.share.held and lower.verdict == :thirsty
}

test "a tree is starved by a bank above that turns its runoff aside, and keeps none" {
  var plan = slope_needing_300()
  plan.weather.storm.mm = 24
  backward = Crescent { ..small_at(10, 10), radius: 4, facing: 0 }
  expect harvest_of(plan, [small_at(10, 15)]).outcomes[0].verdict == :watered
  expect harvest_of(plan, [backward, small_at(10, 15)]).outcomes[1].verdict == :starved
}

test "no other tree is blamed for runoff that a tree's own bank would turn aside" {
  var plan = slope_needing_300()
  plan.measure(Reading { at: Spot { east: 3, south: 13 }, height: -0.7 })
  (plan.weather.storm.mm, plan.weather.need) = (19, 400)
  upper = Crescent { ..small_at(10, 6), facing: 188, radius: 2.5, bank_cm: 30 }
  lower = Crescent { ..small_at(6, 15), facing: 120, radius: 2.5, bank_cm: 30 }
  expect harvest_of(plan, [lower]).outcomes[0].verdict == :thirsty
  expect harvest_of(plan, [upper, lower]).outcomes[1].verdict == :thirsty
}

test "nobody is blamed for a tree at the top of the plot, or for one that's badly turned" {
  result =
    harvest_of(slope_needing_300(), [small_at(5, 2), Crescent { ..small_at(15, 15), facing: 220 }])
  expect result.outcomes.map(it => it.verdict) == [:thirsty, :shallow]
}

// A metre deep in the middle.
fn bowl() -> Plan {
  var plan = slope_needing_300(percent: 0)
  plan.measure(Reading { at: Spot { east: 20, south: 20 }, height: 0 })
  plan.measure(Reading { at: Spot { east: 10, south: 10 }, height: -1 })
  plan
}

test "a tree in a flooded hollow has water, even if its bank faces uphill" {
  expect harvest_of(bowl(), [small_at(10, 11.5)]).outcomes[0].verdict == :watered
}

test "a crooked crescent on the side of a hollow is too shallow, though a deluge would drown it" {
  outcome = harvest_of(bowl(), [small_at(10, 4).turned(30)]).outcomes[0]
  expect outcome.verdict == :shallow and outcome.capacity == outcome.share.held
}

test "trees in one pond pass water to each other, which isn't overflow from above" {
  var plan = bowl()
  plan.weather.storm.mm = 60
  shares = harvest_of(plan, [small_at(10, 10.5), small_at(10, 12).turned(180)]).outcomes
    .map(it => it.share)
  expect shares.map(it => it.received) == [0, 0] and shares.any(it => it.pooled > 0)
}

test "a natural hollow holds water that no tree gets" {
  expect harvest_of(bowl(), []).account
    == Account { rain: 12_000, soaked: 6_400, at_trees: 0, in_hollows: 5_600, ran_off: 0 }
}

// Whether each basin's ground, and the water on it, is either all this tree's or none of it.
fn keeps_to_itself(hillside: Hillside, flood: Flood, id: Id) -> Bool {
  flood.basins.all((pit, basin) => {
    is_its = hillside.place_of(pit) == :tree(id)
    level = basin.level()
    basin.patches.keys().all(patch => {
      is_wet = basin.surface.heights[patch] <= level
      (hillside.place_of(patch) == :tree(id)) == is_its
        and (not is_wet or (hillside.holder_of(patch) == :tree(id)) == is_its)
    })
  })
}

// Follows a basin's overflow through any hollows that are full, and returns the basin that takes
// it.
fn taker_of(hillside: Hillside, flood: Flood, basin: Basin) -> Patch {
  pit = flood.basin_of[basin.rim.outside]
  next = flood.basins.get(pit) else return pit
  is_hollow = next.patches.keys().all(patch => hillside.place_of(patch) == :hollow)
  if is_hollow and next.spilled > 0 { taker_of(hillside, flood, next) } else { pit }
}

// A tree that shares no pond needs no balancing: its figures are those of its basins' rims.
fn expect_as_the_rims_say(hillside: Hillside, flood: Flood, outcome: Outcome) {
  tree = Place.tree(outcome.id)
  var came = 0, from_trees = 0, went = 0
  for pit, basin in flood.basins {
    is_taken = hillside.place_of(taker_of(hillside, flood, basin)) == tree
    if hillside.place_of(pit) == tree {
      if not is_taken { went += basin.spilled }
    } else {
      if hillside.place_of(basin.rim.outside) == tree { came += basin.spilled }
      is_hollow = basin.patches.keys().all(patch => hillside.place_of(patch) == :hollow)
      if is_taken and not is_hollow { from_trees += basin.spilled }
    }
  }

  (share, grid) = (outcome.share, hillside.grid)
  expect (share.received - grid.litres(min(came, from_trees))).abs() <= 1
  expect share.received + share.pooled <= grid.litres(came) + 1
  expect share.spilled >= grid.litres(went) - 1
  if came == from_trees and went > 0 { expect share.pooled == 0 }
}

// The card names where the largest of its spills goes, and the side view shows its largest pond.
fn expect_the_largest(hillside: Hillside, flood: Flood, result: Harvest, outcome: Outcome) {
  tree = Place.tree(outcome.id)
  own = flood.basins.values().filter(it => hillside.place_of(it.rim.inside) == tree)
  pond = own.filter(it => it.held > 0).sorted_by(it => it.held).last()
  expect result.watering.levels.get(outcome.id) == pond?.level()

  spilling =
    own.filter(it => it.spilled > 0 and hillside.place_of(taker_of(hillside, flood, it)) != tree)
  expect (outcome.spills_to is none) == spilling.is_empty()
  most = spilling.map(it => it.spilled).max() else return
  expect spilling.any(
    it => it.spilled == most
      and outcome.spills_to is some(place)
      and is_name_of(hillside, flood, taker_of(hillside, flood, it), place)
  )
}

// A basin is only called a hollow if no tree's ground drains to it.
fn is_name_of(hillside: Hillside, flood: Flood, pit: Patch, place: Place) -> Bool {
  basin = flood.basins.get(pit) else return place == :off_plot
  places = basin.patches.keys().map(patch => hillside.place_of(patch))
  if place == :hollow { places.all(it => it == :hollow) } else { places.has(place) }
}

// Checks what must be true of every tree, whatever the plan.
fn expect_sound(plan: Plan) {
  grove = grove_of(plan)
  result = Harvest(grove, plan.weather, plan.weather.storm.minutes)
  for i, outcome in result.outcomes {
    expect 0 <= outcome.share.held <= grove.hillside.grid.litres(grove.trees[i].capacity)
    expect outcome.share.received >= 0 and outcome.share.spilled >= 0
  }

  // Each tree's litres are rounded by up to a half, and the account's by up to one.
  gap = (result.outcomes.sum(it => it.share.held) - result.account.at_trees).abs()
  expect 2 * gap <= plan.crescents.size + 2
}

test "no tree holds more than it can, in the fullest plan on any kind of land" {
  set_time_limit(120s)
  expect_sound(fullest(each(Landform.all)))
}

test "no tree holds more than it can, in the fullest plan with its floors dug" {
  set_time_limit(120s)
  var rng = random.new(1)
  expect_sound(with_dug_floors(edit rng, fullest(each(Landform.all))))
}

type Offset = Int where 0 <= it <= 1200

fn scattered(places: [(Offset, Offset, Bearing)]) -> List<Crescent> {
  places.map(((east, south, facing)) => {
    Crescent { ..small_at(Metres.units(400 + east), Metres.units(600 + south)), facing }
  })
}

test "no tree in a jumble holds more than it can, in any weather" (
  places: [(Offset, Offset, Bearing); 6],
  dip: u8,
  weather: Weather,
) {
  var plan = slope_needing_300()
  plan.weather = weather
  plan.measure(Reading { at: Spot { east: 8, south: 9 }, height: Metres.units(150 - Int(dip)) })
  expect_sound(planted(plan, scattered(places)))
}

fn expect_as_the_basins_say(plan: Plan) {
  grove = grove_of(plan)
  hillside = grove.hillside
  flood = plan.weather.storm.fall_on(hillside.dry, plan.weather.soil, 60).flood
  result = Harvest(grove, plan.weather, 60)
  for outcome in result.outcomes {
    if not keeps_to_itself(hillside, flood, outcome.id) { continue }
    expect_as_the_rims_say(hillside, flood, outcome)
    expect_the_largest(hillside, flood, result, outcome)
  }
}

test "a tree's overflow from above is what the rims of other trees let down to it" (
  places: [(Offset, Offset, Bearing); 6],
  dip: u8,
  mm: RainMm,
) {
  var plan = slope_needing_300()
  plan.weather.storm.mm = mm
  plan.measure(Reading { at: Spot { east: 8, south: 9 }, height: Metres.units(150 - Int(dip) / 2) })
  expect_as_the_basins_say(planted(plan, scattered(places)))
}

test "overflow from above is what the rims let down, even through hollows" (seed: u64) {
  var rng = random.new(seed)
  var plan = rolling(edit rng, Plot { width: 20, length: 20 }, 0.06, 0.3 * rng.float())
  plan.weather.storm.mm = 20 + rng.below(81)
  for _ in 0..8 {
    spot = small_at(Metres.units(rng.below(2001)), Metres.units(rng.below(2001)))
    plan.plant(Crescent { ..spot, facing: rng.below(360) })
  }

  expect_as_the_basins_say(plan)
}

test "a tree that's called starved would be watered if it stood alone" (
  places: [(Offset, Offset, Bearing); 6],
) {
  crescents = scattered(places).map(it => Crescent { ..it, facing: 178 + it.facing % 5 })
  for i, outcome in harvest_of(slope_needing_300(), crescents).outcomes {
    if outcome.verdict == :starved {
      expect harvest_of(slope_needing_300(), [crescents[i]]).outcomes[0].verdict == :watered
    }
  }
}
