import random { Rng }
import ./harvest { Outcome }
import ./layout { levelled }
import ./plan { Reading }
import ./plot { Metres, Plot }
import ./samples { example }
import ./slopes {
  dug, notched, planted, rolling, slope_needing_450, terrain_of, usual_at, with_dug_floors,
}

fn plan_with(crescents: [Crescent]) -> Plan { planted(slope_needing_450(), crescents) }

fn share(edit plan: Plan, starved: Id) -> Id? {
  shared = try share_water(terrain_of(plan), plan, starved)
  plan = shared.plan
  shared.giver
}

fn forecast(plan: Plan) -> Forecast { Forecast(terrain_of(plan), plan) }

test "the tree above gets the lowest sill that leaves it enough" {
  var plan = plan_with([usual_at(10, 9), usual_at(10, 14)])
  expect forecast(plan).harvest.outcomes.map(it => it.share.held) == [684, 343]
  expect share(edit plan, 2) == 1
  expect plan.crescents == plan_with([notched(usual_at(10, 9), 0, 22), usual_at(10, 14)]).crescents

  // The real bank has room for 485 litres, which leaves 542.
  expect forecast(plan).harvest.outcomes.map(it => it.share.held) == [484, 544]
}

test "a giver's dug floor stays dug, and lets its sill be that much lower" {
  var plan = plan_with([dug(usual_at(10, 9), 5), usual_at(10, 14)])
  expect share(edit plan, 2) == 1 and plan.crescents[0] == notched(dug(usual_at(10, 9), 5), 0, 17)
}

test "no water is shared if the tree above has too little to spare" {
  var plan = plan_with([usual_at(10, 6), usual_at(10, 10.5)])
  expect forecast(plan).harvest.outcomes.map(it => it.share.held) == [474, 308]
  expect share(edit plan, 2) is none and plan == plan_with([usual_at(10, 6), usual_at(10, 10.5)])
}

test "no water is shared if the tree above has a spillway already, even an idle one" {
  var plan = plan_with([notched(usual_at(10, 9), 0, 25), usual_at(10, 14)])
  expect share(edit plan, 2) is none
}

test "of two pegs that are as near, the lower-numbered tree's is cut" {
  (first, second, position) =
    each((usual_at(7, 9), usual_at(13, 9), -30), (usual_at(13, 9), usual_at(7, 9), 30))
  var plan = plan_with([first, second, usual_at(10, 13)])
  expect share(edit plan, 3) == 1 and plan.crescents[0] == notched(first, position, 19)
}

test "of two pegs on one bank that are as near, the one further left is tried first" {
  found = choices(plan_with([usual_at(10.1, 9.3), usual_at(10.1, 14)]), [1], 2)
  expect found.map(it => Int(it.1))
    == [0, -10, 10, -20, 20, -30, 30, -40, 40, -50, 50, -60, 60, -70, 70, -80, 80]
}

test "two spillways water the example's starved trees" {
  var plan = example()
  expect share(edit plan, 9) == 5 and share(edit plan, 6) == 1
  expect forecast(plan).harvest.count(:watered) == 13
  expect plan.crescents.map(it => Crescent { ..it, spillway: none }) == example().crescents
}

// Under a neighbour's pond, a basin's litres "at most" can be far more than it spills at.
fn can_hold(outcome: Outcome, need: Int) -> Bool {
  need <= if outcome.share.spilled == 0 { outcome.capacity } else { outcome.share.held }
}

// The slow model works out the whole grove for every sill of every position, as the cards show it.
fn slow_share(plan: Plan, starved: Id) -> Crescent? {
  terrain = terrain_of(plan)
  grove = Grove(terrain, plan.crescents)
  outcomes = Harvest(grove, plan.weather, 60).outcomes
  tree = grove.trees[starved - 1]
  var working = List<(Int, Int, Int, Crescent)>()
  for rival in tree.rivals {
    giver = plan.crescents[rival.id - 1]
    if giver.spillway is not none { continue }
    for position in -80..=80 by 10 {
      for sill_cm in 0..=giver.bank_cm - 5 {
        var crescents = plan.crescents
        crescents[rival.id - 1] = notched(giver, position, sill_cm)
        cut = Grove(terrain, crescents)
        after = Harvest(cut, plan.weather, 60).outcomes
        if not can_hold(after[rival.id - 1], plan.weather.need) { continue }
        var works = true
        for i, outcome in after {
          is_wanted = outcome.id == starved or outcomes[i].verdict == :watered
          if is_wanted and outcome.verdict != :watered { works = false }
          if cut.trees[i].warnings().any(it => not grove.trees[i].warnings().has(it)) {
            works = false
          }
        }

        away = (giver.on_bank(F64(position)) - tree.crescent.tree.point()).length()
        if works {
          working.push(
            ((away * 1e5).round().to_int_clamped(), rival.id, position, crescents[rival.id - 1])
          )
        }

        break
      }
    }
  }

  working.min_by(it => (it.0, it.1, it.2))?.3
}

// Two trees above and two below, on a slope of one in ten that may be rough. One is starved.
fn draw_grove(edit rng: Rng, may_overlap: Bool, is_dug: Bool) -> (Plan, Id) {
  loop {
    var plan =
      rolling(edit rng, Plot { width: 13, length: 17 }, 0.0, [0.0, 0.03, 0.15, 0.3][rng.below(4)])
    for at, reading in copy plan.readings {
      fall = Metres.units(reading.at.south.units / 10)
      plan.correct_reading(at, Reading { ..reading, height: reading.height - fall })
    }

    terrain = terrain_of(plan)
    for (east, south) in [(300, 700), (800, 700), (400, 1100), (800, 1300)] {
      spot = usual_at(Metres.units(east + rng.below(200)), Metres.units(south + rng.below(200)))
      crescent = levelled(terrain, Crescent {
        ..spot,
        radius: Metres.units(170 + rng.below(70)),
        bank_cm: 25,
      })

      if may_overlap or not plan.crescents.any(it => it.overlaps(crescent)) {
        plan.plant(
          if rng.chance(0.1) { notched(crescent, 10 * rng.below(17) - 80, 15) } else { crescent }
        )
      }
    }

    if is_dug { plan = with_dug_floors(edit rng, plan) }
    (plan.weather.storm.mm, plan.weather.need) = (20 + rng.below(12), 100 + rng.below(150))
    starved = forecast(plan).harvest.outcomes.first_where(it => it.verdict == :starved)
    if starved is some(outcome) { return (plan, outcome.id) }
  }
}

// Each grove takes some hundreds of full calculations, so there are only so many.
test "where no crescents overlap, Share water chooses as trying every spillway in full does" {
  set_time_limit(120s)
  var rng = random.new(u64(each(0..40)))
  (plan, starved) = draw_grove(edit rng, false, each(false, true))
  shared = share_water(terrain_of(plan), plan, starved)
  expect shared.map(it => it.plan.crescents[it.giver - 1]) == slow_share(plan, starved)
}

test "in any grove, Share water leaves no watered tree short, and brings no warning" (seed: u64) {
  set_time_limit(120s)
  var rng = random.new(seed)
  (plan, starved) = draw_grove(edit rng, true, each(false, true))
  shared = share_water(terrain_of(plan), plan, starved) else return
  (was, now) = (forecast(plan), forecast(shared.plan))
  expect was.grove.trees[starved - 1].rivals.any(it => it.id == shared.giver)
  for i, outcome in was.harvest.outcomes {
    if outcome.share.held >= plan.weather.need or outcome.id == starved {
      expect now.harvest.outcomes[i].share.held >= plan.weather.need
    }

    expect now.grove.trees[i].warnings().all(it => was.grove.trees[i].warnings().has(it))
  }
}
