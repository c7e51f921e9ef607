// What a spillway does to a basin's room and its overflow, by hand and against the slow model.
import random
import ./bank_model { Site, expect_as_modelled }
import ./crescent { Crescent, Position, SillCm }
import ./drawn_sites { draw_neighbours, draw_site, draw_spillway }
import ./hillside { Place }
import ./plot { Metres, Plot, Spot }
import ./slopes { harvest_of, notched, slope_needing_450, usual_at }

test "a basin holds only the room below its spillway's sill, and spills the rest" {
  (position, sill_cm, room) = each((0, 23, 551), (0, 15, 149), (-60, 10, 517))
  outcome =
    harvest_of(slope_needing_450(), [notched(usual_at(10, 15), position, sill_cm)]).outcomes[0]
  expect (outcome.share.held - room).abs() <= 5 and outcome.capacity == outcome.share.held
  expect outcome.share.caught == 1104 and outcome.share.spilled == 1104 - outcome.share.held
  expect outcome.verdict == if room < 450 { :shallow } else { :watered }
}

test "with a sill on the ground at its belly, a basin holds nothing" {
  result = harvest_of(slope_needing_450(), [notched(usual_at(10, 15), 0, 0)])
  expect (result.outcomes[0].capacity, result.account.ran_off) == (0, 5_600)
}

// The tips are 25 cm above the belly, and 12.5 cm above a peg that's 60 degrees round.
test "a sill that's no lower than the tips changes nothing" {
  (position, sill_cm) = each((0, 25), (-60, 15))
  idle = harvest_of(slope_needing_450(), [notched(usual_at(10, 15), position, sill_cm)])
  expect idle == harvest_of(slope_needing_450(), [usual_at(10, 15)])
    and idle.outcomes[0].share.held == 699
}

fn overflow_goes(position: Position, sill_cm: SillCm) -> Place? {
  var plan = slope_needing_450()
  plan.weather.soil = :crusted
  upper = notched(usual_at(10, 8), position, sill_cm)
  outcomes = harvest_of(plan, [upper, usual_at(6.5, 15), usual_at(13.5, 15)]).outcomes
  for lower in outcomes[1..] {
    sent = if outcomes[0].spills_to == :tree(lower.id) { outcomes[0].share.spilled } else { 0 }
    expect (lower.share.received - sent).abs() <= 1
  }

  outcomes[0].spills_to
}

// All of it leaves by the spillway. Tree 2 is below to the west, and tree 3 to the east.
test overflow_goes {
  -60, 10 => :tree(3)
  60, 10  => :tree(2)
  0, 22   => :off_plot
}

test "a spillway that's lower than the rim becomes the rim, and the overflow leaves there" (
  seed: u64,
) {
  set_time_limit(120s)
  var rng = random.new(seed)
  for _ in 0..4 {
    var site = draw_site(edit rng)
    site.crescent = draw_spillway(edit rng, site.crescent)
    expect_as_modelled(site)
  }
}

test "a low spillway is its basin's rim between close neighbours" (seed: u64) {
  set_time_limit(120s)
  var rng = random.new(seed)
  for _ in 0..4 {
    var site = draw_site(edit rng)
    site.crescent = draw_spillway(edit rng, site.crescent)
    expect_as_modelled(site, neighbours: draw_neighbours(edit rng, site))
  }
}

// These had a second pond by the notch, which the real one had to rise to reach.
test "a sill on the ground leaves one pond, which stands no higher" {
  (plot, north_east, south_west, crescent) = each(
    (
      Plot { width: 16, length: 18 },
      Metres.units(194),
      Metres.units(177),
      notched(Crescent { ..usual_at(13.12, 14.9), facing: 309, radius: 2.75, bank_cm: 54 }, 80, 0),
    ),
    (
      Plot { width: 18, length: 20 },
      Metres.units(681),
      Metres.units(260),
      notched(Crescent { ..usual_at(3.83, 8.52), facing: 289, radius: 2.4, bank_cm: 60 }, 10, 0),
    ),
  )
  expect_as_modelled(Site { plot, north_east, south_west, crescent })
}

test "a sill on the ground leaves no puddle between its bank's tip and a neighbour's" {
  crescent =
    notched(Crescent { ..usual_at(6.11, 45.69), facing: 277, radius: 4.92, bank_cm: 10 }, 20, 0)
  expect_as_modelled(
    Site { plot: Plot { width: 53, length: 51 }, north_east: 2.87, south_west: 2.86, crescent },
    neighbours: [Crescent { ..crescent, id: 2, tree: Spot { east: 8.87, south: 35.37 } }],
  )
}
