import random { Rng }
import ../grove/bank { Bank }
import ../grove/crescent { Crescent, DugCm }
import ../grove/grove { Grove }
import ../grove/harvest { Harvest }
import ../grove/hillside { Hillside }
import ../grove/layout
import ../grove/level_the_tips { Choices, draw_rough_grove, rise_at }
import ../grove/plan { Plan }
import ../grove/plot { Metres, Plot, Spot }
import ../grove/slopes {
  dug, has_string_on, notched, plane, slope_needing_300, slope_needing_450, small_at, terrain_of,
  usual_at,
}
import ../grove/watering { Watering }

// The claims in grove/remedy.stet stop at the choice of remedy, so this has the words of every one.
test in_words {
  :raise_sill            => "Raise the sill, or remove the spillway."
  :level_ground(none)    => "The ground is level here, so water runs out between the tips."
  :level_ground(:begin)  => "The ground is level here, so water runs out between the tips. To hold more, dig the floor."
  :level_ground(:deepen) => "The ground is level here, so water runs out between the tips. To hold more, dig the floor deeper."
  :turn_round            => "It faces uphill, so turn it round."
  :move_in               => "It leaks where its bank is off the plot, so move it further in."
  :raise_bank            => "Make the bank higher."
  :stuck_tips            => "Its tips can't be levelled here, so try another spot."
  :level_tips(7)         => "One tip is 7 cm below the other, so level them."
  :widen(none)           => "Make the crescent wider."
  :widen(:begin)         => "Make the crescent wider, or dig the floor."
  :widen(:deepen)        => "Make the crescent wider, or dig the floor deeper."
  :at_widest(none)       => "It's as wide and as deep as it goes, so try another spot."
  :at_widest(:begin)     => "To hold more, dig the floor."
  :at_widest(:deepen)    => "To hold more, dig the floor deeper."
}

fn shallow_advice(plan: Plan, crescent: Crescent, others: [Crescent] = []) -> Text {
  terrain = terrain_of(plan)
  crescents = [crescent] + others
  how_to_hold_more(terrain, crescents, Grove(terrain, crescents).trees[0])
}

test "a basin that leaks over the plot's edge isn't told to be wider" {
  expect shallow_advice(slope_needing_300(), small_at(10, 19.8))
    == "It leaks where its bank is off the plot, so move it further in."
}

test "a bank that's overtopped isn't told to level tips that the water never reaches" {
  low = Crescent { ..small_at(10, 10), radius: 3, bank_cm: 15 }
  expect shallow_advice(slope_needing_300(percent: 20), low.turned(5)) == "Make the bank higher."
}

test "a basin is only told to raise its sill if that's its rim" {
  expect shallow_advice(slope_needing_300(), notched(usual_at(10, 15), 0, 15))
    == "Raise the sill, or remove the spillway."
  expect shallow_advice(slope_needing_300(), notched(usual_at(10, 15), 0, 25))
    == "Make the crescent wider, or dig the floor."
}

// The litres "at most" on a crescent's card.
fn room_of(plan: Plan, crescent: Crescent, others: [Crescent] = []) -> Int {
  grove = Grove(terrain_of(plan), [crescent] + others)
  Harvest(grove, plan.weather, 60).outcomes[0].capacity
}

test "a bank isn't told to be higher when that would hold less" {
  (steep, small) =
    (slope_needing_450(north: 4.8), Crescent { ..usual_at(10, 14), radius: 1.5, bank_cm: 35 })
  expect room_of(steep, dug(small, 10)) == 425
  expect shallow_advice(steep, dug(small, 10))
    == "Make the crescent wider, or dig the floor deeper."
  low = Crescent { ..usual_at(10, 15), radius: 2, bank_cm: 20 }
  expect shallow_advice(slope_needing_450(north: 2.05), low)
    == "Make the crescent wider, or dig the floor."
}

test "an overtopped bank is told to be higher when that would hold more" {
  (plan, crescent) = (slope_needing_450(north: 4), usual_at(10.3, 15.4))
  expect shallow_advice(plan, crescent) == "Make the bank higher."
  expect [room_of(plan, crescent), room_of(plan, crescent.with_bank(35))] == [352, 523]
}

test "tips aren't to be levelled where an idle spillway would then drain the basin" {
  (plan, low) =
    (slope_needing_300(percent: 8), Crescent { ..usual_at(10, 10), radius: 2.9, bank_cm: 14 })
  askew = notched(low, 20, 9).turned(25)
  expect room_of(plan, askew.turned(-25)) < room_of(plan, askew)
  expect shallow_advice(plan, askew) == "Make the crescent wider, or dig the floor."
}

test "a bank isn't told to be higher, or the crescent wider, than its slider goes" {
  (plan, largest) =
    (slope_needing_300(percent: 60), Crescent { ..usual_at(10, 10), radius: 6, bank_cm: 60 })
  expect [0, 19, 20].map(it => shallow_advice(plan, dug(largest, it))) == [
    "To hold more, dig the floor.",
    "To hold more, dig the floor deeper.",
    "It's as wide and as deep as it goes, so try another spot.",
  ]
}

fn advice_at(percent: Int, dug_cm: DugCm) -> Text {
  shallow_advice(slope_needing_300(percent), dug(usual_at(10, 15), dug_cm))
    .replace("The ground is level here, so water runs out between the tips.", "Level.")
}

// A card says to dig the floor until that's as deep as it goes.
test advice_at {
  4, 0  => "Make the crescent wider, or dig the floor."
  4, 19 => "Make the crescent wider, or dig the floor deeper."
  4, 20 => "Make the crescent wider."
  0, 0  => "Level. To hold more, dig the floor."
  0, 19 => "Level. To hold more, dig the floor deeper."
  0, 20 => "Level."
}

fn followed(said: Str, plan: Plan, crescent: Crescent) -> Crescent {
  if said.starts_with("Make the crescent wider") {
    return Crescent { ..crescent, radius: crescent.radius + 0.5 }
  }

  if said.ends_with("higher.") {
    return Crescent { ..crescent, bank_cm: crescent.bank_cm + 10 }
  }

  if said.ends_with("further in.") {
    return Crescent { ..crescent, tree: Spot { east: 10, south: 10 } }
  }

  expect said.ends_with("level them.") or said.ends_with("turn it round.")
  layout.levelled(terrain_of(plan), crescent)
}

// How far a full basin stands above the lowest ground under its bank, which may be off the plot,
// and then how much it holds.
fn when_full(plan: Plan, crescent: Crescent) -> (Int, Int) {
  hillside = Hillside(terrain_of(plan), [crescent])
  full = Watering.brimful(hillside)
  level = full.levels.get(crescent.id) else return (0, 0)
  (level - hillside.banks[0].lowest_ground, full.held_at(:tree(crescent.id)))
}

test "doing as the card says makes any basin deeper, or else larger" (seed: u64) {
  set_time_limit(120s)
  var rng = random.new(seed)
  plan = slope_needing_300(percent: 3 + rng.below(30))
  askew = [0, 10, 40, 180][rng.below(4)]
  crescent = Crescent {
    ..small_at(Metres.units(rng.below(2001)), Metres.units(rng.below(2001))),
    radius: Metres.units(150 + rng.below(401)),
    bank_cm: 10 + rng.below(41),
  }.turned(rng.below(2 * askew + 1) - askew)

  said = shallow_advice(plan, crescent)
  mended = followed(said, plan, crescent)

  // By the edge, it can take two steps, such as turning it round and then moving it in.
  is_by_the_edge = not has_string_on(plan.plot, crescent) or not has_string_on(plan.plot, mended)
  if is_by_the_edge and shallow_advice(plan, mended) != said { return }
  expect when_full(plan, mended) > when_full(plan, crescent)
}

// Many of these banks are within a step of their tips' height, and many are at a slider's end.
fn draw_shape(edit rng: Rng, percent: Int) -> Crescent {
  radius_cm = min(600, 150 + 10 * rng.below(if rng.chance(0.7) { 15 } else { 70 }))
  crescent = Crescent {
    ..usual_at(Metres.units(900 + rng.below(201)), Metres.units(900 + rng.below(201))),
    radius: Metres.units(radius_cm),
    bank_cm: (percent * radius_cm / 100 + 2 - rng.below(12)).clamp(10, 60),
    dug_cm: [0, 20, rng.below(21)][rng.below(3)],
  }.turned([0, rng.below(21) - 10, rng.below(91) - 45][rng.below(3)])

  if rng.chance(0.2) {
    notched(crescent, 10 * rng.below(17) - 80, crescent.bank_cm - 5)
  } else {
    crescent
  }
}

// Each change is the next step of its slider. One that's past the slider's end fails its type.
fn expect_advice_gives_room(seed: u64) {
  var rng = random.new(seed)
  (side, percent) = (if rng.chance(0.8) { 20 } else { 51 }, 2 + rng.below(40))
  top = Metres.units(side * percent)
  plan = plane(Plot { width: side, length: side }, top, top, 0)
  crescent = draw_shape(edit rng, percent)
  (said, room) = (shallow_advice(plan, crescent).lower_ascii(), room_of(plan, crescent))
  higher = crescent.bank_cm - crescent.bank_cm % 5 + 5
  is_overtopped = Bank(terrain_of(plan), crescent).rim.way == :top
  expect said.contains("bank higher")
    == (is_overtopped and higher <= 60 and room_of(plan, crescent.with_bank(higher)) > room)
  if said.contains("wider") {
    expect room_of(plan, Crescent { ..crescent, radius: crescent.radius + 0.1 }) > room
  }

  if said.contains("dig the floor") {
    expect room_of(plan, dug(crescent, crescent.dug_cm + 1)) > room
  }

  if said.contains("level them") { expect room_of(plan, followed(said, plan, crescent)) > room }
  if said.contains("another spot") { expect (crescent.radius, crescent.dug_cm) == (6, 20) }
}

test "on an even slope, each step that a card advises gives more room" (seed: u64) {
  set_time_limit(120s)
  for i in 0..3 { expect_advice_gives_room(seed +% u64(i)) }
}

test "by a neighbour or the edge, a higher bank is only advised if it gives more room" (seed: u64) {
  set_time_limit(120s)
  var rng = random.new(seed)
  percent = 10 + rng.below(30)
  plan = slope_needing_300(percent)
  shape = draw_shape(edit rng, percent)
  crescent = Crescent {
    ..shape,
    tree: plan.plot.moved(shape.tree, rng.below(1000), rng.below(1000)),
  }

  beside = plan.plot.moved(crescent.tree, rng.below(801) - 400, rng.below(801) - 400)
  other = Crescent { ..crescent, id: 2, tree: beside }
  if not shallow_advice(plan, crescent, others: [other]).contains("bank higher") { return }
  higher = crescent.with_bank(crescent.bank_cm - crescent.bank_cm % 5 + 5)
  terrain = terrain_of(plan)
  expect Grove(terrain, [higher, other]).trees[0].capacity
    > Grove(terrain, [crescent, other]).trees[0].capacity
}

test "where a card says to dig the floor, each centimetre makes the basin larger" (seed: u64) {
  set_time_limit(120s)
  var rng = random.new(seed)
  plan = slope_needing_300(percent: [0, 2, 4, 10][rng.below(4)])
  crescent = Crescent {
    ..small_at(Metres.units(700 + rng.below(601)), Metres.units(700 + rng.below(601))),
    radius: Metres.units(150 + rng.below(401)),
    bank_cm: 10 + rng.below(51),
    dug_cm: rng.below(21),
  }

  if not shallow_advice(plan, crescent).contains("dig the floor") { return }
  expect when_full(plan, dug(crescent, crescent.dug_cm + 1)).1 > when_full(plan, crescent).1
}

fn expect_only_turns_that_can_be_made(seed: u64) {
  var rng = random.new(seed)
  var plan = draw_rough_grove(edit rng)
  terrain = terrain_of(plan)
  for crescent in copy plan.crescents {
    if rng.chance(0.8) { plan.reshape(layout.levelled(terrain, crescent)) }
  }

  for tree in Grove(terrain, plan.crescents).trees {
    (said, crescent) = (how_to_hold_more(terrain, plan.crescents, tree), tree.crescent)
    if said.contains("level them") or said.contains("turn it round") {
      expect layout.levelled(terrain, crescent) != crescent
    }

    // Level ground has no downhill to turn from.
    if terrain.spline.fall(crescent.tree.point()).length() < 0.0001 { continue }
    is_out_of_level = rise_at(terrain, crescent, F64(crescent.facing)).abs() > 0.02
    expect said.contains("can't be levelled")
      == (is_out_of_level and Choices(terrain, crescent).has_none())
  }
}

test "on any ground, a card only asks for a turn that Level the tips would make" (seed: u64) {
  set_time_limit(120s)
  expect_only_turns_that_can_be_made(seed)
}

test "a crescent that's levelled by turning the full 90 degrees isn't said to face uphill" {
  expect_only_turns_that_can_be_made(12947521471049199418)
}
