import ./slopes { dug, notched, planted, slope_needing_300, small_at, usual_at }

fn three_trees() -> Plan {
  planted(slope_needing_300(), [small_at(5, 5), small_at(15, 5), small_at(10, 15)])
}

test "trees keep their numbers when another goes" {
  var plan = three_trees()
  plan.uproot(2)
  expect plan.plant(small_at(1, 1)) == 4
  expect plan.crescents.map(it => Int(it.id)) == [1, 3, 4]
}

test "a tree can't be planted or moved off the plot" {
  var plan = three_trees()
  expect plan.plant(small_at(20.01, 5)) is none
  plan.reshape(small_at(5, 21))
  expect plan == three_trees()
}

test "a smaller plot loses the trees outside it, and keeps its heights" {
  var plan = three_trees()
  plan.resize(Plot { width: 10, length: 20 })
  expect plan.crescents.map(it => Int(it.id)) == [1, 3] and plan.readings.size == 3
}

test "measuring a spot again replaces its height" {
  var plan = slope_needing_300()
  expect plan.measure(Reading { at: Spot { east: 20, south: 0 }, height: 7 }) == 1
  expect plan.readings.map(it => "{it.height}") == ["2.00", "7.00", "0.00"]
}

test "a plan that was saved with two heights on one spot opens, and either can be corrected" {
  saved = json.encode(slope_needing_300()).replace(`"east":20.00`, `"east":0.00`)
  var plan = json.try_decode<Plan>(saved) else panic("it opens")
  expect plan.readings[0].at == plan.readings[1].at
  expect plan.correct_reading(1, Reading { ..plan.readings[1], height: 7 })
  expect plan.readings.map(it => "{it.height}") == ["2.00", "7.00", "0.00"]
}

test "a full plan takes no more" {
  var plan = slope_needing_300()
  for step in 0..300 {
    plan.plant(small_at(5, 5))
    plan.measure(Reading { at: Spot { east: Metres.units(step), south: 1 }, height: 1 })
  }

  expect (plan.crescents.size, plan.readings.size) == (200, 100)
}

test "a saved plan reads back, unless it breaks the plan's rules" {
  saved = json.encode(three_trees())
  expect json.try_decode<Plan>(saved) == three_trees()
  expect json.try_decode<Plan>(saved.replace(`"id":2`, `"id":1`)) is none
  expect json.try_decode<Plan>(saved.replace(`"width":20`, `"width":10`)) is none
}

test "a file that the page has written is still read, and written the same" {
  file = `{"plot":{"width":30,"length":20},`
    + `"readings":[{"at":{"east":0.00,"south":19.50},"height":-1.25}],`
    + `"crescents":[{"id":7,"tree":{"east":6.25,"south":11.04},"facing":183,"radius":2.55,"bank_cm":30}],`
    + `"weather":{"storm":{"mm":30,"minutes":60},"soil":"loam","need":450}}`
  plan = json.decode<Plan>(file)
  expect plan.readings == [Reading { at: Spot { east: 0, south: 19.5 }, height: -1.25 }]
  expect plan.crescents
    == [Crescent { ..small_at(6.25, 11.04), id: 7, facing: 183, radius: 2.55, bank_cm: 30 }]
  expect json.encode(plan) == file
}

// The crescent's bank is 30 cm high.
fn opens_with(spillway: Str) -> Bool {
  var plan = slope_needing_300()
  plan.plant(notched(usual_at(10, 15), -60, 10))
  (saved, written) = (json.encode(plan), `"spillway":{"position":-60,"sill_cm":10}`)
  expect saved.contains(written) and json.try_decode<Plan>(saved) == plan
  json.try_decode<Plan>(saved.replace(written, `"spillway":` + spillway)) is not none
}

// A file is refused if its spillway breaks the limits.
test opens_with {
  `{"position":-80,"sill_cm":0}` => true
  `{"position":80,"sill_cm":25}` => true
  `{"position":-90,"sill_cm":0}` => false
  `{"position":90,"sill_cm":0}`  => false
  `{"position":-15,"sill_cm":0}` => false
  `{"position":0,"sill_cm":26}`  => false
  `{"position":0,"sill_cm":-1}`  => false
  `{"position":0,"sill_cm":2.5}` => false
  `{"position":0}`               => false
}

fn opens_dug(depth: Str) -> Int? {
  var plan = slope_needing_300()
  plan.plant(dug(usual_at(10, 15), 8))
  (saved, written) = (json.encode(plan), `"dug_cm":8`)
  expect saved.contains(written) and json.try_decode<Plan>(saved) == plan
  opened = try json.try_decode<Plan>(saved.replace(written, `"dug_cm":` + depth))
  Int(opened.crescents[0].dug_cm)
}

// A file is refused if a floor's depth breaks the limits.
test opens_dug {
  "0"    => 0
  "20"   => 20
  "21"   => none
  "-1"   => none
  "2.5"  => none
  "null" => none
}
