import ./crescent { Position, SillCm }
import ./hillside { Place }
import ./plan { Elevation }
import ./plot { Plot }
import ./slopes { dug, harvest_of, notched, plane, slope_needing_450, terrain_of, usual_at }

// The crescent faces straight down a slope that has 0 at its north-west corner.
fn spills_by(facing: Int, north_east: Elevation, south_west: Elevation) -> Text {
  plan = plane(Plot { width: 20, length: 20 }, 0, north_east, south_west)
  crescent = Crescent { ..usual_at(10, 10), facing }
  way = Bank(terrain_of(plan), crescent).rim.at - crescent.centre()
  north_south = if way.y < -1.0 { "N" } else if way.y > 1.0 { "S" } else { "" }
  west_east = if way.x < -1.0 { "W" } else if way.x > 1.0 { "E" } else { "" }
  "{north_south}{west_east}"
}

// Of two exactly level tips, the northern one spills, or else the western.
test spills_by {
  0, 0, 1     => "W"
  45, -1, 1   => "NW"
  90, -1, 0   => "N"
  135, -1, -1 => "NE"
  180, 0, -1  => "W"
  225, 1, -1  => "NW"
  270, 1, 0   => "N"
  315, 1, 1   => "NE"
}

test "the overflow from level tips goes to the tree below the western one" {
  var plan = slope_needing_450()
  plan.weather.soil = :crusted
  outcomes = harvest_of(plan, [usual_at(10, 8), usual_at(6.5, 15), usual_at(13.5, 15)]).outcomes
  expect outcomes[0].spills_to == :tree(2)
  expect outcomes.map(it => it.share.received) == [0, 310, 0]
}

test "a basin holds only the room below its spillway's sill, and spills the rest" {
  (position, sill_cm, room) = each((0, 23, 551), (0, 15, 149), (-60, 10, 517))
  outcome =
    harvest_of(slope_needing_450(), [notched(usual_at(10, 15), position, sill_cm)]).outcomes[0]
  expect (outcome.share.held - room).abs() <= 5 and outcome.capacity == outcome.share.held
  expect outcome.share.caught == 1104 and outcome.share.spilled == 1104 - outcome.share.held
  expect outcome.verdict == if room < 450 { :shallow } else { :watered }
}

test "with a sill on the ground at its belly, it holds nothing" {
  result = harvest_of(slope_needing_450(), [notched(usual_at(10, 15), 0, 0)])
  expect (result.outcomes[0].capacity, result.account.ran_off) == (0, 5_600)
}

// The tips are 25 cm above the belly, and 12.5 cm above a peg that's 60 degrees round.
test "a sill that's no lower than the tips changes nothing" {
  (position, sill_cm) = each((0, 25), (-60, 15))
  idle = harvest_of(slope_needing_450(), [notched(usual_at(10, 15), position, sill_cm)])
  expect idle == harvest_of(slope_needing_450(), [usual_at(10, 15)])
    and idle.outcomes[0].share.held == 699
}

fn overflow_goes(position: Position, sill_cm: SillCm) -> Place? {
  var plan = slope_needing_450()
  plan.weather.soil = :crusted
  upper = notched(usual_at(10, 8), position, sill_cm)
  outcomes = harvest_of(plan, [upper, usual_at(6.5, 15), usual_at(13.5, 15)]).outcomes
  for lower in outcomes[1..] {
    sent = if outcomes[0].spills_to == :tree(lower.id) { outcomes[0].share.spilled } else { 0 }
    expect (lower.share.received - sent).abs() <= 1
  }

  outcomes[0].spills_to
}

// All of it leaves by the spillway. Tree 2 is below to the west, and tree 3 to the east.
test overflow_goes {
  -60, 10 => :tree(3)
  60, 10  => :tree(2)
  0, 22   => :off_plot
}

test "a dug floor keeps the water that its tree would have spilled to the one below" {
  var plan = slope_needing_450()
  plan.weather.soil = :crusted
  lower = [usual_at(6.5, 15), usual_at(13.5, 15)]
  undug = harvest_of(plan, [usual_at(10, 8)] + lower).outcomes
  expect (undug[0].share.held, undug[0].share.spilled, undug[0].spills_to)
    == (699, 310, some(:tree(2)))
  outcomes = harvest_of(plan, [dug(usual_at(10, 8), 10)] + lower).outcomes
  expect (outcomes[0].capacity - 1360).abs() <= 10 and (outcomes[0].share.held - 1009).abs() <= 10
  expect outcomes[0].share.spilled == 0 and outcomes[1].share.received == 0
}

// 14 mm run off the 9.8 m² inside its string, and off no more than the 3.3 m² that are a patch
// round that.
test "on level ground, only a dug floor holds anything, whichever way it faces" {
  crescent = usual_at(10, 15).turned(each(0, 45, 90, 180, 250))
  expect harvest_of(slope_needing_450(north: 0), [crescent]).outcomes[0].capacity == 0
  outcome = harvest_of(slope_needing_450(north: 0), [dug(crescent, 10)]).outcomes[0]
  expect (outcome.capacity - 644).abs() <= 5 and 137 <= outcome.share.held <= 184
}
