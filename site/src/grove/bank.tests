import ./plan { Elevation }
import ./plot { Plot }
import ./slopes { harvest_of, plane, slope_needing_450, terrain_of, usual_at }

// The crescent faces straight down a slope that has 0 at its north-west corner.
fn spills_by(facing: Int, north_east: Elevation, south_west: Elevation) -> Text {
  plan = plane(Plot { width: 20, length: 20 }, 0, north_east, south_west)
  crescent = Crescent { ..usual_at(10, 10), facing }
  way = Bank(terrain_of(plan), crescent).rim.at - crescent.centre()
  north_south = if way.y < -1.0 { "N" } else if way.y > 1.0 { "S" } else { "" }
  west_east = if way.x < -1.0 { "W" } else if way.x > 1.0 { "E" } else { "" }
  "{north_south}{west_east}"
}

// Of two exactly level tips, the northern one spills, or else the western.
test spills_by {
  0, 0, 1     => "W"
  45, -1, 1   => "NW"
  90, -1, 0   => "N"
  135, -1, -1 => "NE"
  180, 0, -1  => "W"
  225, 1, -1  => "NW"
  270, 1, 0   => "N"
  315, 1, 1   => "NE"
}

test "the overflow from level tips goes to the tree below the western one" {
  var plan = slope_needing_450()
  plan.weather.soil = :crusted
  outcomes = harvest_of(plan, [usual_at(10, 8), usual_at(6.5, 15), usual_at(13.5, 15)]).outcomes
  expect outcomes[0].spills_to == :tree(2)
  expect outcomes.map(it => it.share.received) == [0, 310, 0]
}
