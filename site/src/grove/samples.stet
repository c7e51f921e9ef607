// The plans that the page offers to begin with.
import ../water/storm { Storm }
import ./crescent { Crescent }
import ./layout { levelled }
import ./plan { Elevation, Plan, Reading, Weather }
import ./plot { Distance, Plot, Spot }
import ./terrain { Terrain }

const autumn = Weather { storm: Storm { mm: 30, minutes: 60 }, soil: :loam, need: 450 }

// East, south and height.
const example_heights: List<(Distance, Distance, Elevation)> = [
  (1.5, 1.5, 3.60), (15, 1.5, 3.40), (29, 1.5, 3.10), (42.5, 1.5, 3.35),
  (1.5, 13, 2.45), (14, 13, 2.42), (28, 13, 1.85), (42.5, 13, 2.25),
  (1.5, 26.5, 1.05), (13, 27, 1.08), (27, 26.5, 0.50), (42.5, 26.5, 0.90),
]

// East, south, and how many degrees the crescent is out of true.
const example_trees: List<(Distance, Distance, Int)> = [
  (5, 8, 0), (12.5, 8.5, 0), (20.5, 8, 0), (30, 7.5, 0), (39, 8, 0),
  (6, 12.5, 0), (18, 16, 0), (26, 16, 0), (37.5, 12.5, 0),
  (4.5, 22.5, 0), (11.5, 20, 18), (18.5, 23.5, 0), (26.5, 23.5, 0), (35, 22, 0),
]

// A grove across a spur and a shallow gully, with a few mistakes to find and mend.
pub fn example() -> Plan {
  var plan = Plan(Plot { width: 44, length: 28 }, autumn)
  for (east, south, height) in example_heights {
    plan.measure(Reading { at: Spot { east, south }, height })
  }

  terrain = Terrain(plan.plot, plan.readings)
  for (east, south, error) in example_trees {
    plan.plant(
      levelled(terrain, Crescent { ..usual_crescent, tree: Spot { east, south } }).turned(error)
    )
  }

  plan
}

pub const usual_crescent = Crescent {
  id: 1,
  tree: Spot { east: 0, south: 0 },
  facing: 180,
  radius: 2.5,
  bank_cm: 30,
}
