// The plans that the page offers to begin with.
import ../water/storm { Storm }
import ./crescent { Bearing, Crescent }
import ./plan { Elevation, Plan, Reading, Weather }
import ./plot { Distance, Plot, Spot }

const autumn = Weather { storm: Storm { mm: 35, minutes: 60 }, soil: :loam, need: 500 }

const example_heights: List<(Distance, Distance, Elevation)> = [
  (1, 1, 3.30), (13, 1, 3.05), (25, 1, 2.80), (37, 1, 3.00),
  (1, 12, 2.15), (12, 12, 2.10), (24, 12, 1.55), (37, 12, 1.95),
  (1, 23, 1.00), (11, 23, 1.05), (23, 23, 0.45), (37, 23, 0.80),
]

const example_trees: List<(Distance, Distance, Bearing)> = [
  (5, 6, 178), (12, 6.5, 168), (19, 6, 162), (26.5, 6, 184), (33.5, 6.5, 197),
  (8.5, 12.5, 175), (15.5, 13, 156), (27, 10.5, 188), (34, 12, 199),
  (4, 18, 187), (9, 17, 177), (15, 20, 155), (22.5, 16.5, 168), (30, 19.5, 198),
]

// A grove across a spur and a shallow gully, with a few mistakes to find and mend.
pub fn example() -> Plan {
  var plan = Plan(Plot { width: 38, length: 24 }, autumn)
  for (east, south, height) in example_heights {
    plan.measure(Reading { at: Spot { east, south }, height })
  }

  for (east, south, facing) in example_trees {
    plan.plant(Crescent { ..usual_crescent, tree: Spot { east, south }, facing })
  }

  plan
}

pub const usual_crescent = Crescent {
  id: 1,
  tree: Spot { east: 0, south: 0 },
  facing: 180,
  radius: 2.5,
  bank_cm: 35,
}
