// Even slopes, on which a test's answers can be worked out by hand.
import ../water/storm { Storm }
import ./crescent { Crescent }
import ./plan { Plan, Reading, Weather }
import ./plot { Distance, Metres, Plot, Spot }

// A plot 20 m square that falls to the south. Of its storm's 30 mm, 16 soak in and 14 run.
pub fn even_slope(percent: Int = 10) -> Plan {
  weather = Weather { storm: Storm { mm: 30, minutes: 60 }, soil: :loam, need: 300 }
  var plan = Plan(Plot { width: 20, length: 20 }, weather)
  top = Metres.units(percent * 20)
  plan.measure(Reading { at: Spot { east: 0, south: 0 }, height: top })
  plan.measure(Reading { at: Spot { east: 20, south: 0 }, height: top })
  plan.measure(Reading { at: Spot { east: 0, south: 20 }, height: 0 })
  plan
}

// A crescent that faces down such a slope.
pub fn crescent_at(east: Distance, south: Distance) -> Crescent {
  Crescent { id: 1, tree: Spot { east, south }, facing: 180, radius: 2, bank_cm: 25 }
}
