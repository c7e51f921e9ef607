import ../grove/crescent { Crescent }
import ../grove/grove { Grove }
import ../grove/plan { Plan }
import ../grove/slopes { crescent_at, even_slope }

fn remedy(plan: Plan, crescent: Crescent) -> Text {
  terrain = Terrain(plan.plot, plan.readings)
  how_to_deepen(terrain, Grove(terrain, [crescent]).trees[0])
}

test "a basin that leaks over the plot's edge isn't told to be wider" {
  expect remedy(even_slope(), crescent_at(10, 19.8))
    == "It leaks where its bank is off the plot, so move it further in."
}

test "a bank that's overtopped isn't told to level tips that the water never reaches" {
  low = Crescent { ..crescent_at(10, 10), radius: 3, bank_cm: 15 }
  expect remedy(even_slope(percent: 20), low.turned(5)) == "Make the bank higher."
}
