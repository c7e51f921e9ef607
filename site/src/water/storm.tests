import ./drainage { Drainage }
import ./grounds { gully }

const hour_of_rain = Storm { mm: 30, minutes: 60 }

test "the soil drinks the first rain, and then falls behind" {
  expect hour_of_rain.soaked(:loam, 10) == 5_000 and hour_of_rain.rain(10) == 5_000
  expect hour_of_rain.soaked(:loam, 30) == 11_000 and hour_of_rain.rain(30) == 15_000
  expect Soil.all.map(soil => hour_of_rain.soaked(soil, 60)) == [7_000, 16_000, 30_000]
}

test "nothing more falls or soaks in once the storm is over" {
  expect hour_of_rain.soaked(:loam, 500) == 16_000 and hour_of_rain.rain(500) == 30_000
}

test "the ledger has the rain on the plot, and none from round it" {
  ledger = hour_of_rain.fall_on(Flood.dry(Drainage(gully([999, 100, 600, 0]))), :loam, 60).ledger
  expect ledger == Ledger { rain: 60_000, soaked: 32_000, held: 500, ran_off: 27_500 }
}
