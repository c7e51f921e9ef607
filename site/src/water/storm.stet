// How much of a storm soaks in, and where the rest of it ends up.
import json { Json }
import ./flood { Flood, held_in }
import ./surface { Height, Volume }

// Dry soil takes `first_mm` at once, and then a steady `mm_an_hour`. These are rough figures.
pub table Soil | label: Str        | first_mm: Size | mm_an_hour: Size {
  crusted      | "Crusted clay"    | 3              | 4
  loam         | "Stony loam"      | 6              | 10
  sandy        | "Loose and sandy" | 10             | 22
}

Soil is Json

pub const least_rain_mm = 1
pub const most_rain_mm = 100
pub type RainMm = Int where least_rain_mm <= it <= most_rain_mm

pub const fewest_minutes = 10
pub const most_minutes = 480
pub type Minutes = Int where fewest_minutes <= it <= most_minutes

// The rain is steady from start to finish.
pub data Storm is Json { mm: RainMm, minutes: Minutes }

// The depth that has fallen by `minute`.
pub fn Storm.rain(self, minute: Int) -> Height {
  claim result >= 0
  claim if minute >= @minutes { result == @mm * 1000 }

  @mm * 1000 * minute.clamp(0, @minutes) / @minutes
}

// The part of that which has soaked in where it fell.
pub fn Storm.soaked(self, soil: Soil, minute: Int) -> Height {
  claim 0 <= result <= @rain(minute)

  thirst = soil.first_mm * 1000 + soil.mm_an_hour * 1000 * minute.clamp(0, @minutes) / 60
  min(@rain(minute), thirst)
}

// All the rain is accounted for.
pub type Ledger {
  pub readonly rain: Volume,
  pub readonly soaked: Volume,
  pub readonly held: Volume,
  pub readonly ran_off: Volume,
}
  claim @rain == @soaked + @held + @ran_off
  claim @soaked >= 0 and @held >= 0 and @ran_off >= 0

// `runoff` is the depth that each patch has shed.
pub data Aftermath { runoff: Height, flood: Flood, ledger: Ledger }

// Where the rain is, `minute` minutes into the storm.
pub fn Storm.fall_on(self, dry: Flood, soil: Soil, minute: Int) -> Aftermath {
  require dry.held() == 0 and dry.ran_off == 0
  proved require dry.is_dry()
  spec patches = dry.surface.plot_size()
  claim result.ledger.rain == @rain(minute) * patches
  claim result.ledger.soaked == @soaked(soil, minute) * patches
  claim result.ledger.held == held_in(result.flood.basins)
  claim result.ledger.ran_off == result.flood.ran_off
  claim result.runoff == @rain(minute) - @soaked(soil, minute)
  claim identical(result.flood.surface, dry.surface) and result.flood.is_routed(result.runoff)
  claim result.flood.lies_within(dry.basin_of) and result.flood.follows(dry.basin_of)

  area = dry.surface.plot_patches().size
  (rain, soaked) = (@rain(minute), @soaked(soil, minute))
  flood = dry.after(rain - soaked)
  ledger = Ledger {
    rain: rain * area,
    soaked: soaked * area,
    held: flood.held(),
    ran_off: flood.ran_off,
  }

  Aftermath { runoff: rain - soaked, flood, ledger }
}
