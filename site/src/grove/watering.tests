import ./crescent { Bearing, Crescent }
import ./plot { Metres }
import ./slopes { hillside_with, small_at }

fn litres_when_full(crescent: Crescent) -> Int {
  hillside = hillside_with([crescent])
  hillside.grid.litres(Watering.brimful(hillside).held_at(:tree(1)))
}

test "a level crescent holds the wedge that geometry gives, wherever it falls among the patches" {
  // A wedge of half a cylinder holds 2/3 × slope × r³, which is 533 litres, and the bank fills 196.
  wedge = 533.0 - 196.0
  crescent = small_at(Metres.units(1000 + 6 * each(0..4)), Metres.units(1000 + 5 * each(0..5)))
  expect F64(litres_when_full(crescent)).is_near(wedge, wedge * 0.1)
}

test "a crescent holds less the further it's turned, until a tip is its lowest point" {
  facings: List<Bearing> = [180, 195, 220, 250]
  litres = facings.map(facing => litres_when_full(Crescent { ..small_at(10, 10), facing }))
  expect every i in 1..litres.size { litres[i] < litres[i - 1] }
  expect litres.last() == 0 and litres_when_full(Crescent { ..small_at(10, 10), facing: 0 }) == 0
}

test "overflow goes round the lower tip, to the tree below that" {
  // Turned to the south-west, the upper crescent has its east tip lower.
  hillside = hillside_with([
    Crescent { ..small_at(10, 10), facing: 190 },
    Crescent { ..small_at(7.5, 15), id: 2 },
    Crescent { ..small_at(12.5, 15), id: 3 },
  ])
  watering = Watering(hillside, hillside.dry.after(14_000))
  expect watering.spills_from(1).map(it => it.to) == [:tree(3)]
  expect watering.spills_from(3).map(it => it.to) == [:off_plot]
}

test "all the water that's held is held somewhere, however the banks are heaped" (
  heap: [(u8, u8, Bearing); 4],
  mm: u8,
) {
  hillside = hillside_with(List.filled_by(4, i => {
    (east, south, facing) = heap[i]
    Crescent {
      ..small_at(Metres.units(2 * Int(east)), Metres.units(900 + Int(south))),
      id: i + 1,
      facing,
    }
  }))

  flood = hillside.dry.after(100 * Int(mm))
  expect Watering(hillside, flood).held.values().sum() == flood.held()
}
