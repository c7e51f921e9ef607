// What a tree's card says of basins whose room has been worked out by hand.
import test_tabs { BrowserTab, css }
import ../grove/crescent { Crescent }
import ../grove/plan { Elevation, Plan }
import ../grove/plot { Plot }
import ../grove/slopes { plane, slope_needing_450, usual_at }
import ../map/shapes { rings_of }
import ../pages { Litres, drawn, ledger_of, litres_on_card, open_card }

with test_tabs

// A plot with the wider patches, where a tree needs 450 litres.
fn large_plane(north_west: Elevation, north_east: Elevation, south_west: Elevation) -> Plan {
  var plan = plane(Plot { width: 60, length: 60 }, north_west, north_east, south_west)
  plan.weather.need = 450
  plan
}

fn expect_full(tab: BrowserTab, room: Int, verdict: Str, is_warned: Bool = false) {
  Litres { held, at_most, .. } = litres_on_card(tab)
  expect (at_most - room).abs() <= max(room / 10, 20) and held == at_most
  expect tab.attribute(css(".advice"), "data-verdict") == verdict
  expect tab.has_text(css(".panel"), "it spills over the bank") == is_warned
}

test "on a steep slope, the pond stands level with the bank's top" {
  tab = open_card(slope_needing_450(north: 4), [usual_at(10.3, 15.4)])
  (surface, top) =
    (rings_of(drawn(tab, ".pool"))[0][0], rings_of(drawn(tab, ".section .bank"))[0][1])
  expect surface.y.is_near(top.y, 0.1)
  expect_full(tab, 352, "shallow", is_warned: true)
}

test "on a gentle slope, the bank's side takes up room" {
  expect_full(open_card(slope_needing_450(north: 1.2), [usual_at(10, 15)]), 394, "shallow")
}

test "a high bank takes up much of a small basin" {
  small = Crescent { ..usual_at(10, 15.3), radius: 2, bank_cm: 50 }
  expect_full(open_card(slope_needing_450(north: 1), [small]), 97, "shallow")
}

test "on a large plot, a basin holds the same after a small move" {
  tab = open_card(large_plane(12, 12, 0), [each(usual_at(10, 15.3), usual_at(10.3, 15.4))])
  expect_full(tab, 352, "shallow", is_warned: true)
}

test "on a large plot, a basin that lies askew to the sides has all its room" {
  tab = open_card(large_plane(10, 7, 3), [Crescent { ..usual_at(30, 30), facing: 157 }])

  // Its top is at 5.14 m, and its tips at 5.16 m.
  expect_full(tab, 788, "watered", is_warned: true)
}

test "a basin holds less as it's turned, and the rest runs off" {
  (turn, room, verdict) = each((0, 698, "watered"), (15, 290, "shallow"), (180, 0, "shallow"))
  tab = open_card(slope_needing_450(), [usual_at(10, 15).turned(turn)])
  expect_full(tab, room, verdict)
  [rain, soaked, at_trees, in_hollows, ran_off] = ledger_of(tab) else panic("it has five figures")
  expect (rain, soaked, at_trees + in_hollows + ran_off) == (12_000, 6_400, 5_600)
  expect (at_trees == 0) == (room == 0)
}
