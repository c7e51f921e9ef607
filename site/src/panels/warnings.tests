// The warnings on a tree's card and on the staking sheet.
import test_tabs { BrowserTab, css, open_tab }
import ../grove/crescent { Crescent }
import ../grove/plan { Reading }
import ../grove/plot { Spot }
import ../grove/slopes { bumpy, notched, planted, slope_needing_450, usual_at }
import ../pages { download_csv, figure, open_card, open_plan, saved_plan }

with test_tabs

const flooded = "The tree can be flooded, and its litres may be far too high."
const overtopped = "When it's full, it spills over the bank and may cut through it. Raise the bank."
const too_high = "Its spillway is too high to run."
const over_the_edge = "Its bank crosses the edge of the plot."

fn on_card(tab: BrowserTab, id: Int) -> List<Text> {
  tab.focus(css("#tree-{id}"))
  tab.texts(css(".panel .alert"))
}

fn on_sheet(tab: BrowserTab) -> List<Text> {
  tab.click("Stakes")
  tab.texts(css(".caution"))
}

test "a tree in a hollow is warned of flooding, even in a storm that leaves it dry" {
  (mm, label) = each((30, "506 L"), (5, "0 L, thirsty"))
  var plan = slope_needing_450(north: 0.4, south: 0.2)
  plan.measure(Reading { at: Spot { east: 10, south: 10 }, height: 0 })
  plan.weather.storm.mm = mm
  tab = open_plan(planted(plan, [Crescent { ..usual_at(10, 13), radius: 2, bank_cm: 50 }]))
  expect tab.texts(css(".tree-label")) == [label]
  expect on_card(tab, 1) == [flooded]
  expect on_sheet(tab) == ["Tree 1. {flooded}"]
}

test "a flooded tree counts as watered, and the download has its figures but not its warning" {
  var plan = slope_needing_450(north: 1, south: 1)
  plan.measure(Reading { at: Spot { east: 10, south: 10 }, height: 0 })
  tab = open_card(plan, [usual_at(10, 10)])
  expect tab.texts(css(".verdict")) == ["Watered"] and figure(tab, "Held") == "3,251 L"
  expect on_card(tab, 1) == [flooded]
  expect on_sheet(tab) == ["Tree 1. {flooded}"]
  expect download_csv(tab)[1..]
    == ["1,10.00,10.00,10.00,8.75,12.50,8.75,10.00,11.25,7.50,8.75,2.50,30,1.30,,,,0"]
}

test "a bank that's overtopped is warned to be raised, even at its highest" {
  var plan = slope_needing_450(north: 3)
  plan.weather.need = 2000
  tab = open_card(plan, [Crescent { ..usual_at(10, 14), radius: 4.5, bank_cm: 60 }])
  expect tab.texts(css(".tree-label")) == ["1,965 L, thirsty"] and on_card(tab, 1) == [overtopped]
}

test "a tree on an even slope has no warning, even in the largest storm" {
  var plan = slope_needing_450()
  if each(false, true) {
    (plan.weather.storm.mm, plan.weather.storm.minutes, plan.weather.soil) = (100, 10, :crusted)
  }

  tab = open_plan(planted(plan, [usual_at(10, 15)]))
  expect on_card(tab, 1) == [] and tab.is_visible("Tree 1")
  expect on_sheet(tab) == []
}

test "the example has no warning of flooding, of the edge or of an overlap" {
  expect on_sheet(open_tab("/")) == []
}

test "a bank whose pegs are on the plot is warned if its foot isn't" {
  tab = open_plan(planted(slope_needing_450(), [usual_at(2.7, 15)]))
  expect tab.texts(css(".tree-label")) == ["698 L"]
  expect on_card(tab, 1) == [over_the_edge]
  expect on_sheet(tab) == ["Tree 1. {over_the_edge}"]
}

test "the foot runs as far past the belly as past a tip" {
  expect on_sheet(open_plan(planted(slope_needing_450(), [
    usual_at(3, 15), usual_at(10, 18.2), usual_at(16, 18.6),
  ]))) == ["Tree 3. {over_the_edge}"]
}

test "two banks whose strings are apart are both warned if their feet overlap" {
  both: List<Text> = [
    "Tree 1. It overlaps the crescent of tree 2.",
    "Tree 2. It overlaps the crescent of tree 1.",
  ]
  (second, warned) = each(
    (usual_at(12.5, 15), both),
    (usual_at(13, 15), List<Text>()),
    (Crescent { ..usual_at(13, 15), bank_cm: 50 }, both),
  )
  expect on_sheet(open_plan(planted(slope_needing_450(), [usual_at(7, 15), second]))) == warned
}

test "rows leave out the crescents whose feet would be off the plot" {
  (along, columns) = each(("7.3", 1), ("7", 3))
  tab = open_plan(slope_needing_450())
  tab.click("Lay out rows")
  tab.type("Between trees (m)", along)
  tab.type("Between rows (m)", "7")
  tab.click("Put each tree below a gap")
  tab.click("Plant them")
  spots = saved_plan(tab).crescents.map(it => it.tree)
  expect spots.size == 3 * columns
  expect spots.filter(it => it.east == 10).map(it => "{it.south}") == ["3.00", "10.00", "17.00"]
  expect on_sheet(tab) == []
}

test "a spillway that's no lower than the tips is warned of, and one that runs isn't" {
  (position, sill_cm, label, warned) =
    each((-60, 15, "699 L", true), (0, 25, "699 L", true), (-60, 10, "517 L", false))
  tab = open_plan(planted(slope_needing_450(), [notched(usual_at(10, 15), position, sill_cm)]))
  expect tab.texts(css(".tree-label")) == [label]
  expect on_card(tab, 1).join("") == if warned { too_high } else { "" }
  expect on_sheet(tab).join("") == if warned { "Tree 1. {too_high}" } else { "" }
}

test "a spillway that runs keeps the water off the bank's top, and an idle one doesn't" {
  steep = Crescent { ..usual_at(10, 15), bank_cm: 40 }
  expect on_sheet(open_plan(planted(slope_needing_450(north: 4), [notched(steep, 0, 35)]))) == []
  expect on_card(open_plan(planted(slope_needing_450(north: 4), [notched(steep, 60, 35)])), 1)
    == [overtopped, too_high]
}

test "on rough ground, a basin with a way out as low as its sill is warned of that" {
  rough = bumpy([(8, 13, 1), (9, 11, 0.7), (12, 10, 1)])
  tab = open_plan(planted(rough, [notched(Crescent { ..usual_at(9, 12), facing: 0 }, -40, 5)]))
  expect on_card(tab, 1)
    == ["Some of its overflow can miss the spillway, and leave by another way."]
}
