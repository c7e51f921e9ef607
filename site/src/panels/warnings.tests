// The warnings on a tree's card and on the staking sheet.
import test_tabs { BrowserTab, css }
import ../grove/crescent { Crescent }
import ../grove/plan { Plan, Reading }
import ../grove/plot { Spot }
import ../grove/slopes { four_corners, usual_at }
import ../pages { open_plan }

with test_tabs

const flooded = "The tree can be flooded, and its litres may be far too high."

fn open_with(take plan: Plan, crescents: [Crescent]) -> BrowserTab {
  for crescent in crescents { plan.plant(crescent) }

  open_plan(plan)
}

fn on_card(tab: BrowserTab, id: Int) -> List<Text> {
  tab.focus(css("#tree-{id}"))
  tab.texts(css(".panel .alert"))
}

fn on_sheet(tab: BrowserTab) -> List<Text> {
  tab.click("Stakes")
  tab.texts(css(".caution"))
}

test "a tree in a hollow is warned of flooding, even in a storm that leaves it dry" {
  (mm, label) = each((30, "506 L"), (5, "0 L, thirsty"))
  var plan = four_corners(north: 0.4, south: 0.2)
  plan.measure(Reading { at: Spot { east: 10, south: 10 }, height: 0 })
  plan.weather.storm.mm = mm
  tab = open_with(plan, [Crescent { ..usual_at(10, 13), radius: 2, bank_cm: 50 }])
  expect tab.texts(css(".tree-label")) == [label]
  expect on_card(tab, 1) == [flooded]
  expect on_sheet(tab) == ["Tree 1. {flooded}"]
}

test "a tree on an even slope has no warning, even in the largest storm" {
  var plan = four_corners()
  if each(false, true) {
    (plan.weather.storm.mm, plan.weather.storm.minutes, plan.weather.soil) = (100, 10, :crusted)
  }

  tab = open_with(plan, [usual_at(10, 15)])
  expect on_card(tab, 1) == [] and tab.is_visible("Tree 1")
  expect on_sheet(tab) == []
}
