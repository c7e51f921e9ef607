// The Share water button.
import test_tabs { css, open_tab }
import ../grove/crescent { Crescent }
import ../grove/layout { levelled }
import ../grove/plot { Plot }
import ../grove/samples { example }
import ../grove/slopes { dug, fullest, notched, plane, slope_needing_450, terrain_of, usual_at }
import ../pages { open_card, open_plan, saved_plan }

with test_tabs

test "Share water says which tree got the spillway, and one Undo takes it back" {
  tab = open_card(slope_needing_450(), [usual_at(10, 9), usual_at(10, 14)])
  expect tab.texts(css(".tree-label")) == ["684 L", "343 L, starved"]
  tab.click("Share water")
  expect tab.is_visible("Tree 1 now has a spillway, and tree 2 is watered.")
  expect saved_plan(tab).crescents[0] == notched(usual_at(10, 9), 0, 22)
  expect tab.texts(css(".tree-label")) == ["484 L", "544 L"] and not tab.is_visible("Share water")

  // The button has gone, but the keyboard still works.
  expect tab.is_focused(css("#tree-2"))
  tab.press("ctrl+z")
  expect saved_plan(tab).crescents[0] == usual_at(10, 9) and tab.is_disabled("Undo")
}

test "if no spillway would do, Share water says so and changes nothing" {
  tab = open_card(slope_needing_450(), [usual_at(10, 6), usual_at(10, 10.5)])
  tab.click("Share water")
  expect tab.is_visible("No one spillway would be enough to water tree 2.")
    and tab.is_disabled("Undo")
  expect tab.texts(css(".tree-label")) == ["474 L", "308 L, starved"]
}

test "Share water gives no spillway to a shallow tree above" {
  var plan = plane(Plot { width: 20, length: 30 }, 1.2, 1.2, 0)
  (plan.weather.storm.mm, plan.weather.need) = (28, 450)
  tab = open_card(plan, [usual_at(10, 10), dug(usual_at(10, 14), 5)])
  expect tab.texts(css(".tree-label")) == ["254 L, shallow", "236 L, starved"]
  tab.click("Share water")
  expect tab.is_visible("No one spillway would be enough to water tree 2.")
  expect tab.is_disabled("Undo")
}

test "Share water rescues the example's starved trees where they stand, and isn't offered to others" {
  set_time_limit(120s)
  tab = open_tab("/")
  tab.click("Open tree 11")
  expect not tab.is_visible("Share water")
  for (starved, giver) in [(9, 5), (6, 1)] {
    tab.focus(css("#tree-{starved}"))
    tab.click("Share water")
    expect tab.is_visible("Tree {giver} now has a spillway, and tree {starved} is watered.")
  }

  tab.click("All trees")
  expect tab.is_visible("13 of 14 trees watered")
  expect saved_plan(tab).crescents.map(it => it.tree) == example().crescents.map(it => it.tree)
  tab.click("Stakes")
  expect tab.count(css(".spillway")) == 2 and tab.count(css(".caution")) == 0
}

test "Share water answers on the fullest plan, for a tree in a bowl that dozens cut off" {
  set_time_limit(120s)
  var plan = fullest(:bowl)
  terrain = terrain_of(plan)
  for crescent in copy plan.crescents {
    plan.reshape(levelled(terrain, Crescent { ..crescent, radius: 2.5, bank_cm: 30 }))
  }

  (plan.weather.storm.mm, plan.weather.need) = (17, 200)
  tab = open_plan(plan)
  tab.focus(css("#tree-98"))
  expect tab.texts(css(".advice"))[0].split(',').list().size > 30
  tab.click("Share water")
  expect tab.is_visible("No one spillway would be enough to water tree 98.")
}
