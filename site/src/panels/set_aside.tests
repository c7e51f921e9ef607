// Heights that are too close to say how the ground lies.
import test_tabs { BrowserTab, css }
import ../grove/plan { Elevation }
import ../grove/slopes { even_slope, four_corners, usual_at }
import ../pages { ledger_of, number_in, open_plan }

with test_tabs

fn open_ground(north: Elevation) -> BrowserTab {
  var plan = four_corners(north: north)
  plan.plant(usual_at(10, 15))
  tab = open_plan(plan)
  tab.click("Ground")
  tab
}

fn add_height(tab: BrowserTab, east: Str, south: Str, height: Str) {
  tab.type("East (m)", east)
  tab.type("South (m)", south)
  tab.type("Height (m)", height)
  tab.click("Add")
}

// The tree's verdict, and its litres at most, which it holds in this storm.
fn card(tab: BrowserTab) -> (Text, Int) {
  tab.click("Trees")
  tab.click("Open tree 1")
  verdict = tab.texts(css(".verdict"))[0]
  at_most = number_in(tab.texts(css(".figures dt"))[2])
  expect number_in(tab.texts(css(".figures dd"))[2]) == at_most
  tab.click("Ground")
  (verdict, at_most)
}

test "measuring again 10 cm from a height doesn't bend the hillside" {
  set_time_limit(120s)
  tab = open_ground(north: 0.8)
  add_height(tab, "10", "10", "0.40")
  add_height(tab, "10", "10.1", "0.35")
  expect card(tab) == ("Shallow", 254) and tab.is_visible("It falls 4.0% toward 180° S.")
  tab.click("Remove the height at 10.00, 10.00")
  expect card(tab) == ("Shallow", 247)
}

test "heights that are a whole metre apart both shape it" {
  tab = open_ground(north: 0.8)
  add_height(tab, "10", "10", "0.40")
  add_height(tab, "10", "11", "0.31")
  expect card(tab) == ("Shallow", 355)
}

test "a terrace wall that's measured at its top and its foot makes up no hollow" {
  set_time_limit(120s)
  tab = open_ground(north: 2)
  for (south, height) in [("10", "1.25"), ("10.5", "0.75")] {
    for east in ["0", "10", "20"] { add_height(tab, east, south, height) }
  }

  expect ledger_of(tab)[3] == 0 and card(tab).1 == 821
}

test "a height that's set aside doesn't stop the slope from being a guess" {
  tab = open_plan(even_slope())
  tab.click("Ground")
  tab.click("Remove the height at 20.00, 0.00")
  guess = "The slope is a guess until there are three heights that aren't in a line."
  add_height(tab, "0.9", "0", "2")
  expect tab.is_visible(guess)
  add_height(tab, "1", "0", "2")
  expect not tab.is_visible(guess)
}
