// Heights that are too close to say how the ground lies.
import test_tabs { BrowserTab, css }
import ../grove/plan { Elevation }
import ../grove/slopes { planted, slope_needing_300, slope_needing_450, usual_at }
import ../pages { Litres, ledger_of, litres_on_card, open_plan, saved_plan }

with test_tabs

fn open_ground(north: Elevation) -> BrowserTab {
  tab = open_plan(planted(slope_needing_450(north: north), [usual_at(10, 15)]))
  tab.click("Ground")
  tab
}

fn add_height(tab: BrowserTab, east: Str, south: Str, height: Str) {
  tab.type("East (m)", east)
  tab.type("South (m)", south)
  tab.type("Height (m)", height)
  tab.click("Add")
}

// The rows of the list that are marked as set aside.
fn marked(tab: BrowserTab) -> List<Text> {
  tab.texts(css("tbody tr")).filter_map(row => row.strip_suffix(" Set aside").map(it => "{it}"))
}

// The tree's verdict, and its litres at most, which it holds in this storm.
fn card(tab: BrowserTab) -> (Text, Int) {
  tab.click("Trees")
  tab.click("Open tree 1")
  verdict = tab.texts(css(".verdict"))[0]
  Litres { held, at_most, .. } = litres_on_card(tab)
  expect held == at_most
  tab.click("Ground")
  (verdict, at_most)
}

test "measuring again 10 cm from a height doesn't bend the hillside" {
  set_time_limit(120s)
  tab = open_ground(north: 0.8)
  add_height(tab, "10", "10", "0.40")
  add_height(tab, "10", "10.1", "0.35")
  expect card(tab) == ("Shallow", 254) and tab.is_visible("It falls 4.0% toward 180° S.")
  tab.reload()
  tab.click("Ground")
  expect marked(tab) == ["10.00 10.10 0.35"] and tab.texts(css(".peg.set-aside")) == ["0.35"]
  expect tab.texts(css(".panel .alert")) == [
    "1 height is set aside, for being less than 1 m from an earlier one. "
      + "Heights that close can't say how the ground lies further off, so only the earlier one is used.",
  ]
  tab.click("Remove the height at 10.00, 10.00")
  expect card(tab) == ("Shallow", 247) and marked(tab).is_empty()
  expect tab.count(css(".panel .alert")) == 0
}

test "heights that are a whole metre apart both shape it" {
  tab = open_ground(north: 0.8)
  add_height(tab, "10", "10", "0.40")
  add_height(tab, "10", "11", "0.31")
  expect card(tab) == ("Shallow", 355) and marked(tab).is_empty()
}

test "a terrace wall that's measured at its top and its foot makes up no hollow" {
  set_time_limit(120s)
  tab = open_ground(north: 2)
  for (south, height) in [("10", "1.25"), ("10.5", "0.75")] {
    for east in ["0", "10", "20"] { add_height(tab, east, south, height) }
  }

  expect ledger_of(tab)[3] == 0 and card(tab).1 == 821
  add_height(tab, "10", "11.2", "0.70")
  expect marked(tab) == ["0.00 10.50 0.75", "10.00 10.50 0.75", "20.00 10.50 0.75"]
  expect tab.has_text(css(".panel .alert"), "3 heights are set aside")
}

test "a height that's set aside doesn't stop the slope from being a guess" {
  tab = open_plan(slope_needing_300())
  tab.click("Ground")
  tab.click("Remove the height at 20.00, 0.00")
  guess = "The slope is a guess until there are three heights that aren't in a line."
  add_height(tab, "0.9", "0", "2")
  expect tab.is_visible(guess)
  add_height(tab, "1", "0", "2")
  expect not tab.is_visible(guess)
}

test "a survey's order decides, and a height that's corrected or replaced keeps its place in it" {
  set_time_limit(120s)
  tab = open_ground(north: 2)
  tab.click("Paste a survey…")
  tab.type("East, south and height", "5 5.5 1\n0 0 2\n5 5 3\n20 0 2\n9 9 4")
  tab.click("Replace the heights")
  expect marked(tab) == ["5.00 5.00 3.00"]
  add_height(tab, "5", "5.5", "1.1")
  expect marked(tab) == ["5.00 5.00 3.00"] and saved_plan(tab).readings.size == 5
  tab.click("Correct the height at 5.00, 5.50")
  tab.type("East (m)", "9")
  tab.type("South (m)", "9.5")
  tab.click("Save")
  expect marked(tab) == ["9.00 9.00 4.00"]
}
