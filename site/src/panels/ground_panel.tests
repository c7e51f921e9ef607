import test_tabs { BrowserTab, css }
import ../grove/slopes { small_at }
import ../map/shapes { encloses }
import ../pages { click_at, drawn, ledger_of, open_slope, pull, rows_in, saved_plan }

with test_tabs

fn open_ground() -> BrowserTab {
  tab = open_slope([small_at(5, 11), small_at(16, 11)])
  tab.click("Ground")
  tab
}

fn listed(tab: BrowserTab) -> List<Text> { rows_in(tab, ".panel") }

test "a click on the map and a typed height raise a knoll there" {
  tab = open_ground()
  expect tab.is_visible("It falls 10.0% toward 180° S.")
  click_at(tab, 12.0, 14.0)
  expect tab.is_focused("Height (m)")
  tab.type("Height (m)", "3.2")
  tab.press("enter")
  expect listed(tab) == ["0.00 0.00 2.00", "20.00 0.00 2.00", "12.00 14.00 3.20", "0.00 20.00 0.00"]
  contour = drawn(tab, `.contour[data-level="3000"]`)
  expect encloses(contour, 12.0, 14.0) and not encloses(contour, 1.0, 1.0)
  expect tab.value("Height (m)") == ""
}

test "a form that's half filled, or has no number in it, adds nothing" {
  tab = open_ground()
  tab.type("East (m)", "4")
  tab.type("Height (m)", "2")
  tab.click("Add")
  tab.type("South (m)", "far")
  tab.click("Add")
  expect listed(tab).size == 3 and tab.is_disabled("Undo")
}

test "a height can be corrected, dragged and removed" {
  tab = open_ground()
  click_at(tab, 0.0, 20.0)
  tab.type("Height (m)", "1")
  tab.type("East (m)", "3")
  tab.click("Save")
  expect listed(tab)[2..] == ["3.00 20.00 1.00"] and tab.is_visible("It falls 5.0% toward 180° S.")
  pull(tab, (3.0, 20.0), (6.0, 5.0))
  tab.pointer_up()
  expect listed(tab)[2..] == ["6.00 5.00 1.00"] and tab.is_visible("It falls 20.0% toward 180° S.")
  expect tab.count(css(".panel .alert")) == 0
  tab.click("Remove the height at 6.00, 5.00")
  expect tab.is_visible("On the whole, it's level.") and tab.count(css(".panel .alert")) == 1
}

test "a smaller plot gets less rain and says what it has lost, which Undo brings back" {
  tab = open_ground()
  tab.type("West to east (m)", "12")
  tab.press("enter")
  expect tab.is_visible("The smaller plot has lost 1 tree. You can undo that.")
  expect ledger_of(tab)[0] == 30 * 12 * 20
  tab.click("Undo")
  expect saved_plan(tab).crescents.size == 2 and tab.value("West to east (m)") == "20"
}

test "a pasted survey replaces the heights, but only once all of it reads" {
  tab = open_ground()
  tab.click("Paste a survey…")
  tab.click("Replace the heights")
  expect tab.is_visible("There are no heights there.")
  tab.type("East, south and height", "0 0 1\n10 0\n0 10 1")
  tab.click("Replace the heights")
  expect tab.has_text(
    css("dialog .alert"),
    "Line 2 needs two distances from 0 to 100, and a height from -500 to 5000.",
  ) and tab.count(css(".peg"), showing: "2.00") == 2
  tab.type("East, south and height", "0 0 1\n10 0 0,4\n0 10 1")
  tab.click("Replace the heights")
  expect listed(tab) == ["0.00 0.00 1.00", "10.00 0.00 0.40", "0.00 10.00 1.00"]
  expect tab.is_visible("It falls 6.0% toward 90° E.")
}

test "a survey's headings aren't read, and a comma in one of its numbers is a decimal mark" {
  tab = open_ground()
  tab.click("Paste a survey…")
  survey = ["South, East, Height", "0 0 1,250", "0 20 1,250", "20 0 0", "20 20 0"]
  tab.type("East, south and height", survey.join("\n"))
  tab.click("Replace the heights")
  expect listed(tab) == ["0.00 0.00 1.25", "20.00 0.00 0.00", "0.00 20.00 1.25", "20.00 20.00 0.00"]
  expect tab.is_visible("It falls 6.3% toward 90° E.")
}

test "a height that's corrected onto another's spot doesn't wipe that one out" {
  tab = open_ground()
  before = listed(tab)
  tab.click("Correct the height at 0.00, 20.00")
  tab.type("South (m)", "0")
  tab.click("Save")
  expect listed(tab) == before
  expect tab.is_visible("There's already a height at that spot.") and tab.value("South (m)") == "0"
}

test "a peg that's dragged onto another stops short of it" {
  tab = open_ground()
  pull(tab, (0.0, 20.0), (0.0, 0.0))
  tab.pointer_up()
  expect listed(tab) == ["0.00 0.00 2.00", "20.00 0.00 2.00", "0.00 10.00 0.00"]
}
