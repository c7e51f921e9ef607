import test_tabs { css }
import ../grove/slopes { small_at }
import ../pages { open_slope, saved_plan }

with test_tabs

test "rows replace the trees with as many as the dialog said, in one step" {
  tab = open_slope([small_at(10, 11)])
  tab.click("Lay out rows")
  tab.type("Between trees (m)", "7")
  tab.type("Between rows (m)", "8")
  expect tab.is_visible("That's 7 trees, in place of the 1 there now.")
  tab.click("Put each tree below a gap")
  tab.type("Bank height (cm)", "40")
  expect tab.is_visible("That's 9 trees, in place of the 1 there now.")
  tab.click("Plant them")
  expect tab.count(css(".tree")) == 9 and tab.count(css("dialog")) == 0
  expect saved_plan(tab).crescents[0] == Crescent { ..small_at(3, 2), bank_cm: 40 }
  tab.click("Undo")
  expect saved_plan(tab).crescents == [small_at(10, 11)]
}

test "a spacing that makes no sense plants nothing" {
  tab = open_slope([small_at(10, 11)])
  tab.click("Lay out rows")
  tab.type("Between trees (m)", "0")
  expect tab.is_disabled("Plant them") and tab.has_text(css("dialog"), "Give spacings of 3 to 30 m")
  tab.press("enter")
  tab.click("Cancel")
  expect tab.is_disabled("Undo")
}
