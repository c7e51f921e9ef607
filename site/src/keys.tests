import test_tabs { css }
import ./grove/crescent { Crescent }
import ./grove/slopes { small_at }
import ./pages { click_at, open_slope, pull, saved_plan }

with test_tabs

test "a tree can be planted, moved, turned and removed with keys alone" {
  tab = open_slope([small_at(4, 4)])
  for key in ["n", "shift+right", "e", "e", "e", "q"] { tab.press(key) }

  expect saved_plan(tab).crescent(2) == Crescent { ..small_at(11, 10), id: 2, facing: 184 }
  tab.press("l")
  expect tab.value("Facing") == "180"
  tab.press("delete")
  tab.press("delete")
  expect saved_plan(tab).crescents == [small_at(4, 4)]
  tab.press("ctrl+z")
  expect tab.count(css(".tree")) == 2
  tab.press("ctrl+shift+z")
  expect tab.count(css(".tree")) == 1
}

test "a shortcut in the middle of a drag puts the tree back" {
  tab = open_slope([small_at(5, 5)])
  for key in ["escape", "delete", "ctrl+z"] {
    pull(tab, (5.0, 5.0), (12.0, 12.0))
    tab.press(key)
    tab.point_at(css("#map"), 14.0, 14.0)
    tab.pointer_up()
    expect tab.value("East (m)") == "5.00" and tab.is_disabled("Undo")
  }
}

test "Escape in the middle of a slide leaves nothing half changed" {
  tab = open_slope([small_at(10, 11)])
  click_at(tab, 10.0, 11.0)
  tab.point_at("Facing", 15.0, 10.0)
  tab.pointer_down()
  expect tab.is_visible("Tree 1, shallow")
  tab.press("escape")
  tab.pointer_up()
  expect tab.is_visible("Tree 1, watered") and tab.is_disabled("Undo")
}

test "keys that are typed in a field, or over the help, leave the tree alone" {
  tab = open_slope([small_at(10, 11)])
  click_at(tab, 10.0, 11.0)
  tab.press_in("East (m)", "delete")
  tab.click("How it works")
  expect tab.has_text(css("dialog"), "Remove the tree")
  tab.press("delete")
  tab.click("Close")
  expect tab.count(css(".tree")) == 1
}

test "a tree that Escape has let go of can be chosen again with Enter" {
  tab = open_slope([small_at(10, 11)])
  click_at(tab, 10.0, 11.0)
  tab.press("escape")
  tab.press("backspace")
  expect tab.count(css(".tree")) == 1
  tab.press("enter")
  tab.press("backspace")
  expect tab.count(css(".tree")) == 0
}
