import test_tabs { css }
import ../grove/plot { Plot }
import ../grove/slopes { plane, small_at }
import ../pages { open_plan, open_slope, saved_plan }

with test_tabs

test "rows replace the trees with as many as the dialog said, in one step" {
  tab = open_slope([small_at(10, 11)])
  tab.click("Lay out rows")
  tab.type("Between trees (m)", "7")
  tab.type("Between rows (m)", "8")
  expect tab.is_visible("That's 7 trees, in place of the 1 there now.")
  tab.click("Put each tree below a gap")
  tab.type("Bank height (cm)", "40")
  expect tab.is_visible("That's 9 trees, in place of the 1 there now.")
  tab.click("Plant them")
  expect tab.count(css(".tree")) == 9 and tab.count(css("dialog")) == 0
  expect saved_plan(tab).crescents[0] == Crescent { ..small_at(3, 2), bank_cm: 40 }
  tab.click("Undo")
  expect saved_plan(tab).crescents == [small_at(10, 11)]
}

test "a spacing that makes no sense plants nothing" {
  tab = open_slope([small_at(10, 11)])
  tab.click("Lay out rows")
  tab.type("Between trees (m)", "0")
  expect tab.is_disabled("Plant them")
  expect tab.is_visible(
    "Give spacings of 3 to 30 m, a radius of 1.5 to 6 m, and a bank of 10 to 60 cm."
  )
  tab.press("enter")
  tab.click("Cancel")
  expect tab.is_disabled("Undo")
}

test "trees that would overlap at 5 m apart are planted 10 m apart, so 6 m gives more of them" {
  tab = open_plan(plane(Plot { width: 40, length: 30 }, 3, 3, 0))
  tab.click("Lay out rows")
  tab.type("Between trees (m)", "6")
  expect tab.is_visible("That's 17 trees.")
  tab.type("Between trees (m)", "5")
  expect tab.is_visible("That's 10 trees.")
  tab.click("Plant them")
  spots = saved_plan(tab).crescents.map(it => it.tree)
  expect spots.size == 10 and every i in 1..spots.size {
    spots[i].south != spots[i - 1].south or spots[i].east - spots[i - 1].east == 10
  }
}

test "rows can't be planted if the plot has no room for one crescent" {
  tab = open_plan(plane(Plot { width: 10, length: 10 }, 1, 1, 0))
  tab.click("Lay out rows")
  tab.type("Radius (m)", "6")
  expect tab.is_visible("There's no room for a crescent of that size.")
  expect tab.is_disabled("Plant them")
}

test "rows can't be planted if they have more trees than a plan has room for" {
  set_time_limit(120s)
  tab = open_plan(plane(Plot { width: 100, length: 100 }, 10, 10, 0))
  tab.click("Lay out rows")
  tab.type("Between trees (m)", "6")
  tab.type("Between rows (m)", "5")
  expect tab.is_visible("That's 295 trees, and a plan has room for 200.")
  expect tab.is_disabled("Plant them")
}
