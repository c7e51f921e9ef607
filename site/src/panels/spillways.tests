import test_tabs { css }
import ../grove/crescent { Crescent }
import ../grove/slopes { notched, usual_at }
import ../pages { click_at, open_slope, pull, saved_plan }

with test_tabs

test "a spillway keeps its settings when its crescent is moved, turned or resized" {
  tab = open_slope([notched(usual_at(10, 15), -60, 18)])
  pull(tab, (10.0, 15.0), (12.0, 14.0))
  tab.pointer_up()
  tab.type("Facing", "200")
  tab.click("Level the tips")
  tab.type("Radius", "300")
  tab.type("Bank height", "25")
  expect saved_plan(tab).crescents
    == [notched(Crescent { ..usual_at(12, 14), radius: 3, bank_cm: 25 }, -60, 18)]
}

test "lowering the bank lowers the sill as far as it must, and Undo raises both" {
  tab = open_slope([notched(usual_at(10, 15), -60, 18)])
  tab.click("Open tree 1")
  tab.type("Bank height", "20")
  expect saved_plan(tab).crescents
    == [notched(Crescent { ..usual_at(10, 15), bank_cm: 20 }, -60, 15)]
  tab.click("Undo")
  expect saved_plan(tab).crescents == [notched(usual_at(10, 15), -60, 18)]
}

test "a bank's slider that's dragged down and back up leaves the sill alone" {
  tab = open_slope([notched(usual_at(10, 15), -60, 18)])
  tab.click("Open tree 1")
  (slider, box) = (css(`[aria-label="Bank height"]`), tab.bounding_box("Bank height"))
  tab.point_at(slider, 0.4 * box.width, box.height / 2.0)
  tab.pointer_down()
  tab.point_at(slider, 1.0, box.height / 2.0)
  expect tab.value("Bank height") == "10"
  tab.point_at(slider, box.width - 1.0, box.height / 2.0)
  tab.pointer_up()
  expect saved_plan(tab).crescents
    == [notched(Crescent { ..usual_at(10, 15), bank_cm: 60 }, -60, 18)]
}

test "new trees and rows have no spillway" {
  tab = open_slope([notched(usual_at(10, 15), 0, 25)])
  tab.click("Plant trees")
  click_at(tab, 5.0, 5.0)
  expect saved_plan(tab).crescents.map(it => it.spillway is none) == [false, true]
  tab.click("Undo")
  tab.click("Lay out rows")
  tab.type("Bank height (cm)", "15")
  tab.click("Plant them")
  rows = saved_plan(tab).crescents
  expect rows.size > 1 and rows.all(it => it.spillway is none)
}
