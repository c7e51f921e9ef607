import test_tabs { css }
import vectors { vec2 }
import ../grove/crescent { Crescent }
import ../grove/plot { Plot }
import ../grove/slopes { notched, plane, slope_needing_300, slope_needing_450, usual_at }
import ../map/shapes { encloses, rings_of }
import ../pages { click_at, drawn, open_card, open_plan, open_slope, pull, saved_plan }

with test_tabs

test "a spillway is added, changed and removed on the card, each as one step" {
  tab = open_card(slope_needing_450(), [usual_at(10, 15)])
  tab.click("Add a spillway")
  expect tab.texts(css(".slider b"))[4..] == ["Belly", "25 cm"]
  tab.type("Sill", "23")
  expect tab.texts(css(".figures div")) == [
    "Runoff from its 79 m² 1,104 L",
    "Overflow from above 0 L",
    "Held, of 550 L at most 550 L",
    "Spilled off the plot 554 L",
    "Earth to move 1.30 m³",
  ]
  tab.type("Sill", "15")
  expect tab.texts(css(".verdict, .advice")) == [
    "Shallow",
    "It's 301 L short, and its basin can only hold 149 L. Raise the sill, or remove the spillway.",
  ]
  tab.type("Position", "-60")
  expect tab.texts(css(".slider b"))[4..] == ["60° left", "15 cm"]
  tab.click("Remove the spillway")
  expect saved_plan(tab).crescents == [usual_at(10, 15)] and tab.count(css(".slider")) == 4
  tab.click("Undo")
  expect saved_plan(tab).crescents == [notched(usual_at(10, 15), -60, 15)]
}

test "a new spillway saves a steep basin's bank, follows that down, and outlasts a reload" {
  tab = open_card(slope_needing_450(north: 4), [Crescent { ..usual_at(10, 15), bank_cm: 40 }])
  expect tab.texts(css(".tree-label")) == ["732 L"] and tab.count(css(".panel .alert")) == 1
  tab.click("Add a spillway")
  expect tab.texts(css(".slider b"))[4..] == ["Belly", "35 cm"]

  // The real bank has room for 478 litres.
  expect tab.texts(css(".tree-label")) == ["479 L"] and tab.count(css(".panel .alert")) == 0
  tab.type("Bank height", "30")
  expect tab.value("Sill") == "25" and tab.attribute("Sill", "max") == "25"
  tab.click("Undo")
  expect tab.value("Sill") == "35"
  tab.click("Redo")
  tab.reload()
  tab.click("Open tree 1")
  expect tab.texts(css(".slider b"))[2..] == ["30 cm", "0 cm", "Belly", "25 cm"]
}

test "a spillway keeps its settings when its crescent is moved, turned or resized" {
  tab = open_slope([notched(usual_at(10, 15), -60, 18)])
  pull(tab, (10.0, 15.0), (12.0, 14.0))
  tab.pointer_up()
  tab.type("Facing", "200")
  tab.click("Level the tips")
  tab.type("Radius", "300")
  tab.type("Bank height", "25")
  expect saved_plan(tab).crescents
    == [notched(Crescent { ..usual_at(12, 14), radius: 3, bank_cm: 25 }, -60, 18)]
}

test "lowering the bank lowers the sill as far as it must, and Undo raises both" {
  tab = open_card(slope_needing_300(), [notched(usual_at(10, 15), -60, 18)])
  tab.type("Bank height", "20")
  expect saved_plan(tab).crescents
    == [notched(Crescent { ..usual_at(10, 15), bank_cm: 20 }, -60, 15)]
  tab.click("Undo")
  expect saved_plan(tab).crescents == [notched(usual_at(10, 15), -60, 18)]
}

test "a bank's slider that's dragged down and back up leaves the sill alone" {
  tab = open_card(slope_needing_300(), [notched(usual_at(10, 15), -60, 18)])
  (slider, box) = (css(`[aria-label="Bank height"]`), tab.bounding_box("Bank height"))
  tab.point_at(slider, 0.4 * box.width, box.height / 2.0)
  tab.pointer_down()
  tab.point_at(slider, 1.0, box.height / 2.0)
  expect tab.value("Bank height") == "10"
  tab.point_at(slider, box.width - 1.0, box.height / 2.0)
  tab.pointer_up()
  expect saved_plan(tab).crescents
    == [notched(Crescent { ..usual_at(10, 15), bank_cm: 60 }, -60, 18)]
}

test "new trees and rows have no spillway" {
  tab = open_slope([notched(usual_at(10, 15), 0, 25)])
  tab.click("Plant trees")
  click_at(tab, 5.0, 5.0)
  expect saved_plan(tab).crescents.map(it => it.spillway is none) == [false, true]
  tab.click("Undo")
  tab.click("Lay out rows")
  tab.type("Bank height (cm)", "15")
  tab.click("Plant them")
  rows = saved_plan(tab).crescents
  expect rows.size > 1 and rows.all(it => it.spillway is none)
}

// The peg that's 60 degrees to the left is at 12.17, 15, and the one to the right at 7.83, 15.
test "the map has a notch at the peg, and the overflow leaves through it" {
  var plan = each(slope_needing_450(), plane(Plot { width: 60, length: 60 }, 6, 6, 0))
  plan.plant(notched(usual_at(10, 15), -60, 10))
  tab = open_plan(plan)
  bank = drawn(tab, ".tree .bank")
  expect not encloses(bank, 12.17, 15.0)
    and encloses(bank, 7.83, 15.0)
    and encloses(bank, 10.0, 16.25)
  [course] = rings_of(drawn(tab, ".stream")) else panic("there's one stream")
  expect course[1] == vec2(12.17, 15.0) and course[course.size - 1].y > F64(plan.plot.length)
}

test "an idle spillway has its notch too, but the overflow leaves by the western tip" {
  tab = open_card(slope_needing_450(), [notched(usual_at(10, 15), -60, 15)])
  expect not encloses(drawn(tab, ".tree .bank"), 12.17, 15.0)
  expect (rings_of(drawn(tab, ".stream"))[0][0] - vec2(7.5, 13.75)).length() < 0.5
}

test "the side view marks the sill's level, which a full pond stands at unless it's idle" {
  tab = open_card(slope_needing_450(), [notched(usual_at(10, 15), -60, 10)])
  expect rings_of(drawn(tab, ".sill"))[0][0].y == rings_of(drawn(tab, ".pool"))[0][0].y

  // The bank's top is 30 cm above the belly, and this sill is 37.5 cm above it.
  tab.type("Sill", "25")
  sill = rings_of(drawn(tab, ".sill"))[0][0].y
  expect 0.0 < sill < rings_of(drawn(tab, ".section .bank"))[0][1].y
  tab.click("Remove the spillway")
  expect tab.count(css(".sill")) == 0
}
