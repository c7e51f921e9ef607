// Drags the sliders with a real pointer, since typing into one skips what a browser does in a drag.
import test_tabs { BrowserTab, css }
import ../grove/crescent { Crescent }
import ../grove/slopes { four_corners, usual_at }
import ../pages { open_plan, saved_plan }

with test_tabs

const thumb_width = 18.0

// How many pixels along a slider its thumb is at some amount.
fn place_of(tab: BrowserTab, slider: Str, amount: Int) -> F64 {
  [low, high] = ["min", "max"].filter_map(it => tab.attribute(slider, it)?.to_float())
    else panic("it has both ends")
  travel = tab.bounding_box(slider).width - thumb_width
  thumb_width / 2.0 + travel * (F64(amount) - low) / (high - low)
}

// Presses at the first amount and moves through the others, without letting go.
fn drag(tab: BrowserTab, slider: Str, amounts: [Int]) {
  for i, amount in amounts {
    tab.point_at(slider, place_of(tab, slider, amount), 10.0)
    if i == 0 { tab.pointer_down() }
  }
}

fn touch(tab: BrowserTab, slider: Str, amounts: [Int]) {
  tab.finger_down(slider, place_of(tab, slider, amounts[0]), 10.0)
  for amount in amounts[1..] { tab.finger_move(slider, place_of(tab, slider, amount), 10.0) }
}

fn shown(tab: BrowserTab, slider: Str) -> Text {
  tab.texts(css(`.slider:has([aria-label="` + slider + `"]) b`))[0]
}

fn open_card(crescent: Crescent) -> BrowserTab {
  var plan = four_corners()
  plan.plant(crescent)
  tab = open_plan(plan)
  tab.click("Open tree 1")
  tab
}

test "a radius of 2.25 m that's dragged up and back to 2.30 m is saved, as one step" {
  set_time_limit(120s)
  tab = open_plan(four_corners(north: 1.7))
  tab.click("Lay out rows")
  tab.type("Radius (m)", "2.25")
  tab.click("Plant them")
  tab.click("Open tree 3")
  drag(tab, "Radius", [230, 260, 230])
  tab.pointer_up()
  expect shown(tab, "Radius") == "2.30 m"
  tab.click("Undo")
  expect tab.count(css(".tree")) == 5 and shown(tab, "Radius") == "2.25 m"
  tab.click("Redo")
  tab.reload()
  tab.click("Open tree 3")
  expect shown(tab, "Radius") == "2.30 m"
}

test "so is a bank of 33 cm that's dragged up and back to 35 cm" {
  tab = open_card(Crescent { ..usual_at(10, 15), bank_cm: 33 })
  drag(tab, "Bank height", [35, 50, 35])
  tab.pointer_up()
  expect shown(tab, "Bank height") == "35 cm" and saved_plan(tab).crescents[0].bank_cm == 35
}

test "a touch that's interrupted puts its slider back" {
  tab = open_card(Crescent { ..usual_at(10, 15), radius: 4 })
  touch(tab, "Radius", [400, 300])
  expect shown(tab, "Radius") == "3.00 m"
  tab.cancel_touch()
  expect shown(tab, "Radius") == "4.00 m" and tab.value("Radius") == "400"
  expect tab.is_disabled("Undo")
}
