// Drags the sliders with a real pointer, since typing into one skips what a browser does in a drag.
import test_tabs { BrowserTab, css }
import ../grove/crescent { Crescent }
import ../grove/slopes { notched, slope_needing_450, usual_at }
import ../pages { open_card, open_plan, saved_plan }
import ../water/storm { Storm }

with test_tabs

const thumb_width = 18.0

// How many pixels along a slider its thumb is at some amount.
fn place_of(tab: BrowserTab, slider: Str, amount: Int) -> F64 {
  [low, high] = ["min", "max"].filter_map(it => tab.attribute(slider, it)?.to_float())
    else panic("it has both ends")
  travel = tab.bounding_box(slider).width - thumb_width
  thumb_width / 2.0 + travel * (F64(amount) - low) / (high - low)
}

// Presses at the first amount and moves through the others, without letting go.
fn drag(tab: BrowserTab, slider: Str, amounts: [Int]) {
  for i, amount in amounts {
    tab.point_at(slider, place_of(tab, slider, amount), 10.0)
    if i == 0 { tab.pointer_down() }
  }
}

fn touch(tab: BrowserTab, slider: Str, amounts: [Int]) {
  tab.finger_down(slider, place_of(tab, slider, amounts[0]), 10.0)
  for amount in amounts[1..] { tab.finger_move(slider, place_of(tab, slider, amount), 10.0) }
}

fn shown(tab: BrowserTab, slider: Str) -> Text {
  tab.texts(css(`.slider:has([aria-label="` + slider + `"]) b`))[0]
}

// Each slider that's on show, with its two ends and its step.
fn ranges(tab: BrowserTab) -> List<Text> {
  tab.texts(css(".slider span")).map(slider => {
    [low, high, step] = ["min", "max", "step"].filter_map(it => tab.attribute(slider, it))
      else panic("it has both ends and a step")
    "{slider}: {low} to {high} by {step}"
  })
}

// A radius is in centimetres here, and a position to the left is negative.
test "each slider has its own ends and step" {
  tab = open_card(slope_needing_450(), [notched(usual_at(10, 15), 0, 10)])
  expect ranges(tab) == [
    "Facing: 0 to 359 by 1",
    "Radius: 150 to 600 by 10",
    "Bank height: 10 to 60 by 5",
    "Dig the floor: 0 to 20 by 1",
    "Position: -80 to 80 by 10",
    "Sill: 0 to 25 by 1",
  ]
  tab.click("Storm")
  expect ranges(tab)
    == ["Rain: 1 to 100 by 1", "Lasting: 10 to 480 by 10", "A tree needs: 50 to 2000 by 50"]
}

test "a radius of 2.25 m that's dragged up and back to 2.30 m is saved, as one step" {
  set_time_limit(120s)
  tab = open_plan(slope_needing_450(north: 1.7))
  tab.click("Lay out rows")
  tab.type("Radius (m)", "2.25")
  tab.click("Plant them")
  tab.click("Open tree 3")
  drag(tab, "Radius", [230, 260, 230])
  tab.pointer_up()
  expect shown(tab, "Radius") == "2.30 m"
  tab.click("Undo")
  expect tab.count(css(".tree")) == 5 and shown(tab, "Radius") == "2.25 m"
  tab.click("Redo")
  tab.reload()
  tab.click("Open tree 3")
  expect shown(tab, "Radius") == "2.30 m"
}

test "a bank of 33 cm that's dragged up and back to 35 cm is saved" {
  tab = open_card(slope_needing_450(), [Crescent { ..usual_at(10, 15), bank_cm: 33 }])
  drag(tab, "Bank height", [35, 50, 35])
  tab.pointer_up()
  expect shown(tab, "Bank height") == "35 cm" and saved_plan(tab).crescents[0].bank_cm == 35
}

test "a touch that's interrupted puts its slider back" {
  tab = open_card(slope_needing_450(), [Crescent { ..usual_at(10, 15), radius: 4 }])
  touch(tab, "Radius", [400, 300])
  expect shown(tab, "Radius") == "3.00 m"
  tab.cancel_touch()
  expect shown(tab, "Radius") == "4.00 m" and tab.value("Radius") == "400"
  expect tab.is_disabled("Undo")
}

type Ending = let_go | let_go_elsewhere | lift_finger | interrupt

// Wherever a slider's steps allow it, this plan's figure is between two of them.
fn open_between_steps() -> BrowserTab {
  var plan = slope_needing_450()
  plan.plant(notched(Crescent { ..usual_at(10, 15), radius: 2.25, bank_cm: 33 }, 0, 10))
  plan.weather.storm = Storm { mm: 30, minutes: 65 }
  plan.weather.need = 475
  open_plan(plan)
}

fn slide(tab: BrowserTab, slider: Str, amounts: [Int], ending: Ending) {
  if ending is :let_go | :let_go_elsewhere {
    drag(tab, slider, amounts)
  } else {
    touch(tab, slider, amounts)
  }

  if ending == :let_go_elsewhere {
    tab.point_at(slider, place_of(tab, slider, amounts[amounts.size - 1]), -200.0)
  }

  match ending {
    :let_go | :let_go_elsewhere => tab.pointer_up()
    :lift_finger => tab.finger_up()
    :interrupt => tab.cancel_touch()
  }
}

// Redo shows the plan that was saved, so it would differ from one that was only on show.
test "however any slide ends, the plan that's shown is the one that's saved" {
  set_time_limit(120s)
  (tab, ending) = (open_between_steps(), each(Ending.all))
  tab.click(each("Open tree 1", "Storm"))
  (original, at_first) = (saved_plan(tab), tab.texts(css(".slider")))
  for slider in tab.texts(css(".slider span")) {
    [start, far] = [tab.value(slider), tab.attribute(slider, "max") else ""].filter_map(
      it => it.to_int()
    ) else panic("it has a value and an end")
    for amounts in [[start, far, start], [start, far, far]] {
      slide(tab, slider, amounts, ending)
      seen = tab.texts(css(".slider"))
      if ending == :interrupt {
        expect seen == at_first
      } else if amounts[2] == far {
        expect seen != at_first
      }

      expect (slider, saved_plan(tab) == original) == (slider, seen == at_first)
      if seen != at_first {
        for step in ["Undo", "Redo"] { tab.click(step) }

        expect tab.texts(css(".slider")) == seen
        tab.click("Undo")
      }

      expect saved_plan(tab) == original and tab.is_disabled("Undo")
    }
  }
}

test "printing in the middle of a slide puts it back, so the sheet has the plan that's saved" {
  tab = open_card(slope_needing_450(), [usual_at(10, 15)])
  drag(tab, "Radius", [250, 400])
  tab.set_printing(true)
  tab.set_printing(false)
  tab.pointer_up()
  tab.click("Trees")
  tab.click("Open tree 1")
  expect shown(tab, "Radius") == "2.50 m" and tab.is_disabled("Undo")
}
