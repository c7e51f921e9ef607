import random
import test_tabs { css }
import ../grove/plot { Metres }
import ../grove/slopes { small_at, usual_at }
import ../pages { click_at, open_slope, pull, saved_plan }

with test_tabs

test "a dragged tree shows its water as it goes, and is one step to undo" {
  tab = open_slope([small_at(5, 2)])
  expect tab.is_visible("Tree 1, thirsty")
  pull(tab, (5.5, 2.0), (12.5, 14.0))
  expect tab.is_visible("Tree 1, watered") and saved_plan(tab).crescents == [small_at(5, 2)]
  tab.pointer_up()
  expect saved_plan(tab).crescents == [small_at(12, 14)]
  tab.click("Undo")
  expect saved_plan(tab).crescents == [small_at(5, 2)] and tab.is_disabled("Undo")
}

test "a tree that's dragged past the edge stops at it" {
  tab = open_slope([small_at(5, 5)])
  pull(tab, (5.0, 5.0), (-4.0, 8.0))
  tab.pointer_up()
  expect saved_plan(tab).crescents == [small_at(0, 8)]
}

test "a click chooses a tree without moving it, and its knob turns it" {
  tab = open_slope([small_at(10.04, 10)])
  click_at(tab, 10.0, 10.0)
  expect tab.is_visible("Tree 1") and tab.is_disabled("Undo")
  pull(tab, (10.0, 7.7), (16.04, 4.0))
  tab.pointer_up()
  expect saved_plan(tab).crescents == [small_at(10.04, 10).turned(45)]
  click_at(tab, 3.0, 17.0)
  expect tab.count(css(".knob")) == 0 and tab.count(css(".tree")) == 1
}

test "clicks plant trees that face downhill, until planting is done" {
  tab = open_slope([])
  expect tab.is_visible("No trees yet")
  tab.click("Plant trees")
  click_at(tab, 5.0, 12.0)
  click_at(tab, -0.7, 5.0)
  click_at(tab, 15.0, 12.0)
  tab.click("Done planting")
  click_at(tab, 10.0, 17.0)
  expect saved_plan(tab).crescents == [usual_at(5, 12), Crescent { ..usual_at(15, 12), id: 2 }]
}

test "a finger drags a tree, unless the touch is interrupted" {
  tab = open_slope([small_at(5, 5)])
  tab.finger_down(css("#map"), 5.0, 5.0)
  tab.finger_move(css("#map"), 12.0, 12.0)
  tab.cancel_touch()
  expect tab.value("East (m)") == "5.00" and tab.is_disabled("Undo")
  tab.finger_down(css("#map"), 5.0, 5.0)
  tab.finger_move(css("#map"), 12.0, 12.0)
  tab.finger_up()
  expect saved_plan(tab).crescents == [small_at(12, 12)]
}

test "zoomed in, a drag on the ground pans and plants nothing, and a click still lands true" {
  tab = open_slope([])
  tab.click("Plant trees")
  tab.click("Zoom in")
  test_tabs.wait(1s)
  pull(tab, (10.0, 10.0), (10.0, 12.0))
  tab.pointer_up()
  test_tabs.wait(2s)
  click_at(tab, 9.0, 7.0)
  expect saved_plan(tab).crescents == [usual_at(9, 7)]
}

test "the arrow keys move the tree that has the focus" {
  tab = open_slope([small_at(10, 11)])
  click_at(tab, 10.0, 11.0)
  tab.press("left")
  tab.press("shift+down")
  expect saved_plan(tab).crescents == [small_at(9.9, 12)]
}

test "an arrow key moves a tree by just 10 cm, even if it was measured to the centimetre" {
  tab = open_slope([small_at(6.25, 11.04)])
  tab.focus(css("#tree-1"))
  tab.press("up")
  expect saved_plan(tab).crescents == [small_at(6.25, 10.94)]
}

table Arrow | east: Int | south: Int {
  left      | -1        | 0
  right     | 1         | 0
  up        | 0         | -1
  down      | 0         | 1
}

test "each arrow moves any tree its own way and no other, as far as the edge" {
  set_time_limit(120s)
  var rng = random.new(1)
  starts =
    [(0, 1), (1995, 2000), (42, 1937)] + List.filled_by(5, _ => (rng.below(2001), rng.below(2001)))
  tab = open_slope(starts.map(((x, y)) => small_at(Metres.units(x), Metres.units(y))))
  for i, start in starts {
    tab.focus(css("#tree-{i + 1}"))
    var x = start.0, y = start.1
    for arrow in Arrow.all {
      cm = if rng.chance(0.5) { 100 } else { 10 }
      tab.press(if cm == 100 { "shift+{arrow.name}" } else { arrow.name })
      (x, y) = ((x + arrow.east * cm).clamp(0, 2000), (y + arrow.south * cm).clamp(0, 2000))
      expect saved_plan(tab).crescents[i].tree
        == Spot { east: Metres.units(x), south: Metres.units(y) }
    }
  }
}

test "a press that's let go outside the map, or joined by a second finger, plants nothing" {
  tab = open_slope([])
  tab.click("Plant trees")
  pull(tab, (2.0, 2.0), (-12.0, 15.0))
  tab.pointer_up()
  tab.point_at(css("#map"), 5.0, 5.0)
  expect tab.count(css(".sapling")) == 1
  tab.finger_down(css("#map"), 5.0, 5.0)
  tab.finger_down(css("#map"), 12.0, 12.0, finger: 2)
  tab.finger_up(finger: 2)
  tab.finger_up()
  expect tab.count(css(".tree")) == 0
}
