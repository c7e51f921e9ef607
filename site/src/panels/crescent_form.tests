import test_tabs { css }
import ../grove/slopes { bumpy, planted, slope_needing_300, small_at, usual_at }
import ../pages { click_at, open_card, open_plan, open_slope, saved_plan }

with test_tabs

test "each field changes the chosen crescent, and no other" {
  tab = open_card(slope_needing_300(), [small_at(5, 5), small_at(10, 11)])
  tab.type("Facing", "200")
  tab.type("Radius", "310")
  tab.type("Bank height", "40")
  tab.type("Dig the floor", "7")
  tab.type("East (m)", "12.25")
  tab.type("South (m)", "14")
  tab.press("enter")
  expect tab.texts(css(".slider b")) == ["200° S", "3.10 m", "40 cm", "7 cm"]
  changed = Crescent {
    id: 2,
    tree: Spot { east: 12.25, south: 14 },
    facing: 200,
    radius: 3.1,
    bank_cm: 40,
    dug_cm: 7,
  }

  expect saved_plan(tab).crescents == [small_at(5, 5), changed]
}

test "levelling the tips mends a crooked crescent" {
  tab = open_card(slope_needing_300(), [Crescent { ..small_at(10, 11), facing: 215 }])
  expect tab.texts(css(".verdict")) == ["Shallow"]
  tab.click("Level the tips")
  expect tab.texts(css(".verdict")) == ["Watered"] and tab.value("Facing") == "180"
}

// Straight downhill from 9, 10 is about 110 degrees, and the tips are level at 161.
const by_a_dip = bumpy([(10, 10, 0.6), (10, 13, 0.7)])

test "on rough ground, levelling the tips turns a crescent as far as it takes" {
  tab = open_card(by_a_dip, [usual_at(9, 10)])
  for facing in ["140", "161", "0"] {
    tab.type("Facing", facing)
    tab.click("Level the tips")
    expect tab.value("Facing") == "161" and tab.texts(css(".verdict")) == ["Watered"]
  }
}

test "on rough ground, planting and Level every crescent turn a crescent as far as it takes" {
  tab = open_plan(planted(by_a_dip, [usual_at(9, 10)]))
  tab.click("Level every crescent")
  expect saved_plan(tab).crescents.map(it => Int(it.facing)) == [161]
  tab.click("Open tree 1")
  tab.click("Remove")
  tab.click("Plant trees")
  click_at(tab, 9.0, 10.0)
  expect saved_plan(tab).crescents == [Crescent { ..usual_at(9, 10), facing: 161 }]
}

test "where no facing levels the tips, the card says so" {
  tab = open_card(bumpy([(8, 13, 1), (9, 11, 0.7)]), [usual_at(7, 13)])
  tab.click("Level the tips")
  expect tab.value("Facing") == "355" and tab.texts(css(".verdict")) == ["Shallow"]
  expect tab.texts(css(".advice"))[0]
    .ends_with(" L. Its tips can't be levelled here, so try another spot.")
}

test "a position off the plot is turned down, with the reason" {
  tab = open_card(slope_needing_300(), [small_at(10, 11)])
  tab.type("East (m)", "25")
  tab.press("enter")
  expect tab.is_visible("That's off the plot, which is 20 m by 20 m.")
  expect tab.value("East (m)") == "10.00" and tab.is_disabled("Undo")
}

test "every crescent can be levelled at once" {
  tab = open_slope([small_at(5, 11).turned(40), small_at(15, 11).turned(170)])
  tab.click("Level every crescent")
  expect tab.is_visible("2 of 2 trees watered")
}

test "the card gives a radius to the centimetre, as the sheet does" {
  tab = open_card(slope_needing_300(), [Crescent { ..small_at(10, 11), radius: 2.55 }])
  expect tab.texts(css(".slider b"))[1] == "2.55 m"
}
