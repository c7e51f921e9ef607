import test_tabs { css }
import ../grove/crescent { Crescent }
import ../grove/slopes { dug, notched, planted, slope_needing_450, usual_at }
import ../map/shapes { encloses, rings_of }
import ../pages {
  Litres, click_at, download_csv, drawn, figure, litres_on_card, open_card, open_plan, pull,
  saved_plan,
}

with test_tabs

const gentle_slope = slope_needing_450(north: 0.8)

test "digging the floor waters a shallow basin's tree, with no more earth to move" {
  tab = open_card(gentle_slope, [usual_at(10, 15)])
  expect (tab.attribute("Dig the floor", "min"), tab.attribute("Dig the floor", "max"))
    == (some("0"), some("20"))
  undug = litres_on_card(tab)
  expect (undug.held, undug.at_most) == (254, 254) and figure(tab, "Earth") == "1.30 m³"
  expect tab.texts(css(".verdict, .advice")) == [
    "Shallow",
    "It's 196 L short, and its basin can only hold 254 L. Make the crescent wider, or dig the floor.",
  ]
  for (depth, room) in [("5", 588), ("10", 906)] {
    tab.type("Dig the floor", depth)
    Litres { held, at_most, .. } = litres_on_card(tab)
    expect (held - room).abs() <= 5 and at_most == held and figure(tab, "Earth") == "1.30 m³"
    expect tab.texts(css(".verdict")) == ["Watered"]
  }
}

test "a wide crescent's hole comes to more earth than its bank" {
  tab = open_card(gentle_slope, [Crescent { ..usual_at(10, 15), radius: 4, bank_cm: 20 }])
  for (depth, room, earth) in [("5", 2450, "1.13 m³"), ("10", 3470, "2.06 m³")] {
    tab.type("Dig the floor", depth)
    expect (litres_on_card(tab).at_most - room).abs() <= 15 and figure(tab, "Earth") == earth
  }
}

test "on level ground, a basin can hold just what's dug out" {
  tab = open_card(slope_needing_450(north: 0), [usual_at(10, 15)])
  expect litres_on_card(tab).at_most == 0
  tab.type("Dig the floor", "10")
  expect (litres_on_card(tab).at_most - 644).abs() <= 5 and tab.count(css(".panel .alert")) == 0
}

test "a floor's depth outlasts any change and a reload, goes to the next tree, and is one step" {
  set_time_limit(120s)
  tab = open_card(gentle_slope, [usual_at(10, 15)])
  tab.type("Dig the floor", "8")
  pull(tab, (10.0, 15.0), (12.0, 14.0))
  tab.pointer_up()
  tab.type("Radius", "300")
  tab.type("Facing", "200")
  tab.click("Level the tips")
  tab.type("Bank height", "25")
  tab.reload()
  expect saved_plan(tab).crescents
    == [dug(Crescent { ..usual_at(12, 14), radius: 3, bank_cm: 25 }, 8)]
  tab.click("Plant trees")
  click_at(tab, 5.0, 5.0)
  tab.focus(css(`.tree[data-tree="2"]`))
  expect tab.value("Dig the floor") == "8"
  tab.type("Dig the floor", "3")
  expect saved_plan(tab).crescents.map(it => Int(it.dug_cm)) == [8, 3]
  tab.click("Undo")
  expect tab.value("Dig the floor") == "8"
}

test "rows take the newest crescent's depth" {
  tab = open_plan(planted(slope_needing_450(), [
    dug(usual_at(5, 15), 12), dug(usual_at(15, 15), 8),
  ]))
  tab.click("Lay out rows")
  tab.click("Plant them")
  rows = saved_plan(tab).crescents
  expect rows.size > 2 and rows.all(it => it.dug_cm == 8)
}

// The view runs from 1 m above the tips to 3.3 m below, and 40 cm of height take 56 pixels. So the
// cut is 78 pixels in, the bank's foot is at 240, and 10 cm lower its side meets the floor at 232.
test "the side view has the dug floor, with an upright cut and the bank's side running down to it" {
  tab = open_card(slope_needing_450(north: 0), [dug(usual_at(10, 15), 10)])
  soil = rings_of(drawn(tab, ".soil"))[0]
  (ground, floor) = (soil[0].y, soil[0].y + 14.0)
  sunk = soil.filter(it => ground < it.y < 128.0)
  expect sunk.all(it => it.y.is_near(floor, 0.02))
  expect sunk[0].x.is_near(78.1, 0.1) and sunk[sunk.size - 1].x.is_near(232.5, 0.1)
  rim = soil.filter(it => it.y == ground and 78.0 < it.x < 240.4).map(it => it.x)
  expect rim.size == 2 and rim[0] == sunk[0].x and rim[1].is_near(240.3, 0.1)
  tab.type("Dig the floor", "0")
  expect rings_of(drawn(tab, ".soil"))[0].all(it => it.y == ground or it.y == 128.0)
}

test "a dug floor's pond is drawn as much deeper, and reaches the cut even if it faces uphill" {
  tab = open_card(gentle_slope, [usual_at(10, 15)])
  expect tab.texts(css(".section text")) == ["8 cm deep"]
  tab.type("Dig the floor", "5")
  expect tab.texts(css(".section text")) == ["13 cm deep"]
  tab.type("Facing", "0")
  expect tab.texts(css(".section text")) == ["5 cm deep"]
  shore = rings_of(drawn(tab, ".pool"))[0][0]
  expect shore.x.is_near(78.1, 0.1)
    and not encloses(drawn(tab, ".soil"), shore.x + 5.0, shore.y + 3.0)
}

test "a dug basin with a spillway holds the room below its sill, and little with that on the ground" {
  tab = open_card(slope_needing_450(), [notched(dug(usual_at(10, 15), 10), -60, 5)])
  Litres { held, at_most, .. } = litres_on_card(tab)
  expect (held, at_most) == (792, 792) and tab.texts(css(".verdict, .panel .alert")) == ["Watered"]
  expect tab.texts(css(".section text")) == ["23 cm deep", "Sill"]
  expect download_csv(tab)[1].ends_with(",2.50,30,1.30,12.17,15.00,5,10")
  tab.click("Trees")
  tab.click("Open tree 1")
  tab.type("Position", "0")
  tab.type("Sill", "0")
  expect litres_on_card(tab).held == 22
  expect tab.texts(css(".advice"))[0].ends_with(" L. Raise the sill, or remove the spillway.")
}

test "a dug basin whose bank is off the plot leaks, and is told to move further in" {
  tab = open_card(slope_needing_450(), [dug(usual_at(10, 19.5), 10)])
  expect litres_on_card(tab).held == 180
  expect tab.texts(css(".verdict, .advice, .panel .alert")) == [
    "Shallow",
    "It's 270 L short, and its basin can only hold 180 L. It leaks where its bank is off the plot, so move it further in.",
    "Its bank crosses the edge of the plot.",
  ]
}
