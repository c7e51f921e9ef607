import test_tabs { BrowserTab, css }
import ../grove/plan { Elevation }
import ../grove/slopes { dug, four_corners, usual_at }
import ../pages { open_plan }

with test_tabs

fn open_card(north: Elevation, crescent: Crescent) -> BrowserTab {
  var plan = four_corners(north: north)
  plan.plant(crescent)
  tab = open_plan(plan)
  tab.click("Open tree 1")
  tab
}

// The bank's side meets the floor 46 cm from the string, and 1 cm above the ground there.
test "on a steep slope, the water is only as deep as it is at the foot of the bank" {
  tab = open_card(4.8, dug(Crescent { ..usual_at(10, 14), radius: 1.5, bank_cm: 35 }, 10))
  expect tab.texts(css(".section text, .advice")) == [
    "34 cm deep",
    "It's 25 L short, and its basin can only hold 425 L. Make the crescent wider, or dig the floor deeper.",
  ]
  expect tab.has_text(css(".panel .alert"), "it spills over the bank")
}

// That's 35 cm from the string, and 7 cm above the ground there.
test "so it is behind an undug one" {
  tab = open_card(4, usual_at(10.3, 15.4))
  expect tab.texts(css(".section text, .advice"))
    == ["23 cm deep", "It's 98 L short, and its basin can only hold 352 L. Make the bank higher."]
}
