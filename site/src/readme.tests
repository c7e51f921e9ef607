// Follows the steps of the example in README.md, and reads back each figure that it gives.
import test_tabs { BrowserTab, css, open_tab }
import ./pages { figure, ledger_of, rows_in }

with test_tabs

fn plant_in_the_middle_and_move(tab: BrowserTab, south: Str) {
  tab.press("n")
  tab.type("South (m)", south)
  tab.press("enter")
}

test "README.md's example goes from four heights to a printed sheet" {
  set_time_limit(120s)
  tab = open_tab("/")
  tab.click("Plan")
  tab.click("New plot…")
  tab.type("Width, west to east (m)", "20")
  tab.click("Replace this plan")
  expect tab.is_visible("It falls 10.0% toward 180° S.")

  tab.click("Trees")
  plant_in_the_middle_and_move(tab, "9")
  expect tab.texts(css(".verdict")) == ["Watered"] and figure(tab, "Held") == "684 L"

  tab.click("All trees")
  plant_in_the_middle_and_move(tab, "14")
  expect tab.texts(css(".verdict")) == ["Starved"] and figure(tab, "Held") == "343 L"
  expect tab.has_text(
    css(".advice"),
    "107 L short, since the hatched 49 m² above it are cut off by tree 1",
  )

  tab.click("Share water")
  tab.click("All trees")
  expect rows_in(tab, ".panel") == ["1 49 m² 484 L Watered", "2 25 m² 544 L Watered"]

  tab.click("Storm")
  expect tab.texts(css(".slider b")) == ["30 mm", "1 h", "450 L"] and tab.value("Soil") == "loam"
  expect ledger_of(tab) == [12_000, 6_400, 1_027, 0, 4_573]

  tab.click("Stakes")
  expect tab.is_visible("Print the sheet")
  tab.set_printing(true)
  expect tab.texts(css(".total")) == ["Earth to move for 2 crescents: 2.60 m³"]
  expect rows_in(tab, ".paper") == [
    "1 10.00, 9.00 10.00, 7.75 12.50, 7.75 10.00, 10.25 7.50, 7.75 2.50 m 30 cm 1.30 m³",
    "2 10.00, 14.00 10.00, 12.75 12.50, 12.75 10.00, 15.25 7.50, 12.75 2.50 m 30 cm 1.30 m³",
    "1 Belly 10.00, 10.25 22 cm",
  ]
}
