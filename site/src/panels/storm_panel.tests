import test_tabs { css }
import ../grove/slopes { small_at }
import ../pages { ledger_of, open_slope }

with test_tabs

test "the storm and the soil decide what soaks into 400 m²" {
  tab = open_slope([])
  tab.click("Storm")
  tab.click("Long winter rain")
  expect ledger_of(tab) == [16_000, 14_400, 0, 0, 1_600]
  tab.type("Soil", "Crusted clay")
  expect ledger_of(tab) == [16_000, 6_000, 0, 0, 10_000]
  tab.type("Rain", "20")
  tab.type("Lasting", "90")
  expect ledger_of(tab) == [8_000, 3_600, 0, 0, 4_400]
  expect tab.has_text(css(".soaking"), "So 9 mm soak in, and 11 mm run.")
  expect tab.is_visible("20 mm in 1 h 30") and tab.value("Minute of the storm") == "90"
  expect tab.count(css(`[aria-pressed="true"]`)) == 0
}

test "a tree is judged by the storm and by what it needs" {
  tab = open_slope([small_at(10, 11)])
  tab.click("Storm")

  // In the shower, 5.7 mm run off 46.3 m², which is 262 litres.
  tab.click("Sharp shower")
  expect tab.is_visible("Tree 1, thirsty") and tab.count(css(".stream")) == 0
  tab.type("A tree needs", "250")
  expect tab.is_visible("1 of 1 tree watered")
  tab.click("Cloudburst")
  tab.type("A tree needs", "400")
  expect tab.is_visible("Tree 1, shallow") and tab.count(css(".stream")) == 1
}
