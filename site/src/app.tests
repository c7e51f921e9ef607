import test_tabs { css, open_tab }
import ./grove/slopes { fullest }
import ./pages { ledger_of, number_in, open_plan }

with test_tabs

test "the ledger accounts for all the rain, and agrees with the trees' labels" {
  tab = open_tab("/")
  [rain, soaked, at_trees, in_hollows, ran_off] = ledger_of(tab) else panic("it has five figures")

  // Of the 30 mm that fall on 44 m by 28 m, 16 soak in.
  expect (rain, soaked) == (30 * 44 * 28, 16 * 44 * 28)
  expect soaked + at_trees + in_hollows + ran_off == rain and in_hollows < 10

  bar = tab.bounding_box(css(".bar")).width
  expect tab.bounding_box(css(`.bar [data-fate="soaked"]`)).width.is_near(bar * 16.0 / 30.0, 1.0)

  // Each of the 14 labels is rounded by up to half a litre.
  expect (tab.texts(css(".tree-label")).sum(it => number_in(it)) - at_trees).abs() <= 7
}

test "the tally and the list agree with the map" {
  tab = open_tab("/")
  expect tab.texts(css(".tally > *"))
    == ["11 of 14 trees watered", "2 starved by the trees above", "1 with too shallow a basin"]

  // Tree 4 has a strip 5 m wide and 6.25 m long, which widens a little uphill, and its own 9.8 m².
  expect tab.texts(css("tbody tr")).has("4 43 m² 597 L Watered")
  expect tab.texts(css(".tree-label"))[3] == "597 L"

  // Tree 8 catches half as much again as it can hold.
  held = tab.texts(css(".tree-label"))[7]
  expect tab.texts(css("tbody tr")).has("8 93 m² {held} Watered")
}

test "every step fits a phone" {
  tab = open_tab("/")
  tab.resize(360, 740)
  for step in ["Ground", "Trees", "Storm", "Stakes"] {
    tab.click(step)
    expect not tab.overflows_horizontally(css("html"))
  }
}

test "the fullest plan opens, and says when it can take no more" {
  set_time_limit(120s)
  tab = open_plan(fullest(:slope))
  expect ledger_of(tab)[..2] == [300_000, 160_000]
  tab.press("n")
  expect tab.is_visible("A plan has room for 200 trees.") and tab.count(css(".tree")) == 200
  tab.click("Ground")
  for field in ["East (m)", "South (m)", "Height (m)"] { tab.type(field, "1") }

  tab.click("Add")
  expect tab.is_visible("A plan has room for 100 heights.") and tab.value("East (m)") == "1"
}

test "the page survives being used at random" {
  set_time_limit(180s)
  open_tab("/").run_random_steps(120)
}
