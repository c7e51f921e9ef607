import test_tabs { css, wait }
import ../grove/slopes { small_at }
import ../pages { ledger_of, open_slope }

with test_tabs

test "the rain soaks in at first, then fills the basin, and only then overflows" {
  tab = open_slope([small_at(10, 11)])
  tab.type("Minute of the storm", "10")
  expect ledger_of(tab) == [2_000, 2_000, 0, 0, 0] and tab.is_visible("5 mm in 10 min")
  expect tab.count(css(".pond")) == 0 and tab.texts(css(".tree-label")) == ["0 L"]

  // By now, 4 mm have run off 46.3 m², or 46.5 in whole patches.
  tab.type("Minute of the storm", "30")
  expect tab.texts(css(".tree-label")) == ["186 L"] and tab.is_visible("Tree 1, waiting")
  expect tab.count(css(".pond")) == 1 and tab.count(css(".stream")) == 0
  tab.type("Minute of the storm", "50")
  expect tab.is_visible("Tree 1, watered") and tab.count(css(".stream")) == 1
}

test "the storm plays, pauses, and goes on to its end" {
  tab = open_slope([])
  tab.set_frame_rate(5)
  tab.click("Play the storm")
  wait(3s)
  tab.click("Pause")
  paused = ledger_of(tab)[0]
  expect 3_400 <= paused <= 4_200
  wait(2s)
  expect ledger_of(tab)[0] == paused
  tab.click("Play the storm")
  wait(7s)
  expect ledger_of(tab)[0] == 12_000 and tab.is_visible("Play the storm")
}

test "a change to the plan shows how the whole storm turns out" {
  tab = open_slope([])
  tab.click("Storm")
  tab.click("Play the storm")
  wait(500ms)
  tab.click("Sharp shower")
  expect tab.texts(css(".player b")) == ["15 mm in 20 min"] and tab.is_visible("Play the storm")
}
