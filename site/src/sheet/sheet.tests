import test_tabs { css }
import ../grove/crescent { Crescent }
import ../grove/plot { Metres }
import ../grove/slopes { crescent_at }
import ../pages { open_slope }

with test_tabs

// The second faces east, so its left tip is to the north, where it's off the plot.
const two = [
  crescent_at(5, 11),
  Crescent { ..crescent_at(14, 2), facing: 90, radius: 3, bank_cm: 40 },
]

test "the sheet has each peg and the earth, as worked out by hand" {
  tab = open_slope(two)
  tab.click("Stakes")
  expect tab.texts(css("tbody tr")).filter(row => not row.is_empty()) == [
    "1 5.00, 11.00 5.00, 10.00 7.00, 10.00 5.00, 12.00 3.00, 10.00 2.00 m 25 cm 0.79 m³",
    "2 14.00, 2.00 12.50, 2.00 12.50, -1.00 15.50, 2.00 12.50, 5.00 3.00 m 40 cm 2.45 m³",
  ]
  expect tab.texts(css(".total, .caution"))
    == ["Earth to move for 2 crescents: 3.24 m³", "Tree 2. Its bank crosses the edge of the plot."]
  expect tab.texts(css(".panel hgroup > *"))
    == ["3.24 m³ of earth to move", "That's at least 54 wheelbarrows of 60 L."]
  expect tab.count(css(`.centre[cx="12.5"][cy="2"]`)) == 1
}

test "the download has the same figures" {
  tab = open_slope(two)
  tab.click("Stakes")
  tab.click("Download CSV")
  lines = tab.downloads()[0].text().lines()
  expect lines[0].starts_with("Tree,Tree east (m),Tree south (m),Centre east (m),")
  expect lines[0].ends_with(",Right tip south (m),Radius (m),Bank height (cm),Earth (m3)")
  expect lines[2] == "2,14.00,2.00,12.50,2.00,12.50,-1.00,15.50,2.00,12.50,5.00,3.00,40,2.45"
}

test "printing from any step gives the whole sheet, and nothing else" {
  tab = open_slope(
    List.filled_by(90, i => crescent_at(Metres.units(i % 10 * 200), Metres.units(i / 10 * 200)))
  )
  expect tab.is_visible("Undo")
  tab.set_printing(true)
  expect tab.is_visible("Staking sheet")
    and not tab.is_visible("Undo")
    and tab.is_visible(css(".paper ol"))
  expect tab.count(css("tbody tr"), showing: "0.79 m³") == 90
}

test "a plan with no trees has an empty sheet that says so" {
  tab = open_slope([])
  tab.click("Stakes")
  expect tab.is_visible("Plant some trees, and their pegs will be listed here.")
  expect tab.is_visible("0.00 m³ of earth to move")
}
