import test_tabs { css, open_tab }
import ../grove/crescent { Crescent }
import ../grove/plot { Metres }
import ../grove/slopes { dug, notched, slope_needing_300, small_at, usual_at }
import ../map/shapes { encloses }
import ../pages { download_csv, drawn, open_card, open_slope, rows_in }

with test_tabs

// The second faces east, so its left tip is to the north, where it's off the plot.
const two = [small_at(5, 11), Crescent { ..small_at(14, 2), facing: 90, radius: 3, bank_cm: 40 }]

test "the sheet has each peg and the earth, as worked out by hand" {
  tab = open_slope(two)
  tab.click("Stakes")
  expect rows_in(tab, ".paper") == [
    "1 5.00, 11.00 5.00, 10.00 7.00, 10.00 5.00, 12.00 3.00, 10.00 2.00 m 25 cm 0.79 m³",
    "2 14.00, 2.00 12.50, 2.00 12.50, -1.00 15.50, 2.00 12.50, 5.00 3.00 m 40 cm 2.45 m³",
  ]
  expect tab.texts(css(".total, .caution"))
    == ["Earth to move for 2 crescents: 3.24 m³", "Tree 2. Its bank crosses the edge of the plot."]
  expect tab.texts(css(".panel hgroup > *"))
    == ["3.24 m³ of earth to move", "That's at least 54 wheelbarrows of 60 L."]
  expect tab.count(css(`.centre[cx="12.5"][cy="2"]`)) == 1
}

const csv_headings = "Tree,Tree east (m),Tree south (m),Centre east (m),Centre south (m),"
  + "Left tip east (m),Left tip south (m),Belly east (m),Belly south (m),"
  + "Right tip east (m),Right tip south (m),Radius (m),Bank height (cm),Earth (m3),"
  + "Spillway east (m),Spillway south (m),Sill (cm),Floor dug (cm)"

test "the download has the sheet's figures" {
  lines = download_csv(open_slope(two))
  expect lines[0] == csv_headings
  expect lines[2] == "2,14.00,2.00,12.50,2.00,12.50,-1.00,15.50,2.00,12.50,5.00,3.00,40,2.45,,,,0"
}

test "printing from any step gives the whole sheet, and nothing else" {
  tab = open_slope(
    List.filled_by(90, i => small_at(Metres.units(i % 10 * 200), Metres.units(i / 10 * 200)))
  )
  expect tab.is_visible("Undo")
  tab.set_printing(true)
  expect tab.is_visible("Staking sheet")
    and not tab.is_visible("Undo")
    and tab.is_visible(css(".paper ol"))
  expect tab.count(css("tbody tr"), showing: "0.79 m³") == 90
}

test "a plan with no trees has an empty sheet that says so" {
  tab = open_slope([])
  tab.click("Stakes")
  expect tab.is_visible("Plant some trees, and their pegs will be listed here.")
  expect tab.is_visible("0.00 m³ of earth to move") and download_csv(tab) == [csv_headings]
}

const with_spillways = [
  notched(usual_at(10, 15), -60, 10), usual_at(4, 6), notched(usual_at(15, 6), 0, 23),
]

test "the sheet has each spillway's peg and sill, marks it, and says how to cut it" {
  tab = open_slope(with_spillways)
  tab.click("Stakes")
  expect rows_in(tab, ".spillways")
    == ["1 60° left 12.17, 15.00 10 cm", "3 Belly 15.00, 7.25 23 cm"]
  expect tab.texts(css(".total")) == ["Earth to move for 3 crescents: 3.90 m³"]
  marks = drawn(tab, ".spillway")
  expect tab.count(css(".spillway")) == 2
    and encloses(marks, 12.25, 15.05)
    and encloses(marks, 15.0, 7.35)
  expect tab.has_text(css(".panel ol"), "Line its floor and sides with stones")
  lines = download_csv(tab)
  expect lines[1].ends_with(",30,1.30,12.17,15.00,10,0") and lines[2].ends_with(",30,1.30,,,,0")
}

test "a plan with no spillways has no table of them, and no steps for them" {
  tab = open_slope(two)
  tab.click("Stakes")
  expect tab.count(css(".spillways, .spillway")) == 0 and tab.count(css(".panel li")) == 5
}

test "every column, spillway and dug floor is printed, on the width of A4" {
  set_time_limit(120s)
  tab = open_slope(
    List.filled_by(
      90,
      i => notched(
        dug(small_at(Metres.units(i % 10 * 200), Metres.units(i / 10 * 200)), 12),
        80,
        17,
      ),
    )
  )
  tab.resize(718, 1000)
  tab.set_printing(true)
  expect tab.count(css(".spillways tbody tr"), showing: "17 cm") == 90
  expect tab.count(css(".floors tbody tr"), showing: "12 cm") == 90
  expect tab.has_text(css(".paper ol"), "Build the bank from that earth first")
  expect tab.has_text(css(".paper ol"), "Cut a level notch 0.5 m wide")
  for heading in ["Earth", "Sill", "Floor dug"] {
    box = tab.bounding_box(css("th", text: heading))
    expect box.x + box.width <= 718.0
  }
}

test "the sheet has each dug floor's depth, and the hole's earth where that's more" {
  tab = open_slope([dug(Crescent { ..usual_at(10, 15), radius: 4, bank_cm: 20 }, 10)], percent: 4)
  tab.click("Stakes")
  expect rows_in(tab, ".paper") == [
    "1 10.00, 15.00 10.00, 13.00 14.00, 13.00 10.00, 17.00 6.00, 13.00 4.00 m 20 cm 2.06 m³",
    "1 10 cm",
  ]
  expect tab.texts(css(".total")) == ["Earth to move for 1 crescent: 2.06 m³"]
  expect tab.has_text(css(".panel ol"), "Build the bank from that earth first")
  expect download_csv(tab)[1].ends_with(",20,2.06,,,,10")
}

test "the sheet lists only the dug floors, whose pegs are where they were" {
  pegs = open_slope(with_spillways)
  pegs.click("Stakes")
  undug = pegs.texts(css(".pin-first tbody tr, .spillways tbody tr"))
  pegs.close()
  tab = open_slope([dug(with_spillways[0], 5), with_spillways[1], dug(with_spillways[2], 10)])
  tab.click("Stakes")
  expect tab.texts(css(".pin-first tbody tr, .spillways tbody tr")) == undug and undug.size >= 5
  expect rows_in(tab, ".floors") == ["1 5 cm", "3 10 cm"]
}

test "the example's sheet says nothing of digging floors" {
  tab = open_tab("/")
  tab.click("Stakes")
  expect tab.is_visible("18.20 m³ of earth to move")
  expect not ["floor", "dug"].any(word => tab.screen().lower_ascii().contains(word))
}

test "a table on the sheet follows its own order, and an Undo" {
  tab = open_card(slope_needing_300(), [dug(usual_at(4, 6), 5), dug(usual_at(15, 6), 10)])
  tab.type("Dig the floor", "12")
  tab.click("Stakes")
  for _ in 0..2 { tab.click(css(".floors th button", text: "No.")) }

  expect rows_in(tab, ".floors") == ["2 12 cm", "1 5 cm"]
  tab.click("Undo")
  expect rows_in(tab, ".floors") == ["2 10 cm", "1 5 cm"]
}
