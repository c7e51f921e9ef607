// Helpers for the page tests.
import json
import test_tabs { BrowserTab, css, open_blank_tab }
import ./grove/crescent { Crescent }
import ./grove/plan { Plan }
import ./grove/slopes { planted, slope_needing_300 }

// The path data of every shape that matches, as one path.
pub fn drawn(tab: BrowserTab, selector: Str) -> Text {
  List
    .filled_by(tab.count(css(selector)), i => {
      tab.attribute(css(":nth-child({i + 1} of {selector})"), "d") else ""
    })
    .join("")
}

// The whole number in a text such as "1,250 L".
pub fn number_in(text: Str) -> Int {
  text.replace(",", "").words().list().filter_map(word => word.to_int()).first()
    else panic("it has no number")
}

// The rain, and then what soaked in, is held at trees, is held in hollows and ran off.
pub fn ledger_of(tab: BrowserTab) -> List<Int> {
  tab.texts(css(".ledger dd")).map(it => number_in(it))
}

// The rows of the tables in some part of the page.
pub fn rows_in(tab: BrowserTab, selector: Str) -> List<Text> {
  tab.texts(css("{selector} tbody tr")).filter(row => not row.is_empty())
}

// The figure on a tree's card whose label begins with these words, such as "Earth".
pub fn figure(tab: BrowserTab, label: Str) -> Text { figure_row(tab, label).1 }

pub data Litres { runoff: Int, from_above: Int, held: Int, at_most: Int, spilled: Int }

// What a card says of a tree whose only water is its runoff and any overflow from above.
pub fn litres_on_card(tab: BrowserTab) -> Litres {
  expect not tab.is_visible("From a hollow or shared pond")
  Litres {
    runoff: number_in(figure(tab, "Runoff")),
    from_above: number_in(figure(tab, "Overflow from above")),
    held: number_in(figure(tab, "Held")),
    at_most: number_in(figure_row(tab, "Held").0),
    spilled: number_in(figure(tab, "Spilled")),
  }
}

// The whole label, and the figure beside it.
fn figure_row(tab: BrowserTab, label: Str) -> (Text, Text) {
  labels = tab.texts(css(".figures dt"))
  at = labels.find_where(it => it.starts_with(label)) else panic("the card has no such figure")
  (labels[at], tab.texts(css(".figures dd"))[at])
}

// Opens the page on an even slope with these crescents, where a tree needs 300 litres.
pub fn open_slope(crescents: [Crescent], percent: Int = 10) -> BrowserTab {
  open_plan(planted(slope_needing_300(percent), crescents))
}

pub fn open_plan(plan: Plan) -> BrowserTab {
  tab = open_blank_tab()
  tab.store(:local, "plan", json.encode(plan))
  tab.visit("/")
  tab
}

// Opens the page with these crescents planted, at the card of the last one.
pub fn open_card(plan: Plan, crescents: [Crescent]) -> BrowserTab {
  tab = open_plan(planted(plan, crescents))
  tab.click("Open tree {crescents.size}")
  tab
}

pub fn saved_plan(tab: BrowserTab) -> Plan {
  json.try_decode<Plan>(tab.stored(:local, "plan") else "") else panic("no plan is saved")
}

// Goes to the Stakes step, and returns the lines of the file that it downloads.
pub fn download_csv(tab: BrowserTab) -> List<Text> {
  tab.click("Stakes")
  tab.click("Download CSV")
  tab.downloads()[0].text().lines().map(line => "{line}")
}

pub fn click_at(tab: BrowserTab, east: F64, south: F64) {
  tab.point_at(css("#map"), east, south)
  tab.pointer_down()
  tab.pointer_up()
}

// Presses at one point and moves to another, without letting go.
pub fn pull(tab: BrowserTab, from: (F64, F64), to: (F64, F64)) {
  tab.point_at(css("#map"), from.0, from.1)
  tab.pointer_down()
  tab.point_at(css("#map"), (from.0 + to.0) / 2.0, (from.1 + to.1) / 2.0)
  tab.point_at(css("#map"), to.0, to.1)
}
