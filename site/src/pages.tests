// Helpers for the page tests.
import json
import test_tabs { BrowserTab, css, open_blank_tab }
import ./grove/crescent { Crescent }
import ./grove/plan { Plan }
import ./grove/slopes { planted, slope_needing_300 }

// The path data of every shape that matches, as one path.
pub fn drawn(tab: BrowserTab, selector: Str) -> Text {
  List
    .filled_by(tab.count(css(selector)), i => {
      tab.attribute(css(":nth-child({i + 1} of {selector})"), "d") else ""
    })
    .join("")
}

// The whole number in a text such as "1,250 L".
pub fn number_in(text: Str) -> Int {
  text.replace(",", "").words().list().filter_map(word => word.to_int()).first()
    else panic("it has no number")
}

// The rain, and then what soaked in, is held at trees, is held in hollows and ran off.
pub fn ledger_of(tab: BrowserTab) -> List<Int> {
  tab.texts(css(".ledger dd")).map(it => number_in(it))
}

// Opens the page on an even slope with these crescents, where a tree needs 300 litres.
pub fn open_slope(crescents: [Crescent], percent: Int = 10) -> BrowserTab {
  open_plan(planted(slope_needing_300(percent), crescents))
}

pub fn open_plan(plan: Plan) -> BrowserTab {
  tab = open_blank_tab()
  tab.store(:local, "plan", json.encode(plan))
  tab.visit("/")
  tab
}

pub fn saved_plan(tab: BrowserTab) -> Plan {
  json.try_decode<Plan>(tab.stored(:local, "plan") else "") else panic("no plan is saved")
}

pub fn click_at(tab: BrowserTab, east: F64, south: F64) {
  tab.point_at(css("#map"), east, south)
  tab.pointer_down()
  tab.pointer_up()
}

// Presses at one point and moves to another, without letting go.
pub fn pull(tab: BrowserTab, from: (F64, F64), to: (F64, F64)) {
  tab.point_at(css("#map"), from.0, from.1)
  tab.pointer_down()
  tab.point_at(css("#map"), (from.0 + to.0) / 2.0, (from.1 + to.1) / 2.0)
  tab.point_at(css("#map"), to.0, to.1)
}
