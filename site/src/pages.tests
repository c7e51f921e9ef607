// Helpers for the page tests.
import test_tabs { BrowserTab, css }

// The path data of every shape that matches, as one path.
pub fn drawn(tab: BrowserTab, selector: Str) -> Text {
  List
    .filled_by(tab.count(css(selector)), i => {
      tab.attribute(css(":nth-child({i + 1} of {selector})"), "d") else ""
    })
    .join("")
}

// The whole number in a text such as "1,250 L".
pub fn number_in(text: Str) -> Int {
  text.replace(",", "").words().list().filter_map(word => word.to_int()).first()
    else panic("it has no number")
}

// The rain, and then what soaked in, is held at trees, is held in hollows and ran off.
pub fn ledger_of(tab: BrowserTab) -> List<Int> {
  tab.texts(css(".ledger dd")).map(it => number_in(it))
}
