import test_tabs { BrowserTab, css, open_tab }
import ./grove/samples
import ./grove/slopes { dug, slope_needing_300, small_at }
import ./pages { ledger_of, number_in, open_slope, saved_plan }

with test_tabs

fn choose_file(tab: BrowserTab, name: Str, contents: [u8]) {
  tab.add_file(name, "application/json", contents)
  tab.click("Plan")
  tab.type(css(`input[type="file"]`), name)
}

test "a new plot slopes as its corners say, even with one left out" {
  tab = open_slope([small_at(10, 11)])
  tab.click("Plan")
  tab.click("New plot…")
  tab.type("Width, west to east (m)", "25")
  tab.type("North-west", "0")
  tab.type("South-east", "")
  tab.click("Replace this plan")
  expect tab.is_visible("It falls 8.0% toward 270° W.")
  expect tab.texts(css(".peg")) == ["0.00", "2.00", "0.00"]
  expect saved_plan(tab).crescents.is_empty() and ledger_of(tab)[0] == 30 * 25 * 20
}

test "a plan that's saved as a file opens again" {
  tab = open_slope([small_at(10, 11)])
  mine = saved_plan(tab)
  tab.click("Plan")
  tab.click("Save as a file")
  tab.click("Plan")
  tab.click("Open the example")
  expect tab.count(css(".tree")) == 14
  choose_file(tab, "mine.json", tab.downloads()[0].body)
  expect tab.count(css(".tree")) == 1 and saved_plan(tab) == mine
  tab.click("Undo")
  expect tab.count(css(".tree")) == 14
}

test "a file that isn't a plan changes nothing" {
  tab = open_slope([])
  choose_file(tab, "notes.json", "[1, 2]".bytes)
  expect tab.is_visible("notes.json isn't a plan from this page.") and tab.is_disabled("Undo")
}

test "a file keeps a dug floor, and one that's dug 21 cm is refused" {
  set_time_limit(120s)
  tab = open_slope([dug(small_at(10, 11), 8)])
  tab.click("Plan")
  tab.click("Save as a file")
  file = tab.downloads()[0].text()
  tab.click("Plan")
  tab.click("Open the example")
  choose_file(tab, "mine.json", file.bytes)
  choose_file(tab, "deep.json", file.replace(`"dug_cm":8`, `"dug_cm":21`).bytes)
  expect tab.is_visible("deep.json isn't a plan from this page.")
  expect saved_plan(tab).crescents == [dug(small_at(10, 11), 8)]
}

test "a plan that the example has replaced can still be opened after a reload" {
  tab = open_slope([small_at(10, 11)])
  mine = saved_plan(tab)
  tab.click("Plan")
  tab.click("Open the example")
  tab.reload()
  tab.click("Plan")
  tab.click("20 m by 20 m, 1 tree")
  expect saved_plan(tab) == mine
}

type Way = example | file | new_plot

fn replace_the_plan(tab: BrowserTab, way: Way) {
  match way {
    :file => choose_file(tab, "steep.json", json.encode(slope_needing_300(percent: 30)).bytes)
    :example => for label in ["Plan", "Open the example"] { tab.click(label) }
    :new_plot => for label in ["Plan", "New plot…", "Replace this plan"] { tab.click(label) }
  }
}

test "a plan that's replaced in any way, and then again in another tab, can still be opened" {
  set_time_limit(120s)
  first = open_slope([small_at(10, 11)])
  mine = saved_plan(first)
  replace_the_plan(first, each(Way.all))
  second = open_tab("/")
  replace_the_plan(second, each(Way.all))
  second.close()
  first.click("Plan")
  first.click("20 m by 20 m, 1 tree")
  expect saved_plan(first) == mine
}

fn start_plots(tab: BrowserTab, widths: [Int]) {
  for width in widths {
    tab.click("Plan")
    tab.click("New plot…")
    tab.type("Width, west to east (m)", "{width}")
    tab.click("Replace this plan")
  }
}

fn earlier_plans(tab: BrowserTab) -> List<Text> {
  tab.click("Plan")
  listed = tab.texts(css(".plan-menu small ~ button"))
  tab.press("escape")
  listed
}

fn open_earlier(tab: BrowserTab, name: Str) {
  tab.click("Plan")
  tab.click(name)
}

test "the menu has the last five plans that were replaced, newest first, and each just once" {
  set_time_limit(120s)
  tab = open_tab("/")
  start_plots(tab, [11, 12, 13, 14, 15, 16, 14, 17])
  expect earlier_plans(tab) == [14, 16, 15, 13, 12].map(width => "{width} m by 20 m, 0 trees")
}

test "opening one of five earlier plans keeps the oldest" {
  set_time_limit(120s)
  tab = open_slope([small_at(10, 11)])
  mine = saved_plan(tab)
  start_plots(tab, [11, 12, 13, 14, 15])
  open_earlier(tab, "14 m by 20 m, 0 trees")
  tab.reload()
  expect earlier_plans(tab)
    == [15, 13, 12, 11].map(width => "{width} m by 20 m, 0 trees") + ["20 m by 20 m, 1 tree"]
  open_earlier(tab, "20 m by 20 m, 1 tree")
  expect saved_plan(tab) == mine
}

// Those of the open plan and the earlier ones, apart from the example, which is always there.
fn widths_at_hand(tab: BrowserTab) -> List<Int> {
  open = [saved_plan(tab)].filter(it => it != samples.example()).map(it => Int(it.plot.width))
  (earlier_plans(tab).map(it => number_in(it)) + open).sorted()
}

test "whichever earlier plan is opened, and whatever is undone or redone, he still has them all" {
  set_time_limit(120s)
  tab = open_tab("/")
  start_plots(tab, [11, 12, 13, 14, 15, 16])
  if each(false, true) { open_earlier(tab, "Open the example") }
  had = widths_at_hand(tab)
  for at in [0, 3, 2] {
    open_earlier(tab, earlier_plans(tab)[at])
    expect widths_at_hand(tab) == had
  }

  for step in ["Undo", "Undo", "Redo", "Undo", "Undo"] {
    tab.click(step)
    expect widths_at_hand(tab) == had
  }

  tab.reload()
  expect widths_at_hand(tab) == had
}
