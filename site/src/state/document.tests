import test_tabs { css, open_blank_tab, open_tab }

with test_tabs

test "a removal can be undone and redone, and outlasts a reload" {
  set_time_limit(120s)
  tab = open_tab("/")
  expect tab.is_disabled("Undo")
  tab.click("Open tree 1")
  tab.click("Remove")

  // Tree 6 was starved by that one.
  expect tab.is_visible("11 of 13 trees watered")
  tab.click("Undo")
  expect tab.is_visible("11 of 14 trees watered") and tab.is_disabled("Undo")
  tab.click("Redo")
  tab.reload()
  expect tab.is_visible("11 of 13 trees watered")
}

test "a second tab follows the first, and can't undo over its work" {
  set_time_limit(120s)
  (first, second) = (open_tab("/"), open_tab("/"))
  second.click("Open tree 2")
  second.click("Remove")
  first.click("Open tree 3")
  first.click("Remove")
  expect second.count(css(".tree")) == 12 and second.is_disabled("Undo")
}

test "a damaged save is reported" {
  tab = open_blank_tab()
  tab.store(:local, "plan", `{"plot":7}`)
  tab.visit("/")
  expect tab.is_visible("The saved plan couldn't be read, so this is the example.")
}

test "work goes on when the browser has no room to save it" {
  tab = open_tab("/")
  tab.set_storage_full(true)
  tab.click("Open tree 1")
  tab.click("Remove")
  expect tab.count(css(".tree")) == 13
}
