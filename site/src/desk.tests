import test_tabs { css, open_tab }
import ./page_helpers { begin_price, cell_of, open_job, prices, totals, type_price }

with test_tabs

test "an edit shows what it gained, and which stems it recut" {
  tab = open_job()
  expect tab.count(css(".gain")) == 0
  type_price(tab, 0, 1, "200")
  expect tab.texts(css(".gain")) == ["+$26.00"]
  expect tab.texts(css(".recut .name")) == ["Ash"]
  expect tab.has_text(css(".yard header"), "That edit recut 1 stem.")
  expect tab.attribute(css(".earlier span:last-child"), "style") == "left: 47.03%; width: 46.88%;"

  type_price(tab, 0, 1, "190")
  expect tab.texts(css(".gain")) == ["−$4.00"] and tab.count(css(".recut")) == 0
}

test "Undo and Redo step through the edits, by button or by key" {
  tab = open_job()
  expect tab.is_disabled("Undo") and tab.is_disabled("Redo")
  type_price(tab, 0, 0, "110")
  type_price(tab, 0, 1, "200")
  tab.press("ctrl+z")
  expect prices(tab) == ["110.00", "90.00"]
  tab.click("Undo")
  expect totals(tab)[0] == "$96.00" and tab.is_disabled("Undo")
  tab.press("ctrl+shift+z")
  tab.click("Redo")
  expect prices(tab) == ["110.00", "200.00"] and tab.is_disabled("Redo")
}

test "Undo's key is left to a price that's being typed" {
  tab = open_job()
  type_price(tab, 0, 0, "110")
  begin_price(tab, 0, 1, "5")
  tab.press("ctrl+z")
  tab.press("escape")
  expect prices(tab) == ["110.00", "90.00"]
}

test "two tabs share the job, and neither undoes or overwrites the other's edit" {
  first = open_job()
  second = open_tab("/")
  type_price(first, 0, 0, "110")
  begin_price(first, 0, 0, "120")
  type_price(second, 0, 1, "95")
  expect first.is_disabled("Undo")
  first.press_in(css(".prices input"), "enter")
  expect prices(first) == ["120.00", "95.00"] and prices(second) == ["120.00", "95.00"]
}

test "the stems are still recut when the browser can't save" {
  tab = open_job()
  tab.set_storage_full(true)
  type_price(tab, 0, 1, "200")
  expect totals(tab)[0] == "$122.00"
}
