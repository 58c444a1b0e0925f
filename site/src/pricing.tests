import test_tabs { BrowserTab, css, open_blank_tab, open_tab }
import ./page_helpers {
  begin_price, cell_of, enter, errors, open_job, paste_rows, prices, show_grade, totals, type_price,
}
import ./sample { sample_job }

with test_tabs

test "each grade has its own grid, and its share of the volume" {
  tab = open_job()
  expect tab.texts(css(".prices thead th")) == ["Small end", "3.0 m", "4.0 m"]
  expect prices(tab) == ["100.00", "90.00"]
  expect tab.texts(css(".pricing [role=tab] small")) == ["82%", "18%"]
  show_grade(tab, "Pulp")
  expect tab.texts(css(".prices td")) == ["8+ cm", "30.00"]
}

test "a new price recuts the stems, and is still there after a reload" {
  tab = open_job()
  type_price(tab, 0, 1, "200")
  expect tab.texts(css(".yard .length")) == ["4.0", "2.0", "3.0", "2.0"]
  expect totals(tab)[0] == "$122.00"
  tab.reload()
  expect prices(tab) == ["100.00", "200.00"] and totals(tab)[0] == "$122.00"
}

test "a cell that's cleared or set to zero isn't bought" {
  tab = open_job()
  type_price(tab, 0, 0, "0")
  expect prices(tab) == ["", "90.00"]
  tab.click(cell_of("prices", 0, 1))
  tab.press("delete")
  expect prices(tab) == ["", ""]
  expect tab.texts(css(".yard .length")) == ["2.0", "2.0", "2.0", "2.0"]
}

test "what isn't a price changes nothing" {
  set_time_limit(120s)
  tab = open_job()
  for typed in ["lots", "-5", "100000", "1.234", "$$48", "-48", "$-48", "48$", "$", "$1,000"] {
    type_price(tab, 0, 0, typed)
    expect tab.attribute(css(".prices input"), "aria-invalid") == "true"
    tab.press("escape")
    expect prices(tab) == ["100.00", "90.00"] and totals(tab)[0] == "$96.00"
  }
}

test "a half-typed price stays with its own grade" {
  tab = open_job()
  begin_price(tab, 0, 0, "110")
  show_grade(tab, "Pulp")
  expect prices(tab) == ["30.00"]
  begin_price(tab, 0, 0, "oops")
  show_grade(tab, "Sawlog")
  expect prices(tab) == ["110.00", "90.00"]
}

test "a block from a spreadsheet lands from the cursor on" {
  tab = open_tab("/")
  show_grade(tab, "Pulp")
  tab.click(cell_of("prices", 1, 1))
  tab.paste(css(".prices [role=grid]"), "41\t42.5\n43\t\n")
  expect prices(tab) == ["32.00", "34.00", "35.00", "34.00", "41.00", "42.50", "", "43.00", ""]
}

test "prices that are pasted on the class names are refused, and leave nothing to undo" {
  tab = open_tab("/")
  show_grade(tab, "Pulp")
  paste_rows(tab, [["41", "42", "43"], ["44", "45", "46"]])
  expect prices(tab) == ["32.00", "34.00", "35.00", "34.00", "36.00", "37.00", "", "", ""]
  expect tab.is_disabled("Undo")
  expect tab.has_text(css("body"), "Click the first price and paste again.")

  tab.click(cell_of("prices", 0, 0))
  paste_rows(tab, [["41", "42", "43"], ["44", "45", "46"]])
  expect prices(tab) == ["41.00", "42.00", "43.00", "44.00", "45.00", "46.00", "", "", ""]
  expect not tab.has_text(css("body"), "paste again")
}

test "a block that has the class names too can be pasted on them" {
  tab = open_tab("/")
  show_grade(tab, "Pulp")
  paste_rows(tab, [["7-14", "41", "42", "43"], ["14-50", "44", "45", "46"]])
  expect prices(tab) == ["41.00", "42.00", "43.00", "44.00", "45.00", "46.00", "", "", ""]
}

test "a mill's dollar signs and dashes can be pasted, as one step of Undo" {
  tab = open_tab("/")
  show_grade(tab, "Pulp")
  tab.click(cell_of("prices", 0, 0))
  paste_rows(tab, [["$41.00", " $ 42.5 ", "43"], ["-", "$-", "$0"]])
  expect prices(tab) == ["41.00", "42.50", "43.00", "", "", "", "", "", ""]
  tab.click("Undo")
  expect prices(tab) == ["32.00", "34.00", "35.00", "34.00", "36.00", "37.00", "", "", ""]
  expect tab.is_disabled("Undo")
}

test "a dollar sign or a dash can be typed" {
  tab = open_job()
  type_price(tab, 0, 0, "$48")
  type_price(tab, 0, 1, "-")
  expect prices(tab) == ["48.00", ""]
}

test "one cell that isn't a price stops the whole paste" {
  tab = open_job()
  tab.click(cell_of("prices", 0, 0))
  for pasted in ["$$48", "-48", "$-48", "48$", "$100000"] {
    paste_rows(tab, [["$41", pasted]])
    expect prices(tab) == ["100.00", "90.00"] and tab.is_disabled("Undo")
  }

  expect tab.has_text(css(".prices"), "4.0 m: must be from 0 to 99,999.99")
}

test "on a phone, a tap opens a price for typing" {
  tab = open_blank_tab()
  tab.add_touch_screen()
  tab.visit("/")
  tab.tap(cell_of("prices", 0, 1))
  tab.type(css(".prices input"), "70")
  tab.tap(cell_of("prices", 0, 2))
  expect tab.value(css(".prices input")) == "72.00" and prices(tab)[1] == "70.00"
}

test "on a phone, a tap on the cell below saves a price, as one step of Undo" {
  set_time_limit(120s)
  tab = open_job(job: sample_job(), is_on_phone: true)
  tab.tap(cell_of("prices", 1, 1))
  tab.type(css(".prices input"), "99")
  tab.tap(cell_of("prices", 2, 1))
  expect prices(tab)[7] == "99.00" and totals(tab)[0] == "$1,276.99"
  tab.tap("Undo")
  expect totals(tab)[0] == "$1,263.34" and tab.is_disabled("Undo")
}

test "on a phone, a tap on the cell below says that a price was refused" {
  set_time_limit(120s)
  tab = open_job(job: sample_job(), is_on_phone: true)
  tab.tap(cell_of("prices", 1, 1))
  tab.type(css(".prices input"), "99,5")
  tab.tap(cell_of("prices", 2, 1))
  expect prices(tab)[7] == "78.00" and tab.is_disabled("Undo")
  expect errors(tab) == ["“99,5” wasn't kept. 3.7 m: This isn't in the right format."]
}

test "on a phone, every price is kept while tapping down a column" {
  set_time_limit(120s)
  var job = sample_job()
  for grade in 0..3 {
    for cell in job.mill.cells_of(grade) { job.mill.set_price(cell, 0) }
  }

  tab = open_job(job: job, is_on_phone: true)
  for row, dollars in [76, 92, 104, 114, 120, 122] {
    tab.tap(cell_of("prices", row, 3))
    tab.type(css(".prices input"), "{dollars}")
  }

  tab.press("enter")
  expect tab.texts(css(".prices td:nth-child(5)"))
    == ["76.00", "92.00", "104.00", "114.00", "120.00", "122.00"]
  expect totals(tab)[0] == "$1,184.25" and tab.is_visible("In 27 logs")
}

// Sawlog 3.7 m at 20–24 cm is left open, with an entry that has been refused.
fn open_with_refused_price() -> BrowserTab {
  tab = open_tab("/")
  type_price(tab, 1, 1, "99,5")
  tab
}

test "a refused price is dropped when its grade gets a new length, in this tab or another" {
  set_time_limit(120s)
  tab = open_with_refused_price()
  editor = if each(false, true) { open_tab("/") } else { tab }
  editor.click("Edit grade")
  enter(editor, css("#lengths"), "2.5")
  editor.click("Save")
  expect tab.count(css(".prices input")) == 0 and not tab.has_text(css(".prices"), "format")
  expect prices(tab)[7..10] == ["", "68.00", "78.00"] and totals(tab)[0] == "$1,263.34"
}

test "a refused price is dropped when its grade is removed, in this tab or another" {
  set_time_limit(120s)
  tab = open_with_refused_price()
  editor = if each(false, true) { open_tab("/") } else { tab }
  editor.click("Edit grade")
  editor.click("Remove grade")
  expect tab.count(css(".prices input")) == 0
  expect prices(tab)[4] == "58.00" and totals(tab)[0] == "$662.69"
}

test "a refused price can be corrected in its own cell, if nothing else has changed" {
  tab = open_with_refused_price()
  tab.click("Edit grade")
  tab.click("Cancel")
  enter(tab, css(".prices input"), "99.5")
  expect prices(tab)[7] == "99.50" and totals(tab)[0] == "$1,277.51"
}
