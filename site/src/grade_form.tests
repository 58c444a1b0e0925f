import test_tabs { BrowserTab, css, open_tab, role }
import ./page_helpers {
  cell_of, enter, open_job, prices, save_form, show_grade, totals, type_price,
}

with test_tabs

test "new lengths and classes go in order, and the old prices stay in their cells" {
  tab = open_job()
  tab.click("Edit grade")
  enter(tab, css("#lengths"), "3.65")

  // This one is never entered, and Save has to take it all the same.
  tab.type(css("#classes"), "40")
  tab.click("Save")
  expect tab.texts(css(".prices thead th")) == ["Small end", "3.0 m", "3.65 m", "4.0 m"]
  expect tab.texts(css(".prices td:first-child")) == ["20–40 cm", "40+ cm"]
  expect prices(tab) == ["100.00", "", "90.00", "100.00", "", "90.00"]
  expect totals(tab)[0] == "$96.00"
}

test "a corrected length keeps its price when the same save adds another" {
  tab = open_job()
  tab.click("Edit grade")
  tab.press_in(css("#lengths"), "backspace")
  enter(tab, css("#lengths"), "4.1")
  enter(tab, css("#lengths"), "2.5")
  tab.click("Save")
  expect tab.texts(css(".prices thead th")) == ["Small end", "2.5 m", "3.0 m", "4.1 m"]
  expect prices(tab) == ["", "100.00", "90.00"]
}

test "allowing a defect lets the grade take that wood" {
  tab = open_job()
  expect tab.has_text(css(".prices header"), "No rot or crook.")
  tab.click("Edit grade")
  tab.click("Rot")
  tab.click("Save")
  expect tab.has_text(css(".prices header"), "No crook.")

  // Birch's rotten butt now goes into a 4 m sawlog, and its crook still into pulp.
  expect tab.texts(css(".yard .value")) == ["$60.00", "$42.00"]
}

test "a new grade is refused until it makes sense, and is cut once it has a price" {
  tab = open_job()
  tab.click("Add grade")
  tab.click("Save")
  expect tab.texts(css("dialog .alert")) == ["Give the grade a name."]
  tab.type("Name", "Poles")
  tab.click("Save")
  expect tab.texts(css("dialog .alert")) == ["A grade needs 1 to 12 lengths, and 1 to 24 classes."]
  enter(tab, css("#lengths"), "600")
  enter(tab, css("#classes"), "15")
  tab.click("Save")
  expect tab.texts(css("dialog .alert")) == ["“600” isn't a length from 0.5 to 25 m."]
  tab.press_in(css("#lengths"), "backspace")
  enter(tab, css("#lengths"), "6")
  tab.click("Save")
  type_price(tab, 0, 0, "150")

  // Six meters of Ash are 600.6 liters, which is paid as 601.
  expect tab.texts(css(".yard .value")) == ["$90.15", "$36.00"]

  tab.click("Undo")
  tab.click("Undo")
  expect tab.count(css(".pricing [role=tab]")) == 2 and prices(tab) == ["30.00"]
}

test "Cancel keeps nothing, and any grade but the last can be removed" {
  tab = open_job()
  tab.click("Edit grade")
  tab.type("Name", "Changed")
  tab.click("Cancel")
  show_grade(tab, "Pulp")
  tab.click("Edit grade")
  expect tab.value("Name") == "Pulp"
  tab.click("Remove grade")
  expect tab.texts(css(".legend li")) == ["Sawlog", "Waste"] and totals(tab)[0] == "$90.00"
  tab.click("Edit grade")
  expect tab.is_visible(role(:dialog)) and not tab.is_visible("Remove grade")
}

test "what's been typed for a grade outlasts a price that's changed in another tab" {
  first = open_job()
  second = open_tab("/")
  first.click("Edit grade")
  enter(first, css("#lengths"), "5")
  type_price(second, 0, 0, "110")
  first.click("Save")
  expect prices(first) == ["110.00", "90.00", ""]
}

test "the form says how to cap a size, and doing that caps it" {
  tab = open_job()
  tab.click("Edit grade")
  expect tab.has_text(css("dialog"), "add a class and then clear its prices")
  enter(tab, css("#classes"), "30")
  tab.click("Save")
  expect totals(tab)[0] == "$96.00"
  for column in 0..2 {
    tab.click(cell_of("prices", 1, column))
    tab.press("delete")
  }

  // Both stems are now too thick for sawlogs, and give two pulp logs each.
  expect totals(tab)[0] == "$24.00"
}

test "the form warns that a comma isn't a decimal point" {
  tab = open_job()
  tab.click("Edit grade")
  expect tab.has_text(css("dialog"), "Write 4.9, since 4,9 is two lengths.")
  enter(tab, css("#lengths"), "4,9")
  tab.click("Save")
  expect tab.texts(css(".prices thead th")) == ["Small end", "3.0 m", "4.0 m", "9.0 m"]
}

test "a length or a class may end in extra zeros, but in no other extra digit" {
  tab = open_tab("/")
  tab.click("Edit grade")
  enter(tab, css("#classes"), "22.55")
  tab.click("Save")
  expect tab.texts(css("dialog .alert")) == ["“22.55” isn't a diameter from 0.1 to 300 cm."]
  tab.press_in(css("#classes"), "backspace")
  enter(tab, css("#classes"), "22.50")
  enter(tab, css("#lengths"), "2.500")
  tab.click("Save")
  expect tab.texts(css(".prices thead th"))[..3] == ["Small end", "2.5 m", "3.1 m"]
  expect tab.texts(css(".prices td:first-child"))[1..3] == ["20–22.5 cm", "22.5–24 cm"]
}

test "a mill holds six grades" {
  set_time_limit(120s)
  tab = open_tab("/")
  for name in ["Fourth", "Fifth", "Sixth"] {
    expect tab.is_enabled("Add grade")
    save_form(tab, "Add grade", [(css("#lengths"), "6"), (css("#classes"), "15"), ("Name", name)])
  }

  expect tab.is_disabled("Add grade")
  tab.click("Undo")
  expect tab.is_enabled("Add grade")
}
