import json
import test_tabs { BrowserTab, css, open_tab }
import ./fixtures { cone }
import ./mill { Grade }
import ./page_helpers {
  begin_price, fill_form, open_job, prices, replace_job, small_job, totals, type_price,
}

with test_tabs

test "an edit shows what it gained, and which stems it recut" {
  tab = open_job()
  expect tab.count(css(".gain")) == 0
  type_price(tab, 0, 1, "200")
  expect tab.texts(css(".gain")) == ["+$26.00"]
  expect tab.texts(css(".recut .name")) == ["Ash"]
  expect tab.has_text(css(".yard header"), "That edit recut 1 stem.")
  expect tab.attribute(css(".earlier span:last-child"), "style") == "left: 47.03%; width: 46.88%;"

  type_price(tab, 0, 1, "190")
  expect tab.texts(css(".gain")) == ["−$4.00"] and tab.count(css(".recut")) == 0
}

test "Undo and Redo step through the edits, by button or by key" {
  tab = open_job()
  expect tab.is_disabled("Undo") and tab.is_disabled("Redo")
  type_price(tab, 0, 0, "110")
  type_price(tab, 0, 1, "200")
  tab.press("ctrl+z")
  expect prices(tab) == ["110.00", "90.00"]
  tab.click("Undo")
  expect totals(tab)[0] == "$96.00" and tab.is_disabled("Undo")
  tab.press("ctrl+shift+z")
  tab.click("Redo")
  expect prices(tab) == ["110.00", "200.00"] and tab.is_disabled("Redo")
}

test "Undo's key is left to a price that's being typed" {
  tab = open_job()
  type_price(tab, 0, 0, "110")
  begin_price(tab, 0, 1, "5")
  tab.press("ctrl+z")
  tab.press("escape")
  expect prices(tab) == ["110.00", "90.00"]
}

test "two tabs share the job, and neither undoes or overwrites the other's edit" {
  first = open_job()
  second = open_tab("/")
  type_price(first, 0, 0, "110")
  begin_price(first, 0, 0, "120")
  type_price(second, 0, 1, "95")
  expect first.is_disabled("Undo")
  first.press_in(css(".prices input"), "enter")
  expect prices(first) == ["120.00", "95.00"] and prices(second) == ["120.00", "95.00"]
}

type Entry = mill_name | kerf | trim | handling | price | grade_name | new_grade | new_stem

// Types an entry, and leaves it one press of Enter from being saved.
fn begin(tab: BrowserTab, entry: Entry) {
  match entry {
    :mill_name => fill_form(tab, "Mill and saw", [("Mill's name", "Big Pine")])
    :kerf => fill_form(tab, "Mill and saw", [(css("#kerf"), "2")])
    :trim => fill_form(tab, "Mill and saw", [(css("#trim"), "30")])
    :handling => fill_form(tab, "Mill and saw", [(css("#handling"), "1.25")])
    :price => begin_price(tab, 0, 0, "110")
    :grade_name => fill_form(tab, "Edit grade", [("Name", "Prime")])
    :new_grade => fill_form(tab, "Add grade", [
      (css("#lengths"), "6"), (css("#classes"), "15"), ("Name", "Poles"),
    ])
    :new_stem => {
      tab.click("Stems")
      fill_form(tab, "Add stem", [
        ("Name", "Test"),
        ("Length in meters", "7"),
        ("Butt diameter in centimeters", "40"),
        ("Top diameter in centimeters", "30"),
      ])
    }
  }
}

// The small job as it should be saved, once these entries have been made.
fn saved_with(entries: [Entry]) -> Text {
  var made = small_job()
  for entry in entries {
    match entry {
      :mill_name => made.mill.name = "Big Pine"
      :kerf => made.mill.kerf = 2
      :trim => made.mill.trim = 30
      :handling => made.mill.handling = 1_25
      :price => made.mill.grades[0].prices[0][0] = 110_00
      :grade_name => made.mill.grades[0].name = "Prime"
      :new_grade => made.mill.grades.push(Grade {
        name: "Poles",
        forbids: [:rot, :crook],
        lengths: [600],
        classes: [150],
        prices: [[0]],
      })
      :new_stem => made.stems.push(cone(700, 400, 300))
    }
  }

  json.encode(made)
}

test "whichever entry is under way while another tab makes all the others, every one is saved" {
  set_time_limit(120s)
  entry = each(Entry.all)
  tab = open_job()
  begin(tab, entry)
  tab.store(:local, "job", saved_with(Entry.all.filter(other => other != entry)))
  tab.press("enter")
  expect tab.stored(:local, "job") == saved_with(Entry.all)
}

test "whichever form is being filled in when another tab opens a job, none of it goes in that job" {
  set_time_limit(120s)
  var other = small_job()
  other.stems.reverse()
  tab = open_job()
  begin(tab, each(Entry.all))

  replace_job(open_tab("/"), other)
  tab.press("enter")
  expect tab.stored(:local, "job") == json.encode(other)
}

test "the stems are still recut when the browser can't save" {
  tab = open_job()
  tab.set_storage_full(true)
  type_price(tab, 0, 1, "200")
  expect totals(tab)[0] == "$122.00"
}
