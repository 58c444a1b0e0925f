import test_tabs { BrowserTab, css, open_tab }
import ./page_helpers { Pointer, enter, errors, open_job, replace_job, small_job, totals }

with test_tabs

fn open_birch() -> BrowserTab {
  tab = open_job()
  tab.click(css(".yard .name", text: "Birch"))
  tab
}

fn open_stem_1() -> BrowserTab {
  tab = open_tab("/")
  tab.click("Stems")
  tab
}

fn logs(tab: BrowserTab) -> List<Text> { tab.texts(css(".cuts td:nth-child(2)")) }

test "a new length or diameter recuts the stem" {
  tab = open_birch()
  enter(tab, "Place 2", "8")
  expect logs(tab) == ["1.00–4.00 m", "5.00–8.00 m"]

  // It's now under the sawlogs' 20 cm above 4.88 m.
  enter(tab, "Diameter 2", "10")
  expect logs(tab) == ["1.00–4.00 m", "4.01–6.01 m"]
  expect tab.texts(css(".cuts td:nth-child(3)")) == ["22.8 cm", "16.3 cm"]
  expect tab.texts(css(".stems [aria-current=true] small")) == ["8.0 m × 35.7 cm"]
}

test "a diameter is added in its place, and a swelling is pointed out" {
  tab = open_birch()
  tab.type("New place", "2")
  enter(tab, "New diameter", "30")
  expect [tab.value("Place 2"), tab.value("Diameter 2"), tab.value("New place")]
    == ["2.00", "30.0", ""]
  expect tab.is_focused("New place")
  expect tab.texts(css(".swelling")) == ["Thicker than the wood below it, so it counts as 30 cm."]
  tab.click("Remove diameter 2")
  expect tab.count(css(".swelling")) == 0 and tab.value("Place 2") == "6.40"
}

test "an entry that's refused says why, and the field goes back" {
  tab = open_birch()
  enter(tab, "Place 2", "0")
  expect tab.texts(css(".taper .alert")) == ["That has to be past 0.00 m."]
  expect tab.value("Place 2") == "6.40"
  enter(tab, "End of defect 1", "7")
  expect tab.texts(css(".defects .alert")) == ["The stem ends at 6.40 m."]
  for typed in ["", "0", "wide"] { enter(tab, "Diameter 1", typed) }
  tab.type("New place", "3")
  tab.click("Add diameter")
  expect tab.is_disabled("Undo")
}

test "defects are added, changed and removed" {
  tab = open_birch()
  tab.double_click("Remove defect 1")
  expect tab.value("Defect 1") == "crook" and logs(tab) == ["0.00–4.00 m", "4.01–6.01 m"]
  tab.type("Defect 1", "Rot")
  expect logs(tab) == ["0.00–4.00 m"]
  tab.type("New defect", "Crook")
  tab.type("Start of new defect", "0")
  enter(tab, "End of new defect", "1")
  expect logs(tab) == ["1.00–4.00 m"]
  enter(tab, "Start of defect 1", "6")
  expect tab.value("End of defect 1") == "6.40"
}

test "an entry that's left for another stem stays with its own" {
  tab = open_birch()
  tab.type("Place 2", "8")
  tab.click(css(".stems strong", text: "Ash"))
  expect tab.texts(css(".stems small")) == ["6.01 m × 35.7 cm", "8.0 m × 35.7 cm"]
}

test "a length that's mistyped and then put right leaves the defects as they were" {
  tab = open_birch()
  enter(tab, "Place 2", "0.8")
  expect tab.texts(css(".taper .alert"))
    == ["There's rot up to 1.00 m. Shorten or remove it first."]
  enter(tab, "Place 2", "8")
  expect logs(tab) == ["1.00–4.00 m", "5.00–8.00 m"]
  expect [tab.value("End of defect 1"), tab.value("End of defect 2")] == ["1.00", "5.00"]
}

test "what's been typed for a stem that's removed doesn't pass to the next" {
  first = open_job()
  second = open_tab("/")
  first.click("Stems")
  first.type("Start of new defect", "1")
  enter(first, "End of new defect", "6.2")
  expect first.texts(css(".defects .alert")) == ["The stem ends at 6.01 m."]
  first.type("Place 2", "8")
  second.click("Stems")
  second.click("Remove stem")
  first.press("enter")
  expect first.texts(css(".stems small")) == ["6.4 m × 35.7 cm"]
  expect first.count(css(".defects .alert")) == 0 and first.value("End of new defect") == ""
}

test "what's been typed for a stem doesn't pass to one in another job" {
  tab = open_birch()
  tab.type("Start of new defect", "2")
  tab.type("End of new defect", "3")
  var other = small_job()
  other.stems.reverse()
  replace_job(tab, other)
  expect tab.value("End of new defect") == ""
  expect errors(tab) == ["Birch's entry wasn't kept. The new defect hadn't been added."]
}

fn stem_2() -> Text { css(".stems strong", text: "Stem 2") }

fn leave_stem_1(field: Str, text: Str, way_out: Str) -> BrowserTab {
  tab = open_stem_1()
  tab.type(field, text)
  tab.click(way_out)
  tab
}

test "rot that ends past the top is reported on the stem or screen that it's left for" {
  set_time_limit(120s)
  tab = leave_stem_1("End of defect 1", "26.5", each(stem_2(), "Crew guide"))
  expect errors(tab) == ["Stem 1's entry wasn't kept. The stem ends at 26.40 m."]
  expect totals(tab)[0] == "$1,263.34" and tab.is_disabled("Undo")
}

test "a top that's below the diameter before it is reported on the next stem" {
  tab = leave_stem_1("Place 6", "20", stem_2())
  expect errors(tab) == ["Stem 1's entry wasn't kept. That has to be past 21.10 m."]
  expect totals(tab)[0] == "$1,263.34" and tab.is_disabled("Undo")
}

test "rot that ends at the top is saved with no complaint when it's left" {
  tab = leave_stem_1("End of defect 1", "26.4", stem_2())
  expect errors(tab) == [] and totals(tab)[0] == "$1,038.94"
}

test "a place that isn't a number is reported on the next stem" {
  tab = leave_stem_1("Place 6", "26,5", stem_2())
  expect tab.has_text(css("body"), "Place 6: This isn't valid.") and tab.is_disabled("Undo")
}

// Each of Birch's fields, with an entry that it takes and one that it refuses.
const birch_entries = [
  ("Trees", "55", "12000"),
  ("Place 2", "8.25", "0.5"),
  ("Diameter 2", "30.5", "301"),
  ("Start of defect 1", "0.25", "9"),
  ("End of defect 1", "1.25", "9"),
  ("Stem's name", "Oak", " "),
]

// Types in one of Birch's fields and leaves it, and then comes back to a page that's loaded afresh.
// Returns whether the entry was kept, and whether the page had said that Birch's entry wasn't.
fn leave(tab: BrowserTab, field: Str, text: Str, pointer: Pointer, way_out: Str) -> (Bool, Bool) {
  tab.type(field, text)
  pointer.press(tab, way_out)
  is_told = errors(tab).any(error => error.starts_with("Birch's entry wasn't kept. "))
  tab.reload()
  tab.click(css(".yard li:nth-child(2) .name"))
  (tab.value(field) == text, is_told)
}

fn ways_out() -> List<Text> {
  [css(".stems strong", text: "Ash"), "Crew guide", "Duplicate stem"]
}

test "however a stem's field is left, its entry is saved, or the page says whose was refused" {
  set_time_limit(120s)
  (pointer, way_out) = (each(Pointer.all), each(ways_out()))
  tab = open_birch()
  for (field, valid, refused) in birch_entries {
    for text in [refused, "", valid] {
      expect (field, text, leave(tab, field, text, pointer, way_out))
        == (field, text, (text == valid, text != valid))
    }
  }
}

test "a diameter or defect that's typed but never added is reported when its stem is left" {
  set_time_limit(120s)
  (pointer, way_out) = (each(Pointer.all), each(ways_out()))
  tab = open_birch()
  for field in ["New place", "New diameter", "Start of new defect", "End of new defect"] {
    text = if field.starts_with("New") { "3" } else { "3,5" }
    expect (field, leave(tab, field, text, pointer, way_out)) == (field, (false, true))
  }
}

test "nothing is reported on leaving a stem whose new diameter and defect were added" {
  tab = open_birch()
  tab.type("New place", "2")
  enter(tab, "New diameter", "30")
  tab.type("Start of new defect", "2")
  enter(tab, "End of new defect", "3")
  tab.click("Crew guide")
  expect errors(tab) == []
}

test "a stem's diameter has one decimal at most, even if the second is a zero" {
  tab = open_stem_1()
  enter(tab, "Diameter 2", "45.50")
  expect totals(tab)[0] == "$1,263.34" and tab.is_disabled("Undo")
  enter(tab, "Diameter 2", "45.5")
  expect totals(tab)[0] == "$1,260.18"
}

test "a new defect that's refused stays to be corrected, with no notice" {
  tab = open_stem_1()
  tab.type("Start of new defect", "20")
  enter(tab, "End of new defect", "27")
  expect tab.texts(css(".defects .alert")) == ["The stem ends at 26.40 m."] and errors(tab) == []
  expect tab.value("End of new defect") == "27" and totals(tab)[0] == "$1,263.34"
}

test "a change to a defect that's refused goes back, with a notice too" {
  tab = open_stem_1()
  enter(tab, "End of defect 1", "27")
  expect tab.texts(css(".defects .alert")) == ["The stem ends at 26.40 m."]
  expect errors(tab) == ["Stem 1's entry wasn't kept. The stem ends at 26.40 m."]
  expect tab.value("End of defect 1") == "1.40" and totals(tab)[0] == "$1,263.34"
}
