import json
import test_tabs { BrowserTab, css, open_tab }
import ./fixtures { cruise_sheet }
import ./page_helpers { enter, open_job, set_handling, small_job, totals }

with test_tabs

fn paste_sheet(tab: BrowserTab, text: Str) {
  tab.click("Stems")
  tab.click("Paste a cruise sheet")
  tab.paste("Cruise sheet", text)
}

fn sample_with_sheet(text: Str) -> BrowserTab {
  tab = open_tab("/")
  paste_sheet(tab, text)
  tab
}

fn names(tab: BrowserTab) -> List<Text> { tab.texts(css(".stems strong")) }

fn is_unchanged(tab: BrowserTab) -> Bool {
  totals(tab)[0] == "$1,263.34" and names(tab).size == 10 and tab.is_disabled("Undo")
}

fn good_stems(count: Int) -> Text {
  List.filled_by(count, i => "N{i}\t2\t0\t30\n\t\t4\t20\n").join("")
}

test "a sheet is read before anything changes, and replaces the stems in one step of Undo" {
  set_time_limit(120s)
  tab = sample_with_sheet(cruise_sheet())
  expect tab.texts(css(".findings p")) == ["Read 2 stems and 121 trees. Nothing has changed yet."]
  expect is_unchanged(tab)

  tab.click("Replace my stems")
  expect tab.texts(css(".stems li span > *:not(span), .stems .trees"))
    == ["A", "18.0 m × 42 cm", "120 trees", "B", "14.5 m × 30 cm", "1 tree"]
  expect [1, 2, 3].map(row => tab.value("Diameter {row}")) == ["42.0", "33.0", "12.0"]
  expect [1, 2].map(row => (tab.value("Defect {row}"), tab.value("End of defect {row}")))
    == [("rot", "1.20"), ("crook", "9.00")]
  expect totals(tab)[0] == "$11,252.24" and tab.is_visible("In 483 logs")
  tab.click("Prices")
  expect tab.texts(css(".yard .value")) == ["$93.46", "$37.04"]

  tab.click("Stems")
  tab.click("Undo")
  expect is_unchanged(tab)
}

test "a sheet leaves the handling cost alone, and its stems are valued after it" {
  set_time_limit(120s)
  tab = open_tab("/")
  set_handling(tab, "12")
  paste_sheet(tab, "A\t1\t0\t30\n\t\t5.00\t30")
  tab.click("Replace my stems")
  expect tab.texts(css(".mill button")) == ["1 cm saw cut, 10 cm trim, $12.00 handling per log"]
  expect tab.texts(css(".cuts td:is(:first-child, :last-child)")) == ["Sawlog 4.9 m", "$27.44"]
  tab.click("Crew guide")
  expect tab.has_text(css(".score"), "earns $27.44 of the best $27.44.")
}

test "a sheet is added after the stems in one step of Undo, but not twice" {
  set_time_limit(120s)
  tab = sample_with_sheet(cruise_sheet())
  tab.click("Add to my stems")
  expect names(tab)[9..] == ["Stem 10", "A", "B"] and tab.value("Stem's name") == "A"
  expect totals(tab)[0] == "$12,515.58" and tab.is_visible("Value of 131 trees from 12 stems")

  paste_sheet(tab, cruise_sheet())
  expect tab.texts(css(".obstacle"))
    == ["These can't be added, but can replace your stems. The job already has “A”, “B”."]
  expect tab.is_disabled("Add to my stems") and tab.is_enabled("Replace my stems")
  tab.click("Cancel")
  tab.click("Undo")
  expect is_unchanged(tab)
}

test "91 stems can't be added to ten but can replace them, and 101 can do neither" {
  set_time_limit(120s)
  tab = sample_with_sheet(good_stems(101))
  expect tab.is_disabled("Add to my stems") and tab.is_disabled("Replace my stems")
  expect tab.has_text(css(".obstacle"), "at most 100 stems")
  tab.click("Cancel")
  paste_sheet(tab, good_stems(91))
  expect tab.is_disabled("Add to my stems") and tab.has_text(css(".obstacle"), "would make 101")
  tab.click("Replace my stems")
  expect tab.is_visible("Value of 182 trees from 91 stems")
}

test "a stem that has a swelling is named, and may be taken all the same" {
  tab = sample_with_sheet(cruise_sheet(changes: [(4, "||6|3.3")]))
  expect tab.has_text(css(".swollen"), "There's a swelling in “A”. ")
  tab.click("Replace my stems")
  expect tab.texts(css(".cuts h2")) == ["Best cuts: $8.25"]
}

// The line or the stem that each fault begins with.
fn places(tab: BrowserTab) -> List<Text> {
  tab.texts(css(".faults li")).map(fault => fault.cut(':').0.cut_text(" needs").0)
}

test "a fault refuses the whole sheet, says where it is, and leaves the text" {
  set_time_limit(120s)
  tab = sample_with_sheet(cruise_sheet())
  cases: List<(List<(Int, Str)>, List<Text>)> = [
    ([(7, "A||8||sweep|9")], ["Line 7"]),
    ([(7, "A||8||crook|19")], ["Line 7"]),
    ([(7, "A|100|8||crook|9")], ["Line 7"]),
    ([(4, "||18|33||")], ["Line 4"]),
    ([(5, "B||0.3|30||")], ["“B”"]),
    ([(2, "|120|0|42|Rot|1.2")], ["Line 2", "“A”", "“A”"]),
    ([(7, "A||8||sweep|9"), (3, "||18|12x||")], ["Line 3", "Line 7"]),
  ]
  for (changes, expected) in cases {
    tab.type("Cruise sheet", cruise_sheet(changes: changes))
    expect places(tab) == expected and tab.value("Cruise sheet") == cruise_sheet(changes: changes)
    expect tab.is_disabled("Add to my stems") and tab.is_disabled("Replace my stems")
    expect is_unchanged(tab)
  }
}

test "ten faults are listed, and the rest are counted" {
  tab = sample_with_sheet(good_stems(12).replace("30", "x"))
  expect places(tab) == List.filled_by(10, i => "Line {2 * i + 1}")
    and tab.is_visible("And 2 more.")
}

test "an empty sheet can't replace the stems, and Cancel changes nothing" {
  tab = sample_with_sheet("Stem\tTrees\n")
  expect tab.texts(css(".faults li")) == ["The sheet has no stems."]
  tab.type("Cruise sheet", "")
  expect tab.is_disabled("Replace my stems") and tab.count(css(".faults")) == 0
  tab.type("Cruise sheet", cruise_sheet())
  tab.click("Cancel")
  expect is_unchanged(tab) and tab.count(css("dialog")) == 0
}

test "the example is a sheet that can be read" {
  tab = sample_with_sheet("")
  cells = tab.texts(css("dialog :is(th, td)"))
  tab.type("Cruise sheet", cells.chunks(6).map(row => row.join("\t")).join("\n"))
  expect tab.texts(css(".findings p")) == ["Read 2 stems and 290 trees. Nothing has changed yet."]
}

test "what another tab does while a sheet is open is kept, and can stop the sheet being added" {
  tab = open_job()
  paste_sheet(tab, cruise_sheet())
  var job = small_job()
  job.mill.kerf = 3
  job.stems[1].name = "B"
  tab.store(:local, "job", json.encode(job))
  expect tab.is_disabled("Add to my stems") and tab.has_text(css(".obstacle"), "“B”")

  job.stems[1].name = "Beech"
  tab.store(:local, "job", json.encode(job))
  tab.click("Add to my stems")
  saved = json.decode<Job>(tab.stored(:local, "job") else "")
  expect saved.mill == job.mill and saved.stems.map(stem => stem.name) == ["Ash", "Beech", "A", "B"]
}

test "a sheet takes a number just when its field does" {
  set_time_limit(120s)
  tab = open_job()
  tab.click("Stems")
  for text in [
    "7", "7.", ".5", "+7", "07", "7e0", "7.5", "7.50", "7.25", "7.500", "7,5", "0", "-7", "101",
  ] {
    for (field, row) in [("Place 2", "{text}\t20"), ("Diameter 2", "5\t{text}")] {
      enter(tab, field, text)
      is_typed = tab.is_enabled("Undo")
      if is_typed { tab.click("Undo") }
      expect (field, text, read_cruise("A\t\t0\t30\n\t\t{row}") is :read(_))
        == (field, text, is_typed)
    }
  }
}

test "the dialog fits a phone" {
  tab = sample_with_sheet(cruise_sheet(changes: [(7, "A||8||{"x".repeat(200)}|9")]))
  tab.resize(360, 740)
  box = tab.bounding_box(css("dialog"))
  expect box.x >= 0.0 and box.x + box.width <= 360.0
  expect not [css("dialog"), css("dialog .listing")].any(it => tab.overflows_horizontally(it))
}

test "a sheet can be pasted and taken with the keyboard alone" {
  tab = sample_with_sheet(cruise_sheet())
  for _ in 0..6 {
    if not tab.is_focused("Add to my stems") { tab.press("tab") }
  }

  tab.press("enter")
  expect names(tab).size == 12 and tab.is_focused("Paste a cruise sheet")
}
