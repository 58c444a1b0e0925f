import json
import test_tabs { css, open_tab }
import ./fixtures { cone }
import ./page_helpers { enter, open_job, set_handling, small_job, totals, with_handling }
import ./sample { sample_job }

with test_tabs

test "a stem opens from its name, with each log's figures and its whole length accounted for" {
  var job = small_job()
  job.mill.trim = 10
  tab = open_job(job: job)
  tab.click(css(".yard .name", text: "Birch"))
  expect tab.texts(css(".stems small")) == ["6.01 m × 35.7 cm", "6.4 m × 35.7 cm"]
  expect tab.texts(css(".stems [aria-current=true] strong")) == ["Birch"]
  expect tab.texts(css(".cuts td")) == [
    "Sawlog 3.0 m", "1.00–4.10 m", "35.7 cm", "0.300 m³", "$100.00", "$30.00",
    "Pulp 2.0 m", "4.11–6.21 m", "35.7 cm", "0.200 m³", "$30.00", "$6.00",
  ]
  expect tab.texts(css(".cuts h2")) == ["Best cuts: $36.00"]
  expect tab.texts(css(".balance"))
    == ["5.20 m of logs + 0.03 m of saw cuts + 1.17 m of waste = 6.40 m"]
}

test "a stem's logs are listed at the mill's prices, and their values are after handling" {
  tab = open_job(job: with_handling(sample_job(), 50))
  expect tab.texts(css(".yard .value"))[0] == "$221.90"
  tab.click("Stems")
  expect tab.texts(css(".cuts h2")) == ["Best cuts: $221.90"]
  expect tab.texts(css(".cuts td:nth-child(6)"))
    == ["$91.61", "$68.26", "$44.19", "$15.99", "$1.85"]
  expect tab.texts(css(".cuts td:nth-child(5)"))[0] == "$122.00"
  expect tab.texts(css(".cuts .handling")) == ["Values are after handling, at $0.50 per log."]
  set_handling(tab, "")
  expect not tab.has_text(css(".cuts"), "handling")
}

test "if none of a stem's logs covers its handling, the mill isn't just said to buy nothing" {
  tab = open_job(job: with_handling(small_job(), 99_99))
  tab.click("Stems")
  expect tab.is_visible("The mill buys nothing from this stem that would cover its handling.")
  expect totals(tab) == ["$0.00", "0.000 m³", "–", "12.41 m"]
}

test "a new stem is refused until it makes sense, and then opens" {
  tab = open_job()
  tab.click("Stems")
  tab.click("Add stem")
  tab.type("Length in meters", "7.01")
  tab.click("Save")
  tab.type("Butt diameter in centimeters", "35.7")
  enter(tab, "Top diameter in centimeters", "40")
  expect tab.texts(css("dialog .alert")) == ["The top can't be thicker than the butt."]
  enter(tab, "Top diameter in centimeters", "35.7")
  expect tab.value("Stem's name") == "Stem 3"
    and tab.texts(css(".cuts h2")) == ["Best cuts: $66.00"]
  expect totals(tab)[0] == "$162.00"
}

test "a stem is duplicated and renamed, but not to nothing" {
  tab = open_job()
  tab.click("Stems")
  tab.click("Duplicate stem")
  enter(tab, "Stem's name", " Aspen ")
  enter(tab, "Stem's name", "  ")
  expect tab.texts(css(".stems strong")) == ["Ash", "Birch", "Aspen"]
    and totals(tab)[0] == "$156.00"
}

test "a double click removes one stem, and with none left each screen says what to do" {
  tab = open_job()
  tab.click("Stems")
  tab.double_click("Remove stem")
  expect tab.texts(css(".stems strong")) == ["Birch"]
  tab.click("Remove stem")
  expect totals(tab) == ["$0.00", "0.000 m³", "–", "0.00 m"]
  tab.click("Prices")
  expect tab.is_visible("Add a stem to find out.")
  tab.click("Enter some stems")
  expect tab.has_text(css(".stand"), "There are no stems yet.")
  tab.click("Undo")
  expect tab.value("Stem's name") == "Birch"
}

test "whichever field is being typed in when its stem goes, the next stem starts afresh" {
  set_time_limit(120s)
  field = each(
    "Stem's name",
    "Trees",
    "Place 2",
    "Diameter 2",
    "New place",
    "New diameter",
    "Start of defect 1",
    "End of defect 1",
    "Start of new defect",
    "End of new defect",
  )
  var job = small_job()
  job.stems = [job.stems[1], job.stems[1]]
  job.stems[1].name = "Next"
  tab = open_job(job: job)
  tab.click("Stems")
  typed = if field == "Trees" { "55" } else { "5.5" }
  tab.type(field, typed)

  // Another tab removes the first stem.
  _ = job.stems.remove(0)
  tab.store(:local, "job", json.encode(job))
  tab.press("enter")
  expect tab.value(field) != typed and tab.stored(:local, "job") == json.encode(job)
}

test "a job holds a hundred stems" {
  var job = small_job()
  job.stems = List.filled(99, cone(250, 300, 200))
  tab = open_job(job: job)
  tab.click("Stems")
  tab.click("Duplicate stem")
  expect tab.is_disabled("Duplicate stem") and tab.is_disabled("Add stem")
}

test "a stem's trees are saved, duplicated and undone, and a new stem has one" {
  tab = open_job()
  tab.click("Stems")
  enter(tab, "Trees", "1200")
  tab.click("Duplicate stem")
  expect tab.texts(css(".stems .trees")) == ["1,200 trees", "1 tree", "1,200 trees"]
  enter(tab, "Trees", "0")
  expect tab.texts(css(".cuts h2, .cuts .trees")) == ["Best cuts: $60.00", "0 trees, left out"]
  tab.click("Undo")
  expect tab.value("Trees") == "1200"
  tab.click("Redo")

  tab.click("Add stem")
  tab.type("Length in meters", "3")
  tab.type("Butt diameter in centimeters", "35.7")
  enter(tab, "Top diameter in centimeters", "35.7")
  tab.reload()
  expect tab.texts(css(".yard .trees")) == ["1,200 trees", "1 tree", "0 trees, left out", "1 tree"]
  expect tab.texts(css(".yard .value")) == ["$60.00", "$36.00", "$60.00", "$30.00"]
}

test "trees that aren't a whole number from 0 to 9,999 are refused, and the page says why" {
  tab = open_job()
  tab.click("Stems")
  for text in ["10000", "-1", "2.5", "", "x"] {
    enter(tab, "Trees", text)
    expect tab.value("Trees") == "1" and tab.is_disabled("Undo")
    expect tab.has_text(css(".toasts"), "a whole number from 0 to 9999")
    tab.click("Dismiss")
  }
}

test "a new stem with a blank name gets the next number that isn't taken" {
  tab = open_tab("/")
  tab.click("Stems")
  tab.click("Remove stem")
  tab.click("Add stem")
  tab.type("Name", "")
  tab.type("Length in meters", "12")
  tab.type("Butt diameter in centimeters", "34")
  enter(tab, "Top diameter in centimeters", "18")
  expect tab.value("Stem's name") == "Stem 11" and totals(tab)[0] == "$1,097.70"
  expect tab.texts(css(".cuts td:is(:first-child, :last-child)"))
    == ["Sawlog 4.9 m", "$38.06", "Sawlog 4.9 m", "$20.70"]
}
