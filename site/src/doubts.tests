import random
import test_tabs { BrowserTab, css, open_tab }
import ./fixtures { necked }
import ./job { Job }
import ./logs { Log }
import ./mill { Mill }
import ./page_helpers { open_job, show_grade, type_price }
import ./sample { sample_job }
import ./stem { Profile, Reading, Stem }
import ./tickets { cut_stem }
import ./words

with test_tabs

fn open_stems(stems: List<Stem>) -> BrowserTab {
  tab = open_job(job: Job { ..sample_job(), stems })
  tab.click("Stems")
  tab
}

fn refusals(tab: BrowserTab) -> List<Text> { tab.texts(css(".summary .refusals > *")) }

test "a log that's really too thick for its grade is marked, and counted beside the totals" {
  tab = open_stems([necked(390, 520, 510)])
  expect tab.texts(css(".cuts td")) == [
    "Pallet 3.1 m really 51 cm, so the mill may refuse it",
    "2.00–5.20 m",
    "39 cm",
    "0.370 m³",
    "$62.00",
    "$22.94",
  ]
  expect refusals(tab) == ["The mill may refuse 1 log", "from Necked"]

  tab.click("Crew guide")
  tab.set_printing(true)
  expect tab.texts(css(".marks li"))
    == ["2.00–5.20 Pallet 3.1 m really 51 cm, so the mill may refuse it"]
}

test "a log that's really in another class that the mill buys is marked, but not counted" {
  tab = open_stems([necked(230, 390, 380)])
  expect tab.texts(css(".cuts td"))
    == ["Pallet 3.1 m really 38 cm", "2.00–5.20 m", "23 cm", "0.129 m³", "$58.00", "$7.48"]
  tab.click("Crew guide")
  expect tab.texts(css(".marks li")) == ["2.00–5.20 Pallet 3.1 m really 38 cm"]
  expect not tab.has_text(css("body"), "refuse")
}

test "a log that's thicker than it counts, but in the same class, isn't marked" {
  tab = open_stems([necked(350, 390, 380)])
  expect tab.texts(css(".cuts td"))
    == ["Pallet 3.1 m", "2.00–5.20 m", "35 cm", "0.298 m³", "$62.00", "$18.48"]
  tab.click("Crew guide")
  expect tab.texts(css(".marks li")) == ["2.00–5.20 Pallet 3.1 m"] and refusals(tab) == []
}

test "a log is no longer counted once its real class has a price for its own length" {
  tab = open_job(job: Job { ..sample_job(), stems: [necked(390, 520, 510)] })
  show_grade(tab, "Pallet")
  type_price(tab, 3, 0, "10")
  expect refusals(tab) == ["The mill may refuse 1 log", "from Necked"]
  type_price(tab, 3, 1, "10")
  expect refusals(tab) == []
  tab.click("Stems")
  expect tab.texts(css(".cuts .doubt")) == ["really 51 cm"]
}

test "on a phone, a log's value stays in sight beside its mark" {
  tab = open_stems([necked(390, 520, 510)])
  tab.resize(360, 740)
  expect not [css("html"), css(".cuts .listing")].any(box => tab.overflows_horizontally(box))
}

test "the sample has no marked log" {
  tab = open_tab("/")
  tab.click("Crew guide")
  expect tab.count(css(".marks li")) == 47 and tab.count(css(".doubt")) == 0
  expect refusals(tab) == []
}

// The sample's mill with a quarter of its prices rubbed out, and stems that swell and narrow at
// random. They share three names, since nothing stops that.
fn lumpy_job(seed: u64) -> Job {
  var rng = random.new(seed), job = Job { ..sample_job(), stems: [] }
  for grade in 0..job.mill.grades.size {
    for cell in job.mill.cells_of(grade) {
      if rng.below(4) == 0 { job.mill.set_price(cell, 0) }
    }
  }

  for i in 0..12 {
    readings = List.filled_by(7, n => Reading { at: n * 250, diameter: 120 + rng.below(12) * 40 })
    job.stems.push(Stem.of("Lumpy {i % 3}", readings, []) else panic("those readings rise"))
  }

  job
}

// What should be said beside a log, worked out from the readings alone.
fn remark(mill: Mill, stem: Stem, log: Log) -> Text {
  ends = [log.start, log.end].map(at => {
    n = min(at / 250, 5)
    (below, above) = (stem.readings[n], stem.readings[n + 1])
    below.diameter + ((above.diameter - below.diameter) * (at - below.at)).floor_div(250)
  })

  real = min(ends[0], ends[1])
  grade = mill.grades[log.cell.grade]
  row = grade.classes.count(least => least <= real) - 1

  if grade.prices[row][log.cell.column] == 0 {
    "really {words.centimeters(real)} cm, so the mill may refuse it"
  } else if row != log.cell.row {
    "really {words.centimeters(real)} cm"
  } else {
    ""
  }
}

// What's said of each listed log, from the word "really" on.
fn remarks_in(tab: BrowserTab, selector: Str) -> List<Text> {
  tab.texts(css(selector)).map(text => text.cut_text("really").1.map(it => "really{it}") else "")
}

test "on any stems, just the logs that are really in another class are marked, and counted if it's blank" {
  set_time_limit(120s)
  job = lumpy_job(each(1, 2, 3, 4))
  expected = job.stems.map(
    stem => cut_stem(job.mill, Profile(stem)).logs().map(log => remark(job.mill, stem, log))
  )
  tab = open_job(job: job)
  tab.click("Stems")
  var names = List<Text>(), count = 0
  for i, remarks in expected {
    tab.click(css(".stems li:nth-child({i + 1}) button"))
    expect remarks_in(tab, ".cuts td:first-child:not(:last-child)") == remarks
    refused = remarks.count(it => it.contains("refuse"))
    if refused > 0 { names.push(job.stems[i].name) }
    count += refused
  }

  warning = ["The mill may refuse {count.with_noun("log", "logs")}", "from {names.join(", ")}"]
  expect refusals(tab) == warning[..if count == 0 { 0 } else { 2 }]
  tab.click("Crew guide")
  expect remarks_in(tab, ".marks li") == expected.flat_map(remarks => remarks)
}
