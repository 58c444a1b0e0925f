import test_tabs { BrowserTab, css, open_tab }
import ./fixtures { necked }
import ./job { Job }
import ./page_helpers { open_job, show_grade, type_price }
import ./sample { sample_job }
import ./stem { Stem }

with test_tabs

fn open_stems(stems: List<Stem>) -> BrowserTab {
  tab = open_job(job: Job { ..sample_job(), stems })
  tab.click("Stems")
  tab
}

fn refusals(tab: BrowserTab) -> List<Text> { tab.texts(css(".summary .refusals > *")) }

test "a log that's really too thick for its grade is marked, and counted beside the totals" {
  tab = open_stems([necked(390, 520, 510)])
  expect tab.texts(css(".cuts td")) == [
    "Pallet 3.1 m really 51 cm, so the mill may refuse it",
    "2.00–5.20 m",
    "39 cm",
    "0.370 m³",
    "$62.00",
    "$22.94",
  ]
  expect refusals(tab) == ["The mill may refuse 1 log", "from Necked"]

  tab.click("Crew guide")
  tab.set_printing(true)
  expect tab.texts(css(".marks li"))
    == ["2.00–5.20 Pallet 3.1 m really 51 cm, so the mill may refuse it"]
}

test "a log that's really in another class that the mill buys is marked, but not counted" {
  tab = open_stems([necked(230, 390, 380)])
  expect tab.texts(css(".cuts td"))
    == ["Pallet 3.1 m really 38 cm", "2.00–5.20 m", "23 cm", "0.129 m³", "$58.00", "$7.48"]
  tab.click("Crew guide")
  expect tab.texts(css(".marks li")) == ["2.00–5.20 Pallet 3.1 m really 38 cm"]
  expect not tab.has_text(css("body"), "refuse")
}

test "a log that's thicker than it counts, but in the same class, isn't marked" {
  tab = open_stems([necked(350, 390, 380)])
  expect tab.texts(css(".cuts td"))
    == ["Pallet 3.1 m", "2.00–5.20 m", "35 cm", "0.298 m³", "$62.00", "$18.48"]
  tab.click("Crew guide")
  expect tab.texts(css(".marks li")) == ["2.00–5.20 Pallet 3.1 m"] and refusals(tab) == []
}

test "a log is no longer counted once its real class has a price for its own length" {
  tab = open_job(job: Job { ..sample_job(), stems: [necked(390, 520, 510)] })
  show_grade(tab, "Pallet")
  type_price(tab, 3, 0, "10")
  expect refusals(tab) == ["The mill may refuse 1 log", "from Necked"]
  type_price(tab, 3, 1, "10")
  expect refusals(tab) == []
  tab.click("Stems")
  expect tab.texts(css(".cuts .doubt")) == ["really 51 cm"]
}

test "the sample has no marked log" {
  tab = open_tab("/")
  tab.click("Crew guide")
  expect tab.count(css(".marks li")) == 47 and tab.count(css(".doubt")) == 0
  expect refusals(tab) == []
}
