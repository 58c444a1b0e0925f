import test_tabs { BrowserTab, becomes_true, css, open_tab }
import ./fixtures { pole_stem, thousand_trees }
import ./mill { Grade }
import ./page_helpers {
  cell_of, open_job, prices, show_grade, small_job, totals, type_price, with_trees,
}
import ./sample { sample_job }

with test_tabs

fn settle(tab: BrowserTab) {
  expect becomes_true(5s, () => not tab.has_text(css(".needs"), "Recutting…"))
}

test "an uncut length shows its least rise, and that rise gets it cut" {
  tab = open_job()
  settle(tab)

  // Ash changes when 4 m logs reach $135.02. Birch's 3.5 m of clean wood can never give one.
  expect tab.texts(css(".needs .length h3")) == ["4.0 m"]
  expect tab.texts(css(".needs .rise")) == ["+$45.02"]
  expect tab.is_visible("Ash would give it first.")
  tab.click("Raise 4.0 m")
  expect prices(tab) == ["100.00", "135.02"] and totals(tab)[0] == "$96.01"
  expect tab.texts(css(".yard .length")) == ["4.0", "2.0", "3.0", "2.0"]
  expect tab.is_visible("Every length of this grade is being cut.")
}

test "the rise is said to be the least that earns more, since a tie may be cut sooner" {
  var job = small_job()
  job.stems = [pole_stem(400)]
  tab = open_job(job: job)
  settle(tab)
  expect tab.texts(css(".needs .rise")) == ["+$20.02"]
  expect tab.texts(css(".needs hgroup p")) == ["The least rise per m³ that makes it earn more."]

  // At $120 a 3 m log earns the same $36 as one of 4 m, and a tie goes to the shorter.
  type_price(tab, 0, 0, "120")
  expect tab.texts(css(".yard .length")) == ["3.0"] and totals(tab)[0] == "$36.00"
}

test "the rise follows each edit" {
  tab = open_job()
  type_price(tab, 0, 1, "130")
  settle(tab)
  expect tab.texts(css(".needs .length .rise")) == ["+$5.02"]
  type_price(tab, 0, 0, "110")
  settle(tab)
  expect tab.texts(css(".needs .length .rise")) == ["+$20.02"]
}

test "a larger rise wins over more stems" {
  var job = small_job()
  job.stems.push(pole_stem(902))
  tab = open_job(job: job)
  settle(tab)
  expect tab.texts(css(".needs .rise")) == ["+$22.52"]
    and tab.is_visible("Test would give it first.")
  tab.click("2 trees at +$45.02")
  expect tab.texts(css(".logs .sum")) == ["1", "3"]
}

test "a picked cell says what it gives, or what a blank one would have to pay" {
  tab = open_job()
  tab.click(cell_of("prices", 0, 0))
  expect tab.texts(css(".picked p")) == ["3 logs, 0.900 m³, $90.00. Outlined on the stems below."]
  tab.click(cell_of("prices", 0, 1))
  tab.press("delete")
  settle(tab)
  expect tab.texts(css(".needs .length p")) == ["It has no prices yet."]
  expect tab.texts(css(".picked .rise")) == ["+$135.02"]
  tab.click("Raise 4.0 m at 20+ cm")
  expect prices(tab) == ["100.00", "135.02"]
}

test "a length that no stem can give says so" {
  var job = small_job()
  _ = job.stems.remove(0)
  tab = open_job(job: job)
  settle(tab)
  expect tab.texts(css(".needs .length p")) == ["No price would get this from these stems."]
}

test "a length that's only held back by a blank cell isn't said to be beyond any price" {
  var job = small_job()
  job.mill.grades[0] = Grade {
    ..job.mill.grades[0],
    classes: [200, 400],
    prices: [[100_00, 0], [100_00, 90_00]],
  }

  // No stem is thick enough for the 4 m price, but Ash would give the thinner log.
  tab = open_job(job: job)
  tab.click(cell_of("prices", 0, 1))
  expect becomes_true(5s, () => tab.texts(css(".picked .rise")) == ["+$135.02"])
  settle(tab)
  expect tab.texts(css(".needs .length p"))
    == ["No rise would get this, but pricing its blank cells could. Pick one to see."]
}

test "going to a grade with fewer lengths leaves no answer behind" {
  tab = open_job()
  tab.click(cell_of("prices", 0, 1))
  show_grade(tab, "Pulp")
  settle(tab)
  expect tab.count(css(".needs .rise")) == 0
}

test "the rise follows a change to the stems too" {
  tab = open_job()
  tab.click("Stems")
  tab.click("Remove stem")
  tab.click("Prices")
  settle(tab)
  expect tab.count(css(".needs .rise")) == 0
  tab.click("Undo")
  settle(tab)
  expect tab.texts(css(".needs .rise")) == ["+$45.02"]
}

test "a double click raises one length, and not the next as well" {
  tab = open_tab("/")
  settle(tab)
  tab.double_click("Raise 3.1 m")
  tab.click("Undo")
  expect tab.is_disabled("Undo")
}

// The length, its least rise, what would give it first, and the other rises on offer.
fn offer(tab: BrowserTab, place: Int) -> List<Text> {
  settle(tab)
  tab.texts(css(".needs .length:nth-child({place}) :is(h3, .rise, p, .more button)"))
}

test "the rises count trees, and one stem that gives the log first is named whatever its trees" {
  tab = open_job(job: with_trees(sample_job(), thousand_trees))
  expect offer(tab, 1) == [
    "3.1 m",
    "+$2.06",
    "Stem 2 would give it first.",
    "700 trees at +$20.42",
    "1,000 trees at +$34.08",
  ]
}

test "stems that tie for first are counted by their trees, and one that's left out doesn't tie" {
  var job = small_job()
  job.stems = [job.stems[0], pole_stem(601)]
  expect offer(open_job(job: with_trees(job, [1200, 34])), 1)
    == ["4.0 m", "+$45.02", "1,234 trees would give it first."]
  expect offer(open_job(job: with_trees(job, [0, 34])), 1)
    == ["4.0 m", "+$45.02", "Test would give it first."]
}

test "a length that only the stems left out would give is unwanted, and they set no rise" {
  tab = open_job(job: with_trees(sample_job(), [1, 1, 0, 1, 0]))
  expect offer(tab, 2)[..3] == ["5.5 m", "+$0.77", "Stem 1 would give it first."]
  expect offer(tab, 3)[..3] == ["6.1 m", "+$6.20", "Stem 4 would give it first."]
}

test "a stem that's left out holds out no hope, and with all left out the page says so" {
  expect offer(open_job(job: with_trees(small_job(), [0, 5])), 1)
    == ["4.0 m", "No price would get this from these stems."]
  tab = open_job(job: with_trees(small_job(), [0, 0]))
  expect tab.texts(css(".needs > p"))
      == ["Every stem is left out. Give one some trees to find out."]
    and tab.count(css(".needs .length")) == 0
}

test "raising one of the sample's lengths adds the rise to each of its prices, but not to its blank" {
  set_time_limit(120s)
  tab = open_tab("/")
  expect offer(tab, 2)
    == ["6.1 m", "+$1.44", "Stem 3 would give it first.", "5 trees at +$8.21", "9 trees at +$13.64"]
  tab.click("Raise 6.1 m")
  expect tab.has_text(css(".toasts"), "Raised 6.1 m by $1.44 per m³.")
  expect tab.texts(css(".prices td:last-child"))
    == ["", "81.44", "95.44", "105.44", "111.44", "113.44"]
  expect totals(tab)[..2] == ["$1,263.35", "12.315 m³"]
}

test "raising one of the sample's blank cells leaves the rest of its length alone" {
  set_time_limit(120s)
  tab = open_tab("/")
  tab.click(cell_of("prices", 0, 5))
  expect becomes_true(5s, () => tab.texts(css(".picked .rise")) == ["+$70.95"])
  expect tab.texts(css(".picked p")) == ["Stem 1 would give it first."]
  tab.click("Raise 6.1 m at 16–20 cm")
  expect tab.texts(css(".prices td:last-child"))
    == ["70.95", "80.00", "94.00", "104.00", "110.00", "112.00"]
  expect totals(tab)[..2] == ["$1,263.35", "12.307 m³"]
}
