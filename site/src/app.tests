import test_tabs { becomes_true, css, open_tab }
import ./fixtures { cone }
import ./job { Job }
import ./mill { Grade }
import ./page_helpers { cell_of, open_job, set_handling, small_job, totals, type_price, with_trees }
import ./sample { sample_job }
import ./units { Trees }

with test_tabs

test "the page opens on a sample, with its stems already cut" {
  tab = open_tab("/")
  expect tab.is_visible("Alder Creek Mill")
  expect tab.count(css(".yard .picture")) == 10
}

test "the example in README.md runs as it's shown" {
  set_time_limit(120s)
  tab = open_tab("/")
  expect totals(tab)[0] == "$1,263.34" and tab.texts(cell_of("prices", 2, 2)) == ["98.00"]
  type_price(tab, 2, 2, "110")
  expect totals(tab)[0] == "$1,271.24" and tab.texts(cell_of("logs", 2, 2)) == ["4"]
  expect tab.texts(css(".recut .name")) == ["Stem 7", "Stem 9"]

  rise = css(".needs .length:last-child :is(h3, .rise, .first)")
  expect becomes_true(
    5s,
    () => tab.texts(rise) == ["6.1 m", "+$1.44", "Stem 3 would give it first."],
  )

  tab.click("Crew guide")
  expect tab.is_enabled("Print")
  tab.set_printing(true)
  expect tab.texts(css(".crew-card td"))[1] == "Sawlog 4.9 m"
  expect tab.texts(css(".share strong")) == ["98.2%"]
}

test "the totals are those of the logs" {
  tab = open_job()
  expect tab.texts(css(".totals dt"))
    == ["Value of 2 trees from 2 stems", "In 4 logs", "Average per m³", "Waste"]
  expect totals(tab) == ["$96.00", "1.100 m³", "$87.27", "1.37 m"]
}

// Each of these stems gives four logs of 176.715 m³, at $99,999.99.
fn largest_sale(stems: Size = 100, trees: Trees = 9999) -> Job {
  var job = small_job()
  job.stems = List.filled(stems, cone(10_000, 3000, 3000, trees: trees))
  job.mill.kerf = 0
  job.mill.grades = [Grade { ..job.mill.grades[1], lengths: [2500], prices: [[99_999_99]] }]
  job
}

test "the largest stem at the highest price is worked out exactly" {
  // Each log earns $17,671,498.23.
  expect totals(open_job(job: largest_sale(stems: 1, trees: 1)))
    == ["$70,685,992.92", "706.860 m³", "$99,999.99", "0.00 m"]
}

test "the largest sale is worked out exactly" {
  set_time_limit(120s)
  tab = open_job(job: largest_sale())
  expect totals(tab) == ["$70,678,924,320,708.00", "706,789,314.000 m³", "$99,999.99", "0.00 m"]
  tab.click("Crew guide")
  expect tab.texts(css(".score strong")) == ["100.0%"]
}

test "the figures for many trees fit a phone, and the latest gain covers none of them" {
  set_time_limit(120s)
  tab = open_job(job: each(with_trees(sample_job(), [9999; 10]), largest_sale()))
  tab.resize(360, 740)
  type_price(tab, 0, 0, "50000")
  tab.click("$")
  for screen in ["Prices", "Stems", "Crew guide"] {
    tab.click(screen)
    expect not [css("html"), css(".totals")].any(box => tab.overflows_horizontally(box))
  }

  gain = tab.bounding_box(css(".latest"))
  for figure in [1, 3, 4, 5] {
    box = tab.bounding_box(css(".totals > :nth-child({figure})"))
    expect box.y + box.height <= gain.y or box.x + box.width <= gain.x
  }
}

test "the handling fits a phone, even at its highest on the largest sale" {
  set_time_limit(120s)
  tab = open_job(job: each(sample_job(), largest_sale()))
  tab.resize(320, 640)
  set_handling(tab, "99.99")
  for screen in ["Prices", "Stems", "Crew guide"] {
    tab.click(screen)
    expect tab.has_text(css(".totals"), "of handling")
    for box in ["html", ".mill", ".mill button", ".totals"] {
      expect (box, tab.overflows_horizontally(css(box))) == (box, false)
    }
  }
}

test "the grades' shares and the latest gain say what they are, without a mouse" {
  tab = open_job()
  type_price(tab, 0, 1, "200")
  expect tab.is_visible("Percentages are of the volume.") and tab.is_visible("Latest edit")
}

test "no screen keeps anything in a title, which only a mouse can bring up" {
  tab = open_job()
  type_price(tab, 0, 1, "200")
  for screen in ["Prices", "Stems", "Crew guide"] {
    tab.click(screen)
    expect tab.texts(css("[title]")) == []
  }
}

test "every screen fits a phone" {
  tab = open_tab("/")
  tab.resize(360, 740)
  for screen in ["Prices", "Stems", "Crew guide"] {
    tab.click(screen)
    expect not tab.overflows_horizontally(css("html"))
  }
}

test "the tabs can be clicked while the page is still scrolling to its end" {
  tab = open_tab("/")
  tab.press("end")
  tab.click("Crew guide")
  expect tab.is_visible("Cutting guide")
}

test "random clicks and typing never break the page" {
  set_time_limit(120s)
  tab = open_job()
  tab.run_random_steps(60)
  expect tab.is_visible("Cutting Grid")
}
