import test_tabs { BrowserTab, css }
import ./fixtures { cone }
import ./job { Job }
import ./mill { Grade }
import ./page_helpers { cell_of, open_job, prices, show_grade, small_job, type_price }

with test_tabs

fn figures(tab: BrowserTab) -> List<Text> { tab.texts(css(".logs td:not(:first-child)")) }

// Ash and Birch give three thick 3 m logs between them, and a thin stem gives one of 4 m.
fn two_class_job() -> Job {
  var job = small_job()
  job.mill.grades[0] = Grade {
    ..job.mill.grades[0],
    classes: [200, 300],
    prices: [[50_00, 60_00], [100_00, 90_00]],
  }

  job.stems.push(cone(400, 250, 250))
  job
}

test "each log is counted in its own class and length" {
  tab = open_job(job: two_class_job())
  expect tab.texts(css(".logs td:first-child")) == ["20–30 cm", "30+ cm", "All"]
  expect figures(tab) == ["·", "1", "3", "·", "3", "1"]
  expect tab.attribute(css(".square", text: "3"), "style") == "--strength: 80%;"
  expect tab.attribute(css(".square", text: "1"), "style") == "--strength: 38%;"
  tab.click("m³")
  expect figures(tab) == ["·", "0.196", "0.900", "·", "0.900", "0.196"]
  tab.click("$")
  expect figures(tab) == ["·", "$11.76", "$90.00", "·", "$90.00", "$11.76"]
  show_grade(tab, "Pulp")
  expect figures(tab) == ["$6.00", "$6.00"]
}

test "the grid follows an edit" {
  tab = open_job(job: two_class_job())
  type_price(tab, 1, 1, "200")
  expect figures(tab) == ["·", "1", "1", "1", "1", "2"]
}

test "picking a cell in either grid marks it in both, and its logs on the stems" {
  tab = open_job(job: two_class_job())
  expect tab.count(css(".yard .marked")) == 0
  tab.click(cell_of("prices", 1, 0))
  expect tab.texts(css(".square[aria-pressed=true]")) == ["3"]
  expect tab.count(css(".yard .marked")) == 3
  tab.click(css(".square", text: "1"))
  expect tab.attribute(cell_of("prices", 0, 1), "aria-selected") == "true"
  expect tab.count(css(".yard .marked")) == 1 and tab.count(css(".yard li:last-child .marked")) == 1
}

test "after a click on a count, typing changes that cell's price" {
  tab = open_job()
  tab.click(css(".square", text: "3"))
  tab.press("5")
  tab.press("enter")
  expect prices(tab) == ["5.00", "90.00"]
}

test "a long figure isn't cut short" {
  tab = open_job()
  tab.resize(360, 740)
  type_price(tab, 0, 0, "99999.99")
  tab.click("$")
  expect not tab.overflows_horizontally(cell_of("prices", 0, 0))
  expect not tab.overflows_horizontally(cell_of("logs", 1, 0))
}
