import test_tabs { BrowserTab, css }
import ./job { Job }
import ./mill { Grade }
import ./page_helpers { open_job, show_grade, small_job }

with test_tabs

test "each stem is drawn with its logs, waste and defects where they lie" {
  tab = open_job()
  expect tab.texts(css(".yard .name")) == ["Ash", "Birch"]
  expect tab.texts(css(".yard .value")) == ["$60.00", "$36.00"]
  expect tab.texts(css(".yard .length")) == ["3.0", "3.0", "3.0", "2.0"]
  expect tab.attribute(css(".yard li:last-child .picture"), "aria-label")
    == "Birch: Sawlog 3.0 m, Pulp 2.0 m"

  pulp = tab.attribute(css(".yard .log.grade-1"), "points") else ""
  expect pulp.starts_with("401,10.0 ") and pulp.contains(" 601,10.0 601,90.0 ")
  expect tab.count(css(".yard polygon.waste")) == 2
  expect tab.attribute(css(".yard .length", text: "2.0"), "style") == "left: 62.66%; width: 31.25%;"
  expect tab.attribute(css(".yard .ruler span", text: "4"), "style") == "left: 62.5%;"
  expect (tab.attribute(css(".yard .heart"), "points") else "").contains(" 100,50.0 100,50.0 ")
  expect tab.attribute(css(".yard .defect.crook"), "style") == "left: 70.31%; width: 7.81%;"
}

fn with_unused_grade() -> Job {
  var job = small_job()
  job.mill.grades.insert(0, Grade { ..job.mill.grades[1], name: "Unused", prices: [[0]] })
  job
}

test "removing a grade that gave no logs isn't said to recut any stem" {
  tab = open_job(job: with_unused_grade())
  tab.click("Edit grade")
  tab.click("Remove grade")
  expect tab.texts(css(".recut .name")) == []
}

fn logs_of(tab: BrowserTab, line: Int) -> Text? {
  tab.attribute(css(".yard ol > li:nth-child({line + 1}) .picture"), "aria-label")
}

test "whichever grade is removed, renamed or brought back, just the stems that changed are marked" {
  set_time_limit(120s)
  tab = open_job(job: with_unused_grade())
  show_grade(tab, each("Unused", "Sawlog", "Pulp"))
  tab.click("Edit grade")
  tab.type("Name", "Renamed")
  tab.click("Save")
  expect tab.count(css(".recut")) == 0

  tab.click("Edit grade")
  for button in ["Remove grade", "Undo"] {
    before = [0, 1].map(line => logs_of(tab, line))
    tab.click(button)
    changed = [0, 1].filter(line => logs_of(tab, line) != before[line])
    expect tab.texts(css(".recut .name")) == changed.map(line => small_job().stems[line].name)
  }
}

test "the earlier logs keep their grades' colors when the grades move up" {
  tab = open_job()
  tab.click("Edit grade")
  tab.click("Remove grade")

  // The three sawlogs' grade has gone, and pulp is now the first.
  expect [tab.count(css(".earlier .grade-none")), tab.count(css(".earlier .grade-0"))] == [3, 1]
}
