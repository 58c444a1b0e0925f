import test_tabs { css, open_tab }
import ./page_helpers { open_job, totals }

with test_tabs

test "the page opens on a sample, with its stems already cut" {
  tab = open_tab("/")
  expect tab.is_visible("Alder Creek Mill")
  expect tab.count(css(".yard .picture")) == 10
}

test "the totals are those of the logs" {
  tab = open_job()
  expect tab.texts(css(".totals dt"))
    == ["Value of 2 stems", "In 4 logs", "Average per m³", "Waste"]
  expect totals(tab) == ["$96.00", "1.100 m³", "$87.27", "1.37 m"]
}

test "every screen fits a phone" {
  tab = open_tab("/")
  tab.resize(360, 740)
  for screen in ["Prices", "Stems", "Crew guide"] {
    tab.click(screen)
    expect not tab.overflows_horizontally(css("html"))
  }
}

test "the tabs can be clicked while the page is still scrolling to its end" {
  tab = open_tab("/")
  tab.press("end")
  tab.click("Crew guide")
  expect tab.is_visible("Cutting guide")
}

test "random clicks and typing never break the page" {
  set_time_limit(120s)
  tab = open_job()
  tab.run_random_steps(60)
  expect tab.is_visible("Cutting Grid")
}
