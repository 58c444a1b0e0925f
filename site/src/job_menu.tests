import json
import test_tabs { BrowserTab, becomes_true, css, open_blank_tab }
import ./page_helpers { open_job, prices, small_job, totals, type_price }

with test_tabs

fn open_file(tab: BrowserTab, contents: [u8]) {
  tab.add_file("job.json", "application/json", contents)
  tab.type(css("input[type=file]"), "job.json")
}

fn choose(tab: BrowserTab, item: Str) {
  tab.click("Start again")
  tab.click(item)
}

test "a downloaded job opens as it was" {
  tab = open_job()
  type_price(tab, 0, 1, "200")
  tab.click("Download")
  choose(tab, "Start a blank job")
  expect prices(tab).all(price => price == "") and totals(tab)[0] == "$0.00"
  open_file(tab, tab.downloads()[0].body)
  expect becomes_true(2s, () => totals(tab)[0] == "$122.00")
}

test "Undo takes back loading the sample" {
  tab = open_job()
  choose(tab, "Load the sample")
  expect tab.count(css(".yard .picture")) == 10 and tab.count(css(".gain")) == 0
  tab.click("Undo")
  expect totals(tab)[0] == "$96.00"
}

test "a look at the sample doesn't cost a person their job unasked" {
  tab = open_job()
  choose(tab, "Load the sample")
  tab.reload()
  expect totals(tab)[0] == "$96.00"
}

test "a file that breaks a rule changes nothing" {
  tab = open_job()
  open_file(tab, json.encode(small_job()).replace("[300,400]", "[400,300]"))
  expect becomes_true(2s, () => tab.has_text(css(".toasts"), "nothing has changed"))
  expect tab.is_disabled("Undo")
}

test "a saved job that can't be read is said to be so" {
  tab = open_blank_tab()
  tab.store(:local, "job", "\{}")
  tab.visit("/")
  expect tab.has_text(css("main"), "can't be read") and tab.is_visible("Alder Creek Mill")
}
