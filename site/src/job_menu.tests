import json
import test_tabs { BrowserTab, becomes_true, css, open_blank_tab, open_tab }
import ./fixtures { thousand_trees }
import ./page_helpers {
  open_file, open_job, prices, set_handling, small_job, totals, type_price, with_trees,
}
import ./sample { sample_job }

with test_tabs

fn choose(tab: BrowserTab, item: Str) {
  tab.click("Start again")
  tab.click(item)
}

test "a downloaded job opens as it was" {
  tab = open_job()
  type_price(tab, 0, 1, "200")
  tab.click("Download")
  choose(tab, "Start a blank job")
  tab.click("Replace")
  expect prices(tab).all(price => price == "") and totals(tab)[0] == "$0.00"
  open_file(tab, tab.downloads()[0].body)
  expect becomes_true(2s, () => totals(tab)[0] == "$122.00")
}

test "a downloaded job keeps its trees" {
  job = with_trees(sample_job(), thousand_trees)
  tab = open_job(job: job)
  tab.click("Download")
  choose(tab, "Load the sample")
  tab.click("Replace")
  expect totals(tab)[0] == "$1,263.34"
  open_file(tab, tab.downloads()[0].body)
  expect becomes_true(2s, () => totals(tab)[0] == "$65,994.90")
  expect tab.stored(:local, "job") == json.encode(job)
}

test "handling counts each tree's logs, and outlasts a reload and a download" {
  set_time_limit(120s)
  tab = open_job(job: with_trees(sample_job(), [1, 100, 1, 1, 1, 1, 0]))
  set_handling(tab, "0.50")
  tab.reload()
  expect_sale_after_handling(tab)

  tab.click("Download")
  choose(tab, each("Load the sample", "Start a blank job"))
  tab.click("Replace")
  expect tab.texts(css(".mill button")) == ["1 cm saw cut, 10 cm trim"]
  open_file(tab, tab.downloads()[0].body)
  expect becomes_true(2s, () => tab.has_text(css(".totals"), "handling"))
  expect_sale_after_handling(tab)
}

fn expect_sale_after_handling(tab: BrowserTab) {
  expect totals(tab)[0] == "$14,230.43" and tab.is_visible("In 536 logs")
  expect tab.is_visible("Value of 108 trees from 9 of 10 stems, after $268.00 of handling")
  expect tab.texts(css(".yard .value"))[1] == "$134.48"
}

test "a file as large as a sheet of 100,000 rows would give can be opened again" {
  set_time_limit(120s)
  tab = open_tab("/")
  open_file(tab, json.encode(small_job()) + " ".repeat(3_000_000))
  expect becomes_true(2s, () => totals(tab)[0] == "$96.00")
}

test "Undo takes back loading the sample" {
  tab = open_job()
  choose(tab, "Load the sample")
  tab.click("Replace")
  expect tab.count(css(".yard .picture")) == 10 and tab.count(css(".gain")) == 0
  tab.click("Undo")
  expect totals(tab)[0] == "$96.00"
}

test "a look at the sample doesn't cost a person their job unasked" {
  tab = open_job()
  choose(tab, "Load the sample")
  tab.reload()
  expect totals(tab)[0] == "$96.00"
}

test "a file only replaces a person's job if they agree" {
  tab = open_job()
  type_price(tab, 0, 1, "200")
  for (answer, value) in [("Cancel", "$122.00"), ("Replace", "$96.00")] {
    open_file(tab, json.encode(small_job()))
    expect becomes_true(2s, () => tab.is_visible("Replace your job?"))
    tab.click(answer)
    expect totals(tab)[0] == value
  }
}

test "the untouched sample gives way without a question" {
  tab = open_tab("/")
  choose(tab, "Start a blank job")
  expect totals(tab)[0] == "$0.00"
}

test "a file that breaks a rule changes nothing" {
  tab = open_job()
  open_file(tab, json.encode(small_job()).replace("[300,400]", "[400,300]"))
  expect becomes_true(2s, () => tab.has_text(css(".toasts"), "nothing has changed"))
  expect tab.is_disabled("Undo")
}

test "a saved job that can't be read is said to be so" {
  tab = open_blank_tab()
  tab.store(:local, "job", "\{}")
  tab.visit("/")
  expect tab.has_text(css("main"), "can't be read") and tab.is_visible("Alder Creek Mill")
}

test "loading the job that's already open says so, and leaves nothing to undo" {
  tab = open_tab("/")
  choose(tab, "Load the sample")
  expect tab.has_text(css(".toasts"), "That's the job that is already open.")
  expect tab.is_disabled("Undo")
}
