import test_tabs { css, open_tab }
import ./page_helpers { open_job }

with test_tabs

test "a wider saw or more trim costs a log that only just fitted" {
  tab = open_job()
  tab.click("Mill and saw")
  tab.type(css("#kerf"), "2")
  tab.click("Save")
  expect tab.texts(css(".yard .value")) == ["$36.00", "$36.00"]

  tab.click("Mill and saw")
  tab.type("Mill's name", " Big Pine ")
  tab.type(css("#trim"), "30")
  tab.click("Save")
  expect tab.texts(css(".mill h2, .mill button")) == ["Big Pine", "2 cm saw cut, 30 cm trim"]
  expect tab.texts(css(".yard .value")) == ["$36.00", "$30.00"]
}

test "a blank or impossible setting isn't saved" {
  tab = open_job()
  tab.click("Mill and saw")
  for typed in ["", "11", "0.5"] {
    tab.type(css("#kerf"), typed)
    tab.click("Save")
    expect tab.is_visible("Cancel")
  }

  tab.click("Cancel")
  expect tab.texts(css(".mill button")) == ["1 cm saw cut, 0 cm trim"]
}

test "renaming the mill doesn't put back the trim that another tab has changed" {
  first = open_job()
  second = open_tab("/")
  first.click("Mill and saw")
  first.type("Mill's name", "Big Pine")
  second.click("Mill and saw")
  second.type(css("#trim"), "30")
  second.click("Save")
  first.click("Save")
  expect second.texts(css(".mill h2, .mill button")) == ["Big Pine", "1 cm saw cut, 30 cm trim"]
}
