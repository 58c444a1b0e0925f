import test_tabs { becomes_true, css, open_tab }
import ./page_helpers { enter, open_job, set_handling, totals, with_handling }
import ./sample { sample_job }

with test_tabs

test "a wider saw or more trim costs a log that only just fitted" {
  tab = open_job()
  tab.click("Mill and saw")
  tab.type(css("#kerf"), "2")
  tab.click("Save")
  expect tab.texts(css(".yard .value")) == ["$36.00", "$36.00"]

  tab.click("Mill and saw")
  tab.type("Mill's name", " Big Pine ")
  tab.type(css("#trim"), "30")
  tab.click("Save")
  expect tab.texts(css(".mill h2, .mill button")) == ["Big Pine", "2 cm saw cut, 30 cm trim"]
  expect tab.texts(css(".yard .value")) == ["$36.00", "$30.00"]
}

test "a blank or impossible setting isn't saved" {
  tab = open_job()
  tab.click("Mill and saw")
  for typed in ["", "11", "0.5"] {
    tab.type(css("#kerf"), typed)
    tab.click("Save")
    expect tab.is_visible("Cancel")
  }

  tab.click("Cancel")
  expect tab.texts(css(".mill button")) == ["1 cm saw cut, 0 cm trim"]
}

test "renaming the mill doesn't put back the trim that another tab has changed" {
  first = open_job()
  second = open_tab("/")
  first.click("Mill and saw")
  first.type("Mill's name", "Big Pine")
  second.click("Mill and saw")
  second.type(css("#trim"), "30")
  second.click("Save")
  first.click("Save")
  expect second.texts(css(".mill h2, .mill button")) == ["Big Pine", "1 cm saw cut, 30 cm trim"]
}

test "the handling cost may have a dollar sign, and a blank or a dash is nothing" {
  tab = open_tab("/")
  for nothing in ["", "-"] {
    set_handling(tab, "$0.50")
    expect totals(tab)[0] == "$1,239.84"
    expect tab.texts(css(".mill button")) == ["1 cm saw cut, 10 cm trim, $0.50 handling per log"]
    set_handling(tab, nothing)
    expect totals(tab)[0] == "$1,263.34"
    expect tab.texts(css(".mill button")) == ["1 cm saw cut, 10 cm trim"]
  }
}

test "any other handling cost is refused with a reason, and nothing in the form is saved" {
  tab = open_job(job: with_handling(sample_job(), 50))
  saved = tab.stored(:local, "job")
  for typed in ["100", "-1", "0.505", "abc", "$"] {
    tab.click("Mill and saw")
    expect tab.value(css("#handling")) == "0.50" and tab.count(css("dialog .alert")) == 0
    tab.type(css("#trim"), "30")
    tab.type(css("#handling"), typed)
    tab.click("Save")
    expect tab.texts(css("dialog .alert"))
      == ["Handling has to be from $0.00 to $99.99, with up to two decimals."]
    tab.click("Cancel")
  }

  expect tab.stored(:local, "job") == saved and tab.is_disabled("Undo")
}

test "a new handling cost recuts the stems, and the rises follow it" {
  tab = open_job()
  set_handling(tab, "6.01")

  // Birch's pulp log fetches $6. Ash's two 3 m logs leave $47.98, so one of 4 m has to fetch $54.
  expect tab.texts(css(".recut .name")) == ["Birch"]
  expect tab.texts(css(".yard .length")) == ["3.0", "3.0", "3.0"]
  expect becomes_true(5s, () => tab.texts(css(".needs .rise")) == ["+$44.99"])
  tab.click("Raise 4.0 m")
  expect tab.texts(css(".yard .length")) == ["4.0", "3.0"] and tab.texts(css(".gain")) == ["+$0.01"]
}

test "a mill with a blank name is called Unnamed mill" {
  tab = open_tab("/")
  tab.click("Mill and saw")
  enter(tab, "Mill's name", "")
  expect tab.texts(css(".mill h2")) == ["Unnamed mill"]
}
