import json
import test_tabs { BrowserTab, css, open_tab }
import ./fixtures { necked, thousand_trees }
import ./job { Job }
import ./page_helpers {
  cell_of, enter, open_job, set_handling, small_job, totals, type_price, with_handling, with_trees,
}
import ./sample { sample_job }

with test_tabs

fn labels(tab: BrowserTab) -> List<Text> { tab.texts(css(".totals dt")) }

test "the sale's figures count each stem once for each of its trees" {
  set_time_limit(120s)
  tab = open_tab("/")
  tab.click("Stems")
  for i, trees in thousand_trees {
    tab.click(css(".stems li:nth-child({i + 1}) button"))
    enter(tab, "Trees", "{trees}")
  }

  tab.reload()
  expect labels(tab)[..2] == ["Value of 1,000 trees from 10 stems", "In 4,340 logs"]
  expect totals(tab) == ["$65,994.90", "738.070 m³", "$89.42", "2,123.50 m"]
  expect tab.texts(css(".pricing [role=tab] small")) == ["82%", "12%", "6%"]
  expect tab.texts(css(".logs .sum"))[3] == "1,500"
  expect tab.texts(css(".yard li:first-child .worth > *")) == ["$224.40", "10 trees"]
}

test "the picked cell and the latest gain count trees too" {
  tab = open_job(job: with_trees(small_job(), [1000, 7]))
  tab.click(cell_of("prices", 0, 0))
  expect tab.texts(css(".picked p"))
    == ["2,007 logs, 602.100 m³, $60,210.00. Outlined on the stems below."]
  type_price(tab, 0, 0, "110")
  expect tab.texts(css(".gain")) == ["+$6,021.00"]

  tab.click("Stems")
  enter(tab, "Trees", "998")
  expect tab.texts(css(".gain")) == ["−$132.00"]
  tab.click("Prices")
  expect tab.count(css(".recut")) == 0
}

test "a stem of no trees is still cut and drawn, but is left out of the sale" {
  tab = open_job(job: with_trees(sample_job(), [1, 1, 0, 1, 0]))
  expect labels(tab)[..2] == ["Value of 8 trees from 8 of 10 stems", "In 37 logs"]
  expect totals(tab)[0] == "$980.51"
  expect tab.texts(css(".yard li:nth-child(3) .worth > *")) == ["$95.44", "0 trees, left out"]
  expect tab.texts(css(".yard li:nth-child(3) .length")) == ["5.5", "3.1", "4.9", "3.1", "4.0"]

  // Stem 3's 4.9 m log is one of four in this cell.
  tab.click(cell_of("prices", 1, 3))
  expect tab.has_text(css(".picked"), "3 logs") and tab.count(css(".yard .marked")) == 3
}

test "every stem may stand for 9,999 trees" {
  tab = open_job(job: with_trees(sample_job(), [9999; 10]))
  expect labels(tab)[..2] == ["Value of 99,990 trees from 10 stems", "In 469,953 logs"]
  expect totals(tab)[..2] == ["$12,632,136.66", "123,047.694 m³"]
}

test "a sample job that was saved before there were trees opens as it did" {
  tab = open_job()
  earlier = json.encode(sample_job()).replace(`,"trees":1`, "")
  expect not earlier.contains("trees")
  tab.store(:local, "job", earlier)
  tab.reload()
  expect totals(tab)[0] == "$1,263.34" and not tab.has_text(css("main"), "can't be read")
}

test "the logs that the mill may refuse are counted for each tree, and so not at all for none" {
  tab = open_job(job: with_trees(Job { ..sample_job(), stems: [necked(390, 520, 510)] }, [40]))
  expect totals(tab)[0] == "$917.60"
  expect tab.texts(css(".refusals > *")) == ["The mill may refuse 40 logs", "from Necked"]
  tab.click("Stems")
  enter(tab, "Trees", "0")
  expect totals(tab) == ["$0.00", "0.000 m³", "–", "0.00 m"]
  expect not tab.has_text(css(".summary"), "refuse")
}

test "the totals are after handling and say what it comes to, until one Undo takes it back" {
  tab = open_tab("/")
  set_handling(tab, "0.50")
  expect labels(tab)[..3]
    == ["Value of 10 trees from 10 stems, after $23.50 of handling", "Latest edit", "In 47 logs"]
  expect totals(tab)[..3] == ["$1,239.84", "12.306 m³", "$100.75"]
  expect tab.texts(css(".gain")) == ["−$23.50"]

  tab.click("Undo")
  expect totals(tab)[0] == "$1,263.34" and tab.is_disabled("Undo")
  expect not tab.has_text(css(".summary"), "handling")
}

test "a sample job that was saved before there was handling opens as it did" {
  tab = open_job()
  earlier = json.encode(sample_job()).replace(`"handling":0,`, "")
  expect not earlier.contains("handling")
  tab.store(:local, "job", earlier)
  tab.reload()
  expect totals(tab)[0] == "$1,263.34" and not tab.has_text(css("main"), "can't be read")
}

test "the grid of logs and the picked cell are after handling, but the prices are as typed" {
  tab = open_job(job: with_handling(sample_job(), 50))
  tab.click(cell_of("prices", 5, 3))
  expect tab.texts(cell_of("prices", 5, 3)) == ["122.00"]
  expect tab.texts(css(".picked p")) == ["4 logs, 3.252 m³, $394.75. Outlined on the stems below."]
  tab.click("$")
  expect tab.texts(cell_of("logs", 5, 3)) == ["$394.75"]
  expect tab.texts(css(".logs hgroup p")) == ["Their value after handling."]
  set_handling(tab, "0")
  expect tab.texts(cell_of("logs", 5, 3)) == ["$396.75"]
  expect tab.texts(css(".logs hgroup p")) == ["What the mill would pay."]
}
