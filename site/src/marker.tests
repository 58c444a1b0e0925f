import test_tabs { BrowserTab, css }
import ./fixtures { cone }
import ./page_helpers { Pointer, open_job, small_job, totals }
import ./sample { sample_job }

with test_tabs

// Opens Ash, which is 6.01 m long and has no defects.
fn open_ash() -> BrowserTab {
  tab = open_job()
  tab.click("Stems")
  tab
}

fn x_of(tab: BrowserTab, meters: F64) -> F64 {
  tab.bounding_box(css(".marker")).width * meters / 6.01
}

fn hold_from(tab: BrowserTab, from: F64, to: F64) {
  tab.point_at(css(".marker"), x_of(tab, from), 50.0)
  tab.pointer_down()
  tab.point_at(css(".marker"), x_of(tab, to), 50.0)
}

fn defect(tab: BrowserTab) -> List<Text> {
  ["Defect 1", "Start of defect 1", "End of defect 1"].map(field => tab.value(field))
}

test "a drag in either direction marks a stretch, and the stem is recut round it" {
  tab = open_ash()
  tab.click(css(".pens button", text: "Crook"))
  hold_from(tab, 5.02, 4.18)
  expect tab.texts(css(".stretch")) == ["4.20–5.00 m"]
  tab.pointer_up()
  expect defect(tab) == ["crook", "4.20", "5.00"]
  expect tab.texts(css(".cuts h2")) == ["Best cuts: $42.00"]
}

test "a drag past the top stops at the top" {
  tab = open_ash()
  hold_from(tab, 5.0, 6.1)
  tab.pointer_up()
  expect defect(tab) == ["rot", "5.00", "6.01"]
}

test "a click, Escape or an interrupted touch marks nothing" {
  tab = open_ash()
  tab.click(css(".marker"))
  hold_from(tab, 1.0, 2.0)
  tab.press("escape")
  tab.pointer_up()
  tab.finger_down(css(".marker"), x_of(tab, 1.0), 50.0)
  tab.finger_move(css(".marker"), x_of(tab, 2.0), 50.0)
  expect tab.count(css(".stretch")) == 1
  tab.cancel_touch()
  expect tab.count(css(".stretch")) == 0 and tab.is_disabled("Undo")
}

fn slide_finger(tab: BrowserTab, from: F64, to: F64) {
  tab.finger_down(css(".marker"), from, 50.0)
  tab.finger_move(css(".marker"), to, 50.0)
  tab.finger_up()
}

test "on a phone, a pinch or a tap that slides marks nothing, but a drag does" {
  set_time_limit(120s)
  tab = open_job(job: sample_job(), is_on_phone: true)
  tab.tap("Stems")
  width = tab.bounding_box(css(".marker")).width
  middle = width / 2.0
  tab.finger_down(css(".marker"), middle - 20.0, 50.0)
  tab.finger_down(css(".marker"), middle + 20.0, 50.0, finger: 2)
  tab.finger_move(css(".marker"), middle - 85.0, 50.0)
  tab.finger_move(css(".marker"), middle + 85.0, 50.0, finger: 2)
  tab.finger_up()
  tab.finger_up(finger: 2)
  expect totals(tab)[0] == "$1,263.34"

  for slide in [2.0, 9.0] { slide_finger(tab, middle, middle + slide) }
  expect totals(tab)[0] == "$1,263.34" and tab.is_disabled("Undo")

  slide_finger(tab, width * 10.0 / 26.4, width * 14.0 / 26.4)
  expect totals(tab)[0] == "$1,201.16"
}

// On this stem, even one pixel is long enough to be a stretch.
fn open_long_stem() -> BrowserTab {
  var job = small_job()
  job.stems = [cone(10_000, 400, 300)]
  tab = open_job(job: job, is_on_phone: true)
  tab.tap("Stems")
  tab
}

test "a press of either kind marks a stretch just when it moves 10 px, in either direction" {
  set_time_limit(120s)
  pointer = each(Pointer.all)
  tab = open_long_stem()
  for slide in [0.0, 1.0, -2.0, 5.0, 9.0, -9.0, 10.0, -10.0, 60.0] {
    match pointer {
      :finger => slide_finger(tab, 100.0, 100.0 + slide)
      :mouse => {
        tab.point_at(css(".marker"), 100.0, 50.0)
        tab.pointer_down()
        tab.point_at(css(".marker"), 100.0 + slide, 50.0)
        tab.pointer_up()
      }
    }

    expect (slide, tab.is_enabled("Undo")) == (slide, slide.abs() >= 10.0)
    if tab.is_enabled("Undo") { tab.click("Undo") }
  }
}

test "a drag marks nothing if a second finger is down for any of it, on the picture or off it" {
  set_time_limit(120s)
  place = each(css(".marker"), css(".mill h2"))
  tab = open_long_stem()

  // The drag has four steps. The second finger lands before one, and lifts before the same one or a
  // later one, or at the end.
  for lands in 0..4 {
    for lifts in max(lands, 1)..=4 {
      for step in 0..=4 {
        if step == lands { tab.finger_down(place, 10.0, 10.0, finger: 2) }
        if step == lifts { tab.finger_up(finger: 2) }
        match step {
          0 => tab.finger_down(css(".marker"), 100.0, 50.0)
          1 | 2 => tab.finger_move(css(".marker"), 100.0 + 40.0 * F64(step), 50.0)
          3 => tab.finger_up()
          else => {}
        }
      }

      expect (lands, lifts, tab.is_disabled("Undo")) == (lands, lifts, true)
    }
  }

  slide_finger(tab, 100.0, 180.0)
  expect tab.is_enabled("Undo")
}
