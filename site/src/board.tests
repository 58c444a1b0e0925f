import json
import test_tabs { BrowserTab, css, open_tab }
import ./job { Job }
import ./mill { Grade }
import ./page_helpers {
  Pointer, cell_of, enter, errors, open_job, paste_rows, replace_job, small_job, type_price,
}
import ./units { Price }

with test_tabs

// Its first grade has three lengths and three classes.
fn square_job() -> Job {
  var job = small_job()
  job.stems = []
  job.mill.grades[0] = Grade {
    ..job.mill.grades[0],
    lengths: [300, 400, 500],
    classes: [100, 200, 300],
    prices: [[1_00, 2_00, 3_00], [4_00, 5_00, 6_00], [7_00, 8_00, 9_00]],
  }

  job
}

// Selects along a row. Here the class names are column 0.
fn select(tab: BrowserTab, row: Int, from: Int, to: Int) {
  tab.click(cell_of("prices", row, from - 1))
  for _ in 0..(to - from).abs() {
    tab.press(if to > from { "shift+right" } else { "shift+left" })
  }
}

// What the rules make of a paste over the selection from `left` to `right` of the row `top`.
fn after_paste(take job: Job, top: Int, left: Int, right: Int, block: List<List<Int>>) -> Job {
  is_one_value = block.size == 1 and block[0].size == 1
  rows = if is_one_value { [List.filled(right - left + 1, block[0][0])] } else { block }
  if top + rows.size > 3 or rows.any(row => left + row.size > 4) { return job }
  if left == 0 and not is_one_value and rows.any(row => row.size != 4) { return job }

  for down, row in rows {
    for across, dollars in row {
      if left + across == 0 { continue }
      job.mill.grades[0].prices[top + down][left + across - 1] = Price(dollars * 100)
    }
  }

  job
}

test "wherever a block of any shape is pasted, each price goes under its own length, or none does" {
  set_time_limit(120s)
  (from, to) = each((0, 0), (1, 1), (3, 3), (0, 2), (2, 0), (2, 1))
  var job = square_job(), next_price = 10
  tab = open_job(job: job)

  // The check on pastes has to come back with the grid.
  for screen in ["Stems", "Prices"] { tab.click(screen) }

  for first_width in 1..=5 {
    for second_width in 0..=5 {
      block = [first_width, second_width]
        .filter(width => width > 0)
        .map(width => List.filled_by(width, _ => {
          next_price += 1
          next_price
        }))

      top = (first_width + second_width) % 3
      select(tab, top, from, to)
      paste_rows(tab, block.map(row => row.map(dollars => "{dollars}")))
      job = after_paste(job, top, min(from, to), max(from, to), block)
      expect tab.stored(:local, "job") == json.encode(job)
    }
  }
}

// What can be pressed to leave the middle price. Column -1 has the class names.
fn ways_out() -> List<Text> {
  var ways: List<Text> = [
    cell_of("logs", 1, 2),
    cell_of("logs", 2, 1),
    css(".pricing [role=tab] span", text: "Pulp"),
    css(".mill h2"),
    "Stems",
    "Crew guide",
    "Enter some stems",
  ]

  for row in 0..3 {
    for column in -1..3 {
      if (row, column) != (1, 1) { ways.push(cell_of("prices", row, column)) }
    }
  }

  ways
}

test "however a price is left, it's saved in its own cell, or the page says that it was refused" {
  set_time_limit(120s)
  (pointer, is_valid) = (each(Pointer.all), each(true, false))
  var expected = square_job()
  if is_valid { expected.mill.grades[0].prices[1][1] = 99_00 }

  tab = open_job(job: square_job())
  for way in ways_out() {
    pointer.press(tab, cell_of("prices", 1, 1))
    if pointer == :mouse { tab.press("enter") }
    tab.type(css(".prices input"), if is_valid { "99" } else { "99,5" })
    pointer.press(tab, way)
    is_told = ["wasn't kept", "isn't in the right format"].any(it => tab.has_text(css("body"), it))
    expect (way, tab.stored(:local, "job"), is_told)
      == (way, some(json.encode(expected)), not is_valid)

    tab.store(:local, "job", json.encode(square_job()))
    tab.reload()
  }
}

// Its two grades differ in just one price, so their names and layouts can't tell them apart.
fn twin_job() -> Job {
  var job = square_job()
  job.mill.grades[1] = job.mill.grades[0]
  job.mill.grades[1].prices[2][2] = 0
  job
}

// What may be done while a price is being typed, and whether its cell is still there afterward.
table Change   | keeps_cell: Bool {
  add_length   | false
  add_class    | false
  remove_grade | false
  undo_removal | false
  open_job     | false
  undo_opening | false
  rename_grade | true
  add_grade    | true
  undo_a_price | true
}

fn save_grade(tab: BrowserTab, button: Str, fields: [(Text, Text)]) {
  tab.click(button)
  for (field, text) in fields { tab.type(field, text) }
  tab.click("Save")
}

// Does what the change will undo, if it's an Undo.
fn Change.prepare(self, tab: BrowserTab) {
  match self {
    :undo_removal => Change.remove_grade.make(tab)
    :undo_opening => Change.open_job.make(tab)
    :undo_a_price => type_price(tab, 0, 0, "11")
    else => {}
  }
}

fn Change.make(self, tab: BrowserTab) {
  match self {
    :add_length => save_grade(tab, "Edit grade", [(css("#lengths"), "2.5")])
    :add_class => save_grade(tab, "Edit grade", [(css("#classes"), "25")])
    :rename_grade => save_grade(tab, "Edit grade", [("Name", "Prime")])
    :add_grade =>
      save_grade(tab, "Add grade", [(css("#lengths"), "6"), (css("#classes"), "9"), ("Name", "P")])
    :remove_grade => {
      tab.click("Edit grade")
      tab.click("Remove grade")
    }
    :open_job => replace_job(tab, Job { ..twin_job(), stems: small_job().stems })
    :undo_removal | :undo_opening | :undo_a_price => tab.click("Undo")
  }
}

test "whatever changes under a refused price, it's corrected in its own cell or else dropped" {
  set_time_limit(120s)
  (change, is_elsewhere) = (each(Change.all), each(false, true))
  tab = open_job(job: twin_job())
  editor = if is_elsewhere { open_tab("/") } else { tab }
  change.prepare(editor)
  type_price(tab, 1, 1, "99,5")
  change.make(editor)

  // The tab that adds a grade goes to it.
  stays = change.keeps_cell and (is_elsewhere or change != :add_grade)
  expect tab.count(css(".prices input")) == if stays { 1 } else { 0 }
  expect errors(tab).any(error => error.starts_with("“99,5” wasn't kept.")) == not stays
  if stays {
    var job = json.decode<Job>(tab.stored(:local, "job") else "")
    job.mill.grades[0].prices[1][1] = 99_50
    enter(tab, css(".prices input"), "99.5")
    expect tab.stored(:local, "job") == json.encode(job)
  }
}

test "what's been typed in Edit grade doesn't pass to a grade that looks the same" {
  tab = open_job(job: twin_job())
  tab.click("Edit grade")
  tab.type("Name", "Prime")
  Change.remove_grade.make(open_tab("/"))
  expect tab.value("Name") == "Sawlog"
}
