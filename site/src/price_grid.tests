import json
import test_tabs { BrowserTab, css }
import ./job { Job }
import ./page_helpers { Pointer, cell_of, open_job, paste_rows, square_job }
import ./units { Price }

with test_tabs

// Selects along a row. Here the class names are column 0.
fn select(tab: BrowserTab, row: Int, from: Int, to: Int) {
  tab.click(cell_of("prices", row, from - 1))
  for _ in 0..(to - from).abs() {
    tab.press(if to > from { "shift+right" } else { "shift+left" })
  }
}

// What the rules make of a paste over the selection from `left` to `right` of the row `top`.
fn after_paste(take job: Job, top: Int, left: Int, right: Int, block: List<List<Int>>) -> Job {
  is_one_value = block.size == 1 and block[0].size == 1
  rows = if is_one_value { [List.filled(right - left + 1, block[0][0])] } else { block }
  if top + rows.size > 3 or rows.any(row => left + row.size > 4) { return job }
  if left == 0 and not is_one_value and rows.any(row => row.size != 4) { return job }

  for down, row in rows {
    for across, dollars in row {
      if left + across == 0 { continue }
      job.mill.grades[0].prices[top + down][left + across - 1] = Price(dollars * 100)
    }
  }

  job
}

test "wherever a block of any shape is pasted, each price goes under its own length, or none does" {
  set_time_limit(120s)
  (from, to) = each((0, 0), (1, 1), (3, 3), (0, 2), (2, 0), (2, 1))
  var job = square_job(), next_price = 10
  tab = open_job(job: job)

  // The check on pastes has to come back with the grid.
  for screen in ["Stems", "Prices"] { tab.click(screen) }

  for first_width in 1..=5 {
    for second_width in 0..=5 {
      block = [first_width, second_width]
        .filter(width => width > 0)
        .map(width => List.filled_by(width, _ => {
          next_price += 1
          next_price
        }))

      top = (first_width + second_width) % 3
      select(tab, top, from, to)
      paste_rows(tab, block.map(row => row.map(dollars => "{dollars}")))
      job = after_paste(job, top, min(from, to), max(from, to), block)
      expect tab.stored(:local, "job") == json.encode(job)
    }
  }
}

// What can be pressed to leave the middle price. Column -1 has the class names.
fn ways_out() -> List<Text> {
  var ways: List<Text> = [
    cell_of("logs", 1, 2),
    cell_of("logs", 2, 1),
    css(".pricing [role=tab] span", text: "Pulp"),
    css(".mill h2"),
    "Stems",
    "Crew guide",
    "Enter some stems",
  ]

  for row in 0..3 {
    for column in -1..3 {
      if (row, column) != (1, 1) { ways.push(cell_of("prices", row, column)) }
    }
  }

  ways
}

test "however a price is left, it's saved in its own cell, or the page says that it was refused" {
  set_time_limit(120s)
  (pointer, is_valid) = (each(Pointer.all), each(true, false))
  var expected = square_job()
  if is_valid { expected.mill.grades[0].prices[1][1] = 99_00 }

  tab = open_job(job: square_job())
  for way in ways_out() {
    pointer.press(tab, cell_of("prices", 1, 1))
    if pointer == :mouse { tab.press("enter") }
    tab.type(css(".prices input"), if is_valid { "99" } else { "99,5" })
    pointer.press(tab, way)
    is_told = ["wasn't kept", "isn't in the right format"].any(it => tab.has_text(css("body"), it))
    expect (way, tab.stored(:local, "job"), is_told)
      == (way, some(json.encode(expected)), not is_valid)

    tab.store(:local, "job", json.encode(square_job()))
    tab.reload()
  }
}
