// Jobs whose figures can be worked out by hand, and the steps that the page tests share.
import json
import test_tabs { BrowserTab, becomes_true, css, open_blank_tab }
import ./fixtures { pole_stem, small_mill }
import ./job { Job }
import ./mill { Grade }
import ./stem { Defect, Stem }
import ./units { Handling, Position, Trees }

// A meter of any of these stems is 100 liters. Ash gives two 3 m sawlogs for $60. Birch loses its
// rotten butt, and gives a 3 m sawlog and a crooked pulp log for $36.
pub fn small_job() -> Job {
  birch_defects = [
    Defect { flaw: :rot, from: 0, to: 100 },
    Defect { flaw: :crook, from: 450, to: 500 },
  ]
  Job {
    mill: small_mill(),
    stems: [named_pole("Ash", 601, []), named_pole("Birch", 640, birch_defects)],
  }
}

// Its first grade has three lengths and three classes.
pub fn square_job() -> Job {
  var job = small_job()
  job.stems = []
  job.mill.grades[0] = Grade {
    ..job.mill.grades[0],
    lengths: [300, 400, 500],
    classes: [100, 200, 300],
    prices: [[1_00, 2_00, 3_00], [4_00, 5_00, 6_00], [7_00, 8_00, 9_00]],
  }

  job
}

fn named_pole(name: Str, length: Position, defects: [Defect]) -> Stem {
  var stem = pole_stem(length, defects: defects)
  stem.name = name
  stem
}

// The job with its stems standing for these numbers of trees, in order.
pub fn with_trees(take job: Job, counts: [Trees]) -> Job {
  for i, trees in counts { job.stems[i].trees = trees }
  job
}

pub fn with_handling(take job: Job, cost: Handling) -> Job {
  job.mill.handling = cost
  job
}

// A mouse and a finger send a page different events, in a different order.
pub type Pointer = finger | mouse

pub fn Pointer.press(self, tab: BrowserTab, target: Str) {
  match self {
    :finger => tab.tap(target)
    :mouse => tab.click(target)
  }
}

pub fn open_job(job: Job = small_job(), is_on_phone: Bool = false) -> BrowserTab {
  tab = open_blank_tab()
  if is_on_phone {
    tab.add_touch_screen()
    tab.resize(390, 800)
  }

  tab.store(:local, "job", json.encode(job))
  tab.visit("/")
  tab
}

pub fn open_file(tab: BrowserTab, contents: [u8]) {
  tab.add_file("job.json", "application/json", contents)
  tab.type(css("input[type=file]"), "job.json")
}

// Opens a job from a file, in place of one of the person's own.
pub fn replace_job(tab: BrowserTab, job: Job) {
  open_file(tab, json.encode(job).bytes)
  expect becomes_true(2s, () => tab.is_visible("Replace"))
  tab.click("Replace")
}

pub fn totals(tab: BrowserTab) -> List<Text> { tab.texts(css(".totals dd:not(.gain)")) }

// Each toast's text, without its button.
pub fn errors(tab: BrowserTab) -> List<Text> {
  tab.texts(css(".toasts [data-kind=error]")).map(toast => toast.replace(" ×", ""))
}

// Rows and columns count from 0, and leave out the headings.
pub fn cell_of(grid: Str, row: Int, column: Int) -> Text {
  css(".{grid} tr[aria-rowindex='{row + 2}'] > :nth-child({column + 2})")
}

pub fn prices(tab: BrowserTab) -> List<Text> { tab.texts(css(".prices td:not(:first-child)")) }

pub fn begin_price(tab: BrowserTab, row: Int, column: Int, text: Str) {
  tab.double_click(cell_of("prices", row, column))
  tab.type(css(".prices input"), text)
}

pub fn type_price(tab: BrowserTab, row: Int, column: Int, text: Str) {
  begin_price(tab, row, column, text)
  tab.press("enter")
}

// The cells go on the clipboard as a spreadsheet would put them there.
pub fn paste_rows(tab: BrowserTab, rows: List<List<Text>>) {
  tab.paste(css(".prices [role=grid]"), rows.map(row => "{row.join("\t")}\n").join(""))
}

pub fn show_grade(tab: BrowserTab, name: Str) {
  tab.click(css(".pricing [role=tab] span", text: name))
}

pub fn enter(tab: BrowserTab, field: Str, text: Str) {
  tab.type(field, text)
  tab.press("enter")
}

pub fn set_handling(tab: BrowserTab, text: Str) {
  tab.click("Mill and saw")
  enter(tab, css("#handling"), text)
}

// Opens a dialog by its button, and types in its fields.
pub fn fill_form(tab: BrowserTab, button: Str, fields: [(Text, Text)]) {
  tab.click(button)
  for (field, text) in fields { tab.type(field, text) }
}

pub fn save_form(tab: BrowserTab, button: Str, fields: [(Text, Text)]) {
  fill_form(tab, button, fields)
  tab.click("Save")
}
