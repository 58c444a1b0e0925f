import json
import test_tabs { BrowserTab, css, open_tab }
import ./job { Job }
import ./page_helpers {
  enter, errors, open_job, replace_job, save_form, small_job, square_job, type_price,
}

with test_tabs

// Its two grades differ in just one price, so their names and layouts can't tell them apart.
fn twin_job() -> Job {
  var job = square_job()
  job.mill.grades[1] = job.mill.grades[0]
  job.mill.grades[1].prices[2][2] = 0
  job
}

// What may be done while a price is being typed, and whether its cell is still there afterward.
table Change   | keeps_cell: Bool {
  add_length   | false
  add_class    | false
  remove_grade | false
  undo_removal | false
  open_job     | false
  undo_opening | false
  rename_grade | true
  add_grade    | true
  undo_a_price | true
}

// Does what the change will undo, if it's an Undo.
fn Change.prepare(self, tab: BrowserTab) {
  match self {
    :undo_removal => Change.remove_grade.make(tab)
    :undo_opening => Change.open_job.make(tab)
    :undo_a_price => type_price(tab, 0, 0, "11")
    else => {}
  }
}

fn Change.make(self, tab: BrowserTab) {
  match self {
    :add_length => save_form(tab, "Edit grade", [(css("#lengths"), "2.5")])
    :add_class => save_form(tab, "Edit grade", [(css("#classes"), "25")])
    :rename_grade => save_form(tab, "Edit grade", [("Name", "Prime")])
    :add_grade =>
      save_form(tab, "Add grade", [(css("#lengths"), "6"), (css("#classes"), "9"), ("Name", "P")])
    :remove_grade => {
      tab.click("Edit grade")
      tab.click("Remove grade")
    }
    :open_job => replace_job(tab, Job { ..twin_job(), stems: small_job().stems })
    :undo_removal | :undo_opening | :undo_a_price => tab.click("Undo")
  }
}

test "whatever changes under a refused price, it's corrected in its own cell or else dropped" {
  set_time_limit(120s)
  (change, is_elsewhere) = (each(Change.all), each(false, true))
  tab = open_job(job: twin_job())
  editor = if is_elsewhere { open_tab("/") } else { tab }
  change.prepare(editor)
  type_price(tab, 1, 1, "99,5")
  change.make(editor)

  // The tab that adds a grade goes to it.
  stays = change.keeps_cell and (is_elsewhere or change != :add_grade)
  expect tab.count(css(".prices input")) == if stays { 1 } else { 0 }
  expect errors(tab).any(error => error.starts_with("“99,5” wasn't kept.")) == not stays
  if stays {
    var job = json.decode<Job>(tab.stored(:local, "job") else "")
    job.mill.grades[0].prices[1][1] = 99_50
    enter(tab, css(".prices input"), "99.5")
    expect tab.stored(:local, "job") == json.encode(job)
  }
}

test "what's been typed in Edit grade doesn't pass to a grade that looks the same" {
  tab = open_job(job: twin_job())
  tab.click("Edit grade")
  tab.type("Name", "Prime")
  Change.remove_grade.make(open_tab("/"))
  expect tab.value("Name") == "Sawlog"
}
