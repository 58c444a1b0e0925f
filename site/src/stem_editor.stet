// Saves what's entered for one stem, or else says why it wasn't saved.
import widgets/toasts
import ./desk
import ./refusal { Refusal }
import ./stem { Stem }

// Each group of the stem's controls has its own editor, so that a refusal is shown beside them.
pub helper stem_editor(index: Size, stem: Stem) {
  // Why the latest change was refused, if it was.
  pub var problem: Text? = none

  // Whether something has been typed in the row for a new diameter or defect, and not yet added.
  var has_new_row = false

  // For a button or a drag. The person is still there, so a refusal only sets `problem`.
  pub fn save(make_change: fn(Stem) -> Stem fails Refusal) {
    changed = make_change(desk.job.stems[index]) catch refusal {
      @problem = refusal.reason
      return
    }

    desk.change(job => job.stems[index] = changed)
    @problem = none
  }

  // For a field, which saves as it's left. That may be for another stem or screen, so a refusal
  // also gets a notice that names the stem.
  pub fn save_or_notify(make_change: fn(Stem) -> Stem fails Refusal) {
    save(make_change)
    if @problem is some(reason) { notify(reason) }
  }

  pub fn begin_new_row() { @has_new_row = true }

  // Returns whether it was saved. If it wasn't, the row stays to be corrected.
  pub fn save_new_row(make_change: fn(Stem) -> Stem fails Refusal) -> Bool {
    save(make_change)
    if @problem is none { @has_new_row = false }
    @problem is none
  }

  pub fn leave_new_row(noun: Str) {
    if @has_new_row { notify("The new {noun} hadn't been added.") }
  }

  fn notify(reason: Str) {
    toasts.show("{stem.name}'s entry wasn't kept. {reason}", kind: :error)
  }
}
