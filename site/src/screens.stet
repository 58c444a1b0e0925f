// Which of the page's screens is showing, and which stem is open.
import ./desk
import ./stem { Stem }

pub table Screen | label: Str {
  prices         | "Prices"
  stems          | "Stems"
  guide          | "Crew guide"
}

pub var screen = Screen.prices
var chosen_stem: Size = 0

// Undo, or another tab, may have taken the chosen stem away.
pub live stem: Size? = if desk.stems.is_empty() {
  none
} else {
  min(@chosen_stem, desk.stems.size - 1)
}

pub fn show(next: Screen) {
  @screen = next
  Window.scroll("html", 0, 0)
}

pub fn open_stem(index: Size) {
  @chosen_stem = index
  show(:stems)
}

pub fn add_stem(added: Stem) {
  if not desk.job.has_room() { return }
  desk.change(job => job.stems.push(added))
  open_stem(desk.job.stems.size - 1)
}
