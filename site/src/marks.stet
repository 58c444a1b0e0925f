// A stem's cuts in a form that can be compared across an edit, to tell which stems it recut.
import ./mill { Mill }
import ./tickets { CutStem }
import ./units { Position }

// Where the saw goes in for a log, and for which grade. That's none if the grade has gone.
pub data Mark { grade: Size?, start: Position, end: Position }

// The grades are numbered as they are `now`, and not as in the mill that the stem was `cut_for`.
pub fn marks_of(cut: CutStem, cut_for: Mill, now: Mill) -> List<Mark> {
  cut.logs().map(log => Mark {
    grade: now.place_of(cut_for, log.cell.grade),
    start: log.start,
    end: log.end,
  })
}
