// An entry that's half typed must only be saved where it was typed. It knows its place by position,
// so it has to be dropped when something else takes that position, as after Undo or an edit in
// another tab.
//
// Each kind of place has a key here, which changes when that may have happened. A view that holds
// an entry is drawn with its place's key, and so starts again. A price is held by the board's
// cursor, and not by a view, so the task below drops that.
import ./board
import ./desk
import ./mill { Mill }
import ./price_entry

// For all that's typed, in dialogs too. It changes when a job is opened, or that's undone.
pub live job_key = desk.job_number

// For the open stem's fields. When a stem comes or goes, another may take the open one's place.
// This misses a cruise sheet that replaces the stems with just as many, which README.md has as a
// limit.
pub live stem_key = desk.stems.size

// For "Edit grade". It changes with whatever that form shows, and so not with a price.
pub live grade_key = (board.rules.name, board.rules.forbids, @grid_key)

// This goes up whenever the grid's cells become those of other prices, even if they look the same.
// Only a comparison with the grid before can tell that.
var grid_key = 0

data ShownGrid { job_key: Int, mill: Mill, grade: Size }
live grid = ShownGrid { job_key: @job_key, mill: desk.mill, grade: board.grade }
var grid_before = @grid

task drop_price_if_grid_changes {
  restart on @grid

  is_same_grid = (@grid.job_key, @grid.grade) == (@grid_before.job_key, @grid_before.grade)
    and @grid.mill.keeps_grid(@grid_before.mill, @grid_before.grade)
  @grid_before = @grid
  if is_same_grid { return }

  @grid_key += 1
  price_entry.drop("The grid has changed.")
}
