// The page's state: the job, which is saved as it changes, and how its stems are cut.
import storage
import extra/undo
import ./harvest { CutStem, cut_stem }
import ./job { Job }
import ./mill { Mill }
import ./sample { blank_job, sample_job }
import ./stem { Profile }

live saved = storage.slot("job", sample_job(), on.outside_change: forget_history())
var history = undo.History<Job>.new(max_steps: 200)

pub data Harvest { mill: Mill, stems: List<CutStem> }

// How the stems were cut before the latest edit, so that the page can show what it changed.
pub var earlier: Harvest? = none

pub live job = @saved.value
pub live mill = @job.mill

// Each stem is cut as one tree and gets its number afterward, so changing that recuts nothing.
live single_trees = @job.stems.map(stem => stem.with_trees(1))
live profiles = @single_trees.map(stem => Profile(stem))
live cuts = @profiles.map(profile => cut_stem(@mill, profile))
pub live stems = List.filled_by(@cuts.size, i => @cuts[i].with_trees(@job.stems[i].trees))

// The stems that have a part in the sale.
pub live counted = @stems.filter(cut => cut.trees() > 0)

pub live is_unreadable = @saved.is_unreadable
pub live can_undo = @history.can_undo()
pub live can_redo = @history.can_redo()

// Every edit goes through here, and is one step of Undo.
pub fn change(make_change: fn(edit Job)) {
  var next = copy @job
  @history.change(edit next, make_change)
  show(next)
}

// Whether the job has nothing of the person's own in it.
pub fn is_untouched() -> Bool { @job == sample_job() or @job == blank_job() }

// There's no sense in comparing one job's cuts with another's.
pub fn open(other: Job) {
  change(it => it = other)
  @earlier = none
}

pub fn step_back() {
  var next = copy @job
  @history.undo(edit next)
  show(next)
}

pub fn step_forward() {
  var next = copy @job
  @history.redo(edit next)
  show(next)
}

fn show(next: Job) {
  if next == @job { return }
  @earlier = Harvest { mill: @mill, stems: @stems }
  @saved.set(next)
}

// Otherwise Undo would erase what was done in another tab.
fn forget_history() {
  @history.clear()
  @earlier = none
}
