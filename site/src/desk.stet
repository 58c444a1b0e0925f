// The page's state: the job, which is saved as it changes, and how its stems are cut.
import storage
import extra/undo
import ./job { Job }
import ./mill { Mill }
import ./sample { blank_job, sample_job }
import ./stem { Profile }
import ./tickets { CutStem, cut_stem }

live saved = storage.slot("job", sample_job(), on.outside_change: forget_history())
live saved_number = storage.slot("job-number", 0, shows_notice: false)
var history = undo.History<Version>.new(max_steps: 200)

// Two jobs can look alike. So each that's opened has a new number, which every tab hears of.
data Version { number: Int, job: Job }

pub data Harvest { mill: Mill, stems: List<CutStem> }

// How the stems were cut before the latest edit, so that the page can show what it changed.
pub var earlier: Harvest? = none

pub live job = @saved.value
pub live job_number = @saved_number.value
pub live mill = @job.mill

// Each stem is cut as one tree and gets its number afterward, so changing that recuts nothing.
live single_trees = @job.stems.map(stem => stem.with_trees(1))
live profiles = @single_trees.map(stem => Profile(stem))
live cuts = @profiles.map(profile => cut_stem(@mill, profile))
pub live stems = List.filled_by(@cuts.size, i => @cuts[i].with_trees(@job.stems[i].trees))

// The stems that have a part in the sale.
pub live counted = @stems.filter(cut => cut.trees() > 0)

pub live is_unreadable = @saved.is_unreadable
pub live can_undo = @history.can_undo()
pub live can_redo = @history.can_redo()

// Every edit goes through here, and is one step of Undo.
pub fn change(make_change: fn(edit Job)) {
  var next = current()
  @history.change(edit next, it => make_change(edit it.job))
  show(next)
}

// Whether the job has nothing of the person's own in it.
pub fn is_untouched() -> Bool { @job == sample_job() or @job == blank_job() }

// There's no sense in comparing one job's cuts with another's.
pub fn open(other: Job) {
  @history.record(current())
  show(Version { number: @job_number + 1, job: other })
  @earlier = none
}

pub fn step_back() {
  var next = current()
  @history.undo(edit next)
  show(next)
}

pub fn step_forward() {
  var next = current()
  @history.redo(edit next)
  show(next)
}

fn current() -> Version { Version { number: @job_number, job: @job } }

fn show(next: Version) {
  if next.number != @job_number { @saved_number.set(next.number) }
  if next.job == @job { return }
  @earlier = Harvest { mill: @mill, stems: @stems }
  @saved.set(next.job)
}

// Otherwise Undo would erase what was done in another tab.
fn forget_history() {
  @history.clear()
  @earlier = none
}
