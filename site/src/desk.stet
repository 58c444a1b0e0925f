// The page's state: the job, which is saved as it changes, and how its stems are cut.
import storage
import ./harvest { cut_stem }
import ./job { Job }
import ./sample { sample_job }
import ./stem { Profile }

live saved = storage.slot("job", sample_job())

pub live job = @saved.value
pub live mill = @job.mill
pub live profiles = @job.stems.map(stem => Profile(stem))
pub live stems = @profiles.map(profile => cut_stem(@mill, profile))

pub fn change(make_change: fn(edit Job)) {
  var changed = copy @job
  make_change(edit changed)
  @saved.set(changed)
}
