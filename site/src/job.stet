// All that the contractor has typed in. It's what is saved, and what Undo goes back through.
import json { Json }
import ./mill { Mill }
import ./refusal { Refusal }
import ./stem { Stem }
import ./words

pub const max_stems = 100

pub data Job { mill: Mill, stems: List<Stem> } where stems.size <= max_stems
pub Job is Json

pub fn Job.has_room(self) -> Bool { @stems.size < max_stems }

pub fn Job.next_stem_name(self) -> Text {
  var number = @stems.size + 1
  while @stems.any(stem => stem.name == "Stem {number}") { number += 1 }
  "Stem {number}"
}

// The job with a sheet's stems in place of its own.
pub fn Job.replacing(self, stems: [Stem]) -> Job {
  claim succeeds == (stems.size <= 100)
  claim if succeeds { result.mill == @mill and result.stems == stems }

  if stems.size > max_stems {
    fail Refusal {
      reason: "A job can have at most {max_stems} stems, and that would make {stems.size.with_commas()}.",
    }
  }

  Job { mill: @mill, stems }
}

// The job with a sheet's stems after its own.
pub fn Job.adding(self, stems: [Stem]) -> Job {
  claim succeeds
    == (@stems.size + stems.size <= 100 and every added in stems {
      every own in @stems { own.name != added.name }
    })

  claim if succeeds { result.mill == @mill and result.stems == @stems + stems }

  repeated = stems.filter(added => @stems.any(own => own.name == added.name))
  if not repeated.is_empty() {
    fail Refusal { reason: "The job already has {words.names(repeated)}." }
  }

  @replacing(@stems + stems)
}

// However many stems it has, a sheet can't be counted twice.
pub proof fn a_sheet_is_added_only_once(job: Job, stems: [Stem]) {
  require not stems.is_empty()
  claim if job.adding(stems) returns added { added.adding(stems) fails }
  claim if job.replacing(stems) returns replaced { replaced.adding(stems) fails }
}
