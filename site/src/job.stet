// All that the contractor has typed in. It's what is saved, and what Undo goes back through.
import json { Json }
import ./mill { Mill }
import ./stem { Stem }

pub const max_stems = 100

pub data Job { mill: Mill, stems: List<Stem> } where stems.size <= max_stems
pub Job is Json

pub fn Job.has_room(self) -> Bool { @stems.size < max_stems }

pub fn Job.next_stem_name(self) -> Text {
  var number = @stems.size + 1
  while @stems.any(stem => stem.name == "Stem {number}") { number += 1 }
  "Stem {number}"
}
