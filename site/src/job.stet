// All that the contractor has typed in. It's what is saved, and what Undo goes back through.
import json { Json }
import ./mill { Mill }
import ./stem { Stem }

pub const max_stems = 100

pub data Job { mill: Mill, stems: List<Stem> } where stems.size <= max_stems
pub Job is Json
