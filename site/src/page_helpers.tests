// Opens the page on a small job, whose figures can be worked out by hand.
import json
import test_tabs { BrowserTab, css, open_tab }
import ./fixtures { cone, small_mill }
import ./job { Job }
import ./stem { Defect, Stem }
import ./units { Position }

// A meter of any of these stems is 100 liters. Ash gives two 3 m sawlogs for $60. Birch loses its
// rotten butt, and gives a 3 m sawlog and a crooked pulp log for $36.
pub fn small_job() -> Job {
  birch_defects = [
    Defect { flaw: :rot, from: 0, to: 100 },
    Defect { flaw: :crook, from: 450, to: 500 },
  ]
  Job {
    mill: small_mill(),
    stems: [named_pole("Ash", 601, []), named_pole("Birch", 640, birch_defects)],
  }
}

fn named_pole(name: Str, length: Position, defects: [Defect]) -> Stem {
  var stem = cone(length, 357, 357, defects: defects)
  stem.name = name
  stem
}

pub fn open_job(job: Job = small_job()) -> BrowserTab {
  tab = open_tab("/")
  tab.store(:local, "job", json.encode(job))
  tab.reload()
  tab
}

pub fn totals(tab: BrowserTab) -> List<Text> { tab.texts(css(".totals dd")) }
