import ./fixtures { cone }
import ./sample { sample_job }

fn new_stems(count: Int) -> List<Stem> {
  List.filled_by(count, i => {
    var stem = cone(500, 300, 200)
    stem.name = "New {i}"
    stem
  })
}

test "a sheet's stems may bring a job up to a hundred, and no further" {
  job = sample_job()
  expect job.adding(new_stems(90)) == Job { ..job, stems: job.stems + new_stems(90) }
  expect job.adding(new_stems(91)) fails Refusal {
    reason: "A job can have at most 100 stems, and that would make 101.",
  }

  expect job.replacing(new_stems(100)) == Job { ..job, stems: new_stems(100) }
  expect job.replacing(new_stems(101)) fails Refusal { .. }
}

test "a stem isn't added if the job has exactly its name" {
  var stems = new_stems(3)
  stems[1].name = "stem 4"
  expect sample_job().adding(stems) succeeds
  stems[2].name = "Stem 4"
  expect sample_job().adding(stems) fails Refusal { reason: "The job already has “Stem 4”." }
}
