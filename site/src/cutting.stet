// Finds the most valuable way to cut a stem, by trying every log at every centimeter.
import ./logs { Log, is_cutting, is_sound, log_at, max_cents, worth }
import ./mill { Mill }
import ./stem { Profile }
import ./units { Position }

part proofs/cutting

// The best that can be done with the wood from one place to the top: what it earns, and the log
// that begins there. With no log, that centimeter is waste.
data Choice { value: Int, log: Log? }

// Ties are settled from the butt up: a log before waste, then the earlier grade and shorter length.
pub fn best_cuts(mill: Mill, profile: Profile) -> List<Log> {
  claim is_best(mill, profile, result)
  claim every log in result { log.value(mill, profile) >= 0 }
  claim result.size <= profile.length()
  claim never panics
  claim terminates

  choices = choose_all(mill, profile)
  var logs = List<Log>(), at: Position = 0
  while at < profile.length() {
    invariant logs.size <= at <= profile.length() and is_cutting(mill, profile, logs)
    invariant logs.is_empty() or at == profile.length() or logs[logs.size - 1].end + mill.kerf <= at
    invariant worth(mill, profile, logs) + choices[at].value == choices[0].value

    prove is_best_choice(mill, profile, choices, at, choices[at])
    if choices[at].log is some(log) {
      logs.push(log)
      at = after(mill, profile, log)
    } else {
      at += 1
    }
  }

  prove every other: List<Log> {
    if is_cutting(mill, profile, other) { worth(mill, profile, other) <= choices[0].value }
  } by {
    none_beats_the_table(mill, profile, choices, other, 0)
  }

  logs
}

// These logs can be cut from the stem, and no others would earn more.
pub spec fn is_best(mill: Mill, profile: Profile, logs: [Log]) -> Bool {
  is_cutting(mill, profile, logs) and every other: List<Log> {
    if is_cutting(mill, profile, other) {
      worth(mill, profile, other) <= worth(mill, profile, logs)
    }
  }
}

// Where the next log can begin, once this one has been sawn off.
fn after(mill: Mill, profile: Profile, log: Log) -> Position {
  min(log.end + mill.kerf, profile.length())
}

// Works down from the top, since each choice depends only on those above it.
fn choose_all(mill: Mill, profile: Profile) -> List<Choice> {
  claim is_settled(mill, profile, result, 0)

  var choices = List.filled(profile.length() + 1, Choice { value: 0, log: none })
  for at in reverse 0..profile.length() {
    // Every choice from here to the top is final.
    invariant is_settled(mill, profile, choices, at)

    choice = choose(mill, profile, choices, at)
    choices[at] = choice
  }

  choices
}

fn choose(mill: Mill, profile: Profile, choices: [Choice], at: Position) -> Choice {
  proved require at < profile.length() and is_settled(mill, profile, choices, at + 1)
  claim is_best_choice(mill, profile, choices, at, result)

  var best = Choice { value: choices[at + 1].value, log: none }
  for grade in 0..mill.grades.size {
    invariant is_possible(mill, profile, choices, at, best)

    // No log of an earlier grade does better.
    invariant beats_those_before(mill, profile, choices, at, best.value, grade, 0)

    for column in 0..mill.grades[grade].lengths.size {
      invariant beats_those_before(mill, profile, choices, at, best.value, grade, column)

      log = log_at(mill, profile, at, grade, column) else continue
      value = log.value(mill, profile) + choices[after(mill, profile, log)].value
      if value > best.value or (value == best.value and best.log is none) {
        best = Choice { value, log }
      }
    }
  }

  best
}
