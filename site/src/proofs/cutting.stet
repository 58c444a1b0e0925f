// Why the table of choices leads to the best cutting.
part of cutting

// What a log earns, along with the best that can be done above it.
spec fn with_rest(mill: Mill, profile: Profile, choices: [Choice], log: Log) -> Int {
  require choices.size == profile.length() + 1

  log.value(mill, profile) + choices[after(mill, profile, log)].value
}

// There's at most a log to a centimeter, which keeps the sums far from overflowing.
spec fn is_bounded(profile: Profile, at: Int, choice: Choice) -> Bool {
  0 <= choice.value <= (profile.length() - at) * max_cents
}

// The choice really earns what it says, and that's no less than wasting a centimeter would.
spec fn is_possible(
  mill: Mill,
  profile: Profile,
  choices: [Choice],
  at: Int,
  choice: Choice,
) -> Bool {
  0 <= at < profile.length()
    and choices.size == profile.length() + 1
    and choice.value >= choices[at + 1].value
    and is_bounded(profile, at, choice)
    and match choice.log {
      none => choice.value == choices[at + 1].value
      some(log) => is_sound(mill, profile, log)
        and log.start == at
        and choice.value == with_rest(mill, profile, choices, log)
    }
}

// No log that begins at `at` earns more than `value`, among those tried before this grade and
// column.
spec fn beats_those_before(
  mill: Mill,
  profile: Profile,
  choices: [Choice],
  at: Int,
  value: Int,
  grade: Int,
  column: Int,
) -> Bool {
  choices.size == profile.length() + 1 and every log: Log {
    if is_sound(mill, profile, log)
        and log.start == at
        and (log.cell.grade < grade or (log.cell.grade == grade and log.cell.column < column)) {
      with_rest(mill, profile, choices, log) <= value
    }
  }
}

spec fn is_best_choice(
  mill: Mill,
  profile: Profile,
  choices: [Choice],
  at: Int,
  choice: Choice,
) -> Bool {
  is_possible(mill, profile, choices, at, choice)
    and beats_those_before(mill, profile, choices, at, choice.value, mill.grades.size, 0)
}

// The table holds the best choice for every place from `from` to the top.
spec fn is_settled(mill: Mill, profile: Profile, choices: [Choice], from: Int) -> Bool {
  from >= 0
    and choices.size == profile.length() + 1
    and choices[profile.length()].value == 0
    and (every at in from..profile.length() { is_bounded(profile, at, choices[at]) })
    and every at in from..profile.length() {
      is_best_choice(mill, profile, choices, at, choices[at])
    }
}

proof fn none_beats_the_table(
  mill: Mill,
  profile: Profile,
  choices: [Choice],
  logs: [Log],
  at: Int,
) {
  require is_settled(mill, profile, choices, 0) and is_cutting(mill, profile, logs)
  require 0 <= at <= profile.length() and (logs.is_empty() or at <= logs[0].start)
  decreases profile.length() - at
  claim worth(mill, profile, logs) <= choices[at].value

  if at == profile.length() { return }
  prove is_best_choice(mill, profile, choices, at, choices[at])
  if logs.first() is some(log) and log.start == at {
    none_beats_the_table(mill, profile, choices, logs[1..], after(mill, profile, log))
  } else {
    none_beats_the_table(mill, profile, choices, logs, at + 1)
  }
}
