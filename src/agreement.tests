// Compares the mender with the slow model, on generated input.
import random { Rng }
import ./harness { mend_in_steps }
import ./model { Rules }
import ./samples

// How the input reaches the mender.
type Arrival = whole | by_byte | in_small_steps

// Draws `count` inputs, each with its rules, and mends each one in all of these ways.
fn expect_agreement(
  edit rng: Rng,
  count: Int,
  arrivals: [Arrival],
  draw: fn(edit Rng) -> (Rules, Text),
) {
  for _ in 0..count {
    (rules, input) = draw(edit rng)
    expected = model.mend(rules, input)
    for arrival in arrivals {
      step = match arrival {
        :whole => input.size
        :by_byte => 1
        :in_small_steps => 1 + rng.below(3)
      }

      expect mend_in_steps(rules, input, step) == expected
    }
  }
}

test "the mender agrees with the model, however its input arrives" (seed: u32) {
  var seeded = random.new(seed)
  kinds = samples.kinds(edit seeded)
  expect_agreement(edit seeded, 10, [:in_small_steps, :whole], (edit rng) => {
    rules = samples.rules(edit rng, kinds)
    (rules, samples.file_start(edit rng, rules) + samples.damaged_rows(edit rng, rules))
  })
}

test "the mender agrees with the model on every short input" {
  set_time_limit(120s)
  rules = Rules { kinds: [:amount, :text, :amount], window: 9 }
  words = ["1,", "1\n", "x\n", "\"", ","]
  for number in 0..words.size.pow(5) {
    input = List.filled_by(5, place => words[number / words.size.pow(place) % words.size]).join("")
    expect mend_in_steps(rules, input, 1) == model.mend(rules, input)
  }
}

test "the mender agrees with the model on numbers that might be cut" (seed: u32) {
  var seeded = random.new(seed)
  kinds =
    [model.Kind.letter, :amount, :text, :amount, :letter][seeded.below(3)..3 + seeded.below(3)]
  expect_agreement(edit seeded, 20, [:whole], (edit rng) => {
    rules = samples.roomy_rules(edit rng, kinds)
    (rules, samples.numbers(edit rng, rules))
  })
}

test "the mender agrees with the model on lines that might begin a row" (seed: u32) {
  var seeded = random.new(seed)
  kinds = samples.typed_first(samples.kinds(edit seeded))
  expect_agreement(edit seeded, 10, [:whole], (edit rng) => {
    rules = samples.roomy_rules(edit rng, kinds)
    (rules, samples.short_row(edit rng, rules))
  })
}

test "the mender agrees with the model on lines with few fitting values" (seed: u32) {
  var seeded = random.new(seed)
  kinds = samples.typed_first(samples.dated_kinds(edit seeded))
  expect_agreement(edit seeded, 20, [:whole], (edit rng) => {
    rules = samples.roomy_rules(edit rng, kinds, window: 200)
    (rules, samples.doubtful_row(edit rng, rules))
  })
}

test "the mender agrees with the model on input that has no LF" (seed: u32) {
  var seeded = random.new(seed)
  kinds = samples.kinds(edit seeded)
  expect_agreement(edit seeded, 10, [:by_byte], (edit rng) => {
    rules = samples.rules(edit rng, kinds)
    lines = samples.file_start(edit rng, rules) + samples.damaged_rows(edit rng, rules)
    (rules, lines.first_bytes(rng.below(rules.window + 6)).replace("\n", "\r"))
  })
}

test "the mender agrees with the model on rows that may end in CR" (seed: u32) {
  var seeded = random.new(seed)
  kinds = samples.wordy_kinds(edit seeded)
  expect_agreement(edit seeded, 10, [:whole], (edit rng) => {
    var rules = Rules { ..samples.rules(edit rng, kinds), window: 100 }
    if rng.below(2) == 0 { rules = samples.with_limits(edit rng, rules) }
    rows = List.filled_by(2, _ => samples.wordy_row(edit rng, rules))
    (rules, rows.map(row => row.first_bytes(rng.below(20))).join("\r") + "\n")
  })
}

test "the mender agrees with the model on rows that may hold the start of another" (seed: u32) {
  var seeded = random.new(seed)
  kinds = samples.dated_kinds(edit seeded)
  expect_agreement(edit seeded, 20, [:whole], (edit rng) => {
    var rules = samples.roomy_rules(edit rng, kinds, window: 200)
    if rng.below(2) == 0 { rules = samples.with_limits(edit rng, rules) }
    (rules, samples.merged_row(edit rng, rules))
  })
}

test "the mender agrees with the model on damaged files with limits" (seed: u32) {
  var seeded = random.new(seed)
  kinds = samples.wordy_kinds(edit seeded)
  expect_agreement(edit seeded, 5, [:in_small_steps], (edit rng) => {
    rules = samples.with_limits(edit rng, samples.rules(edit rng, kinds))
    (rules, samples.file_start(edit rng, rules) + samples.damaged_rows(edit rng, rules))
  })
}

test "the mender agrees with the model on descriptions side by side" (seed: u32) {
  var seeded = random.new(seed)
  kinds = samples.wordy_kinds(edit seeded)
  expect_agreement(edit seeded, 30, [:whole], (edit rng) => {
    plain = samples.roomy_rules(edit rng, kinds)
    rules = samples.with_limits(edit rng, plain)
    (rules, samples.wordy_row(edit rng, rules))
  })
}

test "the mender agrees with the model on numbers beside limited descriptions" (seed: u32) {
  var seeded = random.new(seed)
  kinds = [model.Kind.text, :text, :amount, :text, :text][seeded.below(3)..3 + seeded.below(3)]
  expect_agreement(edit seeded, 20, [:whole], (edit rng) => {
    rules = samples.with_limits(edit rng, Rules { kinds, window: 100 })
    (rules, samples.numbers(edit rng, rules))
  })
}

test "the mender agrees with the model on damaged files with excluded lines" (seed: u32) {
  var seeded = random.new(seed)
  kinds = samples.kinds(edit seeded)
  expect_agreement(edit seeded, 10, [:in_small_steps, :whole], (edit rng) => {
    var rules = samples.with_exclusions(edit rng, samples.rules(edit rng, kinds))
    if rng.below(3) == 0 { rules = samples.with_limits(edit rng, rules) }
    (rules, samples.file_start(edit rng, rules) + samples.damaged_rows(edit rng, rules))
  })
}

test "the mender agrees with the model on runs of ties" (seed: u32) {
  var seeded = random.new(seed)
  expect_agreement(edit seeded, 10, [:by_byte], (edit rng) => {
    (samples.short_rules, samples.short_lines(edit rng))
  })
}
