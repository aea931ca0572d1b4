// What must hold of the mender's answers on generated input, even if the model has a rule wrong.
import csv
import random
import ./harness { mend, mend_in_steps }
import ./model { Rules }
import ./samples { short_lines, short_rules }

test "limits change no row's lines, and no row that's written without them" (seed: u32) {
  var rng = random.new(seed)
  kinds = samples.wordy_kinds(edit rng)
  for _ in 0..10 {
    rules = samples.roomy_rules(edit rng, kinds)
    input = List.filled_by(3, _ => samples.wordy_row(edit rng, rules)).join("")
    without = mend_in_steps(rules, input, input.size)
    limited = mend_in_steps(samples.with_limits(edit rng, rules), input, input.size)
    expect limited.report.size == without.report.size

    var is_same = true
    for index, note in limited.report {
      before = without.report[index]
      expect model.Note { ..note, outcome: before.outcome } == before
      if note == before { continue }
      expect (before.outcome, note.outcome) is ("tie", "repaired")
        | ("tie" | "repaired", "over_limit")
      is_same = false
    }

    if is_same { expect limited == without }
  }
}

// Without its last field, the page line is a valid row.
test "the lines around an excluded one are judged as if a row were between them" (seed: u32) {
  var rng = random.new(seed)
  rules = Rules { kinds: [:letter, :text, :amount], window: 1000 }
  (row, page) = ("P,page,1\n", "P,page,1,\n")
  for _ in 0..10 {
    lines = samples.damaged_rows(edit rng, rules).split('\n').list()
    input = lines.map(line => "{line}\n{row.repeat(rng.below(2))}").join("")
    with_rows = mend_in_steps(rules, input, input.size)
    with_pages =
      mend_in_steps(Rules { ..rules, exclude: ["P"] }, input.replace(row, page), input.size)
    expect with_pages.report.filter(note => note.outcome != "excluded") == with_rows.report
    expect with_pages.unresolved.replace(page, "") == with_rows.unresolved
    expect with_pages.mended.replace(page, "") == with_rows.mended.replace(row, "")
  }
}

// The model's `mend` isn't used, since it would share a mistake in how repairs are weighed.
test "a repair is only written if each that shares a line with it has lost to a cheaper one" (
  seed: u32,
) {
  var rng = random.new(seed)
  for _ in 0..10 {
    input = short_lines(edit rng)
    repairs = model.every_repair(short_rules, input)
    for written in mend_in_steps(short_rules, input, 1).report {
      if written.outcome != "repaired" { continue }
      for other in repairs.filter(repair => repair != written and repair.shares_line(written)) {
        expect repairs.any(winner => winner.shares_line(other) and winner.is_cheaper(other))
      }
    }
  }
}

// Here a quote never encloses a field, so a letter in its place can't change what the columns
// allow.
test "a row that's written with its quotes as text is also the repair without them" (seed: u32) {
  var rng = random.new(seed)
  scraps = ["x", "\"x", "x\"", "1", "1", "\n1", "1\n1", "x\n"]
  for _ in 0..20 {
    kinds = [model.Kind.amount, :text, :amount, :text][rng.below(2)..3 + rng.below(2)]
    rules = Rules { kinds, window: 100 }
    cells = List.filled_by(2 + rng.below(8), _ => scraps[rng.below(scraps.size)])
    input = "1,\"x,{cells.join(",")},x\",x,1\n"
    mended = mend_in_steps(rules, input, input.size).mended
    for values in csv.rows(mended, ',') {
      row = values.join(",") + "\n"
      if not input.contains(row) { continue }  // Some of its quotes did enclose a field.
      plain = model.mend(rules, row.replace("\"", "q")).mended
      expect csv.rows(plain, ',') == [values.map(value => value.replace("\"", "q"))]
    }
  }
}

test "where quotes don't pair, any other text in their place gives the same fields" (seed: u32) {
  var rng = random.new(seed)
  kinds = samples.kinds(edit rng)
  for _ in 0..5 {
    rules = Rules { kinds, window: 60, no_quotes: true }
    input = "\n" + samples.damaged_rows(edit rng, rules)
    outcome = mend_in_steps(rules, input, input.size)
    plain = mend_in_steps(Rules { ..rules, no_quotes: false }, input.replace("\"", "?"), input.size)
    expect outcome.unresolved == plain.unresolved.replace("?", "\"")

    // The reader would drop a description's U+FEFF if that came first and had no quote before it.
    expect csv.rows("top\n" + outcome.mended, ',') == csv.rows("top\n" + plain.mended, ',')
      .map(values => values.map(value => value.replace("?", "\"")))
  }
}

table Scrap          | text: Str {
  word               | "nuts"
  number             | " 12"
  comma              | ","
  line_break         | "\n"
  windows_line_break | "\r\n"
  inches             | "3\" pipe"
}

data Declaration { goods: List<Scrap>, cents: u32 }

fn without_quotes(rows: [List<Text>]) -> Text { rows.map(row => row.join(",") + "\n").join("") }

// As `nuts, 12,345.00` may.
fn may_be_in_thousands(row: List<Text>) -> Bool {
  (_, some(last)) = row[1].cut_last(',') else return false
  last.ends_with("12")
    and not last.contains("nuts")
    and not last.contains("pipe")
    and row[2].find('.') == 3
}

// This asks nothing about costs, and has another reader say what the output means.
test "an export that lost its quotes reads back as what was declared" (
  declarations: List<Declaration>,
) {
  rows = declarations.map(declaration => {
    goods = declaration.goods.map(scrap => scrap.text).join("")
    cents = Int(declaration.cents)
    fields: List<Text> = ["A1", goods, "{cents / 100}.{(cents % 100).zero_pad(2)}"]
    fields
  })

  columns = "id code [A-Z][0-9]\ngoods text\nvalue amount places=2"
  (mended, unresolved) = mend(columns, without_quotes(rows), 1 << 20).files()
  expect unresolved == without_quotes(rows.filter(may_be_in_thousands))
  expect csv.rows(mended, ',') == rows.filter(row => not may_be_in_thousands(row))
}
