// Makes rules and damaged files, for comparing the program with the model.
import random { Rng }
import ./model { Kind, Limit, Rules }

// The columns in README.md.
pub const readme =
  "declaration code [A-Z]\{2}[0-9]\{4}\naccepted date\ngoods text\nvalue amount places=2"

pub fn kinds(edit rng: Rng) -> List<Kind> {
  List.filled_by(
    1 + rng.below(5),
    _ => [Kind.text, :text, :plain_code, :letter, :optional_letter, :amount, :amount][rng.below(7)],
  )
}

// The typed columns among these, and then a text and an amount.
pub fn typed_first(kinds: [Kind]) -> List<Kind> {
  kinds.filter(kind => kind is not :text) + [:text, :amount]
}

// Some of the separators are also an amount's group mark or its sign.
pub fn rules(edit rng: Rng, kinds: [Kind]) -> Rules {
  marks: [(u8, u8)] = [(',', ','), (',', ','), (' ', ' '), (';', ','), ('\t', ' '), ('-', ',')]
  (separator, group_mark) = marks[rng.below(marks.size)]
  Rules {
    kinds,
    window: 1 + rng.below(40),
    separator,
    group_mark,
    has_header: rng.below(3) == 0,
    no_quotes: rng.below(4) == 0,
  }
}

// The same, with no header, and with a window that's large enough for the rows.
pub fn roomy_rules(edit rng: Rng, kinds: [Kind], window: Int = 100) -> Rules {
  Rules { ..rules(edit rng, kinds), window, has_header: false }
}

// The description of the columns, as a user would write it.
pub fn columns(rules: Rules) -> Text {
  group = if rules.group_mark == ' ' { "space" } else { "," }
  var source = ""
  for column, kind in rules.kinds {
    source.add(match kind {
      :text => "name text {(rules.limits.get(column) else []).map(limit_word).join(" ")}\n"
      :plain_code => "name code\n"
      :letter => "name code [A-Z]\n"
      :optional_letter => "name optional code [A-Z]\n"
      :date => "name date DD.MM.YY\n"
      :amount => "name amount places=0 group={group}\n"
    })
  }

  source
}

fn limit_word(limit: Limit) -> Text {
  match limit {
    :max(most) => "max={most}"
    :lines(most) => "lines={most}"
    :separators(most) => "separators={most}"
    :spaced => "spaced"
    :trimmed => "trimmed"
  }
}

// Gives the descriptions limits that are often broken, and often kept.
pub fn with_limits(edit rng: Rng, take rules: Rules) -> Rules {
  for column, kind in copy rules.kinds {
    if kind is not :text { continue }
    choices: List<Limit> = [
      :max(1 + rng.below(10)),
      :lines(1 + rng.below(2)),
      :separators(rng.below(3)),
      :spaced,
      :trimmed,
    ]
    var limits = List<Limit>()
    for limit in choices {
      if rng.below(3) == 0 { limits.push(limit) }
    }

    rules.limits[column] = limits
  }

  rules
}

// Texts that often begin a valid row, a broken one, or a later line of either.
pub fn with_exclusions(edit rng: Rng, take rules: Rules) -> Rules {
  texts: List<Text> = ["x", "xx", "A", "A|", "1", "1|", "1|1", "|", "\"", "\"x", "\u{feff}"]
  exclude = List.filled_by(1 + rng.below(3), _ => pick(edit rng, rules, texts))
  Rules { ..rules, exclude }
}

// Columns that mostly have descriptions side by side.
pub fn wordy_kinds(edit rng: Rng) -> List<Kind> {
  List.filled_by(
    2 + rng.below(4),
    _ => [Kind.text, :text, :text, :text, :optional_letter, :amount][rng.below(6)],
  )
}

// A row with a few too many separators, and all that a limit looks at.
pub fn wordy_row(edit rng: Rng, rules: Rules) -> Text {
  scraps: List<Text> = [
    "", "x", "x", "xü", "xxxx", " x", " x", "x ", "A", "1", "$1", "234", "\nx", "x\r\n", "\r",
    "x\"", "\" x|x\"", "\"x\nx\"",
  ]
  var cells = List<Text>()
  for kind in rules.kinds {
    match kind {
      :text => for _ in 0..=rng.below(2) { cells.push(pick(edit rng, rules, scraps)) }
      :amount => cells.push(pick(edit rng, rules, ["1", "234", "1_234"]))
      else => cells.push(pick(edit rng, rules, ["A", ""]))
    }
  }

  cells.join("{Char(rules.separator)}") + pick(edit rng, rules, ["\n", "\r\n", ""])
}

// Chooses one, and puts the separator in place of each `|`, and the group mark for each `_`.
fn pick(edit rng: Rng, rules: Rules, choices: [Text]) -> Text {
  choices[rng.below(choices.size)]
    .replace("|", "{Char(rules.separator)}")
    .replace("_", "{Char(rules.group_mark)}")
}

// Perhaps a byte-order mark, and perhaps a header. Without one, a row is taken for the header.
pub fn file_start(edit rng: Rng, rules: Rules) -> Text {
  mark = pick(edit rng, rules, ["", "", "\u{feff}"])
  wrapped = "\"x\n1\"{"|x".repeat(rules.kinds.size - 1)}\n"
  mark + pick(edit rng, rules, ["", "", "", "\n", "x|x\r\n", "x|\"x\nx\"\n", "\"x\n", wrapped])
}

// Rows with so few different values that they can often be split in several ways.
pub fn damaged_rows(edit rng: Rng, rules: Rules) -> Text {
  var input = ""
  for _ in 0..rng.below(12) {
    for index, kind in rules.kinds {
      match if rng.below(8) == 0 { Kind.text } else { kind } {
        :plain_code | :letter => input += pick(edit rng, rules, ["A", "A", "\"B\""])
        :optional_letter => input += pick(edit rng, rules, ["A", "", "\"\""])
        :date => input += pick(edit rng, rules, ["31.12.26", "\"31.12.26\""])
        :amount => input += pick(edit rng, rules, ["1", "1", "-1", "234", "1_234", "\"1_234\""])
        :text => for _ in 0..rng.below(5) {
          input += pick(edit rng, rules, [
            "x",
            "A",
            "1",
            "|",
            "|",
            "|1|",
            "|A|",
            "\n",
            "\n",
            "\n1|",
            "\r",
            "\"",
            "\"x\"",
            ",",
            "\u{feff}",
          ])
        }
      }

      if rng.below(30) == 0 { continue }
      is_last = index == rules.kinds.size - 1
      input += pick(edit rng, rules, if is_last { ["\n", "\n", "\r\n"] } else { ["|"] })
    }
  }

  input
}

// A row whose descriptions are made of numbers, and of what's nearly one.
pub fn numbers(edit rng: Rng, rules: Rules) -> Text {
  amounts: List<Text> = ["1", "12", "123", "1234", "-12", "\"12\""]
  scraps =
    amounts + ["", "$1", " 1", "x1", "é1", "1x", "12 ", "123.4", "123 x", "1\n1", "x\n1", "1\r"]
  var cells = List<Text>()
  for kind in rules.kinds {
    match kind {
      :text => for _ in 0..=rng.below(3) { cells.push(pick(edit rng, rules, scraps)) }
      :amount => cells.push(pick(edit rng, rules, amounts))
      else => cells.push("A")
    }
  }

  cells.join("{Char(rules.separator)}") + pick(edit rng, rules, ["\n", "\r\n", ""])
}

// A row that stops in its description, and then a line that may be the rest of it or a short row.
// The last two columns are a text and an amount.
pub fn short_row(edit rng: Rng, rules: Rules) -> Text {
  var first = "", second = ""
  for kind in rules.kinds[..rules.kinds.size - 2] {
    first += pick(edit rng, rules, if kind is :amount { ["1|"] } else { ["A|"] })
    second += if kind is :amount {
      pick(edit rng, rules, ["1|", "234|", "-1|", "1_234|", "\"1_234\"|", "1_\"234\"|", ""])
    } else {
      pick(edit rng, rules, ["A|", "A|", "A|", "\"A\"|", "\"A|", "|", "\"\"|", "x|", ""])
    }
  }

  "{first}x\n{second}1\n"
}

// Columns that begin with two or three typed ones, mostly with a date and a pattern among them.
pub fn dated_kinds(edit rng: Rng) -> List<Kind> {
  typed = [Kind.letter, :letter, :optional_letter, :optional_letter, :plain_code, :amount]
  var leading: List<Kind> = [:date, typed[rng.below(typed.size)]]
  if rng.below(2) == 0 {
    leading.push([Kind.optional_letter, :plain_code, :amount][rng.below(3)])
  }

  rng.shuffle(edit leading)
  leading
    + [:text]
    + List.filled_by(rng.below(4), _ => [Kind.text, :text, :letter, :date, :amount][rng.below(5)])
}

// A field that mostly fits a typed column.
fn typed_field(edit rng: Rng, rules: Rules, kind: Kind) -> Text {
  value = pick(edit rng, rules, match kind {
    :date => ["31.12.26", "31.12.26", "31.12.26", "29.02.28", "29.02.28", "31.11.26"]
    :amount => ["1", "-1", "1_234"]
    :optional_letter => ["A", ""]
    else => ["A"]
  })

  if rng.below(4) > 0 { return value }
  pick(edit rng, rules, [`"?"`, `"?"`, `"?"`, `"?"`, `?"`, `"?`, `""?""`]).replace("?", value)
}

// A row whose descriptions may have the start of another, or nearly.
pub fn merged_row(edit rng: Rng, rules: Rules) -> Text {
  separator = "{Char(rules.separator)}"
  leading = model.leading_kinds(rules)
  var fields = List<Text>()
  for kind in rules.kinds {
    if kind is not :text {
      fields.push(typed_field(edit rng, rules, kind))
      continue
    }

    start = leading.map(column => typed_field(edit rng, rules, column)).join(separator)
    description = pick(edit rng, rules, ["x", "x", "x\"", "?", "?|", "x|1?|x", "x\n?|x", "?\nx"])
      .replace("?", start)
    is_quoted = rng.below(5) == 0
    fields.push(if is_quoted { "\"{description.replace("\"", "\"\"")}\"" } else { description })
  }

  fields.join(separator) + "\n"
}

// A row that stops in its description, perhaps in quotes, and then a line that has about enough
// fields for a row, of which few fit. The last two columns are a text and an amount.
pub fn doubtful_row(edit rng: Rng, rules: Rules) -> Text {
  scraps: List<Text> = ["?", "?", "", `"?|?"`, `"?|A|?"`, `"?""|1"`, `"?|?"?`, `"?`, `A"`]
  var first = "", second = ""
  for kind in model.leading_kinds(rules) {
    first += "{typed_field(edit rng, rules, kind)}{Char(rules.separator)}"
    second += if rng.below(3) == 0 {
      typed_field(edit rng, rules, kind)
    } else {
      pick(edit rng, rules, scraps)
    }

    second += pick(edit rng, rules, ["|", "|", "|", "|", "|", "|", "|", "\n", "\r\n"])
  }

  first
    + pick(edit rng, rules, ["x\n", "x\n", "\"x|1\n"])
    + second
    + pick(edit rng, rules, ["x|1\n", "1\n"])
}

pub const short_rules = Rules { kinds: [:amount, :text, :amount], window: 100 }

// Under those rules, none of these lines is a row, but each can be part of several.
pub fn short_lines(edit rng: Rng) -> Text {
  lines = ["1,1\n", "1,1\n", "1,1\n", "1,x\n", "x,1\n", "x\n"]
  List.filled_by(rng.below(14), _ => lines[rng.below(lines.size)]).join("")
}
