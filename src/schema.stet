// Reads the user's description of the columns, which has a line for each:
//
//     NAME [optional] code [PATTERN]
//     NAME [optional] date [FORMAT]
//     NAME [optional] amount [point=C] [group=C] [places=N]
//     NAME text [max=N] [lines=N] [separators=N] [spaced] [trimmed]
import scan
import ./limits { Limits }
import ./pattern { Unusable }
import ./recognizer { Recognizer }

pub type Kind = plain_code | patterned_code | date | amount
pub type Column = free_text(Limits) | typed(Recognizer, Kind)
pub type Columns = List<Column> where it.size > 0

pub fn Column.limits(self) -> Limits {
  if self is :free_text(limits) { limits } else { Limits {} }
}

// Limits have no say in this, as they only choose among repairs.
pub spec fn fits(column: Column, value: [u8]) -> Bool {
  match column {
    :free_text(_) => true
    :typed(values, _) => values.recognizes(value)
  }
}

pub fn parse(source: Str) -> Columns {
  var columns = List<Column>()
  for index, line in source.trim_prefix("\u{feff}").lines() {
    if line.is_blank() or line.trim().starts_with("#") { continue }
    column = parse_column(line) catch e { fail Unusable { reason: "line {index + 1}: {e.reason}" } }

    columns.push(column)
  }

  if columns.is_empty() { fail Unusable { reason: "no column is described" } }
  columns
}

fn parse_column(line: Str) -> Column {
  (_name, description) = cut_word(line)
  (first_word, after_first) = cut_word(description)
  is_optional = first_word == "optional"
  (type_name, details) = cut_word(if is_optional { after_first } else { description })
  if type_name == "text" { return :free_text(parse_limits(details)) }

  (kind, source): (Kind, Text) = match type_name {
    "code" if details.is_empty() => (:plain_code, "[A-Za-z0-9]+")
    "code" => (:patterned_code, details)
    "date" => (:date, date_pattern(if details.is_empty() { "YYYY-MM-DD" } else { details }))
    "amount" => (:amount, amount_pattern(details))
    else => fail Unusable { reason: "expected a name, and then code, date, amount or text" }
  }

  value = pattern.parse(source)
  :typed(recognizer.compile(if is_optional { :repeat(value, 0, 1) } else { value }), kind)
}

fn cut_word(text: Str) -> (Str, Str) {
  trimmed = text.trim()
  end = trimmed.find_in_or_end(ascii_set(" \t"))
  (trimmed[..end], trimmed[end..].trim())
}

fn parse_limits(details: Str) -> Limits {
  var limits = Limits {}, names = List<Str>()
  for word in details.words() {
    (name, number) = word.cut('=')
    match (name, number) {
      ("max", some(digits)) => limits.characters = parse_count(name, digits, 1)
      ("lines", some(digits)) => limits.lines = parse_count(name, digits, 1)
      ("separators", some(digits)) => limits.separators = parse_count(name, digits, 0)
      ("spaced", none) => limits.is_spaced = true
      ("trimmed", none) => limits.is_trimmed = true
      else => fail Unusable { reason: "text can't have {word}" }
    }

    if names.has(name) { fail Unusable { reason: "{name} is given twice" } }
    names.push(name)
  }

  limits
}

fn parse_count(name: Str, digits: Str, least: Int) -> Int {
  if digits.size <= 9 and digits.parse_digits(10) is some(count) and count >= least { return count }
  fail Unusable { reason: "{name} needs a number from {least} up, of at most nine digits" }
}

const multiple_of_four = "(0[48]|[2468][048]|[13579][26])"  // from 04 to 96

// The dates of the calendar, in groups that any of the group's months and days can make up.
table DateGroup | months: Str        | days: Str                | needs_leap_year: Bool {
  any_month     | "(0[1-9]|1[0-2])"  | "(0[1-9]|1[0-9]|2[0-8])" | false
  not_february  | "(0[13-9]|1[0-2])" | "(29|30)"                | false
  long_month    | "(0[13578]|1[02])" | "31"                     | false
  leap_day      | "02"               | "29"                     | true
}

fn date_pattern(format: Str) -> Text {
  var choices = List<Text>()
  for group in DateGroup.all { choices.push(date_group_pattern(format, group)) }
  choices.join("|")
}

fn date_group_pattern(format: Str, group: DateGroup) -> Text {
  var input = scan.new(format), source = "", parts = List<Char>()
  while input.peek() is some(character) {
    if character is 'Y' | 'M' | 'D' { parts.push(character) }
    if input.eat("YYYY") {
      leap_years = "([0-9][0-9]{multiple_of_four}|({multiple_of_four}|00)00)"
      source.add(if group.needs_leap_year { leap_years } else { `[0-9]{4}` })
    } else if input.eat("YY") {
      source.add(if group.needs_leap_year { "({multiple_of_four}|00)" } else { `[0-9]{2}` })
    } else if input.eat("MM") {
      source.add(group.months)
    } else if input.eat("DD") {
      source.add(group.days)
    } else if character is 'A'..='Z' | 'a'..='z' {
      fail bad_date_format()
    } else {
      source.add(pattern.escaped(character))
      _ = input.next()
    }
  }

  if parts.sorted() != ['D', 'M', 'Y'] { fail bad_date_format() }
  source
}

fn bad_date_format() -> Unusable {
  Unusable { reason: "a date's format needs YYYY or YY, MM and DD, once each, and no other letter" }
}

// Thousands may be grouped unless the user says otherwise. If they couldn't, the only repair of
// `bolts,1,234.50` would move the 1 into the description.
fn amount_pattern(details: Str) -> Text {
  var point = ".", group: Text? = none, places: Int? = none
  for word in details.words() {
    match word.cut('=') {
      ("point", some(mark)) if mark is "." | "," => point = mark
      ("group", some(mark)) if mark is "." | "," | "'" | "space" | "none" => group = mark
      ("places", some(count)) if count.parse_digits(10) is some(number) => places = number
      else => fail Unusable { reason: "an amount can't have {word}" }
    }
  }

  group_mark: Text = group else if point == "." { "," } else { "." }
  if group_mark == point {
    fail Unusable { reason: "the point and the group mark are the same" }
  }

  whole = match group_mark {
    "none" => "[0-9]+"
    "space" => `([0-9]+|[1-9][0-9]{0,2}( [0-9]{3})+)`
    else => "([0-9]+|[1-9][0-9]\{0,2}([{group_mark}][0-9]\{3})+)"
  }

  fraction = match places {
    none => "([{point}][0-9]+)?"
    some(0) => ""
    some(count) => "[{point}][0-9]\{{count}}"
  }

  "[-+]?{whole}{fraction}"
}
