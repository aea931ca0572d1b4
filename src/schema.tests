fn is_accepted(description: Str, value: Str) -> Bool {
  :typed(column, _) = parse("name {description}")[0] else panic("the column isn't typed")
  column.matches(value)
}

test is_accepted {
  "code", "Ab12"                        => true
  "code", "A 1"                         => false
  "code", ""                            => false
  "optional code EUR|USD", ""           => true
  "optional code EUR|USD", "USD"        => true
  "date", "2027-01-07"                  => true
  "date", "2027-1-7"                    => false
  "date DD.MM.YY", "29.02.00"           => true
  "date DD.MM.YY", "29.02.01"           => false
  "date MM DD, YYYY", "12 31, 2026"     => true
  "amount", "-12"                       => true
  "amount", "1234.5678"                 => true
  "amount", "1,234,567.80"              => true
  "amount", "1,23.00"                   => false
  "amount", "0,123"                     => false
  "amount", "12."                       => false
  "amount", " 12"                       => false
  "amount group=none", "1,234"          => false
  "amount group=space", "1 234"         => true
  "amount group='", "1'234.5"           => true
  "amount places=2", "12.5"             => false
  "amount places=2", "12"               => false
  "amount places=0", "12"               => true
  "amount places=0", "12.0"             => false
  "amount point=, places=2", "1.234,50" => true
  "amount point=, places=2", "1234.50"  => false
}

test "a date has to be in the calendar" {
  :typed(date, _) = parse("day date")[0] else panic("the column isn't typed")
  for year in 0..=9999 {
    is_leap = year % 4 == 0 and (year % 100 != 0 or year % 400 == 0)
    expect date.matches("{year.zero_pad(4)}-02-29") == is_leap
  }

  lengths = [31, 28, 31, 30, 31, 30, 31, 31, 30, 31, 30, 31]
  for month in 0..100 {
    for day in 0..100 {
      exists = 1 <= month <= 12 and 1 <= day <= lengths[month - 1]
      expect date.matches("2027-{month.zero_pad(2)}-{day.zero_pad(2)}") == exists
    }
  }
}

expect parse("# A comment\r\n\r\n  id\tcode\r\ngoods optional text\r\n").size == 2

fn refusal(source: Str) -> Text {
  _ = parse(source) catch e { return e.reason }
  "accepted"
}

test refusal {
  "# nothing"               => "no column is described"
  "id code\nvalue money"    => "line 2: expected a name, and then code, date, amount or text"
  "code"                    => "line 1: expected a name, and then code, date, amount or text"
  "goods text 40"           => "line 1: text can't have 40"
  "id code (A"              => "line 1: a ( has no )"
  "value amount places=two" => "line 1: an amount can't have places=two"
  "value amount group=."    => "line 1: the point and the group mark are the same"
}

test "a date's format has each part once" {
  format = each("YYYY-MM", "YYYYYY-MM-DD", "YYYY-M-DD", "yyyy-mm-dd", "YYYY-MM-DD hh")
  expect refusal("day date {format}") == "line 1: {bad_date_format().reason}"
}

fn limits_of(description: Str) -> Limits {
  :free_text(limits) = parse("name {description}")[0] else panic("the column is typed")
  limits
}

test "limits follow text, in any order" {
  expect limits_of("text") == Limits {}
  expect limits_of("text max=999999999") == Limits { characters: 999_999_999 }
  expect limits_of("text separators=0\tlines=02") == Limits { lines: 2, separators: 0 }
  expect limits_of("optional text trimmed spaced") == Limits { is_spaced: true, is_trimmed: true }
}

test "a limit's number has one to nine digits, and is zero only for separators" {
  digits = each("", "-1", "+1", "1.0", "1_0", "1=1", "x", "0000000001", "1000000000")
  (name, least) = each(("max", 1), ("lines", 1), ("separators", 0))
  message = "line 1: {name} needs a number from {least} up, of at most nine digits"
  expect refusal("goods text {name}={digits}") == message
  expect refusal("goods text {name}=00") == if least == 0 { "accepted" } else { message[..] }
}

test "no other word is a limit" {
  word = each("max", "MAX=3", "spaced=1", "trimmed=", "places=2", "optional", "#")
  expect refusal("id code\ngoods text {word}") == "line 2: text can't have {word}"
}

test "no limit is given twice" {
  expect refusal("goods text max=3 spaced max=3") == "line 1: max is given twice"
  expect refusal("goods text trimmed trimmed") == "line 1: trimmed is given twice"
}
