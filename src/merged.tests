import ./harness { mend }

// What the report says of a row that has these fields before its value.
fn reported(columns: Str, fields: Str, pairs_quotes: Bool = true) -> Text {
  mend("{columns}; value amount places=2", "{fields},5.00\n", pairs_quotes: pairs_quotes).reported()
}

const leading = "id code [A-Z][0-9]; day date"

// The same, for what follows a code and a date.
fn dated(columns: Str, fields: Str) -> Text {
  reported("{leading}; {columns}", "A1,2026-11-02,{fields}")
}

test "a description holds a row's start if it has each value, and the separator after each" {
  (goods, expected) = each(
    ("cod,9.00B2,2026-11-02,tea", "tie"),
    ("cod\ndried,9.00B2,2026-11-02,tea", "tie"),
    ("cod,9.00\u{feff}B2,2026-11-02,tea", "tie"),
    (`"cod","9.00""B2","2026-11-02","tea"`, "tie"),
    (`x"B2",2026-11-02,`, "tie"),
    ("B2,2026-11-02,", "tie"),
    ("B2,2026-11-02", "repaired"),
    ("B2,2026-11-31,tea", "repaired"),
    ("B2x,2026-11-02,tea", "repaired"),
    (`B2",2026-11-02,tea`, "repaired"),
    (`B2,"2026-11-02,tea`, "repaired"),
    ("B2,\n2026-11-02,tea", "repaired"),
  )
  expect dated(each("goods text", "goods text max=99"), goods) == expected
}

test "a description in its own quotes counts, as it would be read back" {
  (goods, expected) = each(
    (`"see B2,2026-11-02,tea"`, "tie"),
    (`"see ""B2"",""2026-11-02"",tea"`, "tie"),
    (`"see B2,2026-11-02"`, "repaired"),
  )
  expect dated("goods text; marks text {each("", "max=9")}", "{goods},3\"") == expected
}

test "a description counts in any split, even one that breaks a limit" {
  columns = "firm text separators=1; goods text separators=1"
  expect dated(columns, "Acme,see B2,2026-11-02,tea") == "tie"
  expect dated(columns, "see B2,2026-11-02,tea,green") == "tie"
  expect dated("goods text max=3", "cod,9.00B2,2026-11-02,tea") == "tie"
}

test "a row's start doesn't count if no one description can hold it" {
  expect dated("firm text separators=0; goods text", "see B2,2026-11-02,tea") == "repaired"
  expect dated("goods text {each("", "max=9")}; {leading}", "a,b,B2,2026-11-02") == "repaired"
}

test "the values may be empty or hold separators, but need a date and a code with a pattern" {
  (columns, start, expected) = each(
    ("day date; mass amount; id code [A-Z][0-9]", "2026-11-02,1,234.50,A1", "tie"),
    ("day date; mass amount; id code [A-Z][0-9]", `2026-11-02,"1,234.50",A1`, "tie"),
    ("day date MM DD, YYYY; id code [A-Z][0-9]", "11 02, 2026,A1", "tie"),
    ("office optional code; {leading}", ",A1,2026-11-02", "tie"),
    ("{leading}; office optional code [A-Z]", `A1,2026-11-02,""`, "tie"),
    ("id optional code [A-Z][0-9]; day date", ",2026-11-02", "repaired"),
    ("id code [A-Z][0-9]; day optional date", `A1,""`, "repaired"),
    ("id code; day date", "A1,2026-11-02", "repaired"),
    ("id code [A-Z][0-9]", "A1", "repaired"),
    ("day date; due date", "2026-11-02,2026-11-02", "repaired"),
  )
  expect reported("{columns}; goods text", "{start},cod,9.00{start},tea") == expected
}

test "where quotes don't pair, a code in quotes is no part of a row's start" {
  (code, expected) = each(("B2", "tie"), (`"B2"`, "repaired"))
  fields = "A1,2026-11-02,cod,9.00{code},2026-11-02,tea"
  expect reported("{leading}; goods text", fields, pairs_quotes: false) == expected
}
