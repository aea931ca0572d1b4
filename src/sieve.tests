import ./harness { mend }
import ./model { Note }

// What's written for the fields between a declaration and its value, or else why they're set aside.
fn written_or_reason(columns: Str, fields: Str, value: Str = "5.00") -> Text {
  all_columns = "id code [A-Z]\{2}[0-9]\{4}; {columns}; value amount places=2"
  result = mend(all_columns, "DE0001,{fields},{value}\n")
  if result.mended == "" { return result.reported() }
  result.mended.trim_prefix("DE0001,").trim_suffix(",{value}\n")
}

test "limits divide a row between two descriptions" {
  (fields, written) = each(
    ("Acme GmbH,bolts, nuts", `Acme GmbH,"bolts, nuts"`),
    ("Tools Co., Ltd,tea", `"Tools Co., Ltd",tea`),
    (
      "Smith, Jones & Co,pipe 3\", zinc\nsizes 38,40 mm",
      "\"Smith, Jones & Co\",\"pipe 3\"\", zinc\nsizes 38,40 mm\"",
    ),
    ("Smith,Jones,tea", `Smith,"Jones,tea"`),
  )
  expect written_or_reason("firm text max=35 lines=1 spaced; goods text trimmed", fields) == written
}

test "a row ties if several splits keep the limits" {
  (fields, expected) = each(
    ("Müller,tea,green", `Müller,"tea,green"`),
    ("AB,tea,green", "tie"),
    ("ABC,tea,green", `ABC,"tea,green"`),
    ("Mueller,tea,green", "over_limit"),
    (",oolong,green", `,"oolong,green"`),
  )
  expect written_or_reason("firm text max=6; goods text", fields) == expected
}

test "two splits still tie when a longer one has been dropped" {
  expect written_or_reason("firm text; goods text max=6 trimmed", "a,b,c,d, e") == "tie"
  expect written_or_reason("firm text; goods text max=5 trimmed", "a,b,c,d, e") == `"a,b,c","d, e"`
}

const short_firm = "firm text max=4 spaced; goods text trimmed"

test "limits hold for every repair, but not for a valid row or a value in its own quotes" {
  expect written_or_reason(short_firm, "Nordfisch AS, cod ") == "Nordfisch AS, cod "
  expect written_or_reason(short_firm, `"Smith,Jones",tea, green`) == `"Smith,Jones","tea, green"`
  expect written_or_reason(short_firm, "Nordfisch AS,cod, dried") == "over_limit"
  expect written_or_reason(short_firm, `Acme, pipe 3"`) == "over_limit"
  expect written_or_reason("goods text separators=1", `"a,b",c`) == "over_limit"
}

test "a tie stands if the split that's left makes a quoted field part of a description" {
  expect written_or_reason(short_firm, `Acme,"Best", nuts`) == "tie"
  expect written_or_reason(short_firm, `Acme,nuts,"Best"`) == "tie"
  expect written_or_reason("goods text trimmed", `"Best", nuts`) == `"""Best"", nuts"`
}

test "limits never choose an amount" {
  columns = "firm text; goods text separators=0"
  expect written_or_reason(columns, "Acme,shirts,1", "234.50") == "tie"
  expect written_or_reason(columns, "Acme,bolts,$1", "234.50") == "tie"
  expect written_or_reason(columns, "Acme,bolts,-\n$1", "234.50") == "tie"
  expect written_or_reason(columns, "Acme,Ltd,bolts M8", "234.50") == `"Acme,Ltd",bolts M8`
  expect written_or_reason("mass amount; firm text separators=0; goods text", "12,50,Acme,tea")
    == "tie"
}

test "limits never choose a code, even an empty one" {
  expect written_or_reason("firm text max=1; origin code [A-Z]+; goods text", "a,DE,FR,b") == "tie"
  expect written_or_reason("firm text max=1; origin optional code [A-Z]; goods text", "a,,,b")
    == "tie"
  expect written_or_reason("firm text max=1; lands code [A-Z](,[A-Z])+", "a,A,B,C") == "tie"
}

test "a row that ties for another reason isn't called over a limit" {
  expect written_or_reason("goods text max=1", "bolts,$1", "234.50") == "tie"
  expect written_or_reason("firm text max=1; origin code [A-Z]+; goods text", `"a,DE,b",c,FR,d`)
    == "tie"
}

test "limits don't settle a tie between repairs that share a line" {
  columns = "id code; goods text lines=1; value amount"
  result = mend(columns, "A1,5\nA2,6\nA3,7\nA4,tea,10\nA5,bolts, nuts,11\n")
  expect result.mended == "A4,tea,10\nA5,\"bolts, nuts\",11\n"
  expect result.report.filter(note => note.outcome == "tie")
    == [Note { first_line: 1, last_line: 3, outcome: "tie", cost: 1 }]
}
