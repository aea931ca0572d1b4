// Cases that were worked by hand. Generated ones are in agreement.tests and properties.tests.
import ./harness { mend, mend_in_steps }
import ./model { Rules }
import ./samples { readme, short_rules }
import ./schema

const simple = "id code [A-Z][0-9]\ngoods text\nvalue amount"
const two_texts = "id code [A-Z][0-9]\ngoods text\norigin code [A-Z]+\nowner text"

const loose = "id code\ngoods text\nvalue amount"

fn repaired(columns: Str, input: Str) -> Text {
  (mended, unresolved) = mend(columns, input).files()
  expect unresolved == ""
  mended
}

fn is_set_aside(columns: Str, input: Str) -> Bool { mend(columns, input).files() == ("", input) }

test "separators inside a description are quoted" {
  expect repaired(simple, "A1,nuts, bolts,5.00\r\n") == "A1,\"nuts, bolts\",5.00\r\n"
  expect repaired(simple, "A1,,,5") == `A1,",",5`
  expect repaired(two_texts, "A1,a,b,DE,c,d") == `A1,"a,b",DE,"c,d"`
}

test "stray quotes are doubled, and quoted fields are left alone" {
  expect repaired(simple, `A1,3" pipe,5`) == `A1,"3"" pipe",5`
  expect repaired(simple, `A1,"Best", nuts,5`) == `A1,"""Best"", nuts",5`
  expect repaired(simple, `"A1",a,b,"1,000"`) == `"A1","a,b","1,000"`
  expect repaired(two_texts, `A1,"a,FR,b",DE,c,d`) == `A1,"a,FR,b",DE,"c,d"`
}

test "an amount keeps its own separators" {
  expect repaired("id code\nvalue amount", "A1,1,234.50") == `A1,"1,234.50"`
  expect repaired("goods text\nvalue amount point=, places=2", "a,b,12,50") == `"a,b","12,50"`
}

test "an amount in an undeclared form isn't cut in two" {
  expect is_set_aside(readme, "DE0001,2026-11-02,bolts,$1,234.50\n")
  expect is_set_aside(readme, "DE0002,2026-11-02,bolts, 1,234.50\n")
  expect is_set_aside(readme, "DE0002,2026-11-02,nuts\nand bolts,€1,234.50\n")
  expect is_set_aside(loose, "A1,bolts,12,50" + each("", "\n", "\r\n"))
}

test "an amount that comes before a description isn't cut in two" {
  columns = "id code\nvalue amount\ngoods text\norigin code [A-Z]\{2}"
  expect is_set_aside(columns, "A1,12,50,bolts,DE\n")
  expect repaired(columns, "A2,12,50 bolts, zinc,DE") == `A2,12,"50 bolts, zinc",DE`
}

test "digits beside an amount are left to the description if they make no number with it" {
  (fields, written) = each(
    ("bolts, nuts M8,950.00", `"bolts, nuts M8",950.00`),
    ("shirts 38,40,1950.00", `"shirts 38,40",1950.00`),
    ("shirts 38,40,80.00", `"shirts 38,40",80.00`),
    ("100,950.00", "100,950.00"),
    ("1\n100,950.00", "\"1\n100\",950.00"),
    (`"bolts, 1",234.50`, `"bolts, 1",234.50`),
  )
  expect repaired(readme, "DE0003,2026-11-02,{fields}\n") == "DE0003,2026-11-02,{written}\n"
  expect repaired(loose, "A2,bolts,12,\"50\"\nA3,bolts\nwashers,7\n")
    == "A2,\"bolts,12\",\"50\"\nA3,\"bolts\nwashers\",7\n"
}

test "a code of digits isn't an amount" {
  expect repaired("goods text\nchapter code [0-9]+", "bolts,12,50") == `"bolts,12",50`
}

test "a row with two cheapest repairs is set aside" {
  expect is_set_aside(two_texts, "A1,a,DE,b,FR,c\n")
  expect is_set_aside("goods text\nowner text", "a,b,c\n")
  expect is_set_aside(simple, "A1,bolts,1,234.50\n")
}

test "a valid row is left alone, even if it could be read another way" {
  expect repaired("goods text\nmass amount\nvalue amount", "a,1,234\n") == "a,1,234\n"
}

test "a stray quote doesn't hide a valid row" {
  expect mend(simple, "A1,\"a\nA2,b,5\nc\",d,6\n").files() == ("A2,b,5\n", "A1,\"a\nc\",d,6\n")
}

test "two stray quotes don't hide a repair" {
  expect repaired(simple, "A1,\"Best nuts,5\nA2,pipe\n3\", steel,7\n")
    == "A1,\"\"\"Best nuts\",5\nA2,\"pipe\n3\"\", steel\",7\n"
  expect is_set_aside(loose, "A1,\"Best nuts,5\nA2,pipe\nof 3\", steel,7\n")
  expect is_set_aside("goods text\nvalue amount", "\"Best nuts,5\na,b,6\n3\", steel,7\n")
  expect is_set_aside(two_texts, `A1,"a,DE,b",c,FR,d`)
}

test "a quoted field that could be several columns only ties if its quotes are kept as text" {
  columns = "id code [A-Z][0-9]\ngoods text\norigin code [A-Z]\{2}\nowner text"
  tied = "A1,\"bolts,DE,zinc\",loose,FR,Acme\n"
  expect mend(columns, "{tied}A2,\"Best\", nuts,FR,Acme\nA3,\"bolts,DE,zinc\",FR,Acme, Ltd\n")
      .files()
    == ("A2,\"\"\"Best\"\", nuts\",FR,Acme\nA3,\"bolts,DE,zinc\",FR,\"Acme, Ltd\"\n", tied)
}

test "quotes around a line break are honored if they hide nothing, or enclose a whole field" {
  expect repaired(simple, "A1,\"Best\nnuts\", big,5") == "A1,\"\"\"Best\nnuts\"\", big\",5"
  expect repaired(two_texts, "A1,a,3\",DE,\"b\nc\"") == "A1,\"a,3\"\"\",DE,\"b\nc\""
}

// The byte is € in Windows-1252.
test "a quote that's kept as text doesn't match an exclusion of 0x80" {
  expect mend(simple, "A1,nuts\n\"Best\" brand,5\n", exclusions: [[0x80]]).mended
    == "A1,\"nuts\n\"\"Best\"\" brand\",5\n"
}

test "line breaks inside a description are quoted" {
  expect repaired(simple, "A1,a\r\n\r\nb, c,5\r\nA2,d\ne,6")
    == "A1,\"a\r\n\r\nb, c\",5\r\nA2,\"d\ne\",6"
}

test "a lone CR inside one row is text if the input has an LF anywhere" {
  expect repaired(simple, "A1,a\rb,5\nA2,c\rd,6") == "A1,\"a\rb\",5\nA2,\"c\rd\",6"
}

test "a loose code doesn't make a description's last line the start of a row" {
  expect repaired("id code\ngoods text\nvalue amount", "A1,a,b,c\nNUTS,5\nA2,d\ne,6\n")
    == "A1,\"a,b,c\nNUTS\",5\nA2,\"d\ne\",6\n"
}

test "a row that was cut short doesn't take the next row's amount" {
  expect mend(simple, "A1,a\nA2,b,5\nc,6\n").files() == ("A2,b,5\n", "A1,a\nc,6\n")
  expect mend(simple, "A1,a\nA2,b,c,5\n").files() == ("A2,\"b,c\",5\n", "A1,a\n")
  expect mend(simple, "A1,a\nA2,b\nc,5\n").files() == ("A2,\"b\nc\",5\n", "A1,a\n")
}

test "two rows that each have a bad value aren't joined" {
  dated = "id code [A-Z][0-9]\nday date\ngoods text\nvalue amount"
  second = each("A2,2027-02-30,b,5\n", "?,2027-01-07,b,5\n", "\"A2\",\"\",\"b\",\"5\"\n")
  expect is_set_aside(dated, "A1,2027-01-07,a,n/a\n" + second)
}

test "a line that begins as a row does isn't joined, however few fields it has" {
  second =
    each("DE0002,2026-11-02,950.00\n", `"DE0002","2026-11-02",950.00`, "DE0002,2026-11-02,\n")
  expect is_set_aside(readme, "DE0001,2026-11-02,cod,n/a\n" + second)
}

test "a line that begins as a row does isn't hidden by a broken row's quotes" {
  columns = readme + "\nnote text"
  first = "DE0001,2026-11-02,\"cod\n"
  expect mend(columns, first + "DE0002,2026-11-02,pipe\n3\",9.00,a,b").files()
    == ("DE0002,2026-11-02,\"pipe\n3\"\"\",9.00,\"a,b\"", first)
}

// Whether `start` keeps its line from being joined to a row that begins in the same way.
fn begins_row(leading_columns: Str, start: Str) -> Bool {
  is_set_aside("{leading_columns}\ngoods text\nvalue amount", "{start},cod,n/a\n{start},9.50\n")
}

test begins_row {
  "day date", "2026-11-02"                       => true
  "day date MM DD, YYYY", "11 02, 2026"          => true
  "day optional date", ""                        => false
  "id code [A-Za-z0-9]+", "A1"                   => true
  "id code", "A1"                                => false
  "id code\nday date", "A1,2026-11-02"           => true
  "id code\noffice optional code [A-Z]", `A1,""` => false
  "mass amount", "12"                            => false
  "mass amount\nid code [A-Z]", `"1,234",A`      => true
}

test "a line with only some of a row's first values is still joined" {
  expect repaired(readme, "DE0003,2026-11-02,parts for\nDE0002,80.00\n")
    == "DE0003,2026-11-02,\"parts for\nDE0002\",80.00\n"
}

test "separators in quotes count towards a row's fields" {
  second = each(`DE0002,"1,234,567.00"`, "\"a,b,c\",2026-11-02\r\nnuts,5.00")
  expect is_set_aside(readme, "DE0003,2026-11-02,parts for\n{second}\n")
}

test "a word with a quote after it isn't a code, so it doesn't begin a row" {
  quoted = "A1,\"shirts,38,blue\ncotton\",950.00"
  expect repaired("{loose}\nremarks text", "{quoted},urgent, fragile\n")
    == "{quoted},\"urgent, fragile\"\n"
  expect repaired(loose, "A1,pipe\n3\", zinc,5.00\n") == "A1,\"pipe\n3\"\", zinc\",5.00\n"
}

test "quotes that are kept as text don't hide a value that would make their line a row" {
  expect is_set_aside(readme, "DE0001,2026-11-02,cod\n\"?,2026-11-02,3\",pipe,5.00\n")
}

test "of two repairs that share a line, only a cheaper one is written" {
  numbers = "id amount\ngoods text\nvalue amount"
  expect is_set_aside(numbers, "1,a\n2,3\nb,4\n")
  expect mend(numbers, "1,a\n2,3\nb,c,4\n").files() == ("1,\"a\n2\",3\n", "b,c,4\n")
  expect mend(numbers, "1,a,b\n2,3\nc,4\n").files() == ("2,\"3\nc\",4\n", "1,a,b\n")
  expect mend(numbers, "1,cod,dried\n2,3\nsalted,4\n").files()
    == ("2,\"3\nsalted\",4\n", "1,cod,dried\n")
}

test "no row is written at the end of a run of ties" {
  expect is_set_aside(simple, "A1,5\nA2,6\nA3,7\nA4,8\nA5,9\n")
}

test "a line break in the first or last column isn't repaired" {
  expect mend("id amount\ngoods text", "1,a\nb\n").files() == ("1,a\n", "b\n")
  expect mend("goods text\nvalue amount", "a\nb,c,1\n").files() == ("\"b,c\",1\n", "a\n")
}

test "a repair has to fit in the window" {
  expect mend(simple, "A1,a\nb,5\n", window: 9).files() == ("A1,\"a\nb\",5\n", "")
  expect mend(simple, "A1,a\nb,5\n", window: 8).files() == ("", "A1,a\nb,5\n")
}

test "a second byte-order mark is an unresolved line" {
  expect mend_in_steps(short_rules, "\u{feff}\u{feff}", 1).unresolved == "\u{feff}"
}

test "a tie takes in all of its lines, wherever a batch ends" {
  tied = "A1,5\nA2,6\nA3,7\nA4,8\nA5,9\n"
  valid = "A6,tea,10\n".repeat(each(1, 5))
  input = tied + valid
  var mender = Mender(Layout(schema.parse(loose), ',', 10)), first = Output(), second = Output()
  used = mender.feed(input[..each(0..=input.size)], false, edit first)
  expect used + mender.feed(input[used..], true, edit second) == input.size
  expect first.unresolved + second.unresolved == tied.bytes
  expect first.mended + second.mended == valid.bytes
  expect first.entries + second.entries
    == [Entry { first_line: 1, last_line: 5, outcome: :tie, cost: 1 }]
}

test "a run of ties that's longer than the lookahead has one entry in the report" {
  input = "1,1\n".repeat(1001)
  expect mend_in_steps(short_rules, input, 7) == model.Outcome {
    unresolved: input,
    report: [model.Note { first_line: 1, last_line: 1001, outcome: "tie", cost: 1 }],
  }
}

test "a verdict waits for bytes that are over two windows ahead" {
  rules = Rules { kinds: [:amount, :text, :amount], window: 40 }
  row = "1,x,{"x".repeat(31)}\n2,3\n"

  // A rival that begins at `2,3` ties with that row, unless its quoted field hides a valid one.
  rival = "\"{"x".repeat(22)}\n1,\"\nx,4\n"
  input = row + rival + "{"x".repeat(28)}\",{each("5", "x")}\n"
  expect mend_in_steps(rules, input, 1) == model.mend(rules, input)
  ties = model.mend(rules, input).report.count(note => note.outcome == "tie")
  expect ties == Int(input.ends_with("x\n"))
}
