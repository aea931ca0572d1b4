# rowmend

rowmend repairs CSV files and other delimited exports whose descriptions weren't quoted. In a
customs export, a bare comma or line break in `bolts, nuts` pushes the declaration's value into the
wrong column.

You say whether each column holds a code, a date, an amount or free text, and rowmend works out
where each field really ends. It copies the valid rows, and repairs the broken ones by adding
quotes. A row that it can't decide is set aside with its original bytes, for a person to look at.
The export may be of any size, since rowmend only holds a little of it at a time.

## Running it

Build it with `stet build -o rowmend`. Then describe the columns, and run it on an export:

```sh
cat > columns.txt <<'END'
declaration  code [A-Z]{2}[0-9]{4}
accepted     date
goods        text
value        amount places=2
END

cat > export.csv <<'END'
DE0001,2026-11-02,frozen cod,950.00
DE0002,2026-11-02,bolts, nuts
and 3" washers,120.50
DE0003,2026-11-03,shirts,1,234.50
DE0004,2026-11-31,tea,80.00
END

./rowmend -c columns.txt -u unresolved.csv -r report.csv export.csv
```

This prints:

```text
DE0001,2026-11-02,frozen cod,950.00
DE0002,2026-11-02,"bolts, nuts
and 3"" washers",120.50
```

The last two rows go to unresolved.csv. One could be worth 1,234.50 or 234.50, and the other's date
doesn't exist. report.csv says so:

```text
first_line,last_line,outcome,cost
2,3,repaired,2
4,4,tie,1
5,5,no_fit,
```

| Option | Meaning |
|-|-|
| `FILE` | The input, or else standard input |
| `-c`, `--columns PATH` | The description of the columns |
| `-u`, `--unresolved PATH` | Gets the lines that are set aside, and nothing else |
| `-o`, `--out PATH` | Gets the mended rows, which are otherwise printed |
| `-r`, `--report PATH` | Lists the lines that were `repaired`, or set aside as `tie`, `no_fit`, `too_long`, `over_limit` or `excluded` |
| `--header` | Copies the first line as it is, with any quoted line breaks in its titles |
| `--no-quotes` | For exports that never quote. Each quote in a row is then text, and pairs with nothing |
| `--exclude TEXT` | Sets aside each line that begins with TEXT, unless it's part of a valid row. It may be given several times |
| `-s`, `--separator CHAR` | A punctuation mark, a space, or `tab`. The default is a comma |
| `-w`, `--window BYTES` | The *window*, which is the most bytes that a row may have, with its line ending. The default is 65536 |

It exits with 0 if every row was written, 1 if any was set aside, and 2 if it couldn't do the job.
Excluded lines don't count. A summary goes to standard error.

The input may be in UTF-8, Latin-1 or the like. Encodings such as Shift-JIS, where a separator's
byte can be inside a character, aren't supported.

## Describing the columns

Give each column a line, in order, with a one-word name and a type. Put `optional` before the type
if the value may be empty, as text always may. A line that begins with `#` is a comment.

| Type | Accepts |
|-|-|
| `text` | Anything |
| `text LIMITS` | Anything too, but a repair has to keep the limits below |
| `code` | ASCII letters and digits |
| `code PATTERN` | A regular expression of characters, `[A-Z0-9]`, `( )`, `\|`, `?`, `*`, `+`, `{3}` and `{1,3}`. Write `\.` for a dot |
| `date` | A date of the calendar, as `YYYY-MM-DD` |
| `date FORMAT` | One made of `YYYY` or `YY`, `MM`, `DD` and punctuation, such as `DD.MM.YYYY` |
| `amount` | A number such as `-12`, `1234.5` or `1,234.50` |
| `amount OPTIONS` | One with `places=2` decimals exactly, `point=,`, or another `group=`: `.`, `,`, `'`, `space` or `none` |

The stricter the types, the fewer rows tie, and the less a description can pass for other columns.

### Limits on text

With two descriptions side by side, a comma in either is a tie, unless you say what they can hold:

```text
declaration  code [A-Z]{2}[0-9]{4}
firm         text max=35 lines=1 spaced
goods        text trimmed
value        amount places=2
```

| Limit | The value |
|-|-|
| `max=N` | Has at most N characters. Every byte counts except 0x80 to 0xBF, so `ü` in UTF-8 is one |
| `lines=N` | Has at most N lines. LF and CR LF each make one line break |
| `separators=N` | Has at most N separator characters, not counting line breaks |
| `spaced` | Has a space or a line break after each separator character in it |
| `trimmed` | Neither begins nor ends with a space |

Give them in any order, each at most once. N is one to nine digits, and may be zero only for
`separators`. An empty value keeps every limit. Under those above:

| This row | Becomes |
|-|-|
| `DE0001,Acme GmbH,bolts, nuts,5.00` | `DE0001,Acme GmbH,"bolts, nuts",5.00` |
| `DE0002,Tools Co., Ltd,tea,6.00` | `DE0002,"Tools Co., Ltd",tea,6.00` |
| `DE0004,Smith,Jones,tea,8.00` | `DE0004,Smith,"Jones,tea",8.00` |

**A value that breaks its limits can be divided wrongly between two descriptions.** In the last row,
the firm `Smith,Jones` isn't spaced, so it loses `Jones` to the goods. Nothing warns of it.

Limits are only for repairs. They don't apply to a valid row, to the header, or to a whole value
that came in its own quotes, and they never choose a code, a date, an amount or a row's lines. If
every split of a broken row breaks one, the row is set aside as `over_limit`, even if it would be
repaired without them.

## Excluding totals and page lines

With the first example's columns:

```sh
cat > paged.csv <<'END'
Page 1 of 1
DE0001,2026-11-02,bolts, nuts,1030.00
TOTAL,,,1030.00
END

./rowmend -c columns.txt -u unresolved.csv -r report.csv --exclude TOTAL --exclude 'Page ' paged.csv
```

This prints `DE0001,2026-11-02,"bolts, nuts",1030.00` and exits with 0. The other two lines go to
unresolved.csv, the summary ends with `, 2 excluded`, and report.csv has:

```text
first_line,last_line,outcome,cost
1,1,excluded,
2,2,repaired,1
3,3,excluded,
```

Bytes are compared exactly, so case, spaces and the encoding count. TEXT can't be empty, or have a
CR or LF. An excluded line counts as a row of its own, so a broken description isn't joined across
it. With `--header`, the header is still copied, so you can exclude its repeats. A line that's
longer than the window is still `too_long`.

**A valid row is never excluded,** and nor is a line inside its quotes. If a total fits your columns
as it stands, it's written. To keep it out, make a column stricter, such as by giving a code a
pattern.

## How a row is decided

A valid row is copied. For any other, rowmend looks at each *split*, which is a way to divide the
row into values that fit the columns. Each separator or line break that's taken as part of a value
costs 1, and the cheapest split is written. If two tie, the row is set aside. So is a row whose
repair would cut a number such as `$1,234.50` in two, and a file whose lines end in CR alone.

A line is never joined to the one above if it looks like a row in either of these ways:

- It has enough fields for a row, and a fitting value in any column before the first text.
- It begins with a fitting value and a separator for every column before the first text, and one of
  those values is a nonempty date or a nonempty code with a pattern.

No line looks like a row if the first column is text. [NOTES.md](NOTES.md) has the exact rules.

A broken row is also set aside, as a `tie`, if it shows either sign of being two:

- It has a lone CR with enough separators for a row on each side. A header that isn't well formed
  and has such a CR is set aside too, as `no_fit`.
- A description holds the start of a row, which is a fitting value and a separator for every column
  before the first text, as in `DE0001,2026-11-02,cod,950.00DE0002,2026-11-02,tea,80.00`. Those
  values must include both a nonempty date and a nonempty code with a pattern. **Other layouts get
  no such check,** so there a lost line ending can still merge two rows.

## What can still go wrong

These can write a wrong amount or leave a declaration out, and still exit with 0:

- **A number is cut** if it has a letter beside it or an unusual form, or if its comma isn't next
  to a description. `bolts,EUR 1,234.50` gets 234.50, `bolts,12,5000` gets 5000, and `12,50 €,bolts`
  gets 12. Under a text, a plain code and an amount, `bolts,DE,12,50` gets 50. Limits don't help,
  and with any separator but a comma there's no check.
- **An extra field becomes the amount.** `cod,950.00,19.00` gets 19.00, and the last comma of
  `cod,950.00,` empties an optional amount.
- **A damaged row is joined to an unfinished one,** if none of its lines looks like a row. After
  `DE0001,2026-11-02,cod,n/a`, that happens to `DE0002,950.00`, and to
  `"DE0002,2026-11-31,tea,80.00`, which has a stray quote and a bad date. It also happens to a row
  with both a bad date and a line break. If the first column is text, a bad date is enough.
- **Two stray quotes make one field** of the rows between them, without `--no-quotes`.
- **A file that's cut short passes for a whole one,** as when it ends with `"bolts M8,12.50`.
- **`--exclude` takes out a broken row** that begins with its TEXT, such as `TOTAL Quartz oil, 5 l`,
  and any row that follows an excluded line with no LF between them. A total that's a valid row is
  written as a declaration.
- **`--header` takes the first line for the header,** even if it's a page line or has a row run on
  to it with no line ending.

These exit with 1, but part of a row is written, perhaps with a wrong amount:

- A description's first or last line happens to make a row by itself.
- A quoted description is longer than the window, and its first line ends as a row does.

## Speed

On one core, an 850 MB export with 5% of its rows broken took 1 to 2 seconds, or about 3 when it was
piped in and saved to disk. A 1 GB export with every row broken took about 6. Each used under 3 MB
of memory.

With limits, a broken row takes about four times as long, or 13 times with 54 columns. One that
fills the window with separators, under five limited descriptions, takes 0.05 seconds. A description
that has all of a row's start but the first value is read byte by byte, which takes about a
millisecond if it fills the window, or more if that value's pattern has a count such as `{1,35}`.

## What's proved and what's only tested

`stet prove` checks the proofs, which hold for any input, columns, separator and window. They're
about the code that decides each row, and they don't rule out a crash or a hang. `stet test
--scripts` runs the tests, which try examples and generated files.

### Your data isn't lost or changed

It's proved that:

- Each byte goes, once and in order, to the mended rows or to the unresolved ones.
- A valid row is copied byte for byte, and is never set aside or made part of a repair. A row is
  valid if it's quoted as standard CSV (RFC 4180), fits its columns and fits in the window.
- A repair only adds quotes, so no digit changes. A standard reader finds one row in it, and gets
  back a fitting value for each column, just as it was.
- A header is copied whole if it's properly quoted, has a title for each column and fits in the
  window.

Reading the input and saving the files are only tested, and so is the check that no output replaces
an input.

### A doubtful row isn't repaired

It's proved that no repair is written if:

- The same lines have another split that keeps the limits, or a cheaper row begins at the same
  place.
- It would cut a number such as `$1,234.50` or `12,50` between an amount and a description that
  holds a comma. That's only with commas as separators, and some numbers can still be cut, as listed
  above.
- It would take in a later line that looks like a row, even between quotes.
- The row shows either sign of being two, in any of its splits. A header with such a CR isn't copied
  either, unless it's well formed.

It's also proved that a tie sets aside all of its row's lines.

These are only tested:

- A row with one cheapest repair does get it. The proofs would let it be set aside.
- A repair that begins at one of a row's later lines is found. Once it's found, it's proved to keep
  the row from being written, if it costs the same or less.
- Two stray quotes in a broken row hide no other repair. The proofs only count the splits that leave
  quoted text in one piece.
- A quoted field in a broken row stays in one piece. The function that reads a field is proved to
  keep it whole, if it closes within the window and hides no row or excluded line, but nothing
  proves that every field is read that way.

### The options do what they say

It's proved that:

- A repair keeps every limit on its text, except in a value that came whole in its own quotes.
- Limits never choose a code, a date or an amount. Each split that they rule out has those in the
  same places as the repair that's written, and cuts no number.
- A row is only judged to be over a limit if each of its splits breaks one.
- A line is excluded just when it begins with an `--exclude` TEXT, fits in the window, and isn't
  part of a valid row or the header. It's set aside by itself, and no repair takes it in. Whether a
  last line with a CR and no LF gets excluded is only tested.
- With `--no-quotes`, no quote in a row pairs with another, and no row that has one is valid.

The proofs never compare two runs, so these are only tested:

- Limits don't change which lines make a row. A row that's repaired without them is, with them,
  written in the same way or set aside. They settle no tie with a split that makes a quoted field
  part of a longer description.
- The lines around an excluded one get the same outcomes as they would around a valid row.
- With `--no-quotes`, any other text in a quote's place would give the same fields.

Reading the command line and the description of the columns is only tested too. That includes what
each type accepts, such as which dates exist, and that `--header` makes the first line a header.

### Memory doesn't grow with the file

The input is read a part at a time. It's proved that less than 4 windows and 2 bytes are left
undecided after each part, that the columns alone limit how many splits are followed at once, and
that where a part ends doesn't change which rows are valid.

It's only tested that where a part ends changes no repair or tie, and that the program's real memory
stays under a limit and stops growing.

### The rest is tested

The report, the summary and the exit code are only tested, including which reason a line is given.
So is anything not said above about a byte-order mark, a header that isn't well formed, a line
that's too long, or an input that has a CR and no LF.

The tests compare the mended rows, the unresolved ones and the report with a slow model that tries
every split, under many columns and options. Two other CSV readers also read the repairs back.

The proofs rely on three things that the program checks as it runs, stopping if one fails: that each
column's type was compiled into a well-formed table that accepts no quote, that the fields to be
quoted lie in order inside their row, and that a row which is read again for its limits ends where
it did before.

## Finding your way in the code

| In src/ | What it does |
|-|-|
| main, output, report | Read the options, and write the three files |
| schema, pattern, recognizer, limits | Turn the description of the columns into recognizers and limits |
| mender | Takes the input in order. The main claims are on `Mender.feed`, and the header's on `Mender.take_next` |
| layout, header, exclusions | Recognize valid rows, the header and excluded lines |
| own_row, lead, broken_lines | Tell which lines can't be joined, and cut a broken line into pieces |
| search, splits | Find a broken row's lines and its cheapest split. The claims about ties are on `decide` |
| judge, numbers, merged, sieve | Say whether that row is repaired, tied or over a limit |
| quoting | Writes a repair |
| rules, readings, rfc4180, proofs/ | Define the claims' terms, and hold the lemmas |

Hand-worked cases are in each module's .tests file. agreement.tests compares the program with the
slow model in model.tests, and properties.tests checks what must hold even if the model is wrong.
They get their input from samples.tests, and run it through harness.tests. The scripts in test/ run
the built program.
