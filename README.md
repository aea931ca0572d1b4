# rowmend

Repairs delimited files whose descriptions have bare separators and line breaks. You say what each
column holds, and rowmend works out where each field really ends. It writes properly quoted rows,
and sets aside the ones that it can't decide, with their original bytes.

## Running it

Build it with `stet build -o rowmend`. Then:

```sh
cat > columns.txt <<'END'
declaration  code [A-Z]{2}[0-9]{4}
accepted     date
goods        text
value        amount places=2
END

cat > export.csv <<'END'
DE0001,2026-11-02,frozen cod,950.00
DE0002,2026-11-02,bolts, nuts
and 3" washers,120.50
DE0003,2026-11-03,shirts,1,234.50
DE0004,2026-11-31,tea,80.00
END

./rowmend -c columns.txt -u unresolved.csv -r report.csv export.csv
```

This prints:

```text
DE0001,2026-11-02,frozen cod,950.00
DE0002,2026-11-02,"bolts, nuts
and 3"" washers",120.50
```

The last two rows go to unresolved.csv. One could be worth 1,234.50 or 234.50, and the other's date
doesn't exist. report.csv says so:

```text
first_line,last_line,outcome,cost
2,3,repaired,2
4,4,tie,1
5,5,no_fit,
```

| Option | Meaning |
|-|-|
| `FILE` | The input, or else standard input |
| `-c`, `--columns PATH` | The description of the columns |
| `-u`, `--unresolved PATH` | Gets the lines that are set aside, and nothing else |
| `-o`, `--out PATH` | Gets the mended rows, which are otherwise printed |
| `-r`, `--report PATH` | Lists the lines that were `repaired`, or set aside as `tie`, `no_fit`, `too_long`, `over_limit` or `excluded` |
| `--header` | Copies the first line as it is, with any quoted line breaks in its titles |
| `--no-quotes` | For exports that never quote. Each quote in a row is then text, and pairs with nothing |
| `--exclude TEXT` | Sets aside each line that begins with TEXT, unless it's part of a valid row. It may be given several times |
| `-s`, `--separator CHAR` | A punctuation mark, a space, or `tab`. The default is a comma |
| `-w`, `--window BYTES` | The most that a row may have, with its line ending. The default is 65536 |

It exits with 0 if every row was written, 1 if any was set aside, and 2 if it couldn't do the job.
Excluded lines don't count. A summary goes to standard error.

The input may be in UTF-8, Latin-1 or the like. Encodings such as Shift-JIS, where a separator's
byte can be inside a character, aren't supported.

## Describing the columns

Give each column a line, in order, with a one-word name and a type. Put `optional` before the type
if the value may be empty, as text always may. A line that begins with `#` is a comment.

| Type | Accepts |
|-|-|
| `text` | Anything |
| `text LIMITS` | Anything too, but a repair has to keep the limits below |
| `code` | ASCII letters and digits |
| `code PATTERN` | A regular expression of characters, `[A-Z0-9]`, `( )`, `\|`, `?`, `*`, `+`, `{3}` and `{1,3}`. Write `\.` for a dot |
| `date` | A date of the calendar, as `YYYY-MM-DD` |
| `date FORMAT` | One made of `YYYY` or `YY`, `MM`, `DD` and punctuation, such as `DD.MM.YYYY` |
| `amount` | A number such as `-12`, `1234.5` or `1,234.50` |
| `amount OPTIONS` | One with `places=2` decimals exactly, `point=,`, or another `group=`: `.`, `,`, `'`, `space` or `none` |

The stricter the types, the fewer rows tie, and the less a description can pass for other columns.

### Limits on text

With two descriptions side by side, a comma in either is a tie, unless you say what they can hold:

```text
declaration  code [A-Z]{2}[0-9]{4}
firm         text max=35 lines=1 spaced
goods        text trimmed
value        amount places=2
```

| Limit | The value |
|-|-|
| `max=N` | Has at most N characters. Every byte counts except 0x80 to 0xBF, so `ü` in UTF-8 is one |
| `lines=N` | Has at most N lines. LF and CR LF each make one line break |
| `separators=N` | Has at most N separator characters, not counting line breaks |
| `spaced` | Has a space or a line break after each separator character in it |
| `trimmed` | Neither begins nor ends with a space |

Give them in any order, each at most once. N is one to nine digits, and may be zero only for
`separators`. An empty value keeps every limit. Under those above:

| This row | Becomes |
|-|-|
| `DE0001,Acme GmbH,bolts, nuts,5.00` | `DE0001,Acme GmbH,"bolts, nuts",5.00` |
| `DE0002,Tools Co., Ltd,tea,6.00` | `DE0002,"Tools Co., Ltd",tea,6.00` |
| `DE0004,Smith,Jones,tea,8.00` | `DE0004,Smith,"Jones,tea",8.00` |

**A value that breaks its limits can be divided wrongly between two descriptions.** In the last row,
the firm `Smith,Jones` isn't spaced, so it loses `Jones` to the goods. Nothing warns of it.

Limits are only for repairs. They don't apply to a valid row, to the header, or to a whole value
that came in its own quotes, and they never choose a code, a date, an amount or a row's lines. If
every split of a broken row breaks one, the row is set aside as `over_limit`, even if it would be
repaired without them.

## Excluding totals and page lines

With the first example's columns:

```sh
cat > paged.csv <<'END'
Page 1 of 1
DE0001,2026-11-02,bolts, nuts,1030.00
TOTAL,,,1030.00
END

./rowmend -c columns.txt -u unresolved.csv -r report.csv --exclude TOTAL --exclude 'Page ' paged.csv
```

This prints `DE0001,2026-11-02,"bolts, nuts",1030.00` and exits with 0. The other two lines go to
unresolved.csv, the summary ends with `, 2 excluded`, and report.csv has:

```text
first_line,last_line,outcome,cost
1,1,excluded,
2,2,repaired,1
3,3,excluded,
```

Bytes are compared exactly, so case, spaces and the encoding count. TEXT can't be empty, or have a
CR or LF. An excluded line counts as a row of its own, so a broken description isn't joined across
it. With `--header`, the header is still copied, so you can exclude its repeats. A line that's
longer than the window is still `too_long`.

**A valid row is never excluded,** and nor is a line inside its quotes. If a total fits your columns
as it stands, it's written. To keep it out, make a column stricter, such as by giving a code a
pattern.

## How a row is decided

A valid row is copied. Otherwise each separator or line break that's taken as part of a value costs
1, and the cheapest split that fits every column is written. If two tie, the row is set aside.
So is a row whose repair would cut a number such as `$1,234.50` in two, and a file whose lines end
in CR alone. A line is never joined to the one above if it begins as a row does, with a date or a
code that has a pattern, or if it has enough fields for a row and a fitting value in any column
before the first text. [NOTES.md](NOTES.md) has the exact rules.

A broken row is also set aside, as a `tie`, if it shows either sign of being two:

- It has a lone CR with enough separators for a row on each side. A header that isn't well formed
  and has such a CR is set aside too, as `no_fit`.
- A description holds the start of a row, which is a fitting value and a separator for every column
  before the first text, as in `DE0001,2026-11-02,cod,950.00DE0002,2026-11-02,tea,80.00`. Those
  values must include both a nonempty date and a nonempty code with a pattern. **Other layouts get
  no such check,** so there a lost line ending can still merge two rows.

### What can still go wrong

These can write a wrong amount or leave a declaration out, and still exit with 0:

- **A number is cut** if it has a letter beside it or an unusual form, or if its comma isn't next
  to a description. `bolts,EUR 1,234.50` gets 234.50, `bolts,12,5000` gets 5000, and `12,50 €,bolts`
  gets 12. Under a text, a plain code and an amount, `bolts,DE,12,50` gets 50. Limits don't help,
  and with any separator but a comma there's no check.
- **An extra field becomes the amount.** `cod,950.00,19.00` gets 19.00, and the last comma of
  `cod,950.00,` empties an optional amount.
- **A damaged row is joined to an unfinished one,** if none of its lines looks like a row. After
  `DE0001,2026-11-02,cod,n/a`, that happens to `DE0002,950.00`, and to a row with both a bad date
  and a line break. If the first column is text, a bad date is enough.
- **Two stray quotes make one field** of the rows between them, without `--no-quotes`.
- **A file that's cut short passes for a whole one,** as when it ends with `"bolts M8,12.50`.
- **`--exclude` takes out a broken row** that begins with its TEXT, such as `TOTAL Quartz oil, 5 l`,
  and any row that follows an excluded line with no LF between them. A total that's a valid row is
  written as a declaration.
- **`--header` takes the first line for the header,** even if it's a page line or has a row run on
  to it with no line ending.

These exit with 1, but part of a row is written, perhaps with a wrong amount:

- A description's first or last line happens to make a row by itself.
- A quoted description is longer than the window, and its first line ends as a row does.

### Speed

On one core, an 850 MB export with 5% of its rows broken took 1 to 2 seconds, or about 3 when it was
piped in and saved to disk. A 1 GB export with every row broken took about 6. Each used under 3 MB
of memory. With limits, a broken row takes about four times as long, and one that fills the window
with separators, under five limited descriptions, takes 0.05 seconds. A description that has all of
a row's start but the first value is read byte by byte, which takes about a millisecond if it fills
the window, or more if that value's pattern has a count such as `{1,35}`.

## What's proved and what's tested

A *split* is one way to divide a row's lines into values that fit the columns. A *batch* is the part
of the input that's in memory at one time.

**Proved,** for any input, columns, separator and window:

- **Valid rows are left alone.** Reading from the top, a row that's quoted as in RFC 4180, fits its
  columns and fits in the window is copied byte for byte, whatever limits it breaks. It's never made
  part of a repair or set aside. A header isn't judged as a row.
- **A header is copied whole,** if it's quoted as in RFC 4180, has a title for each column and fits
  in the window. That `--header` makes the first line a header is only tested.
- **A row that has two possible repairs gets neither.** When a repair is written, the same lines
  have no other split that keeps the limits, and no cheaper row begins where it does. Finding a
  repair that shares just some of those lines is only tested.
- **A repair keeps every limit,** in each text value but one that came whole in its own quotes.
- **Limits never choose a code, date or amount.** When a repair is written, each split that was
  dropped has those at the same places in the input, and cuts no number.
- **A row is only over a limit if each of its splits breaks one.**
- **A `tie` sets aside all of its row's lines,** even if a batch ends among them.
- **No repair cuts a number such as `$1,234.50` or `12,50` in two,** between an amount and a
  description that holds a comma. That's only with commas as separators, and not for every number:
  `EUR 1,234.50`, `12,50 €` and `12,5000` can still be cut. NOTES.md has the exact rule.
- **A line that begins as a row does is never joined to the one above by a repair,** even between
  quotes. It needs a fitting value and a separator for every column before the first text, and one
  of them has to be a nonempty date or a nonempty code with a pattern.
- **Nor is a line with enough fields for a row,** and a fitting value in any column before the first
  text. Neither rule covers any line if the first column is text.
- **No row is repaired that shows either sign of being two.** That covers the descriptions in each
  of its splits, even one that breaks a limit. Nor is a header copied with such a CR, unless it's
  well formed.
- **No repair begins at an excluded line or takes one in,** even between quotes.
- **A line is excluded just when it begins with an `--exclude` TEXT,** fits in the window, and isn't
  part of a valid row or the header. It's set aside whole and by itself. Whether a last line with a
  CR and no LF gets excluded is only tested.
- **With `--no-quotes`, no quote pairs with another** in a row, and no row that has one is valid.
- **A repair only adds quotes,** so no digit is changed, lost, added or moved. An RFC 4180 reader
  finds one row in it, with a fitting value for each column, and gets each value back as it was,
  with its own quotes, separators and line breaks.
- **Nothing is lost or written twice.** Each byte goes, in order, to the mended rows or to the
  unresolved ones, and they hold nothing else but a repair's quotes.
- **What's carried forward is bounded.** The columns alone limit how many splits are followed at
  once, and less than 4 windows and 2 bytes of input are left undecided after a batch.

In these rules, a split never divides what's between a pair of quotes. `Layout.piece_of_broken_row`
is proved to take a quoted field for such a pair, if it closes within the window and hides no row of
its own. That every field is read through it is only tested.

The main claims are on `Mender.feed`, and the header's on `Mender.take_next`, in src/mender.stet.
The ones on a tied row and a row that's over a limit are on `decide`, in src/search.stet. Their
terms are in src/rules.stet, src/readings.stet, src/limits.stet, src/numbers.stet, src/merged.stet,
src/layout.stet, src/output.stet and src/rfc4180.stet.

**Where the proofs stop.** They're about each batch that the mender is given, and calls that return,
so they don't rule out a panic or a hang. The rest is **only tested:**

- That a row with one cheapest repair does get it. The proofs would let it be set aside.
- Finding a rival, which is a repair that begins at one of a row's later lines. It's proved that a
  row isn't written if a rival that was found costs the same or less, and that a rival which joins
  a tie is set aside whole.
- That a pair of quotes which is kept as text hides no other repair, and that limits settle no tie
  with a split that keeps a pair as text.
- That a file has the same rows' lines with limits as without, and that a row which is repaired
  without them is written identically or set aside. The proofs never compare two runs.
- That the lines around an excluded one get the same outcomes as they would around a valid row, and
  reading each TEXT from the command line.
- That a row which shows a sign of being two is reported as a `tie`, and such a header as `no_fit`.
- That with `--no-quotes`, any other text in a quote's place would give the same fields.
- What else is done with an input that has a CR and no LF, a header that isn't well formed, the
  byte-order mark and the rest of a line that's too long.
- That a batch's end doesn't change a repair or a tie. It's proved that it doesn't change which rows
  are valid.
- What each column type accepts. In the proofs, a value fits if its column's recognizer says so, and
  the columns' limits, and which of them are amounts, dates or codes with a pattern, are taken as
  given.
- Reading the input, passing on each batch and saving the files, and the report and the exit code.
  test/places.py checks that no output shares its file or pipe with an input or another output.
- Memory. test/memory.py checks that the built program's peak stays under a limit and stops growing,
  on valid, broken and hostile input.

The mended rows, the unresolved ones and the report are compared with a slow model that tries every
split (src/model.tests), with several separators, headers and byte-order marks, with and without
`--no-quotes`, `--exclude` and limits, and in batches of many sizes. Repairs are also read back by
two other CSV readers.

**Checked at run time:** that a recognizer's table is well formed and accepts no quote, once when
it's built, that the fields to be quoted are in order and inside their row, and that a row which is
read again for its limits ends where it did before.
