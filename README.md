# rowmend

Repairs delimited files whose descriptions have bare separators and line breaks. You say what each
column holds, and rowmend works out where each field really ends. It writes properly quoted rows,
and sets aside the ones that it can't decide, with their original bytes.

## Running it

Build it with `stet build -o rowmend`. Then:

```sh
cat > columns.txt <<'END'
declaration  code [A-Z]{2}[0-9]{4}
accepted     date
goods        text
value        amount places=2
END

cat > export.csv <<'END'
DE0001,2026-11-02,frozen cod,950.00
DE0002,2026-11-02,bolts, nuts
and 3" washers,120.50
DE0003,2026-11-03,shirts,1,234.50
DE0004,2026-11-31,tea,80.00
END

./rowmend -c columns.txt -u unresolved.csv -r report.csv export.csv
```

This prints:

```text
DE0001,2026-11-02,frozen cod,950.00
DE0002,2026-11-02,"bolts, nuts
and 3"" washers",120.50
```

The last two rows go to unresolved.csv. One could be worth 1,234.50 or 234.50, and the other's date
doesn't exist. report.csv says so:

```text
first_line,last_line,outcome,cost
2,3,repaired,2
4,4,tie,1
5,5,no_fit,
```

| Option | Meaning |
|-|-|
| `FILE` | The input, or else standard input |
| `-c`, `--columns PATH` | The description of the columns |
| `-u`, `--unresolved PATH` | Gets the lines that are set aside, and nothing else |
| `-o`, `--out PATH` | Gets the mended rows, which are otherwise printed |
| `-r`, `--report PATH` | Lists the lines that were `repaired`, or set aside as `tie`, `no_fit` or `too_long` |
| `--header` | Copies the first line as it is, with any quoted line breaks in its titles |
| `--no-quotes` | For exports that never quote. Each quote in a row is then text, and pairs with nothing |
| `-s`, `--separator CHAR` | A punctuation mark, a space, or `tab`. The default is a comma |
| `-w`, `--window BYTES` | The most that a row may have, with its line ending. The default is 65536 |

It exits with 0 if every row was written, 1 if any was set aside, and 2 if it couldn't do the job.
A summary goes to standard error.

## Describing the columns

Give each column a line, in order, with a one-word name and a type. Put `optional` before the type
if the value may be empty, as text always may. A line that begins with `#` is a comment.

| Type | Accepts |
|-|-|
| `text` | Anything |
| `code` | ASCII letters and digits |
| `code PATTERN` | A regular expression of characters, `[A-Z0-9]`, `( )`, `\|`, `?`, `*`, `+`, `{3}` and `{1,3}`. Write `\.` for a dot |
| `date` | A date of the calendar, as `YYYY-MM-DD` |
| `date FORMAT` | One made of `YYYY` or `YY`, `MM`, `DD` and punctuation, such as `DD.MM.YYYY` |
| `amount` | A number such as `-12`, `1234.5` or `1,234.50` |
| `amount OPTIONS` | One with `places=2` decimals exactly, `point=,`, or another `group=`: `.`, `,`, `'`, `space` or `none` |

The stricter the types, the fewer rows tie, and the less a description can pass for other columns.

## How a row is decided

A valid row is copied. Otherwise each separator or line break that's taken as part of a value costs
1, and the cheapest split that fits every column is written. If two tie, the row is set aside.
So is a row whose repair would cut a number such as `$1,234.50` in two, and a file whose lines end
in CR alone. A line that begins as a row does, with a date or a code that has a pattern, is never
joined to the one above. [NOTES.md](NOTES.md) has the exact rules.

A row can still be written with a wrong amount:

- A number with a letter beside it is still cut, so `bolts,EUR 1,234.50` gets 234.50.
- A damaged line that doesn't begin as a row does can still be joined. `DE0001,2026-11-02,cod,n/a`
  and then `DE0002,950.00` become one row.
- Without `--no-quotes`, two stray quotes can make one field of the rows between them.
- If a description's first line happens to end as a row does, that line is written and the rest is
  set aside.

On one core, an 850 MB export with 5% of its rows broken took 1 to 2 seconds, or about 3 when it was
piped in and saved to disk. A 1 GB export with every row broken took about 6. Each used under 3 MB of
memory.

## What's proved and what's tested

**Proved,** for any input, columns, separator and window:

- **Valid rows are left alone.** Reading from the top, a row that's quoted as in RFC 4180, fits its
  columns and fits in the window is copied byte for byte. None begins at any line of what's repaired
  or set aside, except that a header is never judged as a row. With `--no-quotes`, this is about the
  rows that have no quote.
- **A header is copied whole,** if it's quoted as in RFC 4180, has a title for each column and fits
  in the window.
- **A row that can be split in two ways isn't repaired.** When a repair is written, its lines have
  no other split that fits the columns, and no cheaper row begins where it does. This takes what's
  between a pair of quotes as one piece.
- **A tie takes in every line of its first repair.** They're all set aside, even if a batch ends
  among them.
- **No repair cuts a number in two,** by the rule in NOTES.md.
- **No repair takes in a line that begins as a row does,** even between quotes. That's a fitting
  value and a separator for each column before the first text, with a nonempty date or code with a
  pattern among them.
- **With `--no-quotes`, no quote pairs with another** in a row, and no row that has one is valid.
- **A repair only adds quotes,** so no digit is changed, lost, added or moved. An RFC 4180 reader
  finds one row in it, with a fitting value for each column, and gets each value back as it was,
  with its own quotes, separators and line breaks.
- **Nothing is lost or written twice.** Each byte goes, in order, to the mended rows or to the
  unresolved ones, and they hold nothing else but a repair's quotes.
- **What's carried forward is bounded.** The columns alone limit the number of splits, and less than
  4 windows and 2 bytes of input are left undecided after a batch.

The main claims are on `Mender.feed`, and the header's on `Mender.take_next`, in src/mender.stet.
A tie's first repair is claimed on `decide`, in src/search.stet. Their terms are in src/rules.stet,
src/readings.stet, src/numbers.stet, src/layout.stet, src/output.stet and src/rfc4180.stet.

**Where the proofs stop.** They're about each batch that the mender is given, and calls that return,
so they don't rule out a panic or a hang. The rest is **only tested:**

- That a row with one cheapest repair does get it. The proofs would let it be set aside.
- Finding a rival, which is a repair that begins at one of a row's later lines. It's proved that a
  row isn't written if a rival that was found costs the same or less. A tie is proved to take in each
  rival that it goes on with.
- Which of a broken row's quotes make a pair, and that a pair which is kept as text hides no other
  repair.
- That a line with enough fields and one fitting value before the first text is a row of its own.
- That with `--no-quotes`, any other text in a quote's place would give the same fields.
- What's done with an input that has a CR and no LF, a header that isn't well formed, the byte-order
  mark and the rest of a line that's too long.
- That a batch's end doesn't change a repair or a tie. It's proved that it doesn't change which rows
  are valid.
- What each column type accepts. In the proofs, a value fits if its column's recognizer says so, and
  which columns are amounts, dates or codes with a pattern is taken as given.
- Reading the input, passing on each batch and saving the files, and the report and the exit code.
  test/places.py checks that no output shares its file or pipe with an input or another output.
- Memory. test/memory.py checks that the built program's peak stays under a limit and stops growing,
  on valid, broken and hostile input.

The mended rows, the unresolved ones and the report are compared with a slow model that tries every
split (src/model.tests), with several separators, headers and byte-order marks, with and without
`--no-quotes`, and in batches of many sizes. Repairs are also read back by two other CSV readers.

**Checked at run time:** that a recognizer's table is well formed and accepts no quote, once when
it's built, and that the fields to be quoted are in order and inside their row.
