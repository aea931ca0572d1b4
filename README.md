# rowmend

Repairs delimited files whose descriptions have bare separators and line breaks. You say what each
column holds, and rowmend works out where each field really ends. It writes properly quoted rows,
and sets aside the ones that it can't decide, with their original bytes.

## Running it

Build it with `stet build -o rowmend`. Then:

```sh
cat > columns.txt <<'END'
declaration  code [A-Z]{2}[0-9]{4}
accepted     date
goods        text
value        amount places=2
END

cat > export.csv <<'END'
DE0001,2026-11-02,frozen cod,950.00
DE0002,2026-11-02,bolts, nuts
and 3" washers,120.50
DE0003,2026-11-03,shirts,1,234.50
DE0004,2026-11-31,tea,80.00
END

./rowmend -c columns.txt -u unresolved.csv -r report.csv export.csv
```

This prints:

```text
DE0001,2026-11-02,frozen cod,950.00
DE0002,2026-11-02,"bolts, nuts
and 3"" washers",120.50
```

The last two rows go to unresolved.csv. One could be worth 1,234.50 or 234.50, and the other's date
doesn't exist. report.csv says so:

```text
first_line,last_line,outcome,cost
2,3,repaired,2
4,4,tie,1
5,5,no_fit,
```

| Option | Meaning |
|-|-|
| `FILE` | The input, or else standard input |
| `-c`, `--columns PATH` | The description of the columns |
| `-u`, `--unresolved PATH` | Gets the lines that are set aside, and nothing else |
| `-o`, `--out PATH` | Gets the mended rows, which are otherwise printed |
| `-r`, `--report PATH` | Lists the lines that were `repaired`, or set aside as `tie`, `no_fit` or `too_long` |
| `--header` | Copies the first line as it is |
| `-s`, `--separator CHAR` | A punctuation mark, a space, or `tab`. The default is a comma |
| `-w`, `--window BYTES` | The most that a row may have, with its line ending. The default is 65536 |

It exits with 0 if every row was written, 1 if any was set aside, and 2 if it couldn't do the job.
A summary goes to standard error.

## Describing the columns

Give each column a line, in order, with a one-word name and a type. Put `optional` before the type
if the value may be empty, as text always may. A line that begins with `#` is a comment.

| Type | Accepts |
|-|-|
| `text` | Anything |
| `code` | ASCII letters and digits |
| `code PATTERN` | A regular expression of characters, `[A-Z0-9]`, `( )`, `\|`, `?`, `*`, `+`, `{3}` and `{1,3}`. Write `\.` for a dot |
| `date` | A date of the calendar, as `YYYY-MM-DD` |
| `date FORMAT` | One made of `YYYY` or `YY`, `MM`, `DD` and punctuation, such as `DD.MM.YYYY` |
| `amount` | A number such as `-12`, `1234.5` or `1,234.50` |
| `amount OPTIONS` | One with `places=2` decimals exactly, `point=,`, or another `group=`: `.`, `,`, `'`, `space` or `none` |

The stricter the types, the fewer rows tie, and the less a description can pass for other columns.

## How a row is decided

A valid row is copied. Otherwise each separator or line break that's taken as part of a value costs
1, and the cheapest split that fits every column is written. If two tie, the row is set aside.
[NOTES.md](NOTES.md) has the finer rules, and the cases where a description is written only in part.

On one core, an 850 MB export with 5% of its rows broken took 1 to 2 seconds, or about 3 when it was
piped in and saved to disk. A 1 GB export with every row broken took about 6. Each used under 3 MB of
memory.

## What's proved and what's tested

**Proved:** the function that writes a repair changes nothing but quotes, whichever split it's
given. Leave the quotes out, and what it writes is the original row, so no digit is changed, lost,
added or moved. Also, when two splits are compared, the lower cost is kept, and equal costs are
marked as a tie.

**Only tested:** where the quotes go, and so which column a digit is in; that valid rows are left
alone; that the cheapest repair and every tie are found; and that each byte reaches one of the two
outputs. These are compared with a slow model that tries every split (src/model.tests), and with
other CSV readers. The column types and the handling of files are tested too. Memory was measured
by hand.
