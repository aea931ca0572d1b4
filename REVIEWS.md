# Reviews

The bugs below have been fixed. README.md says what can still go wrong.

## 2027-01-08, at 509c474

One bug was found. The columns below are those of README.md's first example, unless others are given.

### Bug: a row with a bad date is joined to the one above, if an early amount holds a comma

With these columns, and no other options:

```text
accepted     date
value        amount places=2
declaration  code [A-Z]{2}[0-9]{4}
goods        text
duty         amount places=2
```

**Input:**

```text
2026-11-02,950.00,DE0001,cod,n/a
2026-11-31,"1,234.50",DE0002,tea,80.00
```

**The right answer:** both lines are set aside as `no_fit`, with exit code 1. NOTES.md says that a
line "that has enough fields for a row, and a fitting value in any column before the first text" is
never joined to the one above (rule 6). The second line has five well-formed fields, and both its
value and its declaration fit. With `"1234.50"` there, both lines are set aside.

**What it did:** it exited with 0, reported `1,2,repaired,5`, and wrote one row. DE0002 is no longer
a row, and DE0001 has its duty:

```text
2026-11-02,950.00,DE0001,"cod,n/a
2026-11-31,""1,234.50"",DE0002,tea",80.00
```

The same happens with `1,234.50` unquoted, and with `"12,50"` in a first column that has `point=,`.

### For the owner to decide

Each of these follows NOTES.md, but could hurt. Each was seen, and exits with 0.

1. **One LF turns a file of CR line endings into one row.** Of 1,000 rows separated by CR, one had
   the description `bolts\nnuts`. They came out as one row: DE0001, with the last row's amount. A
   final LF does it too: `DE0001,2026-11-02,cod,950.00\rDE0002,2026-11-02,tea,80.00\n`, and with
   `--header` such a file is copied unmended. README.md says that a file whose lines end in CR alone
   is set aside, but the rule is only for one with no LF at all.
2. **A broken row that begins with an `--exclude` TEXT is taken for a total.** Under a text, a code
   and an amount, `--exclude TOTAL` sets aside `TOTAL Quartz oil, 5 l,FR,80.00`, though it writes
   `TOTAL Quartz oil,FR,80.00`. A row also goes with a total that lacks its line ending, as when
   exports are put end to end: `TOTAL,,,5.00DE0002,2026-11-02,x,5.00`.
3. **A total or a page line that's in a valid row is written.** That's the open question in NOTES.md.
   It was seen for `TOTAL,,,1030.00` under loose columns, and for `Page 3 of 90` inside a quoted
   description.
4. **An extra field becomes the amount.** `DE0001,2026-11-02,cod,950.00,19.00` gets 19.00, even if
   every field is in quotes. Two rows with no line ending between them become one in the same way.
   README.md's list of wrong amounts has neither.
5. **A row with a bad date is joined to an unfinished one if its description has a line break,** even
   in quotes. After `DE0001,2026-11-02,cod,n/a`, the row `DE0002,2026-11-31,"tea\ngreen",80.00` gives
   DE0001 its 80.00. It takes no line break if the first column is a text, such as a firm.
6. **Some numbers with no letter beside them are still cut.** Under a code, a plain amount and a
   text, `DE0001,12,50 €,bolts` and `DE0001,12,50-,bolts` get 12. With the amount last,
   `bolts,12,5000` gets 5000. With `-s ' '` and `group=space`, `bolts $1 234.50` gets 234.50.
7. **With `--header`, a page line at the top is taken for the header.** If the header's repeats are
   excluded, so is the real one, and the output is headed `Page 1`.

`bolts,EUR 1,234.50`, two stray quotes around rows, a leftover line, and a quoted code under
`--no-quotes` do as README.md and NOTES.md say. The owner has already accepted those.

### What else was tried, with nothing wrong

- About 42,000 random damaged files, under random columns and windows of 8 to 200 bytes, with and
  without `--no-quotes` and `--exclude`. No run panicked, every line went where the report said, and
  mending the output changed nothing. Limits changed no row's lines, and neither a batch's end nor a
  valid row in an excluded line's place changed any other outcome.
- A 1 GB export: from a file (3 s), in the largest window (6 s), piped through the program twice,
  replaced while in use, killed midway, and in two runs at once with the same outputs.
- Outputs through links and pipes, a full disk, closed streams, odd options, leap days and huge patterns.
- 10 MB each of blank lines, quotes, commas and unfinished rows, all in under a second. On wide
  files, limits cost more than README.md's "about four times": 13 times with 54 columns, which is
  0.1 ms for a broken row.

## 2027-01-08, at d5c32f0

This second review looked where the first didn't. It found three bugs, all in which lines count as a
row of their own. The code hasn't changed, so the first review's bug is still open too. The columns
are again those of README.md's first example, unless others are given.

### Bug 1: a quoted description is split, and a number in it becomes the amount

**Input,** under `id code`, `goods text`, `value amount` and `remarks text`:

```text
A1,"shirts,38,blue
cotton",950.00,urgent, fragile
```

**The right answer:** one row worth 950.00, with `"urgent, fragile"` quoted, and exit code 0. NOTES.md
says that "a broken row's quoted field is never split", unless it hides a row of its own. The second
line isn't one, since `cotton"` isn't a code. With `pure cotton` there, the row is repaired rightly.

**What it did:** it wrote a row worth 38, and reported `1,1,repaired,0`. It set just the second line
aside, as `no_fit`, and exited with 1.

```text
A1,"""shirts",38,blue
```

An inch mark passes for part of a code too. Without the remarks column, `A1,pipe\n3", zinc,5.00` has
one repair, but both lines are `no_fit`. It's repaired with `3'` there, or with `--no-quotes`.

### Bug 2: a row with a bad date is joined to the one above, if its optional code is empty

**Input,** with `declaration optional code [A-Z]{2}[0-9]{4}` as the first column:

```text
DE0001,2026-11-02,cod,n/a
,2026-11-31,tea,80.00
```

**The right answer:** both lines are `no_fit`, with exit code 1, as they are when the second has a
code. NOTES.md never joins a line with "enough fields for a row, and a fitting value in any column
before the first text". An empty value fits an optional column, and only the next rule there asks for
a nonempty one. The tests' model passes over empty values too, so if that's meant, NOTES.md is wrong.

**What it did:** it exited with 0, reported `1,2,repaired,4`, and gave DE0001 the other row's amount:

```text
DE0001,2026-11-02,"cod,n/a
,2026-11-31,tea",80.00
```

### Bug 3: a row with one repair is set aside, if its quoted amount has enough commas

**Input:**

```text
DE0003,2026-11-02,parts for
DE0002,"1,234,567.00"
```

**The right answer:** `1,2,repaired,1` and exit code 0, as with `"234,567.00"`. The second line has two
fields of four and no date, so by NOTES.md it isn't a row of its own.

**What it did:** it set both lines aside as `no_fit`, and exited with 1.

### For the owner to decide

Each of these was seen, and could hurt. They exit with 0 unless it says otherwise.

1. **A number is cut if the comma in it isn't next to a description.** Under a code, a text, a plain
   code and an amount, `A1,bolts,DE,12,50` gets the code 12 and the amount 50. With `group=none`,
   `A1,bolts,DE,1,234.50` gets 234.50. With two amounts last, `A1,bolts,10,1234,50` gets 1234 and 50.
2. **An optional amount is emptied by a trailing comma.** With `value optional amount`,
   `DE0001,2026-11-02,cod,950.00,` gets the goods `cod,950.00` and no value.
3. **A description's last line can be written as a row.** Under two texts and an amount,
   `Acme,bolts\nnuts,1,234.50` gives a row for the firm `nuts`, worth 234.50. It exits with 1, but
   reports only line 1. README.md's list of wrong amounts has this only for a first line.
4. **A well-quoted row that's longer than the window can be written in part.** Take
   `DE0001,2026-11-02,"bolts,12.00`, then 4,000 lines of `nuts and washers`, and `end",950.00`. The
   first line is written, worth 12.00. The rest are `no_fit`, with exit code 1, and nothing is
   `too_long`, so nothing points to the window.
5. **A file cut short inside quotes can pass for a whole one.** If it ends with
   `DE0001,2026-11-02,"bolts M8,12.50`, that row is written, worth 12.50.
6. **A Shift-JIS character can be cut in two,** since its second byte may be a separator. With
   `-s '|'`, `firm text separators=0` and then `goods text`, the firm `ポンプ工業` keeps one byte, and
   the goods get what follows the `|`. NOTES.md allows "any encoding that extends ASCII".
7. **Two slips in a command empty a file.** Piped into itself with the same `-u`, the second run
   replaces the first's unresolved lines with nothing, and only the first exits with 1. With
   `-c /dev/stdin` on a pipe and no FILE, the outputs are replaced with empty ones.

### What else was tried, with nothing wrong

- 226,800 rows built from known values, under random columns, separators and line endings, and read
  back by Python. Each that was written as one whole row had its true values. About 4,200, all with a
  line break, were written in part or as several rows. In the 42 that were read, some of the lines
  made a row by themselves, as in README.md's list and in 3 above.
- The column types against Python: 1,000 random patterns, eight date formats over as many as 800
  years, and every pair of an amount's point and group mark.
- A writer and a reader that stall for 130 seconds, pipes that don't block, a terminal and a socket
  that's reset. After the reset, SIGINT, SIGTERM, SIGHUP or a limit on file size, the old outputs stay.
- Outputs that are appended to or private, long and non-UTF-8 names, 21 odd `--exclude` texts such as
  `--help`, and nine odd separators.
- A tie of a million lines, and quotes that fill a 4 MB window, each in under half a second. A window
  of commas under 50 limited descriptions took 1.2 seconds.
