# Reviews

## 2027-01-08, at 509c474

One bug was found. The columns below are those of README.md's first example, unless others are given.

### Bug: a row with a bad date is joined to the one above, if an early amount holds a comma

With these columns, and no other options:

```text
accepted     date
value        amount places=2
declaration  code [A-Z]{2}[0-9]{4}
goods        text
duty         amount places=2
```

**Input:**

```text
2026-11-02,950.00,DE0001,cod,n/a
2026-11-31,"1,234.50",DE0002,tea,80.00
```

**The right answer:** both lines are set aside as `no_fit`, with exit code 1. NOTES.md says that a
line "that has enough fields for a row, and a fitting value in any column before the first text" is
never joined to the one above (rule 6). The second line has five well-formed fields, and both its
value and its declaration fit. With `"1234.50"` there, both lines are set aside.

**What it did:** it exited with 0, reported `1,2,repaired,5`, and wrote one row. DE0002 is no longer
a row, and DE0001 has its duty:

```text
2026-11-02,950.00,DE0001,"cod,n/a
2026-11-31,""1,234.50"",DE0002,tea",80.00
```

The same happens with `1,234.50` unquoted, and with `"12,50"` in a first column that has `point=,`.

### For the owner to decide

Each of these follows NOTES.md, but could hurt. Each was seen, and exits with 0.

1. **One LF turns a file of CR line endings into one row.** Of 1,000 rows separated by CR, one had
   the description `bolts\nnuts`. They came out as one row: DE0001, with the last row's amount. A
   final LF does it too: `DE0001,2026-11-02,cod,950.00\rDE0002,2026-11-02,tea,80.00\n`, and with
   `--header` such a file is copied unmended. README.md says that a file whose lines end in CR alone
   is set aside, but the rule is only for one with no LF at all.
2. **A broken row that begins with an `--exclude` TEXT is taken for a total.** Under a text, a code
   and an amount, `--exclude TOTAL` sets aside `TOTAL Quartz oil, 5 l,FR,80.00`, though it writes
   `TOTAL Quartz oil,FR,80.00`. A row also goes with a total that lacks its line ending, as when
   exports are put end to end: `TOTAL,,,5.00DE0002,2026-11-02,x,5.00`.
3. **A total or a page line that's in a valid row is written.** That's the open question in NOTES.md.
   It was seen for `TOTAL,,,1030.00` under loose columns, and for `Page 3 of 90` inside a quoted
   description.
4. **An extra field becomes the amount.** `DE0001,2026-11-02,cod,950.00,19.00` gets 19.00, even if
   every field is in quotes. Two rows with no line ending between them become one in the same way.
   README.md's list of wrong amounts has neither.
5. **A row with a bad date is joined to an unfinished one if its description has a line break,** even
   in quotes. After `DE0001,2026-11-02,cod,n/a`, the row `DE0002,2026-11-31,"tea\ngreen",80.00` gives
   DE0001 its 80.00. It takes no line break if the first column is a text, such as a firm.
6. **Some numbers with no letter beside them are still cut.** Under a code, a plain amount and a
   text, `DE0001,12,50 €,bolts` and `DE0001,12,50-,bolts` get 12. With the amount last,
   `bolts,12,5000` gets 5000. With `-s ' '` and `group=space`, `bolts $1 234.50` gets 234.50.
7. **With `--header`, a page line at the top is taken for the header.** If the header's repeats are
   excluded, so is the real one, and the output is headed `Page 1`.

`bolts,EUR 1,234.50`, two stray quotes around rows, a leftover line, and a quoted code under
`--no-quotes` do as README.md and NOTES.md say. The owner has already accepted those.

### What else was tried, with nothing wrong

- About 42,000 random damaged files, under random columns and windows of 8 to 200 bytes, with and
  without `--no-quotes` and `--exclude`. No run panicked, every line went where the report said, and
  mending the output changed nothing. Limits changed no row's lines, and neither a batch's end nor a
  valid row in an excluded line's place changed any other outcome.
- A 1 GB export: from a file (3 s), in the largest window (6 s), piped through the program twice,
  replaced while in use, killed midway, and in two runs at once with the same outputs.
- Outputs through links and pipes, a full disk, closed streams, odd options, leap days and huge patterns.
- 10 MB each of blank lines, quotes, commas and unfinished rows, all in under a second. On wide
  files, limits cost more than README.md's "about four times": 13 times with 54 columns, which is
  0.1 ms for a broken row.
