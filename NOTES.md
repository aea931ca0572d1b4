# Notes

## Open questions about the spec
None.

## Rules that must always hold
1. A row that's already valid comes out byte for byte, whatever limits it breaks, and is never made
   part of another row.
2. A repair only adds quotes, so no digit of any amount ever changes.
3. When two repairs tie for the lowest cost, neither is written, and the row is set aside with its
   original bytes. A split that's dropped for breaking a limit isn't a repair.
4. A repair that's written is the cheapest one, and each of its values fits its column.
5. Nothing is lost or written twice. Every byte of the input goes, in order, to the mended rows or
   to the unresolved ones.
6. No repair is written that cuts a number in two, or takes in a line that's a row of its own. Both
   are described below.
7. With `--no-quotes`, a quote never decides where a row's field ends.
8. Memory is set by the window and the columns, however large or damaged the input is.
9. Limits never decide a code, date or amount, or which lines make a row. A row that's repaired
   without limits is, with them, written identically or set aside.
10. A repair that's written keeps every limit, and is the only split of its lines that does.
11. No repair begins at an excluded line or takes one in.
12. No repair is written for a row that shows signs of being two, as README.md lists them.

## Other rules

### Reading rows
- A row is valid if it's quoted as in RFC 4180, has a fitting value for each column, and fits in the
  window. Rows are read from the top, so a line inside a valid row's quotes is part of that row.
- Lines end with LF or CR LF, and keep their endings. A last line needn't have one.
- Bytes outside ASCII are text. A byte-order mark is always copied, and isn't part of the first
  line.
- A header is well formed if it's quoted as in RFC 4180, has a title for each column and fits in the
  window. It's then copied whole, even with `--no-quotes`. Any other ends as a broken row's line
  does.
- A blank line is set aside, unless it's inside a description or is a valid row of one column.
- A line that's longer than the window is set aside up to its next line break, even if it's valid
  or the header. A repair of several lines that wouldn't fit is reported as `no_fit`.
- An excluded line ends at its first LF, whatever quotes it has. Its TEXT may begin with a dash, and
  needn't be UTF-8.
- **A lone CR** in an unquoted description is text, and is quoted at no cost, with two exceptions:
  - An input that has a CR and no LF is set aside whole, and nothing is excluded from it, unless all
    of it is one valid row or one well-formed header. It's `no_fit`, or `too_long` if it's longer
    than the window.
  - A CR with enough separators for a row on each side is a sign of two rows. They're counted from
    the start of the row or header and to its end, in quotes or not, and line breaks don't count.
    What follows a header that's set aside for this is read as rows.

### Codes, dates and amounts
- Spaces around one aren't trimmed, so such a value doesn't fit.
- One may hold a separator that its type allows, at the usual cost, but never a line break or a
  quote.
- An amount is only known by its declared form. `places=2` sets `bolts,12,50` aside.
- With `YY`, 29 February is accepted in every fourth year, including 00.
- A pattern is refused if its recognizer would need more than 2,048 states or 16,384 nodes, or if
  its groups are nested 64 deep.

### Quotes in a broken row
- A quoted field is never split. If it becomes part of a longer description, its quotes are kept as
  text and what's between them costs nothing. But the row is a tie if, without those quotes, its
  lines would have another repair, or one would be a row of its own other than by `--exclude`.
- With `--no-quotes`, a row that has a quote isn't valid. Its description is quoted and the quote
  doubled, at no cost. `"5.00"` isn't an amount then, and `"DE0002"` isn't a code.

### Which lines make a row
- **A row of its own** is a line that's never joined to the one above. If a quoted field would hide
  one, in a broken row or a header that isn't well formed, its opening quote is text. There are four
  kinds, and only what fits in the window is read to tell them:
  1. A valid row begins there.
  2. It begins with an `--exclude` TEXT, even if it's too long to be excluded.
  3. It has enough fields for a row, and a fitting value in any column before the first text.
     - Every separator on the line counts towards enough fields, even in quotes.
     - A column's value begins after one field for each earlier column. A quoted field that closes
       on that line is one field, except with `--no-quotes`.
     - The value may be quoted, hold a separator that its type allows, or be empty if it's optional.
       `cotton"` and `3"` aren't codes.
  4. However few fields it has, it begins with a fitting value, quoted or not, and a separator for
     every column before the first text. One of those values has to be a nonempty date, or a
     nonempty code with a pattern.
- Of two repairs that share a line, the cheaper is written, and both are set aside if they tie. A
  tie goes on through each later repair that shares a line with its last one and costs no more, and
  has one entry in the report. A repair that has a whole other one inside it doesn't count.
- A leftover line doesn't count against a repair. Of `A1,pipe,12` and then `long,5.00`, the first
  line is written and the second is set aside. So a line break in a first or last text column isn't
  repaired: the line with the typed values is written, with its part of the description.

### What becomes of those lines
- Nothing is guessed from a space after a comma, unless a limit says so.
- The start of a row in a description is a sign of two rows whether its values are quoted or not.
  Every split counts, even one that breaks a limit. So does a description in its own quotes, as it's
  read back.
- The lines get one entry in the report, with their cost, whatever the outcome. Of all their splits:
  1. The row is a `tie` if it shows signs of being two, if two splits put a code, date or amount at
     different places in the input, if any cuts a number, or if there's just one and it would be a
     `tie` without limits.
  2. Otherwise each that breaks a limit is dropped. If several are left, it's a `tie`.
  3. If one is left, it's `repaired`. But if there were others, and it makes a quoted field part of
     a longer description, it's a `tie`.
  4. If none is left, it's `over_limit`. If there are any such lines, the summary adds
     `, 2 over a limit`, before any excluded ones.
- **A cut number.** With commas as separators, a repair may put a description that holds a comma
  next to an amount, in either order. The input on each side of the comma between them is then read,
  to the next comma or the row's edge. The repair cuts a number if neither side has an ASCII letter,
  the left ends in a digit, and the right is just one or two digits or begins with exactly three.
- Limits apply to each text value as it would be read back, even in a repair that costs 0. A space
  is just the byte 0x20, only LF and CR LF are line breaks, and CR LF is two characters. If the
  separator is a space, `spaced` still wants a space or a line break after each.

### Files and memory
- Memory is about 8 windows of input and as much of output, plus what the splits and the report's
  entries need. The entries need the most when every line is blank: about 15 MB with the default
  window. Input from a pipe is held until 8 windows, and at least 128 KiB, have come.
- Each output file is replaced whole or not at all, even if it's empty, and the mended one last. A
  run that's killed leaves a hidden `.saving~` file beside each, which the next run takes over.
- An output that leads to the same file or pipe as an input or another output is refused. A terminal
  or /dev/null may be shared.
- Unresolved lines are written one after another, so two that weren't neighbors may become so. Use
  the report to tell them apart before running that file through again.
