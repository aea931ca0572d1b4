// Decides what becomes of the first lines of some input that doesn't begin with a valid row.
import ./layout { Layout }
import ./numbers
import ./quoting { Span }
import ./readings
import ./splits { Split, Splits, is_best, untied_is_only_row }

// Each `end` is where the lines that were decided end.
pub type Verdict =
  | repair(Split, end: Int)
  | tie(cost: Int, end: Int)
  | tie_goes_on(end: Int)  // The row that begins at `end` is part of the tie.
  | no_fit(end: Int)
  | too_long  // The first line has no end within the window.

// The lines that were decided have no valid row inside them, and are at most two windows long.
pub spec fn Verdict.spares_valid_rows(self, layout: Layout, input: [u8]) -> Bool {
  match self {
    :repair(_, end) | :tie(_, end) | :tie_goes_on(end) | :no_fit(end) =>
      0 <= end <= min(2 * layout.window, input.size) and layout.has_no_own_row(input, 1, end)
    :too_long => layout.is_too_long(input, 0)
  }
}

// Where a line ends, and the cheapest row that ends with it.
type Line { end: Int, row: Split? }

// How many bytes a verdict can depend on. A row, a rival that begins in its last line, the line at
// which that rival is dropped and a row that this line's quotes might hide each take up a window.
pub fn lookahead(layout: Layout) -> Int { 4 * layout.window + 2 }

// For a repair, `fields` is replaced with those that need quotes. `splits` is only passed in so
// that its memory is reused.
//
// A row may begin at each line, and all of them are followed in one pass. Starting over at each
// line would take a window's work for every line of a file that doesn't fit its columns.
//
// A row `is_in_tie` if the verdict before it was `:tie_goes_on`.
pub fn decide(
  layout: Layout,
  input: [u8],
  is_in_tie: Bool,
  edit splits: Splits,
  edit fields: List<Span>,
) -> Verdict {
  proved require input.size > 0 and splits.is_for(layout.columns)

  claim splits.is_for(layout.columns)
  claim result.spares_valid_rows(layout, input)
  claim if result is :repair(split, end) {
    readings.is_repair(layout, input, split.steps, end, fields)
      and split.cost == split.steps.size - layout.columns.size
  }

  // A row that could be repaired in another way, at the same cost or less, is never repaired.
  claim if result is :repair(split, _) { readings.is_only_row(layout, input, split.steps) }
  claim if is_in_tie { result is not :repair(_, _) }
  claim if result is :repair(_, end) {
    every field in fields { not numbers.cuts_number(layout, input[..end], field) }
  }

  splits.clear()
  first = read_line(layout, input, 0, edit splits) else return :too_long
  var line = first
  loop {
    invariant first.end <= line.end <= min(2 * layout.window, input.size)
    invariant layout.has_no_own_row(input, 1, line.end) and line.is_reached(layout, input, splits)
    invariant is_best(line.row, layout, input, splits.pieces)

    if line.row is some(row) {
      // Any row that began earlier would have this one inside it, and so cost more.
      if row.row_start > 0 { return :no_fit(row.row_start) }

      // The row outdoes every other way to split these lines, so any other would have tied it.
      proof untied_is_only_row(splits, layout, input, row, line.end)
      verdict = weigh_rivals(layout, input, row, line.end, first.end, is_in_tie, edit splits)
      :repair(_, end) = verdict else return verdict
      splits.list_quoted(row, edit fields)
      lines = input[..end]
      if numbers.cuts_any(layout, lines, fields) or quotes_hide_repair(layout, lines, fields) {
        return :tie(row.cost, end)
      }

      return verdict
    }

    oldest = splits.live.min_by(split => split.row_start)?.row_start else line.end
    if oldest > 0 { return :no_fit(oldest) }
    line = read_continuation(layout, input, line.end, edit splits) else return :no_fit(line.end)
  }
}

// A rival is a row that begins at one of this row's later lines. Only one of them can be written.
//
// A rival that ties may have rivals of its own, in a run that's longer than any window. So the
// verdict stops where that rival begins, and the next one takes the tie further.
fn weigh_rivals(
  layout: Layout,
  input: [u8],
  row: Split,
  end: Int,
  first_line_end: Int,
  is_in_tie: Bool,
  edit splits: Splits,
) -> Verdict {
  proved require 0 <= first_line_end <= end <= min(layout.window, input.size)
  proved require layout.has_no_own_row(input, 1, end) and splits.are_current(layout, input, end)
  proved require splits.miss_nothing(layout, input)

  claim result.spares_valid_rows(layout, input) and splits.extends(old splits)
  claim if result is :repair(split, split_end) {
    split == row and split_end == end and not row.is_tied and not is_in_tie
  }

  // A tie takes in the whole row, or goes on from one of its lines.
  claim if result is :tie(cost, tie_end) { cost == row.cost and tie_end == end }
  claim if result is :tie_goes_on(rival_start) { rival_start < end }

  // The row isn't repaired if a rival was found that costs the same or less.
  claim if result is :repair(_, _) {
    every read_continuation(_, _, _, _) returned line {
      if line?.row is some(rival) and rival.row_start < end { rival.cost > row.cost }
    }
  }

  var at = end, tied_rival_start: Int? = none
  while splits.live.any(split => 0 < split.row_start < end and split.cost <= row.cost) {
    // Until a tie is noted, each rival so far has cost more.
    invariant tied_rival_start is not none or every read_continuation(_, _, _, _) returned earlier {
      if earlier?.row is some(rival) and rival.row_start < end { rival.cost > row.cost }
    }

    line = read_continuation(layout, input, at, edit splits) else break
    at = line.end
    rival = line.row else continue
    if rival.row_start >= end { break }  // Any rival that's left would have this row inside it.
    if rival.cost < row.cost and not is_in_tie { return :no_fit(first_line_end) }
    if rival.cost <= row.cost and tied_rival_start is none { tied_rival_start = rival.row_start }
  }

  if tied_rival_start is some(start) { return :tie_goes_on(start) }
  if row.is_tied or is_in_tie { :tie(row.cost, end) } else { :repair(row, end) }
}

// Any byte outside ASCII is text, and fits no typed column.
const text_byte: u8 = 0x80

// The search never splits what's between a pair of quotes. But if the row keeps them as text, they
// may be two stray ones, so it has to be the only repair of its lines without them too.
fn quotes_hide_repair(layout: Layout, lines: [u8], fields: [Span]) -> Bool {
  if not layout.pairs_quotes or not lines.has('"') { return false }
  if not fields.any(field => lines[field.start..field.end].has('"')) { return false }

  var plain = copy lines
  for field in fields {
    for edit byte in plain[field.start..field.end] {
      if byte == '"' { byte = text_byte }
    }
  }

  not has_one_repair(layout, plain)
}

// Whether the lines make a row in just one way, and no fewer of them make one.
fn has_one_repair(layout: Layout, lines: [u8]) -> Bool {
  require lines.size > 0

  var splits = Splits(layout.columns)
  var line = read_line(layout, lines, 0, edit splits) else panic("a row fits in the window")
  loop {
    if line.row is some(row) {
      return row.row_start == 0 and line.end == lines.size and not row.is_tied
    }

    line = read_continuation(layout, lines, line.end, edit splits) else return false
  }
}

// Like `read_line`, but also returns none if no line is there that could continue a row.
fn read_continuation(layout: Layout, input: [u8], start: Int, edit splits: Splits) -> Line? {
  proved require 0 <= start <= input.size and splits.are_current(layout, input, start)
  proved require splits.miss_nothing(layout, input)

  claim splits.extends(old splits)
  claim if result is some(line) and is_best(none, layout, input, old splits.pieces) {
    is_best(line.row, layout, input, splits.pieces)
  }

  claim if result is some(line) {
    start < line.end <= min(start + layout.window, input.size)
      and layout.has_no_own_row(input, start, line.end)
      and line.is_reached(layout, input, splits)
  }

  if start == input.size or layout.begins_own_row(input, start) { return none }
  read_line(layout, input, start, edit splits)
}

// Begins a row at `start`, and carries all the splits to the end of that line. Returns none if the
// line is longer than the window.
fn read_line(layout: Layout, input: [u8], start: Int, edit splits: Splits) -> Line? {
  proved require 0 <= start < input.size and splits.are_current(layout, input, start)
  proved require start == 0 or splits.miss_nothing(layout, input)

  claim splits.extends(old splits)
  claim if result is some(line) and is_best(none, layout, input, old splits.pieces) {
    is_best(line.row, layout, input, splits.pieces)
  }

  claim if result is some(line) {
    start < line.end <= min(start + layout.window, input.size)
      and layout.has_no_own_row(input, start + 1, line.end)
      and line.is_reached(layout, input, splits)
  } else {
    layout.is_too_long(input, start)
  }

  splits.begin_row(start)
  var at = start
  loop {
    invariant layout.has_no_own_row(input, start + 1, at + 1)
      and splits.are_current(layout, input, at)

    piece = try layout.piece_of_line(input, start, at)
    row = splits.advance(layout, input, piece)
    if piece.ends_line { return Line { end: piece.next, row } }
    at = piece.next
  }
}

spec fn Line.is_reached(self, layout: Layout, input: [u8], splits: Splits) -> Bool {
  splits.are_current(layout, input, @end)
    and splits.miss_nothing(layout, input)
    and if @row is some(row) { splits.is_finished(layout, input, row, @end) }
}
