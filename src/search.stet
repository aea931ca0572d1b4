// Decides what becomes of the first lines of some input that doesn't begin with a valid row or an
// excluded line. It finds which lines make a row, and weighs that row against any that share a line
// with it. Limits have no say in either. judge.stet then says whether the row is repaired.
import ./broken_lines
import ./exclusions
import ./judge
import ./layout { Layout }
import ./merged
import ./numbers
import ./own_row { has_no_own_row }
import ./quoting { Span }
import ./readings { Step }
import ./splits { Split, Splits, is_best, untied_is_only_row }

// Each `end` is where the lines that were decided end.
pub type Verdict =
  | repair(Repair, end: Int)
  | tie(cost: Int, end: Int)
  | tie_goes_on(end: Int, Candidate)  // That repair begins at `end`, and is part of the tie.
  | over_limit(cost: Int, end: Int)
  | no_fit(end: Int)
  | too_long  // The first line has no end within the window.

pub data Repair { cost: Int, steps: ProofOnly<List<Step>> }

// A repair that's yet to be weighed against its rivals.
pub data Candidate { size: Int, cost: Int }

// Its lines are at the start of the input, and no valid row or exclusion begins at any of them.
pub spec fn Candidate.spares_valid_rows(self, layout: Layout, input: [u8]) -> Bool {
  0 < @size <= min(layout.window, input.size)
    and layout.valid_size(input) is none
    and not exclusions.has_excluded_start(layout, input)
    and has_no_own_row(layout, input, 1, @size)
}

// The lines that were decided have no valid row inside them, and are at most two windows long.
pub spec fn Verdict.spares_valid_rows(self, layout: Layout, input: [u8]) -> Bool {
  match self {
    :repair(_, end) | :tie(_, end) | :over_limit(_, end) | :no_fit(end) =>
      0 <= end <= min(2 * layout.window, input.size) and has_no_own_row(layout, input, 1, end)
    :tie_goes_on(end, rival) => 0 <= end <= min(layout.window, input.size)
      and has_no_own_row(layout, input, 1, end)
      and rival.spares_valid_rows(layout, input[end..])
    :too_long => broken_lines.is_too_long(layout, input, 0)
  }
}

// How many bytes a tie takes in at the least, or none if the verdict isn't a tie.
pub spec fn Verdict.tie_size(self) -> Int? {
  match self {
    :tie(_, end) => end
    :tie_goes_on(end, rival) => end + rival.size
    else => none
  }
}

// Where a line ends, and the cheapest row that ends with it.
type Line { end: Int, row: Split? }

// How many bytes a verdict can depend on. A row, a rival that begins in its last line, the line at
// which that rival is dropped and a row that this line's quotes might hide each take up a window.
pub fn lookahead(layout: Layout) -> Int { 4 * layout.window + 2 }

// For a repair, `fields` is replaced with those that need quotes. `splits` is only passed in so
// that its memory is reused. It's inline because a call is a large part of a short line's cost.
pub inline fn decide(
  layout: Layout,
  input: [u8],
  edit splits: Splits,
  edit fields: List<Span>,
) -> Verdict {
  proved require input.size > 0
    and layout.valid_size(input) is none
    and not exclusions.has_excluded_start(layout, input)
    and splits.is_for(layout.columns)

  claim splits.is_for(layout.columns)
  claim result.spares_valid_rows(layout, input)
  claim if result is :repair(repair, end) {
    readings.is_repair(layout, input, repair.steps, end, fields)
      and repair.cost == repair.steps.size - layout.columns.size
  }

  // A row that could be repaired in another way, at the same cost or less, is never repaired.
  // Limits may drop other splits, but only if those agree on each code, date and amount.
  claim if result is :repair(repair, _) { readings.is_only_row_left(layout, input, repair.steps) }
  claim if result is :repair(_, end) {
    every field in fields { not numbers.cuts_number(layout, input[..end], field) }
  }

  // Nor is one that may be two rows.
  claim if result is :repair(_, end) { not merged.has_cr_between_rows(layout, input[..end]) }
  claim if result is :repair(repair, _) {
    readings.holds_no_row_start(layout, input, readings.pieces_of(repair.steps))
  }

  // A row is only said to be over a limit if each of its splits breaks one.
  claim if result is :over_limit(cost, end) { readings.has_no_row_left(layout, input, end, cost) }

  // The rivals are always weighed before a repair or its limits, and a verdict that they give
  // stands.
  claim if result is :repair(_, _) | :over_limit(_, _) { weigh_rivals returned none }
  claim every weigh_rivals(_, _, _, _, _, _) returned verdict {
    verdict is none or verdict == result
  }

  // A tie takes in every line of its first repair.
  claim if result.tie_size() is some(size) {
    any way: readings.Way {
      readings.row_size(layout, input, way.steps) is some(row_size)
        and row_size <= size
        and if result is :tie(cost, end) {
          end == row_size and cost == way.steps.size - layout.columns.size
        }
    }
  }

  splits.clear()
  first = read_line(layout, input, 0, edit splits) else return :too_long
  (row, end) = match find_row(layout, input, first, edit splits) {
    :row(split, size) => (split, size)
    :no_row(size) => return :no_fit(size)
  }

  // The row outdoes every other way to split these lines, so any other would have tied it.
  proof untied_is_only_row(splits, layout, input, row, end)
  candidate = Candidate { size: end, cost: row.cost }
  if weigh_rivals(layout, input, candidate, end, first.end, edit splits) is some(verdict) {
    return verdict
  }

  splits.list_quoted(row, edit fields)
  judge.give_verdict(layout, input, row, end, edit fields)
}

// The first `size` bytes either make a row, or are lines at which none begins.
type Found = row(Split, size: Int) | no_row(size: Int)

// Reads on to the end of the shortest row that begins with the line `first`.
//
// A row may begin at each line, and all of them are followed in one pass. Starting over at each
// line would take a window's work for every line of a file that doesn't fit its columns.
fn find_row(layout: Layout, input: [u8], first: Line, edit splits: Splits) -> Found {
  proved require 0 < first.end <= min(layout.window, input.size)
  proved require has_no_own_row(layout, input, 1, first.end)
    and first.is_reached(layout, input, splits)
  proved require is_best(first.row, layout, input, splits.pieces)

  claim splits.is_for(layout.columns)
  claim match result {
    :row(row, size) => row.row_start == 0
      and first.end <= size <= input.size
      and has_no_own_row(layout, input, 1, size)
      and Line { end: size, row }.is_reached(layout, input, splits)
      and is_best(row, layout, input, splits.pieces)
    :no_row(size) =>
      0 <= size <= min(2 * layout.window, input.size) and has_no_own_row(layout, input, 1, size)
  }

  var line = first
  loop {
    invariant first.end <= line.end <= min(2 * layout.window, input.size)
    invariant is_best(line.row, layout, input, splits.pieces)

    // The splits have been carried over every line so far, and none after the first is its own row.
    invariant has_no_own_row(layout, input, 1, line.end) and line.is_reached(layout, input, splits)

    if line.row is some(row) {
      // Any row that began earlier would have this one inside it, and so cost more.
      return if row.row_start == 0 { :row(row, line.end) } else { :no_row(row.row_start) }
    }

    oldest = splits.live.min_by(split => split.row_start)?.row_start else line.end
    if oldest > 0 { return :no_row(oldest) }
    line = read_continuation(layout, input, line.end, edit splits) else return :no_row(line.end)
  }
}

// Gives the verdict that comes after `:tie_goes_on`. The row's lines are read again, but only to
// find its own rivals.
pub fn follow_tie(layout: Layout, input: [u8], row: Candidate, edit splits: Splits) -> Verdict {
  proved require row.spares_valid_rows(layout, input) and splits.is_for(layout.columns)

  claim splits.is_for(layout.columns)
  claim result.spares_valid_rows(layout, input)
  claim result.tie_size() is some(size) and size >= row.size
  claim if result is :tie(cost, end) { cost == row.cost and end == row.size }

  splits.clear()
  first = read_line(layout, input, 0, edit splits) else panic("a row fits in the window")
  weigh_rivals(layout, input, row, first.end, none, edit splits) else :tie(row.cost, row.size)
}

// A rival is a row that begins at one of this row's later lines. Only one of them can be written.
// This reads on from the offset `from`, and returns none if each rival costs more.
//
// A rival that ties may have rivals of its own, in a run that's longer than any window. So the
// verdict stops where that rival begins, and the next one takes the tie further.
fn weigh_rivals(
  layout: Layout,
  input: [u8],
  row: Candidate,
  from: Int,
  first_line_end: Int?,  // or none if the row is in a tie, which a cheaper rival then joins
  edit splits: Splits,
) -> Verdict? {
  proved require 0 < from <= min(layout.window, input.size)
    and row.size <= min(layout.window, input.size)
  proved require if first_line_end is some(end) { 0 <= end <= row.size }
  proved require has_no_own_row(layout, input, 1, max(row.size, from))
  proved require splits.are_current(layout, input, from) and splits.miss_nothing(layout, input)
  proved require is_line_start(input, from) and layout.valid_size(input) is none
  proved require not exclusions.has_excluded_start(layout, input)

  claim splits.extends(old splits)
  claim if result is some(verdict) {
    verdict.spares_valid_rows(layout, input)
      and (verdict is :tie_goes_on(_, _) or (verdict is :no_fit(end) and end == first_line_end))
  }

  // A tie goes on from one of the row's lines, and takes in all of them.
  claim if result is some(:tie_goes_on(start, rival)) { start < row.size < start + rival.size }

  // The row isn't repaired if a rival was found that costs the same or less.
  claim if result is none and from >= row.size {
    every read_continuation(_, _, _, _) returned line {
      if line?.row is some(rival) and rival.row_start < row.size { rival.cost > row.cost }
    }
  }

  var at = from, tie: Verdict? = none
  while at < row.size
      or splits.live.any(split => 0 < split.row_start < row.size and split.cost <= row.cost) {
    invariant from <= at <= input.size
      and is_line_start(input, at)
      and has_no_own_row(layout, input, 1, at)

    // Until a tie is noted, each rival so far has cost more.
    invariant tie is not none
      or from < row.size
      or every read_continuation(_, _, _, _) returned earlier {
        if earlier?.row is some(rival) and rival.row_start < row.size { rival.cost > row.cost }
      }

    line = read_continuation(layout, input, at, edit splits) else break
    at = line.end
    if at <= row.size { continue }

    rival = line.row else continue

    // Any rival that's left would have this row inside it.
    if rival.row_start >= row.size { break }
    if rival.cost < row.cost and first_line_end is some(end) { return :no_fit(end) }
    if rival.cost <= row.cost and tie is none {
      tie = :tie_goes_on(rival.row_start, Candidate {
        size: at - rival.row_start,
        cost: rival.cost,
      })
    }
  }

  tie
}

// Whether the lines make a row in just one way, and no fewer of them make one.
pub fn has_one_repair(layout: Layout, lines: [u8]) -> Bool {
  require lines.size > 0

  var splits = Splits(layout.columns)
  var line = read_line(layout, lines, 0, edit splits) else panic("a row fits in the window")
  loop {
    if line.row is some(row) {
      return row.row_start == 0 and line.end == lines.size and not row.is_tied
    }

    line = read_continuation(layout, lines, line.end, edit splits) else return false
  }
}

// Like `read_line`, but also returns none if no line is there that could continue a row.
fn read_continuation(layout: Layout, input: [u8], start: Int, edit splits: Splits) -> Line? {
  proved require 0 <= start <= input.size and splits.are_current(layout, input, start)
  proved require is_line_start(input, start) and splits.miss_nothing(layout, input)

  claim splits.extends(old splits)
  claim if result is some(line) and is_best(none, layout, input, old splits.pieces) {
    is_best(line.row, layout, input, splits.pieces)
  }

  claim if result is some(line) {
    start < line.end <= min(start + layout.window, input.size)
      and has_no_own_row(layout, input, start, line.end)
      and line.is_reached(layout, input, splits)
  }

  if start == input.size or own_row.finds_own_row(layout, input, start) { return none }
  read_line(layout, input, start, edit splits)
}

// Begins a row at `start`, and carries all the splits to the end of that line. Returns none if the
// line is longer than the window.
fn read_line(layout: Layout, input: [u8], start: Int, edit splits: Splits) -> Line? {
  proved require 0 <= start < input.size and splits.are_current(layout, input, start)
  proved require start == 0 or (is_line_start(input, start) and splits.miss_nothing(layout, input))

  claim splits.extends(old splits)
  claim if result is some(line) and is_best(none, layout, input, old splits.pieces) {
    is_best(line.row, layout, input, splits.pieces)
  }

  claim if result is some(line) {
    start < line.end <= min(start + layout.window, input.size)
      and has_no_own_row(layout, input, start + 1, line.end)
      and line.is_reached(layout, input, splits)
  } else {
    broken_lines.is_too_long(layout, input, start)
  }

  splits.begin_row(start)
  var at = start
  loop {
    invariant has_no_own_row(layout, input, start + 1, at + 1)
      and splits.are_current(layout, input, at)

    piece = try broken_lines.piece_of_line(layout, input, start, at)
    row = splits.advance(layout, input, piece)
    if piece.ends_line { return Line { end: piece.next, row } }
    at = piece.next
  }
}

spec fn Line.is_reached(self, layout: Layout, input: [u8], splits: Splits) -> Bool {
  is_line_start(input, @end)
    and splits.are_current(layout, input, @end)
    and splits.miss_nothing(layout, input)
    and if @row is some(row) { splits.is_finished(layout, input, row, @end) }
}

// The end of the input counts too.
spec fn is_line_start(input: [u8], at: Int) -> Bool {
  at == input.size or input.get(at - 1) == '\n'
}
