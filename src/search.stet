// Decides what becomes of the first lines of some input that doesn't begin with a valid row.
import ./layout { Layout }
import ./splits { Split, Splits }

// Each `end` is where the lines that were decided end.
pub type Verdict =
  | repair(Split, end: Int)
  | tie(end: Int)
  | no_fit(end: Int)
  | too_long  // The first line has no end within the window.

// Where a line ends, and the cheapest row that ends with it.
type Line { end: Int, row: Split? }

// A repair's split is one of `splits`, which is only passed in so that its memory is reused.
pub fn decide(layout: Layout, input: [u8], edit splits: Splits) -> Verdict {
  splits.clear()
  line = read_line(layout, input, 0, edit splits) else return :too_long
  row = line.row else return :no_fit(line.end)
  if row.is_tied { :tie(line.end) } else { :repair(row, line.end) }
}

// Begins a row at `start`, and carries all the splits to the end of that line. Returns none if the
// line is longer than the window.
fn read_line(layout: Layout, input: [u8], start: Int, edit splits: Splits) -> Line? {
  limit = layout.limit(input, start)
  splits.begin_row(start)
  var at = start
  loop {
    piece = try layout.piece_of_broken_row(input, at, limit)
    if piece.next > limit { return none }

    row = splits.advance(layout, input, piece)
    if piece.ends_line { return Line { end: piece.next, row } }
    at = piece.next
  }
}
