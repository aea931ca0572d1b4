// Cuts a line that isn't a valid row into pieces. Its quotes can't all be trusted, so a pair of
// them only makes one piece if it hides no row of its own.
import ./layout { Layout, Piece }
import ./own_row { has_no_own_row }
import ./rfc4180 { field_size }

// Returns where a line that isn't a valid row ends, or none if it's longer than the window.
pub fn first_line_end(layout: Layout, input: [u8]) -> Int? {
  claim if result is some(end) { 0 <= end <= min(layout.window, input.size) }
  claim if result is some(end) { has_no_own_row(layout, input, 1, end) }
  claim if result is none { is_too_long(layout, input, 0) }

  var at = 0
  loop {
    invariant has_no_own_row(layout, input, 1, at + 1)

    piece = try piece_of_line(layout, input, 0, at)
    if piece.ends_line { return piece.next }
    at = piece.next
  }
}

// The line goes on past the window, and no valid row begins in the part that's inside it.
pub spec fn is_too_long(layout: Layout, input: [u8], start: Int) -> Bool {
  start + layout.window < input.size
    and has_no_own_row(layout, input, start + 1, start + layout.window + 1)
}

// Returns the piece at `at` of a line that isn't a valid row, or none if the line is longer than
// the window. A line break in a quoted field doesn't end it.
pub inline fn piece_of_line(layout: Layout, input: [u8], line_start: Int, at: Int) -> Piece? {
  proved require 0 <= line_start <= at <= min(line_start + layout.window, input.size)

  claim if result is some(piece) {
    piece.start == at
      and layout.is_piece(input, piece)
      and piece.next <= line_start + layout.window
      and has_no_own_row(layout, input, at + 1, piece.next + if piece.ends_line { 0 } else { 1 })
  } else {
    line_start + layout.window < input.size
      and has_no_own_row(layout, input, at + 1, line_start + layout.window + 1)
  }

  limit = layout.limit(input, line_start)
  piece = try piece_of_broken_row(layout, input, at, limit)
  if piece.next > limit { none } else { piece }
}

// A broken row's quoted fields are honored, unless one would hide a line that begins a row. Its
// opening quote is then taken for a stray one.
inline fn piece_of_broken_row(layout: Layout, input: [u8], start: Int, limit: Int) -> Piece? {
  proved require 0 <= start <= limit <= input.size

  claim if result is some(piece) { piece.start == start and layout.is_piece(input, piece) }
  claim if result is some(piece) { has_no_own_row(layout, input, start + 1, piece.end + 1) }
  claim if result is none {
    every at in start..limit + 1 { not layout.ends_piece(input, at) }
  }

  // A quoted field that hides no row is never split.
  claim if layout.pairs_quotes
      and input.get(start) == '"'
      and field_size(input[start..], layout.separator) is some(size) {
    if start + size <= limit
        and layout.ends_piece(input, start + size)
        and has_no_own_row(layout, input, start + 1, start + size + 1) {
      result is some(piece) and piece.form is :quoted and piece.end == start + size
    }
  }

  if layout.quoted_piece(input, start, limit) is some(piece)
      and not hides_row(layout, input, piece) {
    return piece
  }

  layout.bare_piece(input, start, limit)
}

fn hides_row(layout: Layout, input: [u8], piece: Piece) -> Bool {
  proved require layout.is_piece(input, piece)

  claim result == not has_no_own_row(layout, input, piece.start + 1, piece.end + 1)

  var at = piece.start
  while input[at..piece.end].find('\n') is some(offset) {
    invariant piece.start <= at <= piece.end
      and has_no_own_row(layout, input, piece.start + 1, at + 1)

    at += offset + 1
    if own_row.finds_own_row(layout, input, at) { return true }
  }

  false
}
