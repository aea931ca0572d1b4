part of layout

// ## Quoted fields

// Where the quotes close, for a field that's still open at `at`.
spec fn quote_end(input: [u8], at: Int) -> Int? {
  if not (0 <= at <= input.size) { return none }
  at + (try rfc4180.size_to_closing_quote(input[at..]))
}

pub proof fn passes_text(input: [u8], from: Int, to: Int) {
  require 0 <= from <= to <= input.size and every at in from..to { input[at] != '"' }
  claim quote_end(input, from) == quote_end(input, to)
  decreases to - from

  if from < to { passes_text(input, from + 1, to) }
}

proof fn reads_quote(input: [u8], at: Int) {
  require 0 <= at < input.size and input[at] == '"'
  claim quote_end(input, at)
    == if input.get(at + 1) == '"' { quote_end(input, at + 2) } else { some(at + 1) }
}

// ## Valid rows

// Where the row ends, if its fields from `at` on fit the columns from `column` on.
spec fn Layout.fitting_end(self, column: Int, input: [u8], at: Int, limit: Int) -> Int? {
  if not (0 <= column <= @columns.size and 0 <= at <= input.size) { return none }
  row = try first_row(input[at..], @separator)
  if not @allows_quotes_in(input, at, at + row.size) { return none }
  if at + row.size <= limit and all_fit(@columns[column..], row.values) {
    at + row.size
  } else {
    none
  }
}

// A piece that isn't stray is a field, whose value fits if the piece's does.
pub proof fn piece_is_field(layout: Layout, input: [u8], piece: Piece, column: Column) {
  require layout.is_piece(input, piece) and piece.form is not :stray
  claim field_size(input[piece.start..], layout.separator) == piece.end - piece.start
  claim fits(column, value_of(input[piece.start..piece.end])) == fits(column, piece.inside(input))
}

// Only the window and one more byte decide whether a row is valid.
pub proof fn validity_is_local(layout: Layout, bytes: [u8], more: [u8]) {
  require bytes.size > layout.window
  claim layout.valid_size(bytes + more) == layout.valid_size(bytes)

  rfc4180.row_is_local(bytes, more, layout.separator)
}
