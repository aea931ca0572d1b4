part of layout

// ## Quoted fields

// Where the quotes close, for a field that's still open at `at`.
spec fn quote_end(input: [u8], at: Int) -> Int? {
  if not (0 <= at <= input.size) { return none }
  at + (try rfc4180.size_to_closing_quote(input[at..]))
}

proof fn passes_text(input: [u8], from: Int, to: Int) {
  require 0 <= from <= to <= input.size and every at in from..to { input[at] != '"' }
  claim quote_end(input, from) == quote_end(input, to)
  decreases to - from

  if from < to {
    passes_text(input, from + 1, to)
    prove input[from..][1..] == input[from + 1..]
  }
}

proof fn reads_quote(input: [u8], at: Int) {
  require 0 <= at < input.size and input[at] == '"'
  claim quote_end(input, at)
    == if input.get(at + 1) == '"' { quote_end(input, at + 2) } else { some(at + 1) }

  prove if at + 2 <= input.size { input[at..][2..] == input[at + 2..] }
}

// ## Valid rows

// Where the row ends, if its fields from `at` on fit the columns from `column` on.
spec fn Layout.fitting_end(self, column: Int, input: [u8], at: Int, limit: Int) -> Int? {
  if not (0 <= column <= @columns.size and 0 <= at <= input.size) { return none }
  row = try first_row(input[at..], @separator)
  if at + row.size <= limit and all_fit(@columns[column..], row.values) {
    at + row.size
  } else {
    none
  }
}

proof fn fitting_row_is_valid(layout: Layout, input: [u8], start: Int) {
  require 0 <= start <= input.size
  claim layout.fitting_end(0, input, start, min(start + layout.window, input.size))
    == if layout.valid_size(input[start..]) is some(size) { some(start + size) } else { none }

  prove layout.columns[0..] == layout.columns[..]
}

// A piece that isn't stray is a field, whose value fits if the piece's does.
pub proof fn piece_is_field(layout: Layout, input: [u8], piece: Piece, column: Column) {
  require layout.is_piece(input, piece) and piece.form is not :stray
  claim field_size(input[piece.start..], layout.separator) == piece.end - piece.start
  claim fits(column, value_of(input[piece.start..piece.end])) == fits(column, piece.inside(input))

  prove if piece.form is :quoted {
    input[piece.start..piece.end][1..piece.end - piece.start - 1]
      == input[piece.start + 1..piece.end - 1]
  }
}

proof fn first_fits(columns: [Column], value: List<u8>, rest: [List<u8>]) {
  require columns.size > 0
  claim all_fit(columns, [value] + rest)
    == (fits(columns[0], value) and all_fit(columns[1..], rest))

  prove ([value] + rest)[0] == value
  prove every index in 0..rest.size { ([value] + rest)[index + 1] == rest[index] }
}

proof fn reads_field(layout: Layout, column: Int, input: [u8], piece: Piece, limit: Int) {
  require layout.is_piece(input, piece) and piece.form is not :stray
  require 0 <= column < layout.columns.size
  claim layout.fitting_end(column, input, piece.start, limit)
    == if piece.next > limit
        or piece.ends_line != (column == layout.columns.size - 1)
        or not fits(layout.columns[column], piece.inside(input)) {
          none
        } else if piece.ends_line {
          some(piece.next)
        } else {
          layout.fitting_end(column + 1, input, piece.next, limit)
        }

  piece_is_field(layout, input, piece, layout.columns[column])
  size = piece.end - piece.start
  field = input[piece.start..piece.end]
  prove input[piece.start..][..size] == field
  prove input[piece.start..][size..] == input[piece.end..]
  prove layout.columns[column..][1..] == layout.columns[column + 1..]
  if piece.ends_line {
    first_fits(layout.columns[column..], value_of(field), [])
  } else {
    prove input[piece.start..][size + 1..] == input[piece.next..]
    if first_row(input[piece.next..], layout.separator) is some(rest) {
      first_fits(layout.columns[column..], value_of(field), rest.values)
    }
  }
}

// Only the window and one more byte decide whether a row is valid.
pub proof fn validity_is_local(layout: Layout, bytes: [u8], more: [u8]) {
  require bytes.size > layout.window
  claim layout.valid_size(bytes + more) == layout.valid_size(bytes)

  rfc4180.row_is_local(bytes, more, layout.separator)
}
