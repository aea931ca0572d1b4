// A layout is what the user says of an export. It cuts input into pieces at its separators, and
// recognizes the rows that are already valid.
//
// Each function takes the end of `input` for the end of the file, and looks at most two bytes past
// its limit.
part proofs/layout

import ./limits { Limits }
import ./rfc4180 { field_size, first_row, line_ending_size, needs_quotes, value_of }
import ./schema { Column, Columns, fits }

pub type Separator = u8 where it == '\t' or (' ' <= it <= '~' and it != '"')

// The most bytes that a row may have, with its line ending.
pub type Window = Int where 1 <= it <= 1 << 30

// What an excluded line begins with. It comes from the command line, which can't have a zero byte.
pub type Exclusion = List<u8>
  where not it.is_empty() and not it.has('\r') and not it.has('\n') and not it.has(0)

pub type Layout {
  pub readonly columns: Columns,
  pub readonly separator: Separator,
  pub readonly window: Window,
  pub readonly pairs_quotes: Bool,  // If not, each quote is ordinary text.
  pub readonly exclusions: List<Exclusion>,
  pub readonly has_limits: Bool,
  pub readonly stops: AsciiSet,  // the bytes that can't be in a field without quotes
}
  claim every byte: u8 { @stops.has(byte) == needs_quotes(byte, @separator) }
  claim @has_limits == any column in @columns { column.limits() != Limits {} }

pub fn Layout.new(
  take columns: Columns,
  separator: Separator,
  window: Window,
  pairs_quotes: Bool = true,
  take exclusions: List<Exclusion> = [],
) -> Layout {
  stops = ascii_set_where(byte => byte == separator or byte is '"' | '\r' | '\n')
  has_limits = columns.any(column => column.limits() != Limits {})
  Layout { columns, separator, window, pairs_quotes, exclusions, has_limits, stops }
}

pub type Form =
  | plain
  | quoted  // a whole field in quotes, which may hold separators
  | stray   // not quoted, but with a quote or a lone CR in it

// The bytes `start..end`, between two separators. The piece after it begins at `next`.
pub data Piece { start: Int, end: Int, next: Int, form: Form, ends_line: Bool }

// The size of the valid row that the bytes begin with, if they do.
pub spec fn Layout.valid_size(self, bytes: [u8]) -> Int? {
  row = try first_row(bytes, @separator)
  if not @allows_quotes_in(bytes, 0, row.size) { return none }
  if row.size <= @window and all_fit(@columns, row.values) { row.size } else { none }
}

pub spec fn Layout.allows_quotes_in(self, input: [u8], from: Int, to: Int) -> Bool {
  @pairs_quotes or every at in from..to { input.get(at) != '"' }
}

// The value that a code, a date or an amount would have, if these bytes were its field.
pub spec fn Layout.unquoted(self, field: [u8]) -> [u8] {
  if @pairs_quotes and field is ['"', .., '"'] { field[1..field.size - 1] } else { field }
}

pub spec fn all_fit(columns: [Column], values: [List<u8>]) -> Bool {
  values.size == columns.size
    and every index in 0..columns.size { fits(columns[index], values[index]) }
}

// Whether the piece is what its form says, and has a separator or a line ending after it.
pub spec fn Layout.is_piece(self, input: [u8], piece: Piece) -> Bool {
  0 <= piece.start <= piece.end <= piece.next <= input.size
    and if piece.ends_line {
      line_ending_size(input[piece.end..]) == piece.next - piece.end
    } else {
      piece.next == piece.end + 1 and input[piece.end] == @separator
    }
    and match piece.form {
      :plain => every at in piece.start..piece.end { not needs_quotes(input[at], @separator) }
      :quoted => @pairs_quotes
        and input.get(piece.start) == '"'
        and field_size(input[piece.start..], @separator) == piece.end - piece.start
      :stray => (every at in piece.start..piece.end { not @ends_piece(input, at) })
        and any at in piece.start..piece.end { needs_quotes(input[at], @separator) }
    }
}

pub spec fn Layout.ends_piece(self, input: [u8], at: Int) -> Bool {
  at >= input.size
    or input.get(at) == @separator
    or input.get(at) == '\n'
    or (input.get(at) == '\r' and input.get(at + 1) == '\n')
}

// The offset that a row or a line which begins at `start` can't go past.
pub inline fn Layout.limit(self, input: [u8], start: Int) -> Int {
  min(start + @window, input.size)
}

// Returns where the row at `start` ends, if it needs no repair.
pub fn Layout.valid_row_end(self, input: [u8], start: Int) -> Int? {
  proved require 0 <= start <= input.size

  claim result == if @valid_size(input[start..]) is some(size) { some(start + size) } else { none }

  limit = @limit(input, start)
  var at = start
  for index, column in @columns {
    invariant start <= at <= limit
    invariant @fitting_end(0, input, start, limit)
      == if index == @columns.size { some(at) } else { @fitting_end(index, input, at, limit) }

    piece = try @piece_of_valid_row(input, at, limit)
    is_last = index == @columns.size - 1
    if piece.ends_line != is_last or piece.next > limit { return none }
    if not holds(column, input, piece) { return none }
    at = piece.next
  }

  at
}

pub inline fn Layout.piece_of_valid_row(self, input: [u8], start: Int, limit: Int) -> Piece? {
  proved require 0 <= start <= limit <= input.size

  claim if result is some(piece) {
    piece.start == start and piece.form is not :stray and @is_piece(input, piece)
  }

  claim if field_size(input[start..], @separator) is some(size) and start + size <= limit {
    if @ends_piece(input, start + size) and (@pairs_quotes or input.get(start) != '"') {
      result is not none
    }
  }

  piece = @quoted_piece(input, start, limit) else try @bare_piece(input, start, limit)
  if piece.form is :stray { none } else { piece }
}

inline fn holds(column: Column, input: [u8], piece: Piece) -> Bool {
  match column {
    :free_text(_) => true
    :typed(recognizer, _) => recognizer.matches(piece.value(input))
  }
}

// The piece without the quotes around it.
pub spec fn Piece.inside(self, input: [u8]) -> [u8] {
  margin = if @form is :quoted { 1 } else { 0 }
  input.slice(@start + margin, @end - margin) else []
}

// A quote inside stays doubled, which makes no difference, as no recognizer accepts one.
pub inline fn Piece.value(self, input: [u8]) -> [u8] {
  if @form is :quoted { input[@start + 1..@end - 1] } else { input[@start..@end] }
}

// Returns the quoted field at `start`, if it closes before `limit` and a separator follows it.
pub inline fn Layout.quoted_piece(self, input: [u8], start: Int, limit: Int) -> Piece? {
  proved require 0 <= start <= limit <= input.size

  claim if result is some(piece) {
    piece.start == start
      and piece.end <= limit
      and piece.form is :quoted
      and @is_piece(input, piece)
  }

  claim if @pairs_quotes
      and input.get(start) == '"'
      and field_size(input[start..], @separator) is some(size) {
    if start + size <= limit and @ends_piece(input, start + size) { result is not none }
  }

  if start >= limit or input[start] != '"' or not @pairs_quotes { return none }

  var end = start + 1
  loop {
    invariant quote_end(input, end) == quote_end(input, start + 1)

    if end > limit { return none }
    proof passes_text(input, end, end + (input[end..limit].find('"') else (limit - end)))
    end += (try input[end..limit].find('"')) + 1
    proof reads_quote(input, end - 1)
    if input.get(end) != '"' { return @piece_ending_at(input, start, end, :quoted) }
    end += 1
  }
}

// Returns the bytes up to the next separator, or none if there's no separator by `limit`.
pub inline fn Layout.bare_piece(self, input: [u8], start: Int, limit: Int) -> Piece? {
  proved require 0 <= start <= limit <= input.size

  claim if result is some(piece) {
    piece.start == start and piece.form is not :quoted and @is_piece(input, piece)
  }

  claim if result is none {
    every at in start..limit + 1 { not @ends_piece(input, at) }
  }

  var end = start, form = Form.plain
  while end <= limit {
    invariant start <= end and every at in start..end { not @ends_piece(input, at) }
    invariant if form is :plain {
      end == start
    } else {
      form is :stray
        and (end > limit or any at in start..end { needs_quotes(input[at], @separator) })
    }

    end += input[end..limit].find_in_or_end(@stops)
    if @piece_ending_at(input, start, end, form) is some(piece) { return piece }
    form = :stray
    end += 1
  }

  none
}

inline fn Layout.piece_ending_at(self, input: [u8], start: Int, end: Int, form: Form) -> Piece? {
  byte = input.get(end) else return Piece { start, end, next: end, form, ends_line: true }
  if byte == @separator or byte == '\n' {
    Piece { start, end, next: end + 1, form, ends_line: byte == '\n' }
  } else if byte == '\r' and input.get(end + 1) == '\n' {
    Piece { start, end, next: end + 2, form, ends_line: true }
  } else {
    none
  }
}
