// Cuts input into pieces at its separators, and recognizes the rows that are already valid.
//
// Each function takes the end of `input` for the end of the file, and looks at most two bytes past
// its limit.
import ./schema { Column, Columns }

pub type Separator = u8 where it == '\t' or (' ' <= it <= '~' and it != '"')

// The most bytes that a row may have, with its line ending.
pub type Window = Int where 1 <= it <= 1 << 30

pub type Layout {
  pub readonly columns: Columns,
  pub readonly separator: Separator,
  pub readonly window: Window,
  stops: AsciiSet,  // the bytes that can't be in a field without quotes
}

pub fn Layout.new(take columns: Columns, separator: Separator, window: Window) -> Layout {
  stops = ascii_set_where(byte => byte == separator or byte is '"' | '\r' | '\n')
  Layout { columns, separator, window, stops }
}

pub type Form =
  | plain
  | quoted  // a whole field in quotes, which may hold separators
  | stray   // not quoted, but with a quote or a lone CR in it

// The bytes `start..end`, between two separators. The piece after it begins at `next`.
pub data Piece { start: Int, end: Int, next: Int, form: Form, ends_line: Bool }

// The offset that a row or a line which begins at `start` can't go past.
inline fn Layout.limit(self, input: [u8], start: Int) -> Int { min(start + @window, input.size) }

// Returns where the row at `start` ends, if it needs no repair.
pub fn Layout.valid_row_end(self, input: [u8], start: Int) -> Int? {
  limit = @limit(input, start)
  var at = start
  for index, column in @columns {
    piece = @quoted_piece(input, at, limit) else try @bare_piece(input, at, limit)
    is_last = index == @columns.size - 1
    if piece.form is :stray or piece.ends_line != is_last or piece.next > limit { return none }
    if not holds(column, input, piece) { return none }
    at = piece.next
  }

  at
}

inline fn holds(column: Column, input: [u8], piece: Piece) -> Bool {
  match column {
    :free_text => true
    :typed(recognizer) => recognizer.matches(piece.value(input))
  }
}

// Whether the line at `start` must never be joined to the one above it.
pub fn Layout.begins_own_row(self, input: [u8], start: Int) -> Bool {
  if @valid_row_end(input, start) is not none { return true }
  (line, _) = input[start..@limit(input, start)].cut('\n')
  @resembles_row(line)
}

// A row with a bad date has no repair of its own. If it could be a description's last line, its
// amounts might be given to the row above. So a line counts as a row if it has enough fields for
// one, and any of those before the first text column holds a value that fits there.
fn Layout.resembles_row(self, line: [u8]) -> Bool {
  if line.count(byte => byte == @separator) < @columns.size - 1 { return false }

  for index, field in line.split(@separator) {
    some(:typed(values)) = @columns.get(index) else return false
    value = field.trim_chars("\"")
    if not value.is_empty() and values.matches(value) { return true }
  }

  false
}

// Visits the pieces of a line that isn't a valid row, and returns where it ends, or none if it's
// longer than the window. A line break in a quoted field doesn't end it.
pub fn Layout.each_piece_of_line(self, input: [u8], start: Int, visit: fn(Piece)) -> Int? {
  limit = @limit(input, start)
  var at = start
  loop {
    piece = try @piece_of_broken_row(input, at, limit)
    if piece.next > limit { return none }

    visit(piece)
    if piece.ends_line { return piece.next }
    at = piece.next
  }
}

// A broken row's quoted fields are honored, unless one would hide a line that begins a row. Its
// opening quote is then taken for a stray one.
inline fn Layout.piece_of_broken_row(self, input: [u8], start: Int, limit: Int) -> Piece? {
  if @quoted_piece(input, start, limit) is some(piece) and not @hides_row(input, piece) {
    return piece
  }

  @bare_piece(input, start, limit)
}

fn Layout.hides_row(self, input: [u8], piece: Piece) -> Bool {
  var at = piece.start
  while input[at..piece.end].find('\n') is some(offset) {
    at += offset + 1
    if @begins_own_row(input, at) { return true }
  }

  false
}

// A quote inside stays doubled, which makes no difference, as no recognizer accepts one.
pub inline fn Piece.value(self, input: [u8]) -> [u8] {
  if @form is :quoted { input[@start + 1..@end - 1] } else { input[@start..@end] }
}

// Returns the quoted field at `start`, if it closes before `limit` and a separator follows it.
inline fn Layout.quoted_piece(self, input: [u8], start: Int, limit: Int) -> Piece? {
  if start >= limit or input[start] != '"' { return none }

  var end = start + 1
  loop {
    if end > limit { return none }
    end += (try input[end..limit].find('"')) + 1
    if input.get(end) != '"' { return @piece_ending_at(input, start, end, :quoted) }
    end += 1
  }
}

// Returns the bytes up to the next separator, or none if there's no separator by `limit`.
inline fn Layout.bare_piece(self, input: [u8], start: Int, limit: Int) -> Piece? {
  var end = start, form = Form.plain
  while end <= limit {
    end += input[end..limit].find_in_or_end(@stops)
    if @piece_ending_at(input, start, end, form) is some(piece) { return piece }
    form = :stray
    end += 1
  }

  none
}

inline fn Layout.piece_ending_at(self, input: [u8], start: Int, end: Int, form: Form) -> Piece? {
  byte = input.get(end) else return Piece { start, end, next: end, form, ends_line: true }
  if byte == @separator or byte == '\n' {
    Piece { start, end, next: end + 1, form, ends_line: byte == '\n' }
  } else if byte == '\r' and input.get(end + 1) == '\n' {
    Piece { start, end, next: end + 2, form, ends_line: true }
  } else {
    none
  }
}
