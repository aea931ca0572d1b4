// Cuts input into pieces at its separators, and recognizes the rows that are already valid.
//
// Each function takes the end of `input` for the end of the file, and looks at most two bytes past
// its limit.
part proofs/layout

import ./limits { Limits }
import ./recognizer { Recognizer, State }
import ./rfc4180 { field_size, first_row, line_ending_size, needs_quotes, value_of }
import ./schema { Column, Columns, fits }

pub type Separator = u8 where it == '\t' or (' ' <= it <= '~' and it != '"')

// The most bytes that a row may have, with its line ending.
pub type Window = Int where 1 <= it <= 1 << 30

// What an excluded line begins with.
pub type Exclusion = List<u8> where not it.is_empty() and not it.has('\r') and not it.has('\n')

pub type Layout {
  pub readonly columns: Columns,
  pub readonly separator: Separator,
  pub readonly window: Window,
  pub readonly pairs_quotes: Bool,  // If not, each quote is ordinary text.
  pub readonly exclusions: List<Exclusion>,
  pub readonly has_limits: Bool,
  stops: AsciiSet,  // the bytes that can't be in a field without quotes
}
  claim every byte: u8 { @stops.has(byte) == needs_quotes(byte, @separator) }
  claim @has_limits == any column in @columns { column.limits() != Limits {} }

pub fn Layout.new(
  take columns: Columns,
  separator: Separator,
  window: Window,
  pairs_quotes: Bool = true,
  take exclusions: List<Exclusion> = [],
) -> Layout {
  stops = ascii_set_where(byte => byte == separator or byte is '"' | '\r' | '\n')
  has_limits = columns.any(column => column.limits() != Limits {})
  Layout { columns, separator, window, pairs_quotes, exclusions, has_limits, stops }
}

pub type Form =
  | plain
  | quoted  // a whole field in quotes, which may hold separators
  | stray   // not quoted, but with a quote or a lone CR in it

// The bytes `start..end`, between two separators. The piece after it begins at `next`.
pub data Piece { start: Int, end: Int, next: Int, form: Form, ends_line: Bool }

// The size of the valid row that the bytes begin with, if they do.
pub spec fn Layout.valid_size(self, bytes: [u8]) -> Int? {
  row = try first_row(bytes, @separator)
  if not @allows_quotes_in(bytes, 0, row.size) { return none }
  if row.size <= @window and all_fit(@columns, row.values) { row.size } else { none }
}

pub spec fn Layout.allows_quotes_in(self, input: [u8], from: Int, to: Int) -> Bool {
  @pairs_quotes or every at in from..to { input.get(at) != '"' }
}

// Whether no line that begins in `from..to`, after a line break, is a valid row, looks like one or
// begins with an exclusion.
pub spec fn Layout.has_no_own_row(self, input: [u8], from: Int, to: Int) -> Bool {
  every at in from..to {
    if input.get(at - 1) == '\n' { not @is_own_row(input[at..]) }
  }
}

pub spec fn Layout.is_own_row(self, bytes: [u8]) -> Bool {
  @valid_size(bytes) is not none
    or @looks_like_row(first_line(bytes.first_items(@window)))
    or @completes(Lead {}, bytes.first_items(@window))
    or @has_excluded_start(bytes)
}

// Without its line ending.
spec fn first_line(bytes: [u8]) -> [u8] {
  end = bytes.find('\n') else return bytes
  bytes[..if bytes.get(end - 1) == '\r' { end - 1 } else { end }]
}

// Whether the line has enough separators for a row, in quotes or not, and a fitting value in any
// column before the first text.
spec fn Layout.looks_like_row(self, line: [u8]) -> Bool {
  opaque

  line.count(byte => byte == @separator) + 1 >= @columns.size and @has_fitting_value(0, line)
}

// Whether there's such a value in this column, whose field begins the bytes, or in a later one.
spec fn Layout.has_fitting_value(self, column: Int, bytes: [u8]) -> Bool {
  decreases bytes.size

  some(:typed(values, _)) = @columns.get(column) else return false
  size = @first_field_size(bytes)
  @has_first_value(values, bytes)
    or (size < bytes.size and @has_fitting_value(column + 1, bytes[size + 1..]))
}

// The value may end at any separator, or with the line.
spec fn Layout.has_first_value(self, values: Recognizer, line: [u8]) -> Bool {
  any size in 0..line.size + 1 {
    @may_end_field(line, size) and values.recognizes(@unquoted(line[..size]))
  }
}

// A quoted field that closes on the line is one field.
spec fn Layout.first_field_size(self, line: [u8]) -> Int {
  if @pairs_quotes and line.first() == '"' and field_size(line, @separator) is some(size) {
    if @may_end_field(line, size) { return size }
  }

  line.find(@separator) else line.size
}

spec fn Layout.may_end_field(self, line: [u8], at: Int) -> Bool {
  at == line.size or line.get(at) == @separator
}

// An exclusion that's longer than the window could only match a line that's too long.
pub spec fn Layout.has_excluded_start(self, bytes: [u8]) -> Bool {
  any exclusion in @exclusions { exclusion.size <= @window and exclusion.is_prefix_of(bytes) }
}

// The size of the excluded line that the bytes begin with, if they do.
pub spec fn Layout.excluded_size(self, bytes: [u8]) -> Int? {
  if not @has_excluded_start(bytes) or @valid_size(bytes) is not none { return none }
  size = if bytes.find('\n') is some(at) { at + 1 } else { bytes.size }
  if size <= @window { size } else { none }
}

// How far a line has got through the columns before the first text.
data Lead { column: Int = 0, state: State = recognizer.start, is_distinctive: Bool = false }

// Whether the bytes go on with a fitting value and a separator for each of those columns, and one
// of the values is distinctive and not empty.
spec fn Layout.completes(self, lead: Lead, bytes: [u8]) -> Bool {
  decreases bytes.size

  some(:typed(values, kind)) = @columns.get(lead.column) else return lead.is_distinctive
  size = field_size(bytes, @separator) else return false
  is_quoted = bytes.first() == '"'
  if bytes.get(size) != @separator { return false }
  if is_quoted and not (@pairs_quotes and lead.state == recognizer.start) { return false }

  // The separator either ends the value or is part of it.
  state = values.state_after(lead.state, if is_quoted { bytes[1..size - 1] } else { bytes[..size] })
  is_distinctive = lead.is_distinctive or (kind.is_distinctive and state != recognizer.start)
  ended = Lead { column: lead.column + 1, is_distinctive }
  continued = Lead { ..lead, state: values.state_after(state, [@separator]) }
  (values.is_final(state) and @completes(ended, bytes[size + 1..]))
    or (not is_quoted
      and continued.state != recognizer.dead
      and @completes(continued, bytes[size + 1..]))
}

// The value that a code, a date or an amount would have, if these bytes were its field.
pub spec fn Layout.unquoted(self, field: [u8]) -> [u8] {
  if @pairs_quotes and field is ['"', .., '"'] { field[1..field.size - 1] } else { field }
}

pub spec fn all_fit(columns: [Column], values: [List<u8>]) -> Bool {
  values.size == columns.size
    and every index in 0..columns.size { fits(columns[index], values[index]) }
}

// Whether the piece is what its form says, and has a separator or a line ending after it.
pub spec fn Layout.is_piece(self, input: [u8], piece: Piece) -> Bool {
  0 <= piece.start <= piece.end <= piece.next <= input.size
    and if piece.ends_line {
      line_ending_size(input[piece.end..]) == piece.next - piece.end
    } else {
      piece.next == piece.end + 1 and input[piece.end] == @separator
    }
    and match piece.form {
      :plain => every at in piece.start..piece.end { not needs_quotes(input[at], @separator) }
      :quoted => @pairs_quotes
        and input.get(piece.start) == '"'
        and field_size(input[piece.start..], @separator) == piece.end - piece.start
      :stray => (every at in piece.start..piece.end { not @ends_piece(input, at) })
        and any at in piece.start..piece.end { needs_quotes(input[at], @separator) }
    }
}

pub spec fn Layout.ends_piece(self, input: [u8], at: Int) -> Bool {
  at >= input.size
    or input.get(at) == @separator
    or input.get(at) == '\n'
    or (input.get(at) == '\r' and input.get(at + 1) == '\n')
}

// The offset that a row or a line which begins at `start` can't go past.
pub inline fn Layout.limit(self, input: [u8], start: Int) -> Int {
  min(start + @window, input.size)
}

// Returns where the row at `start` ends, if it needs no repair.
pub fn Layout.valid_row_end(self, input: [u8], start: Int) -> Int? {
  proved require 0 <= start <= input.size

  claim result == if @valid_size(input[start..]) is some(size) { some(start + size) } else { none }

  limit = @limit(input, start)
  var at = start
  for index, column in @columns {
    invariant start <= at <= limit
    invariant @fitting_end(0, input, start, limit)
      == if index == @columns.size { some(at) } else { @fitting_end(index, input, at, limit) }

    piece = try @piece_of_valid_row(input, at, limit)
    is_last = index == @columns.size - 1
    if piece.ends_line != is_last or piece.next > limit { return none }
    if not holds(column, input, piece) { return none }
    at = piece.next
  }

  at
}

inline fn Layout.piece_of_valid_row(self, input: [u8], start: Int, limit: Int) -> Piece? {
  proved require 0 <= start <= limit <= input.size

  claim if result is some(piece) {
    piece.start == start and piece.form is not :stray and @is_piece(input, piece)
  }

  claim if field_size(input[start..], @separator) is some(size) and start + size <= limit {
    if @ends_piece(input, start + size) and (@pairs_quotes or input.get(start) != '"') {
      result is not none
    }
  }

  piece = @quoted_piece(input, start, limit) else try @bare_piece(input, start, limit)
  if piece.form is :stray { none } else { piece }
}

inline fn holds(column: Column, input: [u8], piece: Piece) -> Bool {
  match column {
    :free_text(_) => true
    :typed(recognizer, _) => recognizer.matches(piece.value(input))
  }
}

// Whether the line at `start` must never be joined to the one above it.
pub fn Layout.begins_own_row(self, input: [u8], start: Int) -> Bool {
  proved require 0 <= start <= input.size

  claim result == @is_own_row(input[start..])

  if @valid_row_end(input, start) is not none { return true }
  rest = input[start..@limit(input, start)]
  (before, after) = rest.cut('\n')
  line = if after is none { before } else { before.strip_suffix("\r") else before }
  @matches_exclusion(rest) or @resembles_row(line) or @begins_like_row(rest)
}

pub inline fn Layout.matches_exclusion(self, bytes: [u8]) -> Bool {
  claim result == @has_excluded_start(bytes)

  @exclusions.any(exclusion => bytes.first_items(@window).starts_with(exclusion))
}

// A value may hold separators, so this follows all the ways to read them at once.
fn Layout.begins_like_row(self, bytes: [u8]) -> Bool {
  claim result == @completes(Lead {}, bytes)

  // Most of a description's lines fail at their first byte, and needn't pay for a list.
  if @columns[0] is :typed(values, _) and bytes.first() is some(byte) and not @stops.has(byte) {
    if values.step(recognizer.start, byte) == recognizer.dead { return false }
  }

  var leads: List<Lead> = [Lead {}], at = 0
  while not leads.is_empty() {
    invariant 0 <= at <= bytes.size
    invariant every lead in leads {
      @columns.get(lead.column) is some(:typed(_, _)) or not lead.is_distinctive
    }

    invariant @completes(Lead {}, bytes) == any lead in leads { @completes(lead, bytes[at..]) }

    piece = @piece_of_valid_row(bytes, at, bytes.size) else return false
    if piece.ends_line { return false }

    var next = List<Lead>()
    for index, lead in leads {
      invariant every later in next {
        @columns.get(later.column) is some(:typed(_, _)) or not later.is_distinctive
      }

      invariant (any done in leads[..index] { @completes(done, bytes[at..]) })
        == any later in next { @completes(later, bytes[piece.next..]) }

      some(:typed(values, kind)) = @columns.get(lead.column) else continue
      if piece.form is :quoted and lead.state != recognizer.start { continue }

      state = values.run(lead.state, piece.value(bytes))
      if values.accepts(state) {
        is_distinctive = lead.is_distinctive or (kind.is_distinctive and state != recognizer.start)
        if @columns.get(lead.column + 1) is some(:typed(_, _)) {
          next.push_unique(Lead { column: lead.column + 1, is_distinctive })
        } else if is_distinctive {
          return true
        }
      }

      continued = Lead { ..lead, state: values.step(state, @separator) }
      if piece.form is :plain and continued.state != recognizer.dead { next.push_unique(continued) }
    }

    leads = next
    at = piece.next
  }

  false
}

// A row with a bad date has no repair of its own. If it could be a description's last line, its
// amounts might be given to the row above. So a line counts as a row if it has enough fields for
// one, and any of those before the first text column holds a value that fits there.
fn Layout.resembles_row(self, line: [u8]) -> Bool {
  proved require not line.has('\n')

  claim result == @looks_like_row(line)

  if line.count(byte => byte == @separator) < @columns.size - 1 { return false }

  var start = 0
  for index, column in @columns {
    invariant @has_fitting_value(0, line) == @has_fitting_value(index, line[start..])

    :typed(values, _) = column else return false
    rest = line[start..]
    quoted = @quoted_piece(rest, 0, rest.size)
    is_fitting = if quoted is some(piece) {
      values.matches(piece.value(rest))
    } else {
      @begins_with_bare_value(values, rest)
    }

    prove is_fitting == @has_first_value(values, rest) by {
      quoted_value_is_field(self, values, rest)
    }

    if is_fitting { return true }

    size = quoted?.end else rest.find_or_end(@separator)
    if size == rest.size { return false }
    start += size + 1
  }

  false
}

// The value may hold separators, so it can end at any of them, or with the line.
fn Layout.begins_with_bare_value(self, values: Recognizer, line: [u8]) -> Bool {
  claim result == any size in 0..line.size + 1 {
    @may_end_field(line, size) and values.recognizes(line[..size])
  }

  var state = recognizer.start
  for at, byte in line {
    invariant state == values.state_after(recognizer.start, line[..at])
    invariant every size in 0..at {
      not (line[size] == @separator and values.recognizes(line[..size]))
    }

    if byte == @separator and values.accepts(state) { return true }
    state = values.step(state, byte)
    if state == recognizer.dead { return false }
  }

  values.accepts(state)
}

// The piece without the quotes around it.
pub spec fn Piece.inside(self, input: [u8]) -> [u8] {
  margin = if @form is :quoted { 1 } else { 0 }
  input.slice(@start + margin, @end - margin) else []
}

// A quote inside stays doubled, which makes no difference, as no recognizer accepts one.
pub inline fn Piece.value(self, input: [u8]) -> [u8] {
  if @form is :quoted { input[@start + 1..@end - 1] } else { input[@start..@end] }
}

// Returns the quoted field at `start`, if it closes before `limit` and a separator follows it.
pub inline fn Layout.quoted_piece(self, input: [u8], start: Int, limit: Int) -> Piece? {
  proved require 0 <= start <= limit <= input.size

  claim if result is some(piece) {
    piece.start == start
      and piece.end <= limit
      and piece.form is :quoted
      and @is_piece(input, piece)
  }

  claim if @pairs_quotes
      and input.get(start) == '"'
      and field_size(input[start..], @separator) is some(size) {
    if start + size <= limit and @ends_piece(input, start + size) { result is not none }
  }

  if start >= limit or input[start] != '"' or not @pairs_quotes { return none }

  var end = start + 1
  loop {
    invariant quote_end(input, end) == quote_end(input, start + 1)

    if end > limit { return none }
    proof passes_text(input, end, end + (input[end..limit].find('"') else (limit - end)))
    end += (try input[end..limit].find('"')) + 1
    proof reads_quote(input, end - 1)
    if input.get(end) != '"' { return @piece_ending_at(input, start, end, :quoted) }
    end += 1
  }
}

// Returns the bytes up to the next separator, or none if there's no separator by `limit`.
pub inline fn Layout.bare_piece(self, input: [u8], start: Int, limit: Int) -> Piece? {
  proved require 0 <= start <= limit <= input.size

  claim if result is some(piece) {
    piece.start == start and piece.form is not :quoted and @is_piece(input, piece)
  }

  claim if result is none {
    every at in start..limit + 1 { not @ends_piece(input, at) }
  }

  var end = start, form = Form.plain
  while end <= limit {
    invariant start <= end and every at in start..end { not @ends_piece(input, at) }
    invariant if form is :plain {
      end == start
    } else {
      form is :stray
        and (end > limit or any at in start..end { needs_quotes(input[at], @separator) })
    }

    end += input[end..limit].find_in_or_end(@stops)
    if @piece_ending_at(input, start, end, form) is some(piece) { return piece }
    form = :stray
    end += 1
  }

  none
}

inline fn Layout.piece_ending_at(self, input: [u8], start: Int, end: Int, form: Form) -> Piece? {
  byte = input.get(end) else return Piece { start, end, next: end, form, ends_line: true }
  if byte == @separator or byte == '\n' {
    Piece { start, end, next: end + 1, form, ends_line: byte == '\n' }
  } else if byte == '\r' and input.get(end + 1) == '\n' {
    Piece { start, end, next: end + 2, form, ends_line: true }
  } else {
    none
  }
}
