// Writes a repaired row. The search only says where the quotes go, so it can't change a value.
import ./rfc4180

// The bytes `start..end` of a row, which are its field for this column.
pub data Span { start: Int, end: Int, column: Int }

spec fn without_quotes(bytes: [u8]) -> [u8] { bytes.filter(byte => byte != '"') }

// The row with each of the spans in quotes, and its other bytes as they were.
pub spec fn with_quotes(row: [u8], spans: [Span]) -> [u8] {
  decreases spans.size

  last = spans.last() else return row
  if not (0 <= last.start <= last.end <= row.size) { return row }
  with_quotes(row[..last.start], spans[..spans.size - 1])
    + quoted(row[last.start..last.end])
    + row[last.end..]
}

pub spec fn quoted(value: [u8]) -> [u8] { ['"'] + doubled(value) + ['"'] }

// A reader takes a quoted value for one field, and gets back just that value, with its own quotes.
pub proof fn quoted_reads_back(value: [u8], rest: [u8], separator: u8) {
  require rest.first() != '"'

  claim rfc4180.field_size(quoted(value) + rest, separator) == quoted(value).size
  claim rfc4180.value_of(quoted(value)) == value

  doubled_reads_back(value, ['"'] + rest)
  doubled_reads_back(value, [])
}

// Adds the row to `out`, with quotes around each of `fields`.
pub fn write_repaired(edit out: List<u8>, row: [u8], fields: [Span]) {
  require every field in fields { 0 <= field.start <= field.end <= row.size }
  require every index in 1..fields.size { fields[index - 1].end <= fields[index].start }

  claim out == old out + with_quotes(row, fields)

  // Apart from quotes, what's added is the row: no byte is changed, dropped, added or moved.
  claim without_quotes(out) == without_quotes(old out) + without_quotes(row)

  var at = 0
  for index, field in fields {
    invariant at == if index == 0 { 0 } else { fields[index - 1].end }
    invariant out == old out + with_quotes(row[..at], fields[..index])
    invariant without_quotes(out) == without_quotes(old out) + without_quotes(row[..at])

    prove row[..at] + row[at..field.start] == row[..field.end][..field.start]
    out.extend(row[at..field.start])
    write_quoted(edit out, row[field.start..field.end])
    proof adds_without_quotes(row, field.start, field.end)
    at = field.end
  }

  proof rest_is_kept(row[..at], fields, row[at..])
  prove row[..at] + row[at..] == row
  out.extend(row[at..])
}

fn write_quoted(edit out: List<u8>, value: [u8]) {
  claim out == old out + quoted(value)
  claim without_quotes(out) == without_quotes(old out) + without_quotes(value)

  out.push('"')
  if value.has('"') {
    for at, byte in value {
      invariant out == old out + ['"'] + doubled(value[..at])

      out.push(byte)
      if byte == '"' { out.push('"') }
    }
  } else {
    out.extend(value)
  }

  out.push('"')
}

// The value with each of its own quotes written twice, which is how a reader gets them back.
spec fn doubled(value: [u8]) -> [u8] {
  claim without_quotes(result) == without_quotes(value)
  claim if not value.has('"') { result == value }

  last = value.last() else return []
  doubled(value[..value.size - 1]) + if last == '"' { ['"', '"'] } else { [last] }
}

proof fn doubled_reads_back(value: [u8], rest: [u8]) {
  claim rfc4180.undoubled(doubled(value) + rest) == value + rfc4180.undoubled(rest)
  claim if rfc4180.size_to_closing_quote(rest) is some(size) {
    rfc4180.size_to_closing_quote(doubled(value) + rest) == doubled(value).size + size
  }

  decreases value.size

  if value.last() is some(last) {
    written = if last == '"' { ['"', '"'] } else { [last] }
    doubled_reads_back(value[..value.size - 1], written + rest)
    prove (written + rest)[written.size..] == rest
    prove doubled(value) + rest == doubled(value[..value.size - 1]) + (written + rest)
  }
}

// What follows the last span is left as it is.
pub proof fn rest_is_kept(row: [u8], spans: [Span], rest: [u8]) {
  require if spans.last() is some(last) { 0 <= last.start <= last.end <= row.size }
  claim with_quotes(row + rest, spans) == with_quotes(row, spans) + rest
}

proof fn adds_without_quotes(row: [u8], from: Int, to: Int) {
  require 0 <= from <= to <= row.size
  claim without_quotes(row[..to]) == without_quotes(row[..from]) + without_quotes(row[from..to])
}
