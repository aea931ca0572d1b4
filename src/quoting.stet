// Writes a repaired row. The search only says where the quotes go, so it can't change a value.

// The bytes `start..end` of a row.
pub data Span { start: Int, end: Int }

spec fn without_quotes(bytes: [u8]) -> [u8] { bytes.filter(byte => byte != '"') }

// Adds the row to `out`, with quotes around each of `fields`.
pub fn write_repaired(edit out: List<u8>, row: [u8], fields: [Span]) {
  require every field in fields { 0 <= field.start <= field.end <= row.size }
  require every index in 1..fields.size { fields[index - 1].end <= fields[index].start }

  // Apart from quotes, what's added is the row: no byte is changed, dropped, added or moved.
  claim without_quotes(out) == without_quotes(old out) + without_quotes(row)

  var at = 0
  for field in fields {
    invariant without_quotes(out) == without_quotes(old out) + without_quotes(row[..at])

    out.extend(row[at..field.start])
    write_quoted(edit out, row[field.start..field.end])
    at = field.end
  }

  out.extend(row[at..])
}

fn write_quoted(edit out: List<u8>, value: [u8]) {
  claim out == old out + ['"'] + doubled(value) + ['"']
  claim without_quotes(out) == without_quotes(old out) + without_quotes(value)

  out.push('"')
  if value.has('"') {
    for at, byte in value {
      invariant out == old out + ['"'] + doubled(value[..at])

      out.push(byte)
      if byte == '"' { out.push('"') }
    }
  } else {
    out.extend(value)
  }

  out.push('"')
}

// The value with each of its own quotes written twice, which is how a reader gets them back.
spec fn doubled(value: [u8]) -> [u8] {
  claim without_quotes(result) == without_quotes(value)
  claim if not value.has('"') { result == value }

  last = value.last() else return []
  doubled(value[..value.size - 1]) + if last == '"' { ['"', '"'] } else { [last] }
}
