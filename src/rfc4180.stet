// How another program reads a row, which is what the claims mean by a field and its value. It
// follows RFC 4180, with any separator, and with lines that end in LF or CR LF. None of it is
// built.
part proofs/rfc4180

// The size counts the line ending.
pub spec data Row { values: List<List<u8>>, size: Int }

// The row that the bytes begin with, unless its quoting is wrong.
pub spec fn first_row(bytes: [u8], separator: u8) -> Row? {
  claim if result is some(row) { 0 <= row.size <= bytes.size and row.values.size > 0 }
  claim if result is some(row) { row.size > 0 or bytes.size == 0 }
  decreases bytes.size

  size = try field_size(bytes, separator)
  value = value_of(bytes[..size])
  if bytes.get(size) != separator {
    return Row { values: [value], size: size + (try line_ending_size(bytes[size..])) }
  }

  rest = try first_row(bytes[size + 1..], separator)
  Row { values: [value] + rest.values, size: size + 1 + rest.size }
}

// The last line needn't have an ending.
pub spec fn line_ending_size(bytes: [u8]) -> Int? {
  if bytes.size == 0 { return 0 }
  if bytes[0] == '\n' { return 1 }
  if bytes[0] == '\r' and bytes.get(1) == '\n' { 2 } else { none }
}

pub spec fn needs_quotes(byte: u8, separator: u8) -> Bool {
  byte == separator or byte is '"' | '\r' | '\n'
}

// The size of the field that the bytes begin with, unless it opens a quote that's never closed.
pub spec fn field_size(bytes: [u8], separator: u8) -> Int? {
  claim if result is some(size) { 0 <= size <= bytes.size }

  if bytes.first() == '"' { return 1 + (try size_to_closing_quote(bytes[1..])) }
  bytes.find_where(byte => needs_quotes(byte, separator)) else bytes.size
}

// This counts the closing quote, which is the first one that isn't doubled.
pub spec fn size_to_closing_quote(bytes: [u8]) -> Int? {
  claim if result is some(size) {
    1 <= size <= bytes.size and bytes[size - 1] == '"' and bytes.get(size) != '"'
  }

  decreases bytes.size

  first = try bytes.first()
  if first != '"' { return 1 + (try size_to_closing_quote(bytes[1..])) }
  if bytes.get(1) == '"' { 2 + (try size_to_closing_quote(bytes[2..])) } else { 1 }
}

// What a field stands for.
pub spec fn value_of(field: [u8]) -> [u8] {
  if field.size >= 2 and field[0] == '"' { undoubled(field[1..field.size - 1]) } else { field }
}

pub spec fn undoubled(bytes: [u8]) -> [u8] {
  claim result.has('"') == bytes.has('"')
  claim if not bytes.has('"') { result == bytes }
  decreases bytes.size

  first = bytes.first() else return []
  [first] + undoubled(bytes[if first == '"' and bytes.size > 1 { 2 } else { 1 }..])
}

// Whether a field can come just before these bytes.
pub spec fn ends_field(rest: [u8], separator: u8) -> Bool {
  rest.size == 0 or (rest[0] != '"' and needs_quotes(rest[0], separator))
}

// The RFC's own example of a quote inside a field, worked by hand.
claim size_to_closing_quote(`b""b",c`.bytes) == 5
claim value_of(`"b""b"`.bytes) == `b"b`.bytes
