part of rfc4180

// A field is read the same whatever comes after its separator.
pub proof fn field_stands_anywhere(bytes: [u8], size: Int, rest: [u8], separator: u8) {
  require field_size(bytes, separator) == size and ends_field(rest, separator)
  claim field_size(bytes[..size] + rest, separator) == size

  if bytes.first() == '"' { closing_quote_stays(bytes[1..], size - 1, rest) }
}

proof fn closing_quote_stays(bytes: [u8], size: Int, rest: [u8]) {
  require size_to_closing_quote(bytes) == size and rest.first() != '"'
  claim size_to_closing_quote(bytes[..size] + rest) == size
  decreases bytes.size

  step = if bytes[0] == '"' { 2 } else { 1 }
  if size > 1 { closing_quote_stays(bytes[step..], size - step, rest) }
}

// If a row ends before the last of some bytes, then what comes after them makes no difference.
pub proof fn row_is_local(bytes: [u8], more: [u8], separator: u8) {
  spec short = first_row(bytes, separator)
  spec long = first_row(bytes + more, separator)
  claim if short is some(row) and row.size < bytes.size { long == short }
  claim if long is some(row) and row.size < bytes.size { long == short }

  decreases bytes.size

  field_is_local(bytes, more, separator)
  if field_size(bytes, separator) is some(size) and size < bytes.size {
    row_is_local(bytes[size + 1..], more, separator)
  }
}

proof fn field_is_local(bytes: [u8], more: [u8], separator: u8) {
  spec short = field_size(bytes, separator)
  spec long = field_size(bytes + more, separator)
  claim if short is some(size) and size < bytes.size { long == short }
  claim if long is some(size) and size < bytes.size { long == short }

  if bytes.first() == '"' { closing_quote_is_local(bytes[1..], more) }
}

proof fn closing_quote_is_local(bytes: [u8], more: [u8]) {
  spec short = size_to_closing_quote(bytes)
  spec long = size_to_closing_quote(bytes + more)
  claim if short is some(size) and size < bytes.size { long == short }
  claim if long is some(size) and size < bytes.size { long == short }

  decreases bytes.size

  step = if bytes.first() == '"' { 2 } else { 1 }
  if step <= bytes.size { closing_quote_is_local(bytes[step..], more) }
}
