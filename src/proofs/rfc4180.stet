part of rfc4180

// A field is read the same whatever comes after its separator.
pub proof fn field_stands_anywhere(field: [u8], rest: [u8], separator: u8) {
  require is_field(field, separator) and ends_field(rest, separator)
  claim field_size(field + rest, separator) == field.size

  if field.first() == '"' {
    closing_quote_stays(field[1..], rest)
    prove (field + rest)[1..] == field[1..] + rest
  }
}

proof fn closing_quote_stays(bytes: [u8], rest: [u8]) {
  require size_to_closing_quote(bytes) == bytes.size and rest.first() != '"'
  claim size_to_closing_quote(bytes + rest) == bytes.size
  decreases bytes.size

  step = if bytes[0] == '"' { 2 } else { 1 }
  if step < bytes.size {
    closing_quote_stays(bytes[step..], rest)
    prove (bytes + rest)[step..] == bytes[step..] + rest
  }
}
