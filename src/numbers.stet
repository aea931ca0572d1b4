// An amount in a form that wasn't declared, such as $1,234.50, can seem to be a description's end
// and a smaller amount. This tells when a repair would cut one in two.
import ./layout { Layout }
import ./quoting { Span }

// Whether the field is a description with a comma, and shares a number with an amount beside it.
// Only a field that the repair quotes can, since any other with a comma has a quote at each end.
pub spec fn cuts_number(layout: Layout, row: [u8], field: Span) -> Bool {
  layout.columns.get(field.column) is some(:free_text(_))
    and has_comma(row, field.start, field.end)
    and (is_in_amount(layout, row, field.column - 1, field.start - 1)
      or is_in_amount(layout, row, field.column + 1, field.end))
}

pub spec fn is_in_amount(layout: Layout, row: [u8], column: Int, comma: Int) -> Bool {
  layout.separator == ','
    and layout.columns.get(column) is some(:typed(_, :amount))
    and is_in_number(row, comma)
}

// Whether the comma could be a decimal point or a group mark, with no letter on either side of it.
spec fn is_in_number(row: [u8], comma: Int) -> Bool {
  has_digits(row, comma - 1, 1)
    and ((has_digits(row, comma + 1, 1) and ends_side(row, comma + 2))
      or (has_digits(row, comma + 1, 2) and ends_side(row, comma + 3))
      or (has_digits(row, comma + 1, 3) and not has_digits(row, comma + 4, 1)))
    and every at, byte in row {
      if byte.is_letter() and at != comma { has_comma(row, min(at, comma) + 1, max(at, comma)) }
    }
}

pub spec fn has_comma(row: [u8], from: Int, to: Int) -> Bool {
  any at in from..to { row.get(at) == ',' }
}

spec fn has_digits(row: [u8], from: Int, count: Int) -> Bool {
  every at in from..from + count { row.get(at) is some('0'..='9') }
}

spec fn ends_side(row: [u8], at: Int) -> Bool {
  row.get(at) == ',' or row.slice(at, row.size) is some([] | ['\n'] | ['\r', '\n'])
}

pub fn cuts_any(layout: Layout, row: [u8], fields: [Span]) -> Bool {
  claim result == any field in fields { cuts_number(layout, row, field) }

  for field in fields {
    if layout.columns[field.column] is not :free_text(_) { continue }
    is_cut = joins_amount(layout, row, field.column - 1, field.start - 1)
      or joins_amount(layout, row, field.column + 1, field.end)
    if is_cut and row[field.start..field.end].has(',') { return true }
  }

  false
}

// Whether the column is an amount, and this separator beside it could be in a number.
pub fn joins_amount(layout: Layout, row: [u8], column: Int, separator_at: Int) -> Bool {
  claim result == is_in_amount(layout, row, column, separator_at)

  layout.separator == ','
    and layout.columns.get(column) is some(:typed(_, :amount))
    and joins_digits(row, separator_at)
}

const digits = ascii_set("0123456789")

fn joins_digits(row: [u8], comma: Int) -> Bool {
  claim result == is_in_number(row, comma)

  before = row[..comma]
  if before.last() is not some('0'..='9') { return false }

  left = before.cut_last(',').1 else before
  (right, _) = without_line_ending(row[comma + 1..]).cut(',')
  count = right.skip(0, digits)
  (count == 3 or (count is 1 | 2 and count == right.size))
    and not left.any(byte => byte.is_letter())
    and not right.any(byte => byte.is_letter())
}

fn without_line_ending(bytes: [u8]) -> [u8] {
  bytes.strip_suffix("\r\n") else bytes.strip_suffix("\n") else bytes
}
