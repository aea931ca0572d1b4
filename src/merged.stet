// Two rows with no LF between them can seem to be one, with a long description and the second's
// amount. This tells when a broken row shows signs of that.
import ./layout { Layout }
import ./schema { Kind }

// ## A CR between them

pub spec fn has_cr_between_rows(layout: Layout, row: [u8]) -> Bool {
  any at in 0..row.size { is_cr_between_rows(layout, row, at) }
}

// Whether a lone CR is there, with enough separators for a row on each side of it.
spec fn is_cr_between_rows(layout: Layout, row: [u8], at: Int) -> Bool {
  row.get(at) == '\r'
    and row.get(at + 1) != '\n'
    and row[..at].count(byte => byte == layout.separator) + 1 >= layout.columns.size
    and row[at + 1..].count(byte => byte == layout.separator) + 1 >= layout.columns.size
}

pub fn finds_cr_between_rows(layout: Layout, row: [u8]) -> Bool {
  claim result == has_cr_between_rows(layout, row)

  needed = layout.columns.size - 1
  var at = 0, counted = 0, before = 0
  while row[at..].find('\r') is some(offset) {
    invariant 0 <= counted <= at <= row.size
    invariant before == row[..counted].count(byte => byte == layout.separator)
    invariant every earlier in 0..at { not is_cr_between_rows(layout, row, earlier) }

    at += offset + 1
    if row.get(at) == '\n' { continue }
    before += row[counted..at].count(byte => byte == layout.separator)
    counted = at

    // A later CR can't have more separators after it than this one does.
    if before >= needed {
      return row[at..].count(byte => byte == layout.separator) >= needed
    }
  }

  false
}

// ## Nothing between them

// Whether a description has, anywhere, a fitting value and a separator for each column before the
// first text. Those values have to include a date and a code with a pattern.
pub spec fn holds_row_start(layout: Layout, description: [u8]) -> Bool {
  any from in 0..description.size { completes(layout, Progress {}, description[from..]) }
}

// How many of those values have been read, and what they include. An empty one counts as neither.
data Progress { column: Int = 0, has_date: Bool = false, has_pattern: Bool = false }

spec fn completes(layout: Layout, progress: Progress, bytes: [u8]) -> Bool {
  decreases bytes.size

  some(:typed(values, kind)) =
    layout.columns.get(progress.column) else return progress.has_date and progress.has_pattern
  any size in 0..bytes.size {
    value = layout.unquoted(bytes[..size])
    next = Progress {
      column: progress.column + 1,
      has_date: progress.has_date or (kind is :date and value.size > 0),
      has_pattern: progress.has_pattern or (kind is :patterned_code and value.size > 0),
    }

    bytes[size] == layout.separator
      and values.recognizes(value)
      and completes(layout, next, bytes[size + 1..])
  }
}
