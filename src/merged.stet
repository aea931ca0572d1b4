// Two rows with no LF between them can seem to be one, with a long description and the second's
// amount. This tells when a broken row shows signs of that.
import ./layout { Layout }

pub spec fn has_cr_between_rows(layout: Layout, row: [u8]) -> Bool {
  any at in 0..row.size { is_cr_between_rows(layout, row, at) }
}

// Whether a lone CR is there, with enough separators for a row on each side of it.
spec fn is_cr_between_rows(layout: Layout, row: [u8], at: Int) -> Bool {
  row.get(at) == '\r'
    and row.get(at + 1) != '\n'
    and row[..at].count(byte => byte == layout.separator) + 1 >= layout.columns.size
    and row[at + 1..].count(byte => byte == layout.separator) + 1 >= layout.columns.size
}

pub fn finds_cr_between_rows(layout: Layout, row: [u8]) -> Bool {
  claim result == has_cr_between_rows(layout, row)

  needed = layout.columns.size - 1
  var at = 0, counted = 0, before = 0
  while row[at..].find('\r') is some(offset) {
    invariant 0 <= counted <= at <= row.size
    invariant before == row[..counted].count(byte => byte == layout.separator)
    invariant every earlier in 0..at { not is_cr_between_rows(layout, row, earlier) }

    at += offset + 1
    if row.get(at) == '\n' { continue }
    before += row[counted..at].count(byte => byte == layout.separator)
    counted = at

    // A later CR can't have more separators after it than this one does.
    if before >= needed {
      return row[at..].count(byte => byte == layout.separator) >= needed
    }
  }

  false
}
