// Two rows with no LF between them can seem to be one, with a long description and the second's
// amount. This tells when a broken row shows signs of that.
import ./layout { Layout }

// Whether the row has a lone CR, with enough separators for a row on each side of it.
pub spec fn has_cr_between_rows(layout: Layout, row: [u8]) -> Bool {
  any at in 0..row.size {
    row[at] == '\r'
      and row.get(at + 1) != '\n'
      and row[..at].count(byte => byte == layout.separator) + 1 >= layout.columns.size
      and row[at + 1..].count(byte => byte == layout.separator) + 1 >= layout.columns.size
  }
}
