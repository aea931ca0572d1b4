// Recognizes a well-formed header, which is a row with a title of any kind for each column. Its
// titles may be quoted, even if the rows' quotes don't pair.
import ./layout { Layout }
import ./limits { Limits }
import ./rfc4180 { first_row }
import ./schema { Column }

// The size of the well-formed header that the bytes begin with, if they do.
pub spec fn well_formed_size(layout: Layout, bytes: [u8]) -> Int? {
  row = try first_row(bytes, layout.separator)
  if row.size <= layout.window and row.values.size == layout.columns.size { row.size } else { none }
}

// Returns where the header ends, if it's well formed.
pub fn well_formed_end(layout: Layout, input: [u8]) -> Int? {
  claim result == well_formed_size(layout, input)
  claim if result is some(end) { 0 <= end <= min(layout.window, input.size) }

  titles = Layout(
    List.filled(layout.columns.size, Column.free_text(Limits {})),
    layout.separator,
    layout.window,
    pairs_quotes: true,
  )
  titles.valid_row_end(input, 0)
}
