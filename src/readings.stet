// What a repair is, in the claims' terms: a way to share a row's pieces among the columns. It knows
// nothing of the search, and none of it is built.
part proofs/readings

import ./layout { Layout, Piece, all_fit, piece_is_field }
import ./limits { Limits }
import ./merged
import ./numbers { cuts_number }
import ./quoting { Span, with_quotes }
import ./rfc4180 { first_row, value_of }
import ./schema { fits }

// A piece, and whether a field ends with it. If none does, the separator after it is text.
pub spec data Step { piece: Piece, ends_field: Bool }

// This lets a claim range over lists of steps of any length.
pub spec data Way { steps: List<Step> }

pub spec data Reading {
  values: List<List<u8>>,  // of the fields that have ended
  spans: List<Span>,       // those of them that need quotes
  places: List<Span>,      // those that are codes, dates or amounts
  keeps_limits: Bool,      // A value that came in its own quotes has none to keep.
  holds_row_start: Bool,   // in any one of its descriptions
  field_start: Int,
  end: Int,
}

// What some steps make of the start of the input, or none if the columns don't allow them.
pub spec fn read(layout: Layout, input: [u8], steps: [Step]) -> Reading? {
  claim if result is some(reading) {
    0 <= reading.field_start <= reading.end <= input.size
      and reading.values.size <= layout.columns.size
      and if reading.spans.last() is some(span) {
        0 <= span.start <= span.end <= reading.field_start
      }
  }

  Step { piece, ends_field } = steps.last() else return Reading {
    values: [],
    spans: [],
    places: [],
    keeps_limits: true,
    holds_row_start: false,
    field_start: 0,
    end: 0,
  }

  before = try read(layout, input, steps[..steps.size - 1])
  column = try layout.columns.get(before.values.size)
  if piece.start != before.end or not layout.is_piece(input, piece) { return none }
  if not ends_field {
    if piece.ends_line and column is :typed(_, _) { return none }
    return Reading { ..before, end: piece.next }
  }

  // A field that's well formed is left alone. Any other one's value is all of its bytes.
  field = input[before.field_start..piece.end]
  is_well_formed = before.field_start == piece.start and piece.form is not :stray
  value = if is_well_formed { value_of(field) } else { field }
  is_last = before.values.size == layout.columns.size - 1
  if not fits(column, value) or piece.ends_line != is_last { return none }

  span = Span { start: before.field_start, end: piece.end, column: before.values.size }
  Reading {
    values: before.values + [value],
    spans: if is_well_formed { before.spans } else { before.spans + [span] },
    places: if column is :typed(_, _) { before.places + [span] } else { before.places },
    keeps_limits: before.keeps_limits
      and ((is_well_formed and piece.form is :quoted)
        or column.limits().allow(field, layout.separator)),
    holds_row_start: before.holds_row_start
      or (column is :free_text(_) and merged.holds_row_start(layout, value)),
    field_start: piece.next,
    end: piece.next,
  }
}

// Whether the steps make a whole row, within the window.
pub spec fn is_row(layout: Layout, input: [u8], steps: [Step]) -> Bool {
  read(layout, input, steps) is some(reading)
    and reading.values.size == layout.columns.size
    and reading.end <= layout.window
}

// The size of the row that the steps make, if they make one.
pub spec fn row_size(layout: Layout, input: [u8], steps: [Step]) -> Int? {
  if is_row(layout, input, steps) { read(layout, input, steps)?.end } else { none }
}

pub spec fn pieces_of(steps: [Step]) -> [Piece] { steps.map(step => step.piece) }

// Whether quoting these spans of the input's first `size` bytes makes a row of them.
pub spec fn is_repair(
  layout: Layout,
  input: [u8],
  steps: [Step],
  size: Int,
  spans: [Span],
) -> Bool {
  is_row(layout, input, steps)
    and read(layout, input, steps) is some(reading)
    and reading.end == size
    and reading.spans == spans
}

// Whether these pieces make a row in no other way, and fewer of them make none. A row's cost is the
// number of its pieces less the number of columns, so any other would tie or be cheaper.
pub spec fn is_only_row(layout: Layout, input: [u8], steps: [Step]) -> Bool {
  every other: Way {
    if pieces_of(other.steps).is_prefix_of(pieces_of(steps))
        and is_row(layout, input, other.steps) {
      other.steps == steps
    }
  }
}

// Whether the steps keep every limit, and their pieces make a row in no other way that does. Any
// other way costs the same, agrees on each code, date and amount, and cuts no number, so the limits
// have only chosen where descriptions meet. With no limits, this is `is_only_row`.
pub spec fn is_only_row_left(layout: Layout, input: [u8], steps: [Step]) -> Bool {
  read(layout, input, steps) is some(chosen) and chosen.keeps_limits and every other: Way {
    if pieces_of(other.steps).is_prefix_of(pieces_of(steps))
        and is_row(layout, input, other.steps)
        and other.steps != steps {
      other.steps.size == steps.size
        and read(layout, input, other.steps) is some(dropped)
        and not dropped.keeps_limits
        and dropped.places == chosen.places
        and not has_cut(layout, input[..chosen.end], dropped.spans)
    }
  }
}

// Whether no description holds the start of a row, in any split of these pieces.
pub spec fn holds_no_row_start(layout: Layout, input: [u8], pieces: [Piece]) -> Bool {
  every way: Way {
    if pieces_of(way.steps) == pieces and is_row(layout, input, way.steps) {
      read(layout, input, way.steps)?.holds_row_start == false
    }
  }
}

// Whether the first `size` bytes make a row at this cost, but only in ways that break a limit.
pub spec fn has_no_row_left(layout: Layout, input: [u8], size: Int, cost: Int) -> Bool {
  any way: Way {
    row_size(layout, input, way.steps) == size
      and cost == way.steps.size - layout.columns.size
      and every other: Way {
        if pieces_of(other.steps) == pieces_of(way.steps) and is_row(layout, input, other.steps) {
          read(layout, input, other.steps)?.keeps_limits == false
        }
      }
  }
}

pub spec fn has_cut(layout: Layout, row: [u8], spans: [Span]) -> Bool {
  any span in spans { cuts_number(layout, row, span) }
}

// Without limits, no split is dropped.
pub proof fn keeps_no_limits(layout: Layout, input: [u8], steps: [Step]) {
  require not layout.has_limits
  claim if read(layout, input, steps) is some(reading) { reading.keeps_limits }
  decreases steps.size

  if steps.size > 0 { keeps_no_limits(layout, input, steps[..steps.size - 1]) }
}

// A reader finds one row in what a repair writes, with just the values that were meant, and each of
// them fits its column.
pub proof fn repair_reads_back(layout: Layout, input: [u8], steps: [Step], reading: Reading) {
  require is_row(layout, input, steps) and read(layout, input, steps) == reading

  spec written = with_quotes(input[..reading.end], reading.spans)
  claim first_row(written, layout.separator)
    == rfc4180.Row { values: reading.values, size: written.size }
  claim all_fit(layout.columns, reading.values)

  values_fit(layout, input, steps, reading)
  last_field_reads_back(layout, input, steps, reading)
}
