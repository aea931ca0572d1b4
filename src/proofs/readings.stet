part of readings

proof fn values_fit(layout: Layout, input: [u8], steps: [Step], reading: Reading) {
  require read(layout, input, steps) == reading
  claim every index, value in reading.values { fits(layout.columns[index], value) }
  decreases steps.size

  if steps.size > 0 and read(layout, input, steps[..steps.size - 1]) is some(before) {
    values_fit(layout, input, steps[..steps.size - 1], before)
  }
}

// What's written for the fields that have ended, with the separator or line ending after each.
spec fn written_so_far(input: [u8], reading: Reading) -> [u8] {
  with_quotes(input.first_items(reading.field_start), reading.spans)
}

// What's written for the field that ends with this piece.
spec fn written_field(input: [u8], before: Reading, piece: Piece) -> [u8] {
  field = input.slice(before.field_start, piece.end) else []
  if before.field_start == piece.start and piece.form is not :stray {
    field
  } else {
    quoting.quoted(field)
  }
}

// A step that ends a field adds that field to what's written, and a reader gets its value back.
proof fn writes_field(
  layout: Layout,
  input: [u8],
  steps: [Step],
  before: Reading,
  after: Reading,
  rest: [u8],
) {
  require steps.size > 0 and steps[steps.size - 1].ends_field
  require read(layout, input, steps[..steps.size - 1]) == before
  require read(layout, input, steps) == after
  require rfc4180.ends_field(rest, layout.separator)

  spec piece = steps[steps.size - 1].piece
  spec field = written_field(input, before, piece)
  claim written_so_far(input, after)
    == written_so_far(input, before) + field + input[piece.end..piece.next]
  claim rfc4180.field_size(field + rest, layout.separator) == field.size
  claim after.values == before.values + [value_of(field)]

  start = before.field_start
  if start == piece.start and piece.form is not :stray {
    piece_is_field(layout, input, piece, :free_text(Limits {}))
    rfc4180.field_stands_anywhere(input[start..], piece.end - start, rest, layout.separator)
    prove input[start..][..piece.end - start] == field
    quoting.rest_is_kept(input[..start], before.spans, input[start..piece.next])
    prove input[..start] + input[start..piece.next] == input[..piece.next]
    prove input[start..piece.next] == field + input[piece.end..piece.next]
  } else {
    quoting.quoted_reads_back(input[start..piece.end], rest, layout.separator)
    prove after.spans[..after.spans.size - 1] == before.spans
    prove input[..piece.next][..start] == input[..start]
    prove input[..piece.next][start..piece.end] == input[start..piece.end]
    prove input[..piece.next][piece.end..] == input[piece.end..piece.next]
  }
}

// The fields that have ended are read back, ahead of whatever row follows them.
proof fn fields_read_back(
  layout: Layout,
  input: [u8],
  steps: [Step],
  reading: Reading,
  rest: [u8],
  row: rfc4180.Row,
) {
  require read(layout, input, steps) == reading and reading.values.size < layout.columns.size
  require first_row(rest, layout.separator) == row

  spec written = written_so_far(input, reading)
  claim first_row(written + rest, layout.separator)
    == rfc4180.Row { values: reading.values + row.values, size: written.size + row.size }

  decreases steps.size

  if steps.last() is some(step) and read(layout, input, steps[..steps.size - 1]) is some(before) {
    earlier = steps[..steps.size - 1]
    if step.ends_field {
      field = written_field(input, before, step.piece)
      tail = [layout.separator] + rest
      writes_field(layout, input, steps, before, reading, tail)
      prove input[step.piece.end..step.piece.next] == [layout.separator]
      prove (field + tail)[..field.size] == field and (field + tail)[field.size + 1..] == rest
      longer = rfc4180.Row {
        values: [value_of(field)] + row.values,
        size: field.size + 1 + row.size,
      }

      fields_read_back(layout, input, earlier, before, field + tail, longer)
    } else {
      fields_read_back(layout, input, earlier, before, rest, row)
    }
  }
}

proof fn last_field_reads_back(layout: Layout, input: [u8], steps: [Step], reading: Reading) {
  require read(layout, input, steps) == reading and reading.values.size == layout.columns.size

  spec written = written_so_far(input, reading)
  claim reading.field_start == reading.end
  claim first_row(written, layout.separator)
    == rfc4180.Row { values: reading.values, size: written.size }

  if steps.last() is some(step) and read(layout, input, steps[..steps.size - 1]) is some(before) {
    field = written_field(input, before, step.piece)
    ending = input[step.piece.end..step.piece.next]
    writes_field(layout, input, steps, before, reading, ending)
    row = rfc4180.Row { values: [value_of(field)], size: field.size + ending.size }
    fields_read_back(layout, input, steps[..steps.size - 1], before, field + ending, row)
  }
}
