part of own_row

// A value that fits has no quote, so the first one after it closes its field.
proof fn quoted_value_is_field(layout: Layout, values: Recognizer, line: [u8]) {
  claim every size in 2..line.size + 1 {
    if line[0] == '"'
        and line[size - 1] == '"'
        and may_end_field(layout, line, size)
        and values.recognizes(line[1..size - 1]) {
      field_size(line, layout.separator) == size
    }
  } by {
    passes_text(line, 1, size - 1)
  }
}

spec fn any_finishes(attempts: [Attempt], layout: Layout, bytes: [u8]) -> Bool {
  any attempt in attempts { attempt.finishes(layout, bytes) }
}

spec fn are_incomplete(attempts: [Attempt], layout: Layout) -> Bool {
  every attempt in attempts {
    layout.columns.get(attempt.lead.column) is some(:typed(_, _))
      or not is_distinctive(attempt.lead)
  }
}
