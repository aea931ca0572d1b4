part of splits

// The fields that a link stands for, with those before it.
spec fn fields_at(trail: [Link], link: Int?) -> [Span] {
  if link is some(position) and 0 <= position < trail.size {
    trail[position].all_fields
  } else {
    []
  }
}

// Whether `after` has only the splits of `before` and the new one.
spec fn has_kept(before: [Split], after: [Split], split: Split) -> Bool {
  every index, kept in after {
    kept.is_like(split) or (index < before.size and kept.is_like(before[index]))
  }
}

// ## What the search keeps of some steps

// All that a split's future depends on, and how it got there.
spec data Standing { column: Int, state: State, cost: Int, is_tied: Bool, steps: List<Step> }

spec fn Split.standing(self) -> Standing {
  Standing { column: @column, state: @state, cost: @cost, is_tied: @is_tied, steps: @steps }
}

spec fn end_of(steps: [Step]) -> Int { steps.last()?.piece.next else 0 }

// Where these steps stand, or none if no row can begin with them.
spec fn standing(layout: Layout, input: [u8], steps: [Step]) -> Standing? {
  reading = try read(layout, input, steps)
  column = reading.values.size
  state = if layout.columns.get(column) is some(:typed(values)) {
    values.state_after(recognizer.start, input[reading.field_start..reading.end])
  } else {
    recognizer.start
  }

  if state == recognizer.dead { return none }
  Standing { column, state, cost: steps.size - column, is_tied: false, steps }
}

spec fn can_end_in(column: Column, state: State, input: [u8], piece: Piece) -> Bool {
  :typed(values) = column else return true
  if piece.form is :quoted and state != recognizer.start { return false }
  values.is_final(values.state_after(state, piece.inside(input)))
}

spec fn continued_state(column: Column, state: State, input: [u8], piece: Piece) -> State {
  :typed(values) = column else return state
  if piece.ends_line or piece.form is :quoted { return recognizer.dead }
  values.state_after(values.state_after(state, piece.inside(input)), [input.get(piece.end) else 0])
}

// What the search makes of one more step.
spec fn Standing.after(self, layout: Layout, input: [u8], step: Step) -> Standing? {
  column = try layout.columns.get(@column)
  steps = @steps + [step]
  if step.ends_field {
    is_last = @column == layout.columns.size - 1
    if not can_end_in(column, @state, input, step.piece) or step.piece.ends_line != is_last {
      return none
    }

    return Standing { ..self, column: @column + 1, state: recognizer.start, steps }
  }

  state = continued_state(column, @state, input, step.piece)
  if state == recognizer.dead { none } else { Standing { ..self, state, cost: @cost + 1, steps } }
}

// A recognizer's state is all that has to be kept of a field's earlier pieces.
proof fn state_stands_for_field(
  layout: Layout,
  input: [u8],
  values: recognizer.Recognizer,
  start: Int,
  piece: Piece,
) {
  require 0 <= start <= piece.start and layout.is_piece(input, piece)

  spec state = values.state_after(recognizer.start, input[start..piece.start])
  spec field = input[start..piece.end]
  spec value = if start == piece.start and piece.form is not :stray {
    rfc4180.value_of(field)
  } else {
    field
  }

  claim can_end_in(:typed(values), state, input, piece) == values.recognizes(value)
  claim piece.ends_line
    or continued_state(:typed(values), state, input, piece)
      == values.state_after(recognizer.start, input[start..piece.next])

  if piece.form is not :stray { piece_is_field(layout, input, piece, :typed(values)) }
  recognizer.reads_in_parts(
    values,
    recognizer.start,
    input[start..piece.start],
    input[piece.start..piece.end],
  )
  prove input[start..piece.start] + input[piece.start..piece.end] == field
  prove if piece.form is :quoted { field[piece.start - start] == '"' and field.has('"') }
  if not piece.ends_line {
    recognizer.reads_in_parts(values, recognizer.start, field, [input[piece.end]])
    prove field + [input[piece.end]] == input[start..piece.next]
  }
}

// The search's step agrees with reading all of the steps again.
proof fn takes_step(layout: Layout, input: [u8], steps: [Step], step: Step) {
  claim standing(layout, input, steps + [step])
    == if standing(layout, input, steps) is some(before)
        and step.piece.start == end_of(steps)
        and layout.is_piece(input, step.piece) {
          before.after(layout, input, step)
        } else {
          none
        }

  claim pieces_of(steps + [step]) == pieces_of(steps) + [step.piece]
  claim (steps + [step])[..steps.size] == steps

  prove (steps + [step])[..steps.size] == steps

  if read(layout, input, steps) is some(reading) {
    prove reading.end == end_of(steps)
    if layout.columns.get(reading.values.size) is some(:typed(values))
        and step.piece.start == reading.end
        and layout.is_piece(input, step.piece) {
      state_stands_for_field(layout, input, values, reading.field_start, step.piece)
    }
  }
}
