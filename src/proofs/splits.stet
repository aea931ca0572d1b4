part of splits

// ## What holds of the splits between pieces

// Whether a row that has got as far as `at` is still within the window.
pub spec fn Split.is_open(self, layout: Layout, at: Int) -> Bool {
  0 <= @row_start <= at <= @row_start + layout.window
}

// Whether two splits are the same, but for knowing of a tie.
spec fn Split.is_like(self, other: Split) -> Bool { self == Split { ..other, is_tied: @is_tied } }

// Whether a split of the row at offset 0 has the place, cost and quotes that its steps give.
pub spec fn Splits.is_sound(self, layout: Layout, input: [u8], split: Split) -> Bool {
  if split.last_quoted is some(position) and not (0 <= position < @trail.size) { return false }
  split.row_start > 0
    or (read(layout, input, split.steps) is some(reading)
      and standing(layout, input, split.steps) == Standing { ..split.standing(), is_tied: false }
      and reading.field_start == split.field_start
      and (if reading.holds_row_start {
        split.quotes_row_start or merged.has_row_start(layout, input, reading.spans)
      })
      and reading.spans == fields_at(@trail, split.last_quoted))
}

// Whether the split is sound, and has been carried over all the pieces, which end at `at`.
pub spec fn Splits.is_current(self, layout: Layout, input: [u8], split: Split, at: Int) -> Bool {
  split.is_open(layout, at)
    and (split.row_start == 0 or input.get(split.row_start - 1) == '\n')
    and @is_sound(layout, input, split)
    and if split.row_start == 0 {
      pieces_of(split.steps) == @pieces and end_of(split.steps) == at
    }
}

pub spec fn Splits.is_finished(self, layout: Layout, input: [u8], split: Split, at: Int) -> Bool {
  split.column == layout.columns.size
    and split.state == recognizer.start
    and @is_current(layout, input, split, at)
}

// The fields that a finished split would have quoted.
pub spec fn Splits.quoted_fields(self, split: Split) -> [Span] {
  fields_at(@trail, split.last_quoted)
}

// Whether it has the same slots, and nothing in the trail was changed or removed.
pub spec fn Splits.extends(self, earlier: Splits) -> Bool {
  earlier.trail.is_prefix_of(@trail) and @widths == earlier.widths
}

pub spec fn Splits.are_current(self, layout: Layout, input: [u8], at: Int) -> Bool {
  @is_for(layout.columns)
    and (at == 0) == (@pieces.size == 0)
    and every split in @live { @is_current(layout, input, split, at) }
}

// Whether each way to begin a row with the pieces so far is outdone by a live split.
pub spec fn Splits.miss_nothing(self, layout: Layout, input: [u8]) -> Bool {
  covers_every_way(@live, layout, input, @pieces)
}

// Whether the row outdoes every way to make one of the pieces. If it's none, there's no such way.
pub spec fn is_best(row: Split?, layout: Layout, input: [u8], pieces: [Piece]) -> Bool {
  every way: Way {
    if pieces_of(way.steps).is_prefix_of(pieces) and is_row(layout, input, way.steps) {
      way.steps.size == pieces.size
        and row is some(best)
        and standing(layout, input, way.steps) is some(other)
        and best.standing().outdoes(other)
    }
  }
}

// The fields that a link stands for, with those before it.
spec fn fields_at(trail: [Link], link: Int?) -> [Span] {
  if link is some(position) and 0 <= position < trail.size {
    trail[position].all_fields
  } else {
    []
  }
}

// Whether `after` has only the splits of `before` and the new one, and covers all that they did.
spec fn has_kept(before: [Split], after: [Split], split: Split) -> Bool {
  (every index, kept in after {
    kept.is_like(split) or (index < before.size and kept.is_like(before[index]))
  })
    and covers(after, split.standing())
    and every other: Standing {
      if covers(before, other) { covers(after, other) }
    }
}

// ## What the search keeps of some steps

// All that a split's future depends on, and how it got there.
pub spec data Standing { column: Int, state: State, cost: Int, is_tied: Bool, steps: List<Step> }

spec fn Split.standing(self) -> Standing {
  Standing { column: @column, state: @state, cost: @cost, is_tied: @is_tied, steps: @steps }
}

pub spec fn end_of(steps: [Step]) -> Int { steps.last()?.piece.next else 0 }

// Where these steps stand, or none if no row can begin with them.
pub spec fn standing(layout: Layout, input: [u8], steps: [Step]) -> Standing? {
  reading = try read(layout, input, steps)
  column = reading.values.size
  state = if layout.columns.get(column) is some(:typed(values, _)) {
    values.state_after(recognizer.start, input[reading.field_start..reading.end])
  } else {
    recognizer.start
  }

  if state == recognizer.dead { return none }
  Standing { column, state, cost: steps.size - column, is_tied: false, steps }
}

pub spec fn can_end_in(column: Column, state: State, input: [u8], piece: Piece) -> Bool {
  :typed(values, _) = column else return true
  if piece.form is :quoted and state != recognizer.start { return false }
  values.is_final(values.state_after(state, piece.inside(input)))
}

pub spec fn continued_state(column: Column, state: State, input: [u8], piece: Piece) -> State {
  :typed(values, _) = column else return state
  if piece.ends_line or piece.form is :quoted { return recognizer.dead }
  values.state_after(values.state_after(state, piece.inside(input)), [input.get(piece.end) else 0])
}

// What the search makes of one more step.
pub spec fn Standing.after(self, layout: Layout, input: [u8], step: Step) -> Standing? {
  column = try layout.columns.get(@column)
  steps = @steps + [step]
  if step.ends_field {
    is_last = @column == layout.columns.size - 1
    if not can_end_in(column, @state, input, step.piece) or step.piece.ends_line != is_last {
      return none
    }

    return Standing { ..self, column: @column + 1, state: recognizer.start, steps }
  }

  state = continued_state(column, @state, input, step.piece)
  if state == recognizer.dead { none } else { Standing { ..self, state, cost: @cost + 1, steps } }
}

// A recognizer's state is all that has to be kept of a field's earlier pieces.
proof fn state_stands_for_field(
  layout: Layout,
  input: [u8],
  values: recognizer.Recognizer,
  kind: schema.Kind,
  start: Int,
  piece: Piece,
) {
  require 0 <= start <= piece.start and layout.is_piece(input, piece)

  spec state = values.state_after(recognizer.start, input[start..piece.start])
  spec field = input[start..piece.end]
  spec value = if start == piece.start and piece.form is not :stray {
    rfc4180.value_of(field)
  } else {
    field
  }

  claim can_end_in(:typed(values, kind), state, input, piece) == values.recognizes(value)
  claim piece.ends_line
    or continued_state(:typed(values, kind), state, input, piece)
      == values.state_after(recognizer.start, input[start..piece.next])

  recognizer.reads_in_parts(
    values,
    recognizer.start,
    input[start..piece.start],
    input[piece.start..piece.end],
  )
}

// The search's step agrees with reading all of the steps again.
pub proof fn takes_step(layout: Layout, input: [u8], steps: [Step], step: Step) {
  claim standing(layout, input, steps + [step])
    == if standing(layout, input, steps) is some(before)
        and step.piece.start == end_of(steps)
        and layout.is_piece(input, step.piece) {
          before.after(layout, input, step)
        } else {
          none
        }

  claim pieces_of(steps + [step]) == pieces_of(steps) + [step.piece]
  claim (steps + [step])[..steps.size] == steps

  if read(layout, input, steps) is some(reading) {
    if layout.columns.get(reading.values.size) is some(:typed(values, kind))
        and step.piece.start == reading.end
        and layout.is_piece(input, step.piece) {
      state_stands_for_field(layout, input, values, kind, reading.field_start, step.piece)
    }
  }
}

// ## No way is missed

// Whether `other` can be dropped for this one, which is cheaper, or is marked as tied, or is it.
spec fn Standing.outdoes(self, other: Standing) -> Bool {
  @column == other.column
    and @state == other.state
    and (@cost < other.cost or (@cost == other.cost and (@is_tied or self == other)))
}

spec fn covers(live: [Split], other: Standing) -> Bool {
  any split in live { split.standing().outdoes(other) }
}

spec fn covers_every_way(live: [Split], layout: Layout, input: [u8], pieces: [Piece]) -> Bool {
  every way: Way {
    if pieces_of(way.steps) == pieces
        and end_of(way.steps) <= layout.window
        and standing(layout, input, way.steps) is some(other)
        and other.column < layout.columns.size {
      covers(live, other)
    }
  }
}

spec fn is_placed(next: Standing?, layout: Layout, live: [Split], finished: Split?) -> Bool {
  other = next else return true
  if other.column < layout.columns.size { return covers(live, other) }
  finished is some(row) and row.standing().outdoes(other)
}

// Whether both of the split's steps over the piece have been taken into account.
spec fn is_carried(
  split: Split,
  layout: Layout,
  input: [u8],
  piece: Piece,
  live: [Split],
  finished: Split?,
) -> Bool {
  continued = split.standing().after(layout, input, Step { piece, ends_field: false })
  ended = split.standing().after(layout, input, Step { piece, ends_field: true })
  piece.next > layout.window
    or (is_placed(continued, layout, live, finished) and is_placed(ended, layout, live, finished))
}

proof fn carries_way(
  layout: Layout,
  input: [u8],
  pieces: [Piece],
  piece: Piece,
  before: [Split],
  after: [Split],
  finished: Split?,
  steps: [Step],
) {
  require covers_every_way(before, layout, input, pieces)
  require every split in before { is_carried(split, layout, input, piece, after, finished) }
  require pieces_of(steps) == pieces + [piece] and end_of(steps) <= layout.window
  claim is_placed(standing(layout, input, steps), layout, after, finished)

  earlier = Way { steps: steps[..steps.size - 1] }
  step = steps[steps.size - 1]
  takes_step(layout, input, earlier.steps, step)
}

proof fn carries_every_way(
  layout: Layout,
  input: [u8],
  pieces: [Piece],
  piece: Piece,
  before: [Split],
  after: [Split],
  finished: Split?,
) {
  require covers_every_way(before, layout, input, pieces)
  require every split in before { is_carried(split, layout, input, piece, after, finished) }

  claim covers_every_way(after, layout, input, pieces + [piece])
  claim if is_best(none, layout, input, pieces) {
    is_best(finished, layout, input, pieces + [piece])
  }

  prove every way: Way {
    if pieces_of(way.steps) == pieces + [piece] and end_of(way.steps) <= layout.window {
      is_placed(standing(layout, input, way.steps), layout, after, finished)
    }
  } by {
    carries_way(layout, input, pieces, piece, before, after, finished, way.steps)
  }
}

// A best row that isn't marked as tied is the only one.
pub proof fn untied_is_only_row(splits: Splits, layout: Layout, input: [u8], row: Split, at: Int) {
  require splits.is_current(layout, input, row, at) and is_best(row, layout, input, splits.pieces)
  require row.row_start == 0
  claim row.is_tied or readings.is_only_row(layout, input, row.steps)
}

// ## There's at most one split for each slot

spec fn slot_count_of(column: Column) -> Int {
  if column is :typed(values, _) { values.state_count() } else { recognizer.start + 1 }
}

// Whether each column has its own run of slots, with one for each of its states.
spec fn are_slots(first_slots: [Int], widths: [Int], count: Int) -> Bool {
  first_slots.size == widths.size
    and (every column, first in first_slots { 0 <= first and first + widths[column] <= count })
    and every later, first in first_slots {
      every column in 0..later { first_slots[column] + widths[column] <= first }
    }
}

spec fn has_slot(split: Split, widths: [Int]) -> Bool {
  0 <= split.column < widths.size and split.state < widths[split.column]
}

spec fn slot_of(split: Split, first_slots: [Int]) -> Int {
  (first_slots.get(split.column) else 0) + Int(split.state)
}

pub spec fn Splits.is_for(self, columns: [Column]) -> Bool {
  @widths.size == columns.size
    and every index, column in columns { @widths[index] == slot_count_of(column) }
}

// The set of splits is bounded by the columns alone.
pub proof fn splits_are_bounded(splits: Splits, columns: [Column]) {
  require splits.is_for(columns)
  claim splits.live.size <= columns.sum(slot_count_of)

  pigeonhole_in_range(
    splits.live,
    split => slot_of(split, splits.first_slots),
    0,
    splits.positions.size,
  )
}
