// The possible ways to split the input into fields, carried forward one piece at a time.
//
// Splits that have reached the same state of the same column have the same future, so only the
// cheapest of them is kept. There's thus at most one split for each state of the recognizers.
part proofs/splits

import ./layout { Layout, Piece }
import ./merged
import ./quoting { Span }
import ./readings { Step, Way, is_row, pieces_of, read }
import ./recognizer { State }
import ./rfc4180
import ./schema { Column }

pub data Split {
  row_start: Int,
  cost: Int = 0,          // how many separators it has taken as text
  is_tied: Bool = false,  // another split got here at the same cost
  column: Int = 0,
  state: State = recognizer.start,  // Free text never leaves this state.
  field_start: Int,
  quotes_row_start: Bool = false,                 // in a description that has its own quotes
  last_quoted: Int? = none,                       // a position in the trail
  steps: ProofOnly<List<Step>> = proof_only([]),  // how it got here
}

// A field that needs quotes, and the one before it in its row.
type Link {
  field: Span,
  previous: Int?,
  all_fields: ProofOnly<List<Span>>,  // of its row, up to this one
}

pub type Splits {
  pub readonly live: List<Split> = [],
  spare: List<Split> = [],
  first_slots: List<Int>,  // by column. Each of its states has a slot.
  positions: List<Int>,    // by slot, where in `live` its split was last put, which may be stale
  trail: List<Link> = [],
  pub readonly pieces: ProofOnly<List<Piece>> = proof_only([]),  // all since it was cleared
  widths: ProofOnly<List<Int>>,                                  // by column, how many slots it has
}
  claim are_slots(@first_slots, @widths, @positions.size) and @positions.size == @widths.sum()
  claim every index, split in @live {
    has_slot(split, @widths) and @positions.get(slot_of(split, @first_slots)) == index
  }
  claim every index, link in @trail {
    (if link.previous is some(previous) { 0 <= previous < index })
      and link.all_fields == fields_at(@trail, link.previous) + [link.field]
  }

pub fn Splits.new(columns: [Column]) -> Splits {
  claim result.is_for(columns)

  spec widths = columns.map(slot_count_of)
  var first_slots = List<Int>(), slot_count = 0
  for column in columns {
    first_slots.push(slot_count)
    slot_count += if column is :typed(values, _) {
      values.state_count()
    } else {
      recognizer.start + 1
    }
  }

  Splits { first_slots, positions: List.filled(slot_count, 0), widths: proof_only(widths) }
}

pub fn Splits.clear(edit self) {
  claim @live == [] and @pieces == [] and @widths == old @widths

  @live.clear()
  @trail.clear()
  @pieces = proof_only([])
}

pub fn Splits.begin_row(edit self, at: Int) {
  proved require @widths.first() is some(width) and width > recognizer.start

  claim @trail == old @trail and @pieces == old @pieces and @widths == old @widths
  claim has_kept(old @live, @live, Split { row_start: at, field_start: at })

  @keep(Split { row_start: at, field_start: at })
}

// Extends each split over the piece. Returns the cheapest one that's now a whole row, if any is.
pub fn Splits.advance(edit self, layout: Layout, input: [u8], piece: Piece) -> Split? {
  proved require @are_current(layout, input, piece.start) and layout.is_piece(input, piece)
  proved require piece.next > 0 and @miss_nothing(layout, input)

  claim @pieces == old @pieces + [piece] and @extends(old self)
  claim @are_current(layout, input, piece.next)
  claim if result is some(row) {
    piece.ends_line and @is_finished(layout, input, row, piece.next)
  }

  // No split is lost, unless another is cheaper or is marked as tied with it.
  claim @miss_nothing(layout, input)
  claim if is_best(none, layout, input, old @pieces) { is_best(result, layout, input, @pieces) }

  swap(edit @live, edit @spare)
  @live.clear()
  @pieces = proof_only(@pieces + [piece])

  var finished: Split? = none
  for index in 0..@spare.size {
    invariant @spare == old @live and @pieces == old @pieces + [piece] and @extends(old self)
    invariant @are_current(layout, input, piece.next)
    invariant if finished is some(row) {
      piece.ends_line and @is_finished(layout, input, row, piece.next)
    }

    invariant every done in @spare[..index] {
      is_carried(done, layout, input, piece, @live, finished)
    }

    split = @spare[index]
    if piece.next - split.row_start > layout.window { continue }

    prove (old self).is_current(layout, input, split, piece.start)
    proof takes_step(layout, input, split.steps, Step { piece, ends_field: false })
    proof takes_step(layout, input, split.steps, Step { piece, ends_field: true })
    (can_end, state_if_continued) = read_piece(layout, input, piece, split.column, split.state)
    if state_if_continued != recognizer.dead {
      spec steps = split.steps + [Step { piece, ends_field: false }]
      continued = Split {
        ..split,
        cost: split.cost + 1,
        state: state_if_continued,
        steps: proof_only(steps),
      }

      prove @is_current(layout, input, continued, piece.next)
      @keep(continued)
    }

    is_last_column = split.column == layout.columns.size - 1
    if not can_end or piece.ends_line != is_last_column { continue }

    ended = @end_field(layout, input, split, piece)
    prove @is_current(layout, input, ended, piece.next)
    if is_last_column {
      finished = if finished is some(other) { cheaper(other, ended) } else { ended }
    } else {
      @keep(ended)
    }
  }

  proof carries_every_way(layout, input, old @pieces, piece, old @live, @live, finished)
  finished
}

// Returns whether a field in this column can end after the piece, and its state if it goes on
// instead.
pub inline fn read_piece(
  layout: Layout,
  input: [u8],
  piece: Piece,
  column: Int,
  from: State,
) -> (Bool, State) {
  proved require layout.is_piece(input, piece)

  claim 0 <= column < layout.columns.size
  claim result.0 == can_end_in(layout.columns[column], from, input, piece)
  claim result.1 == continued_state(layout.columns[column], from, input, piece)

  :typed(values, _) = layout.columns[column] else return (true, from)
  if piece.form is :quoted {
    return (from == recognizer.start and values.matches(piece.value(input)), recognizer.dead)
  }

  state = values.run(from, piece.value(input))
  continued = if piece.ends_line { recognizer.dead } else { values.step(state, layout.separator) }
  (values.accepts(state), continued)
}

inline fn Splits.end_field(
  edit self,
  layout: Layout,
  input: [u8],
  split: Split,
  piece: Piece,
) -> Split {
  proved require if split.last_quoted is some(position) { 0 <= position < @trail.size }
  proved require layout.is_piece(input, piece)

  var last_quoted = split.last_quoted
  if split.field_start < piece.start or piece.form is :stray {
    field = Span { start: split.field_start, end: piece.end, column: split.column }
    spec all_fields = fields_at(@trail, last_quoted) + [field]
    @trail.push(Link { field, previous: last_quoted, all_fields: proof_only(all_fields) })
    last_quoted = @trail.size - 1
  }

  quotes_row_start = split.field_start == piece.start
    and layout.columns[split.column] is :free_text(_)
    and merged.quotes_row_start(layout, input, piece)
  column = split.column + 1
  spec steps = split.steps + [Step { piece, ends_field: true }]
  Split {
    ..split,
    column,
    state: recognizer.start,
    field_start: piece.next,
    quotes_row_start: split.quotes_row_start or quotes_row_start,
    last_quoted,
    steps: proof_only(steps),
  }
}

inline fn Splits.keep(edit self, split: Split) {
  proved require has_slot(split, @widths)

  claim has_kept(old @live, @live, split)
  claim identical(self, Splits { ..old self, live: @live, positions: @positions })

  edit position = @positions[@first_slots[split.column] + Int(split.state)]
  if edit @live.get(position) is some(other)
      and other.column == split.column
      and other.state == split.state {
    other = cheaper(other, split)
  } else {
    position = @live.size
    @live.push(split)
  }
}

// Of two splits in one column, the one whose row began later has passed fewer separators. So the
// one that's kept also stays in the window longer, and two that tie began together.
inline fn cheaper(first: Split, second: Split) -> Split {
  claim result.cost == min(first.cost, second.cost)
  claim if first.column == second.column and first.state == second.state {
    result.standing().outdoes(first.standing()) and result.standing().outdoes(second.standing())
  }

  claim result.is_like(first) or result.is_like(second)

  // A tie is marked, and is only forgotten along with the split that has it.
  claim if first.cost == second.cost { result.is_tied }
  claim if first.cost < second.cost { result == first }
  claim if second.cost < first.cost { result == second }

  if first.cost == second.cost { return Split { ..first, is_tied: true } }
  if first.cost < second.cost { first } else { second }
}

// Replaces `fields` with those of a finished split that need quotes, in order.
pub fn Splits.list_quoted(self, split: Split, edit fields: List<Span>) {
  claim fields == @quoted_fields(split)

  fields.clear()
  var link = split.last_quoted
  while link is some(position) {
    invariant fields_at(@trail, link) + fields.reversed() == @quoted_fields(split)

    fields.push(@trail[position].field)
    link = @trail[position].previous
  }

  fields.reverse()
}
