// The possible ways to split the input into fields, carried forward one piece at a time.
//
// Splits that have reached the same state of the same column have the same future, so only the
// cheapest of them is kept. There's thus at most one split for each state of the recognizers.
import ./layout { Layout, Piece }
import ./quoting { Span }
import ./recognizer { State }
import ./schema { Column }

pub data Split {
  row_start: Int,
  cost: Int = 0,          // how many separators it has taken as text
  is_tied: Bool = false,  // another split got here at the same cost
  column: Int = 0,
  state: State = recognizer.start,  // Free text never leaves this state.
  field_start: Int,
  last_quoted: Int? = none,  // a position in the trail
}

// Whether a row that has got as far as `at` is still within the window.
pub spec fn Split.is_open(self, layout: Layout, at: Int) -> Bool {
  0 <= @row_start <= at <= @row_start + layout.window
}

// Whether two splits are the same, but for knowing of a tie.
spec fn Split.is_like(self, other: Split) -> Bool { self == Split { ..other, is_tied: @is_tied } }

// A field that needs quotes, and the one before it in its row.
type Link { field: Span, previous: Int? }

pub type Splits {
  pub readonly live: List<Split> = [],
  spare: List<Split> = [],
  first_slots: List<Int>,  // by column. Each of its states has a slot.
  positions: List<Int>,    // by slot, where in `live` its split was last put, which may be stale
  trail: List<Link> = [],
}

pub spec fn Splits.are_open(self, layout: Layout, at: Int) -> Bool {
  every split in @live { split.is_open(layout, at) }
}

pub fn Splits.new(columns: [Column]) -> Splits {
  var first_slots = List<Int>(), slot_count = 0
  for column in columns {
    first_slots.push(slot_count)
    slot_count += if column is :typed(values) { values.state_count() } else { recognizer.start + 1 }
  }

  Splits { first_slots, positions: List.filled(slot_count, 0) }
}

pub fn Splits.clear(edit self) {
  @live.clear()
  @trail.clear()
}

pub fn Splits.begin_row(edit self, at: Int) { @keep(Split { row_start: at, field_start: at }) }

// Extends each split over the piece. Returns the cheapest one that's now a whole row, if any is.
pub fn Splits.advance(edit self, layout: Layout, input: [u8], piece: Piece) -> Split? {
  proved require @are_open(layout, piece.start) and layout.is_piece(input, piece)

  claim @are_open(layout, piece.next)
  claim if result is some(row) { row.is_open(layout, piece.next) }

  swap(edit @live, edit @spare)
  @live.clear()

  var finished: Split? = none
  for index in 0..@spare.size {
    invariant @spare == old @live and @are_open(layout, piece.next)
    invariant if finished is some(row) { row.is_open(layout, piece.next) }

    split = @spare[index]
    if piece.next - split.row_start > layout.window { continue }

    (can_end, state_if_continued) = read_piece(layout, input, piece, split)
    if state_if_continued != recognizer.dead {
      @keep(Split { ..split, cost: split.cost + 1, state: state_if_continued })
    }

    is_last_column = split.column == layout.columns.size - 1
    if not can_end or piece.ends_line != is_last_column { continue }

    ended = @end_field(split, piece)
    if is_last_column {
      finished = if finished is some(other) { cheaper(other, ended) } else { ended }
    } else {
      @keep(ended)
    }
  }

  finished
}

// Returns whether the split's field can end after the piece, and its state if it goes on instead.
inline fn read_piece(layout: Layout, input: [u8], piece: Piece, split: Split) -> (Bool, State) {
  :typed(values) = layout.columns[split.column] else return (true, split.state)
  if piece.form is :quoted {
    return (split.state == recognizer.start and values.matches(piece.value(input)), recognizer.dead)
  }

  state = values.run(split.state, piece.value(input))
  continued = if piece.ends_line { recognizer.dead } else { values.step(state, layout.separator) }
  (values.accepts(state), continued)
}

inline fn Splits.end_field(edit self, split: Split, piece: Piece) -> Split {
  var last_quoted = split.last_quoted
  if split.field_start < piece.start or piece.form is :stray {
    field = Span { start: split.field_start, end: piece.end }
    @trail.push(Link { field, previous: last_quoted })
    last_quoted = @trail.size - 1
  }

  column = split.column + 1
  Split { ..split, column, state: recognizer.start, field_start: piece.next, last_quoted }
}

inline fn Splits.keep(edit self, split: Split) {
  claim every index, kept in @live {
    kept.is_like(split) or (index < old @live.size and kept.is_like((old @live)[index]))
  }

  edit position = @positions[@first_slots[split.column] + Int(split.state)]
  if edit @live.get(position) is some(other)
      and other.column == split.column
      and other.state == split.state {
    other = cheaper(other, split)
  } else {
    position = @live.size
    @live.push(split)
  }
}

// Of two splits in one column, the one whose row began later has passed fewer separators. So the
// one that's kept also stays in the window longer, and two that tie began together.
inline fn cheaper(first: Split, second: Split) -> Split {
  claim result.cost == min(first.cost, second.cost)
  claim result.is_like(first) or result.is_like(second)

  // A tie is marked, and is only forgotten along with the split that has it.
  claim if first.cost == second.cost { result.is_tied }
  claim if first.cost < second.cost { result == first }
  claim if second.cost < first.cost { result == second }

  if first.cost == second.cost { return Split { ..first, is_tied: true } }
  if first.cost < second.cost { first } else { second }
}

// Replaces `fields` with those of a finished split that need quotes, in order.
pub fn Splits.list_quoted(self, split: Split, edit fields: List<Span>) {
  fields.clear()
  var link = split.last_quoted
  while link is some(position) {
    fields.push(@trail[position].field)
    link = @trail[position].previous
  }

  fields.reverse()
}
