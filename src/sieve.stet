// Looks at all the splits of a row's lines, and drops those that break a limit. The search has
// already said which lines those are, and knows nothing of limits.
import ./layout { Layout, Piece }
import ./limits { Limits, Tally }
import ./numbers
import ./quoting { Span }
import ./readings { Step }
import ./recognizer { State }
import ./splits { read_piece }

// One split of the pieces so far, which also stands for all the others in its slot.
pub data Path {
  slot: Slot = Slot {},
  start: Tally = Tally(),   // where its field begins
  quoted: List<Span> = [],  // the fields that need quotes
  places: List<Span> = [],  // the codes, dates and amounts
  cost: Int = 0,
  joins_quoted_field: Bool = false,  // It makes one part of a longer description.
  keeps_limits: Bool = true,         // If it doesn't, none of the others does.
  rival: Tally? = none,              // the latest start of any other that keeps them
  risk: Risk = Risk {},
  steps: ProofOnly<List<Step>> = proof_only([]),
}

// Splits in one slot fit the columns in the same ways from here on. A field that has no piece yet
// is kept apart, as it may turn out to be empty or in its own quotes.
pub data Slot { column: Int = 0, state: State = recognizer.start, has_piece: Bool = false }

// What's true of any of the splits that a path stands for, whatever limits they break.
pub data Risk {
  is_doubtful: Bool = false,     // Two have different places, or one has cut a number.
  has_comma: Bool = false,       // in its field so far
  follows_number: Bool = false,  // The comma between that field and an amount may be in a number.
}

// Returns the path that stands for every split of the first `size` bytes, which make a row.
pub fn sift(layout: Layout, input: [u8], size: Int) -> Path {
  var paths: List<Path> = [Path {}], start = Tally(), line_start = 0
  loop {
    piece = layout.piece_of_line(input, line_start, start.at) else panic("a row fits in the window")
    end = start.up_to(piece.end, input, layout.separator)
    start = end.up_to(piece.next, input, layout.separator)
    paths = advance(layout, input, size, paths, Cell { piece, end, next: start })
    if not piece.ends_line { continue }

    if paths.find_where(path => path.slot.column == layout.columns.size) is some(index) {
      if piece.next != size { panic("the search found the shortest row") }
      return paths.swap_remove(index)
    }

    line_start = piece.next
  }
}

// A piece, with the tallies at its end and after its separator.
data Cell { piece: Piece, end: Tally, next: Tally }

fn advance(
  layout: Layout,
  input: [u8],
  size: Int,
  take paths: List<Path>,
  cell: Cell,
) -> List<Path> {
  var next = List<Path>()
  for path in take paths {
    (can_end, state) = read_piece(layout, input, cell.piece, path.slot.column, path.slot.state)
    if can_end and cell.piece.ends_line == (path.slot.column == layout.columns.size - 1) {
      keep(edit next, path.ended(layout, input, size, cell))
    }

    if state != recognizer.dead {
      keep(edit next, path.continued(layout, input, cell.piece, state))
    }
  }

  next
}

// The path with the piece, and the separator after it, as part of its field.
fn Path.continued(take self, layout: Layout, input: [u8], piece: Piece, state: State) -> Path {
  begins_badly = layout.columns[@slot.column].limits().is_trimmed and input.get(@start.at) == ' '
  Path {
    ..self,
    slot: Slot { column: @slot.column, state, has_piece: true },
    cost: @cost + 1,
    joins_quoted_field: @joins_quoted_field or piece.form is :quoted,
    keeps_limits: @keeps_limits and not begins_badly,
    risk: Risk { ..@risk, has_comma: @risk.has_comma or input[piece.start..piece.next].has(',') },
    steps: proof_only(@steps + [Step { piece, ends_field: false }]),
  }
}

// The path with the piece as the last of its field.
fn Path.ended(self, layout: Layout, input: [u8], size: Int, cell: Cell) -> Path {
  piece = cell.piece
  column = @slot.column
  field = Span { start: @start.at, end: piece.end, column }
  is_text = layout.columns[column] is :free_text(_)
  needs_quotes = @slot.has_piece or piece.form is :stray
  limits = if piece.form is :quoted and not needs_quotes {
    Limits {}
  } else {
    layout.columns[column].limits()
  }

  has_rival = @rival is some(rival) and limits.are_kept(input, layout.separator, rival, cell.end)
  Path {
    slot: Slot { column: column + 1 },
    start: cell.next,
    quoted: if needs_quotes { @quoted + [field] } else { @quoted },
    places: if is_text { @places } else { @places + [field] },
    cost: @cost,
    joins_quoted_field: @joins_quoted_field or (piece.form is :quoted and needs_quotes),
    keeps_limits: @keeps_limits and limits.are_kept(input, layout.separator, @start, cell.end),
    rival: if has_rival { cell.next } else { none },
    risk: @risk.after_field(layout, input[..size], column, piece),
    steps: proof_only(@steps + [Step { piece, ends_field: true }]),
  }
}

fn Risk.after_field(self, layout: Layout, row: [u8], column: Int, last: Piece) -> Risk {
  cuts_number = layout.columns[column] is :free_text(_)
    and (@has_comma or row[last.start..last.end].has(','))
    and (@follows_number or numbers.joins_amount(layout, row, column + 1, last.end))
  Risk {
    is_doubtful: @is_doubtful or cuts_number,
    follows_number: not last.ends_line and numbers.joins_amount(layout, row, column, last.end),
  }
}

fn keep(edit paths: List<Path>, take path: Path) {
  index = paths.find_last_where(other => other.slot == path.slot) else return paths.push(path)
  paths.push(merged(paths.swap_remove(index), path))
}

// A description that keeps its limits still does if it begins later, so long as it begins well. So
// the latest start tells whether any split is left, and the next latest whether several are.
fn merged(take first: Path, take second: Path) -> Path {
  is_in_typed_value = first.slot.state != recognizer.start
  risk = Risk {
    is_doubtful: first.risk.is_doubtful
      or second.risk.is_doubtful
      or first.places != second.places
      or (is_in_typed_value and first.start.at != second.start.at),
    has_comma: first.risk.has_comma or second.risk.has_comma,
    follows_number: first.risk.follows_number or second.risk.follows_number,
  }

  if not second.keeps_limits { return Path { ..first, risk } }
  if not first.keeps_limits { return Path { ..second, risk } }
  if first.start.at < second.start.at {
    Path { ..second, rival: later(second.rival, first.start), risk }
  } else {
    Path { ..first, rival: later(first.rival, second.start), risk }
  }
}

fn later(rival: Tally?, start: Tally) -> Tally {
  if rival is some(other) and other.at > start.at { other } else { start }
}
