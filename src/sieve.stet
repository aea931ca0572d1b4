// Looks at all the splits of a row's lines, and drops those that break a limit. The search has
// already said which lines those are, and knows nothing of limits.
part proofs/sieve

import ./broken_lines
import ./layout { Layout, Piece }
import ./limits { Limits, Tally }
import ./merged
import ./numbers
import ./quoting { Span }
import ./readings { Step, Way, has_cut, is_row, pieces_of, read }
import ./recognizer { State }
import ./rfc4180
import ./splits { read_piece }

// One split of the pieces so far, which also stands for all the others in its slot.
pub data Path {
  slot: Slot = Slot {},
  start: Tally = Tally(),   // where its field begins
  quoted: List<Span> = [],  // the fields that need quotes
  places: List<Span> = [],  // the codes, dates and amounts
  cost: Int = 0,
  joins_quoted_field: Bool = false,  // It makes one part of a longer description.
  keeps_limits: Bool = true,         // If it doesn't, none of the others does.
  rival: Tally? = none,              // the latest start of any other that keeps them
  risk: Risk = Risk {},
  steps: ProofOnly<List<Step>> = proof_only([]),
}

// Splits in one slot fit the columns in the same ways from here on. A field that has no piece yet
// is kept apart, as it may turn out to be empty or in its own quotes.
pub data Slot { column: Int = 0, state: State = recognizer.start, has_piece: Bool = false }

// What's true of any of the splits that a path stands for, whatever limits they break. All but
// `is_doubtful` is about the field that they're reading, which may begin at another place in each.
pub data Risk {
  // Two put a typed value in different places, or one has a description that cuts a number or holds
  // the start of a row.
  is_doubtful: Bool = false,
  has_comma: Bool = false,       // The field has a comma so far.
  follows_number: Bool = false,  // The comma between an amount and the field may be in a number.

  // A description that goes past this offset holds the start of a row, in the split where it began
  // first. This is only set once the field has a piece.
  clear_end: Int = 0,
  first_start: ProofOnly<Int> = proof_only(0),  // the earliest offset at which the field begins
}

// Whether the path is a split of the first `size` bytes, and says enough of all the others.
pub spec fn Path.tells_all(self, layout: Layout, input: [u8], size: Int) -> Bool {
  readings.is_repair(layout, input, @steps, size, @quoted)
    and @cost == @steps.size - layout.columns.size
    and read(layout, input, @steps) is some(own)
    and own.keeps_limits == @keeps_limits
    and every way: Way {
      if pieces_of(way.steps).is_prefix_of(pieces_of(@steps)) and is_row(layout, input, way.steps) {
        way.steps.size == @steps.size
          and read(layout, input, way.steps) is some(other)
          and (@risk.is_doubtful
            or (other.places == own.places
              and not other.holds_row_start
              and not has_cut(layout, input[..size], other.spans)))
          and if other.keeps_limits {
            @keeps_limits and (way.steps == @steps or @rival is not none)
          }
      }
    }
}

// Returns the path that stands for every split of the first `size` bytes, which make a row.
pub fn sift(layout: Layout, input: [u8], size: Int) -> Path {
  proved require size <= layout.window

  claim result.tells_all(layout, input, size)

  spec scene = Scene { layout, input, size }
  spec var pieces = List<Piece>()
  var paths: List<Path> = [Path {}], start = Tally(), line_start = 0

  // Some split has reached each column before `next_column`, and each of those has its
  // `Risk.clear_end` here.
  var next_column = 0, clear_ends = List<Int>()
  loop {
    invariant are_sound(paths, scene, pieces) and covers_every_way(paths, scene, pieces)
    invariant clear_ends.size == next_column

    // No description that begins from here on holds a row's start before its column's clear end.
    invariant every column, end in clear_ends { scene.is_clear(column, start.at, end) }

    // The first row that's found is the shortest.
    invariant makes_no_row(scene, pieces)

    // The first split to reach a description can go on to end it wherever any other does. So one
    // look from there does for all of them.
    if paths.any(path => path.slot.column == next_column) {
      is_text = layout.columns[next_column] is :free_text(_)
      clear_ends.push(if is_text { merged.clear_end(layout, input, start.at, size) } else { size })
      next_column += 1
    }

    piece = broken_lines.piece_of_line(layout, input, line_start, start.at)
      else panic("a row fits in the window")
    end = start.up_to(piece.end, input, layout.separator)
    start = end.up_to(piece.next, input, layout.separator)
    cell = Cell { piece, end, next: start, row_size: size, earlier: proof_only(pieces) }
    paths = advance(layout, input, paths, cell, clear_ends)
    if paths.find_where(path => path.slot.column == layout.columns.size) is some(index) {
      if piece.next != size { panic("the search found the shortest row") }
      proof finished_path_tells_all(scene, pieces, piece, paths, index)
      return paths.swap_remove(index)
    }

    spec pieces = pieces + [piece]
    if piece.ends_line { line_start = piece.next }
  }
}

// A piece, with the tallies at its end and after its separator.
data Cell { piece: Piece, end: Tally, next: Tally, row_size: Int, earlier: ProofOnly<List<Piece>> }

// Extends each path over the piece.
fn advance(
  layout: Layout,
  input: [u8],
  take paths: List<Path>,
  cell: Cell,
  clear_ends: [Int],
) -> List<Path> {
  spec scene = Scene { layout, input, size: cell.row_size }
  proved require cell.is_next(scene) and are_sound(paths, scene, cell.earlier)
  proved require covers_every_way(paths, scene, cell.earlier)
  proved require every column, end in clear_ends { scene.is_clear(column, cell.piece.start, end) }

  spec pieces = cell.earlier + [cell.piece]
  claim have_own_slots(result) and are_sound(result, scene, pieces)
  claim covers_every_way(result, scene, pieces)

  prefix: ProofOnly<Prefix> = proof_only(Prefix { scene, pieces })
  var next = List<Path>()
  next.reserve(2 * paths.size)
  for index, path in take paths {
    // No split is lost: each that an earlier path stood for is covered, whichever step it takes.
    invariant every done in (old paths)[..index] { is_carried(done, scene, cell.piece, next) }

    (can_end, state) = read_piece(layout, input, cell.piece, path.slot.column, path.slot.state)
    if can_end and cell.piece.ends_line == (path.slot.column == layout.columns.size - 1) {
      keep(edit next, path.ended(layout, input, cell), prefix)
    }

    if state != recognizer.dead {
      clear_end = clear_ends[path.slot.column]
      keep(edit next, path.continued(layout, input, cell, state, clear_end), prefix)
    }
  }

  proof carries_every_way(scene, cell.earlier, cell.piece, old paths, next)
  next
}

// The path with the piece, and the separator after it, as part of its field.
fn Path.continued(
  take self,
  layout: Layout,
  input: [u8],
  cell: Cell,
  state: State,
  clear_end: Int,
) -> Path {
  spec scene = Scene { layout, input, size: cell.row_size }
  proved require cell.is_next(scene) and @is_sound(scene, cell.earlier) and state != recognizer.dead
  proved require layout.columns.get(@slot.column) is some(column)
    and state == splits.continued_state(column, @slot.state, input, cell.piece)
  proved require scene.is_clear(@slot.column, cell.piece.start, clear_end)

  claim result.is_sound(scene, cell.earlier + [cell.piece])
  claim every way: Trace {
    if (old self).stands_for(way) and way.is_before(cell.piece) {
      result.stands_for(way.continued(scene, cell.piece, state))
    }
  }

  piece = cell.piece
  proof traces_step(scene, @steps, Step { piece, ends_field: false })
  risk = @risk.continued(input[..cell.row_size], @slot, piece, clear_end)
  begins_badly = layout.columns[@slot.column].limits().is_trimmed and input.get(@start.at) == ' '
  Path {
    ..self,
    slot: Slot { column: @slot.column, state, has_piece: @start.at < piece.next },
    cost: @cost + 1,
    joins_quoted_field: @joins_quoted_field or piece.form is :quoted,
    keeps_limits: @keeps_limits and not begins_badly,
    risk,
    steps: proof_only(@steps + [Step { piece, ends_field: false }]),
  }
}

// The path with the piece as the last of its field.
fn Path.ended(self, layout: Layout, input: [u8], cell: Cell) -> Path {
  spec scene = Scene { layout, input, size: cell.row_size }
  proved require cell.is_next(scene) and @is_sound(scene, cell.earlier)
  proved require layout.columns.get(@slot.column) is some(column)
    and splits.can_end_in(column, @slot.state, input, cell.piece)
    and cell.piece.ends_line == (@slot.column == layout.columns.size - 1)

  claim result.is_sound(scene, cell.earlier + [cell.piece])
  claim every way: Trace {
    if @stands_for(way) and way.is_before(cell.piece) {
      result.stands_for(way.ended(scene, cell.piece))
    }
  }

  piece = cell.piece
  proof traces_step(scene, @steps, Step { piece, ends_field: true })
  proof later_starts_are_allowed(scene, @slot.column, @start.at, piece.end)
  proof later_starts_are_allowed(scene, @slot.column, @rival?.at else @start.at, piece.end)
  column = @slot.column
  field = Span { start: @start.at, end: piece.end, column }
  is_text = layout.columns[column] is :free_text(_)
  needs_quotes = @slot.has_piece or piece.form is :stray
  has_own_quotes = piece.form is :quoted and not @slot.has_piece
  limits = if has_own_quotes { Limits {} } else { layout.columns[column].limits() }
  has_rival = @rival is some(rival) and limits.are_kept(input, layout.separator, rival, cell.end)
  risk = @risk.ended(layout, input, @slot, cell)
  Path {
    slot: Slot { column: column + 1 },
    start: cell.next,
    quoted: if needs_quotes { @quoted + [field] } else { @quoted },
    places: if is_text { @places } else { @places + [field] },
    cost: @cost,
    joins_quoted_field: @joins_quoted_field or (piece.form is :quoted and not has_own_quotes),
    keeps_limits: @keeps_limits and limits.are_kept(input, layout.separator, @start, cell.end),
    rival: if has_rival { cell.next } else { none },
    risk,
    steps: proof_only(@steps + [Step { piece, ends_field: true }]),
  }
}

// The risk with the piece, and the separator after it, as part of the slot's field.
inline fn Risk.continued(self, row: [u8], slot: Slot, piece: Piece, clear_end: Int) -> Risk {
  Risk {
    ..self,
    has_comma: @has_comma or row[piece.start..piece.next].has(','),
    clear_end: if slot.has_piece { @clear_end } else { clear_end },
  }
}

// The risk once the slot's field has ended with the cell's piece. Both of the checks that the sieve
// makes of a description are here.
inline fn Risk.ended(self, layout: Layout, input: [u8], slot: Slot, cell: Cell) -> Risk {
  proved require layout.is_piece(input, cell.piece)

  row = input[..cell.row_size]
  last = cell.piece
  is_text = layout.columns[slot.column] is :free_text(_)
  cuts_number = is_text
    and (@has_comma or row[last.start..last.end].has(','))
    and (@follows_number or numbers.joins_amount(layout, row, slot.column + 1, last.end))
  holds_row_start = is_text
    and if slot.has_piece {
      last.end > @clear_end
    } else {
      merged.quotes_row_start(layout, input, last)
    }

  Risk {
    is_doubtful: @is_doubtful or cuts_number or holds_row_start,
    follows_number: not last.ends_line and numbers.joins_amount(layout, row, slot.column, last.end),
    first_start: proof_only(last.next),
  }
}

fn keep(edit paths: List<Path>, take path: Path, prefix: ProofOnly<Prefix>) {
  proved require have_own_slots(paths) and are_sound(paths, prefix.scene, prefix.pieces)
  proved require path.is_sound(prefix.scene, prefix.pieces)

  claim have_own_slots(paths) and are_sound(paths, prefix.scene, prefix.pieces)
  claim every other: Trace {
    if covers(old paths, other) or path.stands_for(other) { covers(paths, other) }
  }

  if paths.find_last_where(other => other.slot == path.slot) is some(index) {
    paths[index].absorb(path, prefix)
  } else {
    paths.push(path)
  }
}

// A description that keeps its limits still does if it begins later, so long as it begins well. So
// the latest start tells whether any split is left, and the next latest whether several are.
fn Path.absorb(edit self, take other: Path, prefix: ProofOnly<Prefix>) {
  proved require @slot == other.slot
    and @is_sound(prefix.scene, prefix.pieces)
    and other.is_sound(prefix.scene, prefix.pieces)

  claim @slot == old @slot and @is_sound(prefix.scene, prefix.pieces)
  claim every way: Trace {
    if (old self).stands_for(way) or (old other).stands_for(way) { @stands_for(way) }
  }

  is_in_typed_value = @slot.state != recognizer.start
  risk = Risk {
    is_doubtful: @risk.is_doubtful
      or other.risk.is_doubtful
      or @places != other.places
      or (is_in_typed_value and @start.at != other.start.at),
    has_comma: @risk.has_comma or other.risk.has_comma,
    follows_number: @risk.follows_number or other.risk.follows_number,
    clear_end: min(@risk.clear_end, other.risk.clear_end),
    first_start: proof_only(min(@risk.first_start, other.risk.first_start)),
  }

  if other.keeps_limits and (not @keeps_limits or other.start.at > @start.at) {
    swap(edit self, edit other)
  }

  if other.keeps_limits and (@rival?.at else -1) < other.start.at { @rival = other.start }
  @risk = risk
}
