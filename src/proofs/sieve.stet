part of sieve

// ## What the sieve has to know of some steps

// The row is the first `size` bytes of the input.
spec data Scene { layout: Layout, input: List<u8>, size: Int }

spec fn Scene.row(self) -> [u8] { @input.slice(0, @size) else [] }

spec fn Scene.limits(self, column: Int) -> Limits {
  if @layout.columns.get(column) is some(:free_text(limits)) { limits } else { Limits {} }
}

spec fn Scene.begins_badly(self, column: Int, start: Int) -> Bool {
  @limits(column).is_trimmed and @input.get(start) == ' '
}

spec fn Scene.allows(self, column: Int, start: Int, end: Int) -> Bool {
  @limits(column).allow(@input.slice(start, end) else [], @layout.separator)
}

spec fn Scene.is_clear(self, column: Int, start: Int, end: Int) -> Bool {
  if @layout.columns.get(column) is some(:free_text(_)) {
    merged.is_clear(@layout, @input, start, end)
  }
}

// A split of the input up to `end`, whose field so far begins at `start`.
spec data Trace {
  column: Int,
  state: State,
  start: Int,
  end: Int,
  spans: List<Span>,
  places: List<Span>,
  keeps_limits: Bool,
  has_cut: Bool,
  holds_row_start: Bool,
  has_comma: Bool,
  follows_number: Bool,
  steps: List<Step>,
}

spec fn Scene.trace(self, steps: [Step]) -> Trace? {
  opaque

  claim if result is some(way) {
    way.steps == steps
      and 0 <= way.start <= way.end <= @input.size
      and way.end == splits.end_of(steps)
      and 0 <= way.column <= @layout.columns.size
      and (way.state != recognizer.start)
        == (@layout.columns.get(way.column) is some(:typed(_, _)) and way.start < way.end)
      and if way.keeps_limits and way.start < way.end { not @begins_badly(way.column, way.start) }
  }

  reading = try read(@layout, @input, steps)
  standing = try splits.standing(@layout, @input, steps)
  column = standing.column
  start = reading.field_start
  Trace {
    column,
    state: standing.state,
    start,
    end: reading.end,
    spans: reading.spans,
    places: reading.places,
    keeps_limits: reading.keeps_limits
      and not (start < reading.end and @begins_badly(column, start)),
    has_cut: has_cut(@layout, @row(), reading.spans),
    holds_row_start: reading.holds_row_start,
    has_comma: numbers.has_comma(@row(), start, reading.end),
    follows_number: column < @layout.columns.size
      and numbers.is_in_amount(@layout, @row(), column - 1, start - 1),
    steps,
  }
}

spec fn Trace.is_before(self, piece: Piece) -> Bool { 0 <= @start <= @end == piece.start }

spec fn Trace.continued(self, scene: Scene, piece: Piece, state: State) -> Trace {
  Trace {
    ..self,
    state,
    end: piece.next,
    keeps_limits: @keeps_limits and not scene.begins_badly(@column, @start),
    has_comma: @has_comma or numbers.has_comma(scene.row(), piece.start, piece.next),
    steps: @steps + [Step { piece, ends_field: false }],
  }
}

spec fn Trace.ended(self, scene: Scene, piece: Piece) -> Trace {
  if not (0 <= @start <= piece.end and 0 <= @column < scene.layout.columns.size) { return self }
  field = Span { start: @start, end: piece.end, column: @column }
  is_text = scene.layout.columns.get(@column) is some(:free_text(_))
  needs_quotes = @start < @end or piece.form is :stray
  cuts_number = is_text
    and (@has_comma or numbers.has_comma(scene.row(), piece.start, piece.end))
    and (@follows_number or numbers.is_in_amount(scene.layout, scene.row(), @column + 1, piece.end))
  bytes = scene.input.slice(@start, piece.end) else []
  value = if needs_quotes { bytes } else { rfc4180.value_of(bytes) }
  Trace {
    column: @column + 1,
    state: recognizer.start,
    start: piece.next,
    end: piece.next,
    spans: if needs_quotes { @spans + [field] } else { @spans },
    places: if is_text { @places } else { @places + [field] },
    keeps_limits: @keeps_limits
      and ((piece.form is :quoted and not needs_quotes)
        or scene.allows(@column, @start, piece.end)),
    has_cut: @has_cut or (needs_quotes and cuts_number),
    holds_row_start: @holds_row_start or (is_text and merged.holds_row_start(scene.layout, value)),
    has_comma: false,
    follows_number: not piece.ends_line
      and numbers.is_in_amount(scene.layout, scene.row(), @column, piece.end),
    steps: @steps + [Step { piece, ends_field: true }],
  }
}

spec fn Trace.after(self, scene: Scene, step: Step) -> Trace? {
  column = try scene.layout.columns.get(@column)
  piece = step.piece
  if not step.ends_field {
    state = splits.continued_state(column, @state, scene.input, piece)
    return if state == recognizer.dead { none } else { @continued(scene, piece, state) }
  }

  if not splits.can_end_in(column, @state, scene.input, piece)
      or piece.ends_line != (@column == scene.layout.columns.size - 1) {
    return none
  }

  @ended(scene, piece)
}

// One more step agrees with reading all of them again.
proof fn traces_step(scene: Scene, steps: [Step], step: Step) {
  require step.piece.start == splits.end_of(steps)
    and scene.layout.is_piece(scene.input, step.piece)
  claim scene.trace(steps + [step])
    == if scene.trace(steps) is some(way) { way.after(scene, step) } else { none }
  claim pieces_of(steps + [step]) == pieces_of(steps) + [step.piece]

  splits.takes_step(scene.layout, scene.input, steps, step)
  if scene.trace(steps) is some(way) and scene.trace(steps + [step]) is some(next) {
    if step.ends_field { traces_end(scene, way, step.piece, next) }
  }
}

proof fn traces_end(scene: Scene, way: Trace, piece: Piece, next: Trace) {
  require scene.trace(way.steps) == way
    and scene.trace(way.steps + [Step { piece, ends_field: true }]) == next
  claim next == way.ended(scene, piece)

  prove (way.steps + [Step { piece, ends_field: true }])[..way.steps.size] == way.steps
  prove piece.start == way.end and scene.layout.is_piece(scene.input, piece)

  spec expected = way.ended(scene, piece)
  prove next.column == way.column + 1
    and next.start == piece.next
    and next.end == piece.next
    and next.state == recognizer.start
  prove next.spans == expected.spans
  prove next.keeps_limits == expected.keeps_limits
  prove not next.has_comma
  prove next.follows_number == expected.follows_number
  prove numbers.has_comma(scene.row(), way.start, piece.end)
    == (way.has_comma or numbers.has_comma(scene.row(), piece.start, piece.end))
  prove next.has_cut == expected.has_cut
  prove next.holds_row_start == expected.holds_row_start
}

proof fn later_starts_are_allowed(scene: Scene, column: Int, later: Int, end: Int) {
  require later <= end <= scene.input.size
  claim every way: Trace {
    if 0 <= way.start < later
        and scene.allows(column, way.start, end)
        and not scene.begins_badly(column, later) {
      scene.allows(column, later, end)
    }
  } by {
    limits.later_start_is_allowed(
      scene.limits(column),
      scene.input,
      scene.layout.separator,
      way.start,
      later,
      end,
    )
  }
}

// ## What holds of the paths between pieces

// Whether the cell comes just after its earlier pieces, and has the right tallies.
spec fn Cell.is_next(self, scene: Scene) -> Bool {
  scene.layout.is_piece(scene.input, @piece)
    and @piece.start == (@earlier.last()?.next else 0)
    and @end.at == @piece.end
    and @end.is_for(scene.input, scene.layout.separator)
    and @next.at == @piece.next
    and @next.is_for(scene.input, scene.layout.separator)
}

// Whether the path is what its steps make of the pieces.
spec fn Path.is_sound(self, scene: Scene, pieces: [Piece]) -> Bool {
  scene.trace(@steps) is some(own)
    and pieces_of(@steps) == pieces
    and own.end == (pieces.last()?.next else 0)
    and @slot.holds(own)
    and own.start == @start.at
    and own.spans == @quoted
    and own.places == @places
    and own.keeps_limits == @keeps_limits
    and @cost == pieces.size - own.column
    and @start.is_for(scene.input, scene.layout.separator)
    and (if @slot.has_piece {
      scene.is_clear(own.column, @risk.first_start, @risk.clear_end)
    } else {
      @risk.first_start == @start.at
    })
    and if @rival is some(rival) {
      rival.is_for(scene.input, scene.layout.separator)
        and rival.at <= @start.at
        and (rival.at == @start.at
          or (@slot.has_piece and not scene.begins_badly(own.column, rival.at)))
    }
}

spec fn Slot.holds(self, way: Trace) -> Bool {
  @column == way.column and @state == way.state and @has_piece == (way.start < way.end)
}

// Whether nothing is lost by keeping the path in place of this way.
spec fn Path.stands_for(self, way: Trace) -> Bool {
  @slot.holds(way)
    and (@risk.is_doubtful
      or (way.places == @places
        and not way.has_cut
        and not way.holds_row_start
        and (way.state == recognizer.start or way.start == @start.at)))
    and (if way.has_comma { @risk.has_comma })
    and @risk.first_start <= way.start
    and (if way.follows_number { @risk.follows_number })
    and if way.keeps_limits {
      @keeps_limits
        and way.start <= @start.at
        and (way.steps == @steps or (@rival is some(rival) and way.start <= rival.at))
    }
}

spec fn have_own_slots(paths: [Path]) -> Bool {
  every later, path in paths {
    every index in 0..later { paths[index].slot != path.slot }
  }
}

spec fn are_sound(paths: [Path], scene: Scene, pieces: [Piece]) -> Bool {
  every path in paths { path.is_sound(scene, pieces) }
}

spec fn covers(paths: [Path], way: Trace) -> Bool {
  any path in paths { path.stands_for(way) }
}

spec fn covers_every_way(paths: [Path], scene: Scene, pieces: [Piece]) -> Bool {
  every way: Way {
    if pieces_of(way.steps) == pieces and scene.trace(way.steps) is some(other) {
      covers(paths, other)
    }
  }
}

// The row's pieces so far, which the paths that are being kept have to be sound for.
spec data Prefix { scene: Scene, pieces: List<Piece> }

// Whether the paths cover both steps over the piece, from each way that `path` stood for.
spec fn is_carried(path: Path, scene: Scene, piece: Piece, paths: [Path]) -> Bool {
  every way: Trace {
    if path.stands_for(way) and way.is_before(piece) {
      (if way.after(scene, Step { piece, ends_field: false }) is some(next) { covers(paths, next) })
        and if way.after(scene, Step { piece, ends_field: true }) is some(next) {
          covers(paths, next)
        }
    }
  }
}

proof fn carries_every_way(
  scene: Scene,
  pieces: [Piece],
  piece: Piece,
  before: [Path],
  after: [Path],
) {
  require piece.start == (pieces.last()?.next else 0) and scene.layout.is_piece(scene.input, piece)
  require covers_every_way(before, scene, pieces)
  require every path in before { is_carried(path, scene, piece, after) }
  claim covers_every_way(after, scene, pieces + [piece])

  prove every way: Way {
    if pieces_of(way.steps) == pieces + [piece] and scene.trace(way.steps) is some(other) {
      covers(after, other)
    }
  } by {
    earlier = Way { steps: way.steps[..way.steps.size - 1] }
    step = way.steps[way.steps.size - 1]
    prove pieces_of(earlier.steps) == pieces
      and step.piece == piece
      and earlier.steps + [step] == way.steps
    traces_step(scene, earlier.steps, step)
  }
}

// ## The row

// Whether no way makes a row of these pieces, or of fewer.
spec fn makes_no_row(scene: Scene, pieces: [Piece]) -> Bool {
  every way: Way {
    if pieces_of(way.steps).is_prefix_of(pieces) {
      not is_row(scene.layout, scene.input, way.steps)
    }
  }
}

proof fn traces_row(scene: Scene, steps: [Step]) {
  require read(scene.layout, scene.input, steps) is some(reading)
    and reading.values.size == scene.layout.columns.size
  claim scene.trace(steps) is some(way)
    and way.column == scene.layout.columns.size
    and way.start == way.end
}

proof fn finished_path_tells_all(
  scene: Scene,
  pieces: [Piece],
  piece: Piece,
  paths: [Path],
  index: Int,
) {
  require makes_no_row(scene, pieces) and covers_every_way(paths, scene, pieces + [piece])
  require are_sound(paths, scene, pieces + [piece]) and have_own_slots(paths)
  require 0 <= index < paths.size and paths[index].slot.column == scene.layout.columns.size
  require piece.next == scene.size <= scene.layout.window
  claim paths[index].tells_all(scene.layout, scene.input, scene.size)

  path = paths[index]
  prove path.is_sound(scene, pieces + [piece])
  traces_row(scene, path.steps)
  prove every way: Way {
    if pieces_of(way.steps).is_prefix_of(pieces + [piece])
        and is_row(scene.layout, scene.input, way.steps) {
      pieces_of(way.steps) == pieces + [piece]
        and scene.trace(way.steps) is some(other)
        and path.stands_for(other)
    }
  } by {
    prove pieces_of(way.steps) == pieces + [piece]
  }
}
