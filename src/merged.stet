// Two rows with no LF between them can seem to be one, with a long description and the second's
// amount. This tells when a broken row shows signs of that.
part proofs/merged

import ./layout { Layout, Piece }
import ./lead { Lead }
import ./quoting { Span }
import ./recognizer { State }
import ./rfc4180
import ./schema { Kind }

// ## A CR between them

pub spec fn has_cr_between_rows(layout: Layout, row: [u8]) -> Bool {
  any at in 0..row.size { is_cr_between_rows(layout, row, at) }
}

// Whether a lone CR is there, with enough separators for a row on each side of it.
spec fn is_cr_between_rows(layout: Layout, row: [u8], at: Int) -> Bool {
  row.get(at) == '\r'
    and row.get(at + 1) != '\n'
    and row[..at].count(byte => byte == layout.separator) + 1 >= layout.columns.size
    and row[at + 1..].count(byte => byte == layout.separator) + 1 >= layout.columns.size
}

pub fn finds_cr_between_rows(layout: Layout, row: [u8]) -> Bool {
  claim result == has_cr_between_rows(layout, row)

  needed = layout.columns.size - 1
  var at = 0, counted = 0, before = 0
  while row[at..].find('\r') is some(offset) {
    invariant 0 <= counted <= at <= row.size
    invariant before == row[..counted].count(byte => byte == layout.separator)
    invariant every earlier in 0..at { not is_cr_between_rows(layout, row, earlier) }

    at += offset + 1
    if row.get(at) == '\n' { continue }
    before += row[counted..at].count(byte => byte == layout.separator)
    counted = at

    // A later CR can't have more separators after it than this one does.
    if before >= needed {
      return row[at..].count(byte => byte == layout.separator) >= needed
    }
  }

  false
}

// ## Nothing between them

// Whether a description has, anywhere, a lead with both a date and a code with a pattern. lead.stet
// says how this differs from the rule for the start of a line.
pub spec fn holds_row_start(layout: Layout, description: [u8]) -> Bool {
  opaque

  claim if result { description.has(layout.separator) }

  any from in 0..description.size { completes_row_start(layout, Lead {}, description[from..]) }
}

// Whether the bytes begin with the rest of such a lead.
spec fn completes_row_start(layout: Layout, lead: Lead, bytes: [u8]) -> Bool {
  decreases 2 * bytes.size + 1

  if layout.columns.get(lead.column) is not some(:typed(_, _)) {
    return lead.has_date and lead.has_pattern
  }

  any size in 0..bytes.size { completes_after(layout, lead, bytes, size) }
}

// The same, if the next field has this size.
spec fn completes_after(layout: Layout, lead: Lead, bytes: [u8], size: Int) -> Bool {
  decreases 2 * bytes.size

  some(:typed(values, _)) = layout.columns.get(lead.column) else return false
  if bytes.get(size) != layout.separator { return false }
  value = layout.unquoted(bytes[..size])
  values.recognizes(value)
    and completes_row_start(layout, lead.next(layout, value.size > 0), bytes[size + 1..])
}

// Whether no description inside `from..to` would hold the start of a row.
pub spec fn is_clear(layout: Layout, input: [u8], from: Int, to: Int) -> Bool {
  every start in max(from, 0)..to + 1 {
    every end in start..min(to, input.size) + 1 { not holds_row_start(layout, input[start..end]) }
  }
}

// Whether any of the fields that a repair quotes is a description that holds the start of a row.
pub spec fn has_row_start(layout: Layout, input: [u8], fields: [Span]) -> Bool {
  any field in fields {
    layout.columns.get(field.column) is some(:free_text(_))
      and input.slice(field.start, field.end) is some(description)
      and holds_row_start(layout, description)
  }
}

pub fn finds_row_start(layout: Layout, input: [u8], fields: [Span]) -> Bool {
  claim result or not has_row_start(layout, input, fields)

  fields.any(field => {
    layout.columns[field.column] is :free_text(_)
      and clear_end(layout, input, field.start, field.end) < field.end
  })
}

// The same for a description that's just this piece. Only one in quotes can have a separator.
pub inline fn quotes_row_start(layout: Layout, input: [u8], piece: Piece) -> Bool {
  proved require layout.is_piece(input, piece)

  spec field = input[piece.start..piece.end]
  claim result
    or not holds_row_start(
      layout,
      if piece.form is :stray { field } else { rfc4180.value_of(field) },
    )

  if piece.form is not :quoted { return false }
  inside = piece.value(input)
  if not inside.has('"') {
    return clear_end(layout, inside, 0, inside.size) < inside.size
  }

  description = undouble(inside)
  clear_end(layout, description, 0, description.size) < description.size
}

fn undouble(bytes: [u8]) -> List<u8> {
  claim result == rfc4180.undoubled(bytes)

  var value = List<u8>(), at = 0
  while at < bytes.size {
    value.push(bytes[at])
    at += if bytes[at] == '"' and at + 1 < bytes.size { 2 } else { 1 }
  }

  value
}

// How far towards `to` a description that begins at `from` can go without holding a row's start.
pub fn clear_end(layout: Layout, input: [u8], from: Int, to: Int) -> Int {
  claim is_clear(layout, input, from, result) by {
    prove every start in max(from, 0)..result + 1 {
      every end in start..min(result, input.size) + 1 {
        not holds_row_start(layout, input[start..end])
      }
    } by {
      if holds_row_start(layout, input[start..end]) { finds_each_part(layout, input, start, end) }
    }
  }

  :typed(_, first_kind) = layout.columns[0] else return to
  if not (leads_with(layout, :date) and leads_with(layout, :patterned_code)) { return to }

  // The first value may begin at any byte, but the others only after a separator. So it's much
  // quicker to rule those out first.
  first_value = Lead {}.after(first_kind, true)
  if scan(layout, input, from, to, first_value, :after_separator) == to { return to }
  scan(layout, input, from, to, Lead {}, :at_any_byte)
}

// Whether a column of this kind comes before the first text.
fn leads_with(layout: Layout, wanted: Kind) -> Bool {
  claim result == has_kind_from(layout, 0, wanted)

  for index, column in layout.columns {
    invariant has_kind_from(layout, 0, wanted) == has_kind_from(layout, index, wanted)

    :typed(_, kind) = column else break
    if kind == wanted { return true }
  }

  false
}

// Where a scan begins its attempts.
type Begins = at_any_byte | after_separator

// Returns where the first separator is that completes a row's start, or else `to`. Each attempt
// begins as if the values in `first` had been read.
//
// All the ways are followed in one pass, as starting over at each byte could take a window's work.
fn scan(layout: Layout, input: [u8], from: Int, to: Int, first: Lead, begins: Begins) -> Int {
  proved require not is_row_start(layout, first)

  claim result <= to
  claim every begin in from..result + 1 {
    every end in begin..result + 1 { not is_found(layout, input, first, begins, begin, end) }
  }

  var attempts = List<Attempt>(), next = Attempts {}, start = from
  while start < to {
    invariant from <= start and are_incomplete(attempts, layout)
    invariant every begin in from..start {
      every end: Int {
        if is_found(layout, input, first, begins, begin, end) {
          any_finishes(attempts, layout, input, start, end)
        }
      }
    }

    // No attempt can begin or end between `start` and `at`.
    at = start + match begins {
      :at_any_byte => 0
      :after_separator => input[start..to].find_or_end(layout.separator)
    }

    if at == to { break }

    next.live.clear()
    if next.carry(layout, input, start, at, Attempt { lead: first }) { return at }
    for index, attempt in attempts {
      invariant every end: Int {
        if Attempt { lead: first }.finishes(layout, input, start, end)
            or any_finishes(attempts[..index], layout, input, start, end) {
          any_finishes(next.live, layout, input, at + 1, end)
        }
      }

      if next.carry(layout, input, start, at, attempt) { return at }
    }

    swap(edit attempts, edit next.live)
    start = at + 1
  }

  to
}

type Attempts {
  live: List<Attempt> = [],

  // By state, the offset at which it was last kept, so that `live` seldom has to be searched.
  last_seen: List<Int> = [],
}

// Adds what becomes of the attempt over the bytes `start..=at`. Returns true if they complete it.
inline fn Attempts.carry(
  edit self,
  layout: Layout,
  input: [u8],
  start: Int,
  at: Int,
  before: Attempt,
) -> Bool {
  proved require are_incomplete(@live, layout) and not is_row_start(layout, before.lead)
  proved require start <= at
    and every between in start..at { input.get(between) != layout.separator }

  claim are_incomplete(@live, layout) and (old @live).is_prefix_of(@live)
  claim every end: Int {
    if before.finishes(layout, input, start, end) {
      at < end and (result or any_finishes(@live, layout, input, at + 1, end))
    }
  }

  var attempt = before
  for offset, byte in input[start..at] {
    invariant attempt.lead == before.lead
    invariant every end: Int {
      if before.finishes(layout, input, start, end) {
        attempt.finishes(layout, input, start + offset, end)
      }
    }

    attempt = attempt.continued(layout, byte) else return false
  }

  if attempt.continued(layout, input[at]) is some(longer) { @keep(longer, at) }
  if input[at] == layout.separator and attempt.ended(layout) is some(lead) {
    if is_row_start(layout, lead) { return true }
    @keep(Attempt { lead }, at)
  }

  false
}

inline fn Attempts.keep(edit self, attempt: Attempt, at: Int) {
  @last_seen.grow_to(Int(attempt.state) + 1, -1)
  may_repeat = replace(edit @last_seen[Int(attempt.state)], at) == at
  if not (may_repeat and @live.has(attempt)) { @live.push(attempt) }
}

inline fn is_row_start(layout: Layout, lead: Lead) -> Bool {
  lead.has_date and lead.has_pattern and layout.columns.get(lead.column) is not some(:typed(_, _))
}

// One way to read the latest bytes as the start of a row, which is partway through a value.
data Attempt { lead: Lead, state: State = recognizer.start, quotes: Quotes = :without }
type Quotes = without | open | closed

// The attempt with this byte as part of its field.
inline fn Attempt.continued(self, layout: Layout, byte: u8) -> Attempt? {
  some(:typed(values, _)) = layout.columns.get(@lead.column) else return none
  if @quotes is :closed { return none }
  if byte == '"' and layout.pairs_quotes {
    if @quotes is :open { return Attempt { ..self, quotes: :closed } }
    if @state == recognizer.start { return Attempt { ..self, quotes: :open } }
  }

  state = values.step(@state, byte)
  if state == recognizer.dead { none } else { Attempt { ..self, state } }
}

// How far the attempt has got if its field ends here.
inline fn Attempt.ended(self, layout: Layout) -> Lead? {
  some(:typed(values, kind)) = layout.columns.get(@lead.column) else return none
  if @quotes is :open or not values.accepts(@state) { return none }
  @lead.after(kind, @state != recognizer.start)
}
