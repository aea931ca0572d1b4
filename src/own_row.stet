// Tells whether a line is a row of its own, which is never joined to the one above. If a damaged
// row could be a description's last line, its amounts might be given to another.
//
// Each rule is stated by a spec function, and the `finds_` function after it is proved to agree.
part proofs/own_row

import ./exclusions
import ./layout { Layout, passes_text }
import ./lead { Lead }
import ./recognizer { Recognizer, State }
import ./rfc4180 { field_size }

// Whether no line that begins in `from..to`, after a line break, is a row of its own.
pub spec fn has_no_own_row(layout: Layout, input: [u8], from: Int, to: Int) -> Bool {
  every at in from..to {
    if input.get(at - 1) == '\n' { not is_own_row(layout, input[at..]) }
  }
}

pub spec fn is_own_row(layout: Layout, bytes: [u8]) -> Bool {
  layout.valid_size(bytes) is not none
    or has_fields_of_row(layout, first_line(bytes.first_items(layout.window)))
    or has_distinctive_lead(layout, bytes.first_items(layout.window))
    or exclusions.has_excluded_start(layout, bytes)
}

pub fn finds_own_row(layout: Layout, input: [u8], start: Int) -> Bool {
  proved require 0 <= start <= input.size

  claim result == is_own_row(layout, input[start..])

  if layout.valid_row_end(input, start) is not none { return true }
  rest = input[start..layout.limit(input, start)]
  (before, after) = rest.cut('\n')
  line = if after is none { before } else { before.strip_suffix("\r") else before }
  exclusions.finds_excluded_start(layout, rest)
    or finds_fields_of_row(layout, line)
    or finds_distinctive_lead(layout, rest)
}

// Without its line ending.
spec fn first_line(bytes: [u8]) -> [u8] {
  end = bytes.find('\n') else return bytes
  bytes[..if bytes.get(end - 1) == '\r' { end - 1 } else { end }]
}

// ## Enough fields, and one value that fits
//
// This rule catches a row with a bad value, such as a date that doesn't exist.

// Whether the line has enough separators for a row, in quotes or not, and a fitting value in any
// column before the first text.
spec fn has_fields_of_row(layout: Layout, line: [u8]) -> Bool {
  opaque

  line.count(byte => byte == layout.separator) + 1 >= layout.columns.size
    and has_fitting_value(layout, 0, line)
}

// Whether there's such a value in this column, whose field begins the bytes, or in a later one.
spec fn has_fitting_value(layout: Layout, column: Int, bytes: [u8]) -> Bool {
  decreases bytes.size

  some(:typed(values, _)) = layout.columns.get(column) else return false
  size = first_field_size(layout, bytes)
  has_first_value(layout, values, bytes)
    or (size < bytes.size and has_fitting_value(layout, column + 1, bytes[size + 1..]))
}

// The value may end at any separator, or with the line.
spec fn has_first_value(layout: Layout, values: Recognizer, line: [u8]) -> Bool {
  any size in 0..line.size + 1 {
    may_end_field(layout, line, size) and values.recognizes(layout.unquoted(line[..size]))
  }
}

// A quoted field that closes on the line is one field.
spec fn first_field_size(layout: Layout, line: [u8]) -> Int {
  if layout.pairs_quotes
      and line.first() == '"'
      and field_size(line, layout.separator) is some(size) {
    if may_end_field(layout, line, size) { return size }
  }

  line.find(layout.separator) else line.size
}

spec fn may_end_field(layout: Layout, line: [u8], at: Int) -> Bool {
  at == line.size or line.get(at) == layout.separator
}

fn finds_fields_of_row(layout: Layout, line: [u8]) -> Bool {
  proved require not line.has('\n')

  claim result == has_fields_of_row(layout, line)

  if line.count(byte => byte == layout.separator) < layout.columns.size - 1 { return false }

  var start = 0
  for index, column in layout.columns {
    invariant has_fitting_value(layout, 0, line) == has_fitting_value(layout, index, line[start..])

    :typed(values, _) = column else return false
    rest = line[start..]
    quoted = layout.quoted_piece(rest, 0, rest.size)
    is_fitting = if quoted is some(piece) {
      values.matches(piece.value(rest))
    } else {
      begins_with_bare_value(layout, values, rest)
    }

    prove is_fitting == has_first_value(layout, values, rest) by {
      quoted_value_is_field(layout, values, rest)
    }

    if is_fitting { return true }

    size = quoted?.end else rest.find_or_end(layout.separator)
    if size == rest.size { return false }
    start += size + 1
  }

  false
}

// The value may hold separators, so it can end at any of them, or with the line.
fn begins_with_bare_value(layout: Layout, values: Recognizer, line: [u8]) -> Bool {
  claim result == any size in 0..line.size + 1 {
    may_end_field(layout, line, size) and values.recognizes(line[..size])
  }

  var state = recognizer.start
  for at, byte in line {
    invariant state == values.state_after(recognizer.start, line[..at])
    invariant every size in 0..at {
      not (line[size] == layout.separator and values.recognizes(line[..size]))
    }

    if byte == layout.separator and values.accepts(state) { return true }
    state = values.step(state, byte)
    if state == recognizer.dead { return false }
  }

  values.accepts(state)
}

// ## A distinctive lead
//
// This rule catches a row with too few fields, such as one that goes on in the next line. lead.stet
// says what a lead is, and how this differs from the rule for one inside a description.

spec fn has_distinctive_lead(layout: Layout, bytes: [u8]) -> Bool {
  Attempt {}.finishes(layout, bytes)
}

// A word or a number in a description is unlikely to pass for either of these.
spec fn is_distinctive(lead: Lead) -> Bool { lead.has_date or lead.has_pattern }

// One way to read the pieces so far as a lead, which may be partway through a value.
data Attempt { lead: Lead = Lead {}, state: State = recognizer.start }

// Whether the bytes begin with the rest of a distinctive lead.
spec fn Attempt.finishes(self, layout: Layout, bytes: [u8]) -> Bool {
  decreases bytes.size

  some(:typed(values, _)) = layout.columns.get(@lead.column) else return is_distinctive(@lead)
  size = field_size(bytes, layout.separator) else return false
  is_quoted = bytes.first() == '"'
  if bytes.get(size) != layout.separator { return false }
  if is_quoted and not (layout.pairs_quotes and @state == recognizer.start) { return false }

  // The separator either ends the value or is part of it.
  state = values.state_after(@state, if is_quoted { bytes[1..size - 1] } else { bytes[..size] })
  ended = Attempt { lead: @lead.next(layout, state != recognizer.start) }
  continued = Attempt { ..self, state: values.state_after(state, [layout.separator]) }
  (values.is_final(state) and ended.finishes(layout, bytes[size + 1..]))
    or (not is_quoted
      and continued.state != recognizer.dead
      and continued.finishes(layout, bytes[size + 1..]))
}

// A value may hold separators, so this follows all the ways to read them at once.
fn finds_distinctive_lead(layout: Layout, bytes: [u8]) -> Bool {
  claim result == has_distinctive_lead(layout, bytes)

  // Most of a description's lines fail at their first byte, and needn't pay for a list.
  if layout.columns[0] is :typed(values, _)
      and bytes.first() is some(byte)
      and not layout.stops.has(byte) {
    if values.step(recognizer.start, byte) == recognizer.dead { return false }
  }

  var attempts: List<Attempt> = [Attempt {}], at = 0
  while not attempts.is_empty() {
    invariant 0 <= at <= bytes.size and are_incomplete(attempts, layout)
    invariant has_distinctive_lead(layout, bytes) == any_finishes(attempts, layout, bytes[at..])

    piece = layout.piece_of_valid_row(bytes, at, bytes.size) else return false
    if piece.ends_line { return false }

    var next = List<Attempt>()
    for index, attempt in attempts {
      invariant are_incomplete(next, layout)
      invariant any_finishes(attempts[..index], layout, bytes[at..])
        == any_finishes(next, layout, bytes[piece.next..])

      some(:typed(values, kind)) = layout.columns.get(attempt.lead.column) else continue
      if piece.form is :quoted and attempt.state != recognizer.start { continue }

      state = values.run(attempt.state, piece.value(bytes))
      if values.accepts(state) {
        lead = attempt.lead.after(kind, state != recognizer.start)
        if layout.columns.get(lead.column) is some(:typed(_, _)) {
          next.push_unique(Attempt { lead })
        } else if lead.has_date or lead.has_pattern {
          return true
        }
      }

      continued = Attempt { ..attempt, state: values.step(state, layout.separator) }
      if piece.form is :plain and continued.state != recognizer.dead { next.push_unique(continued) }
    }

    attempts = next
    at = piece.next
  }

  false
}
