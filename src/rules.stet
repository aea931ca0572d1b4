// What may become of each part of the input, which is what `Mender.feed` is proved to keep to.
import ./exclusions
import ./layout { Layout }
import ./merged
import ./numbers { cuts_number }
import ./output { Part, source }
import ./own_row { has_no_own_row }
import ./quoting { Span }
import ./readings { Way }

// A row may begin after any line break, and at `first_row`.
pub spec fn may_begin_row(input: [u8], first_row: Int?, at: Int) -> Bool {
  at == first_row or input.get(at - 1) == '\n'
}

// Whether each of the parts, which follow one another from the start of the input, is allowed.
pub spec fn are_kept(layout: Layout, input: [u8], first_row: Int?, parts: [Part]) -> Bool {
  last = parts.last() else return true
  earlier = parts[..parts.size - 1]
  at = source(earlier).size
  are_kept(layout, input, first_row, earlier)
    and at <= input.size
    and is_allowed(layout, input[at..], may_begin_row(input, first_row, at), last)
}

// Whether this may be done with the first bytes of `rest`.
pub spec fn is_allowed(layout: Layout, rest: [u8], begins_row: Bool, part: Part) -> Bool {
  size = part.bytes.size
  match part.fate {
    // Where no row begins, it's the header or the byte-order mark.
    :copied => not begins_row or are_valid_rows(layout, rest, size)
    :repaired(spans) => spares_valid_rows(layout, rest, begins_row, size)
      and not exclusions.has_excluded_start(layout, rest)
      and is_only_repair(layout, rest, size, spans)
      and not merged.has_cr_between_rows(layout, part.bytes)
      and every span in spans { not cuts_number(layout, part.bytes, span) }
    // These take in no excluded line, unless the lines seem to end in CR alone.
    :tied(_) | :set_aside => spares_valid_rows(layout, rest, begins_row, size)
      and if begins_row and exclusions.excluded_size(layout, rest) is not none {
        rest.has('\r') and not rest.has('\n')
      }
    :excluded => exclusions.excluded_size(layout, rest) == size
  }
}

// Whether no tie stops short. One that was open before the parts had `open` bytes yet to take in.
pub spec fn keep_ties_whole(open: Int, parts: [Part]) -> Bool {
  last = parts.last() else return true
  earlier = parts[..parts.size - 1]
  keep_ties_whole(open, earlier) and ties_in(last, tied_after(open, earlier))
}

// How many of the bytes after these parts a tie has yet to take in.
pub spec fn tied_after(open: Int, parts: [Part]) -> Int {
  last = parts.last() else return open
  if last.fate is :tied(rest) { rest } else { 0 }
}

// Whether `size` bytes, from the start of the part, are in one tie.
pub spec fn ties_in(part: Part, size: Int) -> Bool {
  size == 0 or (part.fate is :tied(rest) and part.bytes.size + rest >= size)
}

// Whether no valid row begins in the first `size` bytes, at their first line or at any other. Nor
// may any of the others begin as a row does.
pub spec fn spares_valid_rows(layout: Layout, bytes: [u8], begins_row: Bool, size: Int) -> Bool {
  (not begins_row or layout.valid_size(bytes) is none) and has_no_own_row(layout, bytes, 1, size)
}

// Whether quoting these spans repairs the first `size` bytes within the limits, no other repair is
// as cheap, and no split of them has the start of a row in a description.
pub spec fn is_only_repair(layout: Layout, bytes: [u8], size: Int, spans: [Span]) -> Bool {
  any way: Way {
    readings.is_repair(layout, bytes, way.steps, size, spans)
      and readings.is_only_row_left(layout, bytes, way.steps)
      and readings.holds_no_row_start(layout, bytes, readings.pieces_of(way.steps))
  }
}

// Whether the first `size` bytes are whole valid rows.
pub spec fn are_valid_rows(layout: Layout, bytes: [u8], size: Int) -> Bool {
  decreases bytes.size

  if size == 0 { return true }
  first = layout.valid_size(bytes) else return false
  0 < first <= size and are_valid_rows(layout, bytes[first..], size - first)
}

pub proof fn one_more_valid_row(layout: Layout, bytes: [u8], size: Int, next: Int) {
  require 0 <= size <= bytes.size and are_valid_rows(layout, bytes, size)
  require layout.valid_size(bytes[size..]) == next and next > 0
  claim are_valid_rows(layout, bytes, size + next)
  decreases bytes.size

  if size > 0 and layout.valid_size(bytes) is some(first) {
    one_more_valid_row(layout, bytes[first..], size - first, next)
  }
}
