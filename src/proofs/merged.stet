part of merged

// Whether the bytes `at..end`, or the first of them, complete the attempt.
spec fn Attempt.finishes(self, layout: Layout, input: [u8], at: Int, end: Int) -> Bool {
  claim if result and not is_row_start(layout, @lead) {
    any later in at..end { input.get(later) == layout.separator }
  }

  decreases end - at

  some(:typed(values, _)) =
    layout.columns.get(@lead.column) else return @lead.has_date and @lead.has_pattern
  if at >= end { return false }
  byte = input.get(at) else return false
  if byte == layout.separator and @quotes is not :open and values.is_final(@state) {
    ended = Attempt { lead: @lead.next(layout, @state != recognizer.start) }
    if ended.finishes(layout, input, at + 1, end) { return true }
  }

  if @quotes is :closed { return false }
  if byte == '"' and layout.pairs_quotes and (@quotes is :open or @state == recognizer.start) {
    quotes = if @quotes is :open { Quotes.closed } else { :open }
    return Attempt { ..self, quotes }.finishes(layout, input, at + 1, end)
  }

  state = values.state_after(@state, [byte])
  state != recognizer.dead and Attempt { ..self, state }.finishes(layout, input, at + 1, end)
}

spec fn any_finishes(attempts: [Attempt], layout: Layout, input: [u8], at: Int, end: Int) -> Bool {
  at < end and any attempt in attempts { attempt.finishes(layout, input, at, end) }
}

spec fn are_incomplete(attempts: [Attempt], layout: Layout) -> Bool {
  every attempt in attempts { not is_row_start(layout, attempt.lead) }
}

// Whether `scan` begins an attempt at `at`, and the bytes up to `end` complete it.
spec fn is_found(
  layout: Layout,
  input: [u8],
  first: Lead,
  begins: Begins,
  at: Int,
  end: Int,
) -> Bool {
  (begins is :at_any_byte or input.get(at - 1) == layout.separator)
    and Attempt { lead: first }.finishes(layout, input, at, end)
}

// Whether a column of this kind comes at or after `column`, and before the next text.
spec fn has_kind_from(layout: Layout, column: Int, wanted: Kind) -> Bool {
  decreases layout.columns.size - column

  some(:typed(_, kind)) = layout.columns.get(column) else return false
  kind == wanted or has_kind_from(layout, column + 1, wanted)
}

// An attempt gets through any bytes that its recognizer does.
proof fn reads_value(
  layout: Layout,
  input: [u8],
  values: recognizer.Recognizer,
  attempt: Attempt,
  from: Int,
  to: Int,
  end: Int,
) {
  require 0 <= from <= to <= end <= input.size
  require layout.columns.get(attempt.lead.column) is some(:typed(own, _)) and own == values
  require attempt.state == recognizer.start and attempt.quotes is not :closed

  spec state = values.state_after(recognizer.start, input[from..to])
  claim if state != recognizer.dead
      and Attempt { ..attempt, state }.finishes(layout, input, to, end) {
    attempt.finishes(layout, input, from, end)
  }

  decreases to - from

  if from < to {
    reads_value(layout, input, values, attempt, from, to - 1, end)
  }
}

// An attempt finds any way to complete a row's start, even if it takes more to have been seen.
proof fn misses_nothing(layout: Layout, input: [u8], lead: Lead, assumed: Lead, at: Int, end: Int) {
  require 0 <= at <= end <= input.size and assumed.column == lead.column
  require (assumed.has_date or not lead.has_date) and (assumed.has_pattern or not lead.has_pattern)
  require completes_row_start(layout, lead, input[at..end])
  claim Attempt { lead: assumed }.finishes(layout, input, at, end)
  claim lead.has_date or has_kind_from(layout, lead.column, :date)
  claim lead.has_pattern or has_kind_from(layout, lead.column, :patterned_code)
  decreases end - at

  if layout.columns.get(lead.column) is some(:typed(values, _)) {
    stop = at + field_size(layout, lead, input[at..end])
    value = layout.unquoted(input[at..stop])
    is_filled = value.size > 0
    misses_nothing(
      layout,
      input,
      lead.next(layout, is_filled),
      assumed.next(layout, is_filled),
      stop + 1,
      end,
    )
    if value.size < stop - at {
      reads_value(
        layout,
        input,
        values,
        Attempt { lead: assumed, quotes: :open },
        at + 1,
        stop - 1,
        end,
      )
    } else {
      reads_value(layout, input, values, Attempt { lead: assumed }, at, stop, end)
    }
  }
}

// The size of a field with which the bytes go on to complete a row's start.
spec fn field_size(layout: Layout, lead: Lead, bytes: [u8]) -> Int {
  range_list(0, bytes.size).first_where(size => completes_after(layout, lead, bytes, size)) else 0
}

// What `clear_end` finds of a row's start: its kinds of column, its later values, and all of it.
proof fn finds_each_part(layout: Layout, input: [u8], from: Int, end: Int) {
  require 0 <= from <= end <= input.size and holds_row_start(layout, input[from..end])
  claim has_kind_from(layout, 0, :date) and has_kind_from(layout, 0, :patterned_code)
  claim any at in from + 1..end + 1 {
    is_found(layout, input, Lead {}.next(layout, true), :after_separator, at, end)
  }

  claim any at in from..end { is_found(layout, input, Lead {}, :at_any_byte, at, end) }

  description = input[from..end]
  at = from
    + (range_list(0, description.size)
        .first_where(offset => completes_row_start(layout, Lead {}, description[offset..]))
      else 0)
  prove description[at - from..] == input[at..end]
  misses_nothing(layout, input, Lead {}, Lead {}, at, end)

  stop = at + field_size(layout, Lead {}, input[at..end])
  second = Lead {}.next(layout, layout.unquoted(input[at..stop]).size > 0)
  misses_nothing(layout, input, second, Lead {}.next(layout, true), stop + 1, end)
  prove is_found(layout, input, Lead {}.next(layout, true), :after_separator, stop + 1, end)
}
