// A row's lead is a fitting value and a separator for each column before the first text. Two rules
// look for one, and they differ in where they look, and so in how much they ask of it.
//
// - own_row.stet looks at the start of a line, where a row is likely to begin. A date or a code
//   with a pattern is enough there. It knows where each field begins, so it reads a piece at a
//   time.
// - merged.stet looks anywhere in a description, which may well mention a date or a code, so it
//   asks for both. A lead may begin in the middle of a piece there, so it reads a byte at a time.
import ./layout { Layout }
import ./schema { Kind }

// How many of the values have been read, and what they include. An empty one counts as neither.
pub data Lead { column: Int = 0, has_date: Bool = false, has_pattern: Bool = false }

// The lead with one more value, as the claims mean it.
pub spec fn Lead.next(self, layout: Layout, is_filled: Bool) -> Lead {
  some(:typed(_, kind)) = layout.columns.get(@column) else return self
  Lead {
    column: @column + 1,
    has_date: @has_date or (is_filled and kind is :date),
    has_pattern: @has_pattern or (is_filled and kind is :patterned_code),
  }
}

// The same for the code, which has already looked up the kind of that value.
pub inline fn Lead.after(self, kind: Kind, is_filled: Bool) -> Lead {
  Lead {
    column: @column + 1,
    has_date: @has_date or (is_filled and kind is :date),
    has_pattern: @has_pattern or (is_filled and kind is :patterned_code),
  }
}
