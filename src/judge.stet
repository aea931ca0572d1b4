// Judges a broken row whose lines are settled. Every reason for a tie is in `give_verdict`, but for
// a rival that shares a line with the row, which search.stet has already ruled out.
import ./layout { Layout }
import ./merged
import ./numbers
import ./quoting { Span }
import ./readings
import ./search { Repair, Verdict, has_one_repair }
import ./sieve
import ./splits { Split }

// `row` is a split of the input up to `end`, and is marked as tied if there's any other. `fields`
// has those of its fields that need quotes, and is replaced if limits choose another split.
pub fn give_verdict(
  layout: Layout,
  input: [u8],
  row: Split,
  end: Int,
  edit fields: List<Span>,
) -> Verdict {
  proved require readings.is_repair(layout, input, row.steps, end, fields)
  proved require row.cost == row.steps.size - layout.columns.size
  proved require row.is_tied or readings.is_only_row(layout, input, row.steps)
  proved require if readings.read(layout, input, row.steps)?.holds_row_start == true {
    row.quotes_row_start or merged.has_row_start(layout, input, fields)
  }

  claim match result {
    :repair(repair, size) => size == end
      and readings.is_repair(layout, input, repair.steps, end, fields)
      and repair.cost == repair.steps.size - layout.columns.size
      and readings.is_only_row_left(layout, input, repair.steps)
      and readings.holds_no_row_start(layout, input, readings.pieces_of(repair.steps))
      and not readings.has_cut(layout, input[..end], fields)
      and not merged.has_cr_between_rows(layout, input[..end])
    :tie(cost, size) => cost == row.cost and size == end
    :over_limit(cost, size) => size == end and readings.has_no_row_left(layout, input, end, cost)
    else => false
  }

  lines = input[..end]
  tie = Verdict.tie(row.cost, end)

  // 1. A lone CR may end one row and begin another, however the lines are split.
  if merged.finds_cr_between_rows(layout, lines) { return tie }

  if row.is_tied {
    // 2. There are several splits, and no limits that could drop any.
    if not layout.has_limits { return tie }
  } else {
    // 3. The only split cuts a number in two.
    if numbers.cuts_any(layout, lines, fields) { return tie }

    // 4. One of its descriptions holds the start of a row.
    if row.quotes_row_start or merged.finds_row_start(layout, input, fields) { return tie }

    // 5. It keeps a pair of quotes as text, and they hide another repair.
    if quotes_hide_repair(layout, lines, fields) { return tie }
  }

  if not layout.has_limits {
    proof readings.keeps_no_limits(layout, input, row.steps)
    return :repair(Repair { cost: row.cost, steps: row.steps }, end)
  }

  // 6. Two splits disagree on a code, date or amount, or any split fails check 3 or 4. The search
  // only kept one split, so the sieve makes those two checks again, for all of them.
  path = sieve.sift(layout, input, end)
  if path.risk.is_doubtful { return tie }
  if not path.keeps_limits { return :over_limit(path.cost, end) }

  // 7. Several splits keep the limits.
  if path.rival is not none { return tie }

  // 8. The limits chose a split that keeps a pair of quotes as text. Check 5 can't clear it, since
  // that asks for lines with just one split.
  if row.is_tied and path.joins_quoted_field { return tie }

  fields = path.quoted
  :repair(Repair { cost: path.cost, steps: path.steps }, end)
}

// This stands for a quote that's taken as text. Like a quote, it fits no typed column. It's in no
// exclusion either, so it can't make a line seem to be excluded.
const text_byte: u8 = 0

// The search never splits what's between a pair of quotes. But if the row keeps them as text, they
// may be two stray ones, so it has to be the only repair of its lines without them too.
fn quotes_hide_repair(layout: Layout, lines: [u8], fields: [Span]) -> Bool {
  if not layout.pairs_quotes or not lines.has('"') { return false }
  if not fields.any(field => lines[field.start..field.end].has('"')) { return false }

  var plain = copy lines
  for field in fields {
    for edit byte in plain[field.start..field.end] {
      if byte == '"' { byte = text_byte }
    }
  }

  not has_one_repair(layout, plain)
}
