// A slow and plain version of the rules, which tries every split of every run of lines. It must
// call none of the program's code.

pub type Kind = text | plain_code | letter | optional_letter | date | amount

pub data Rules {
  kinds: List<Kind>,
  window: Int,
  separator: u8 = ',',
  group_mark: u8 = ',',  // between an amount's thousands
  has_header: Bool = false,
  no_quotes: Bool = false,
  exclude: List<Text> = [],
  limits: Map<Int, List<Limit>> = Map(),  // by column
}

pub type Limit = max(Int) | lines(Int) | separators(Int) | spaced | trimmed

// What the three files should hold, apart from the report's heading.
pub data Outcome { mended: Text = "", unresolved: Text = "", report: List<Note> = [] }

pub fn Outcome.files(self) -> (Text, Text) { (@mended, @unresolved) }

// The report's outcomes, with spaces between them.
pub fn Outcome.reported(self) -> Text { @report.map(entry => entry.outcome).join(" ") }

pub data Note { first_line: Int, last_line: Int, outcome: Text, cost: Int? = none }

pub fn Note.shares_line(self, other: Note) -> Bool {
  @first_line <= other.last_line and other.first_line <= @last_line
}

pub fn Note.is_cheaper(self, other: Note) -> Bool {
  @cost is some(cost) and other.cost is some(other_cost) and cost < other_cost
}

// What lies between two separators, and the separator after it, which is empty at the very end.
data Cell { text: Text, is_quoted: Bool, separator: Text }

// The cheapest splits of some lines.
data Candidate { start: Int, end: Int, cost: Int, ways: List<Way> }

// The row as it would be written, and as it came but with a ? for each quote that's taken as text.
// Its fields are as they came, and `cells` has the ones that each was made of.
data Way {
  written: Text = "",
  plain: Text = "",
  fields: List<Text> = [],
  cells: List<List<Cell>> = [],
}

pub fn mend(rules: Rules, file: Str) -> Outcome {
  input = file.trim_prefix("\u{feff}")
  var outcome = Outcome { mended: file[..file.size - input.size] }, at = 0
  titles = Rules { ..rules, kinds: rules.kinds.map(_ => Kind.text), no_quotes: false }
  if input.has('\r')
      and not input.has('\n')
      and input.size <= rules.window
      and valid_end(rules, input, 0) != input.size
      and not (rules.has_header and valid_end(titles, input, 0) == input.size) {
    return Outcome {
      ..outcome,
      unresolved: input,
      report: [note(input, 0, input.size, "no_fit", none)],
    }
  }

  while at < input.size {
    is_header = rules.has_header and at == 0
    is_excluded = not is_header and begins_with_excluded_text(rules, input.bytes[at..])

    // An excluded line's quotes mean nothing.
    first_line_end =
      line_end(Rules { ..rules, no_quotes: rules.no_quotes or is_excluded }, input, at)
    is_too_long = first_line_end - at > rules.window
    copied_end = if is_header {
      is_refused = is_too_long or has_cr_between_rows(rules, input[at..first_line_end])
      valid_end(titles, input, at) else if is_refused { none } else { some(first_line_end) }
    } else {
      valid_end(rules, input, at)
    }

    if copied_end is some(end) {
      outcome.mended += input[at..end]
      at = end
      continue
    }

    if not is_header and not is_excluded and candidate(rules, input, at) is some(row) {
      if rivals(rules, input, row).all(rival => rival.cost >= row.cost) {
        last = last_in_tie(rules, input, row)
        end = last.end
        is_tie = last != row
          or has_cr_between_rows(rules, input[at..end])
          or ties_whatever_the_limits(rules, row.ways)
        left = row.ways.filter(way => keeps_limits(rules, way))
        if not is_tie and left is [way] and (row.ways.size == 1 or not joins_quoted_field(way)) {
          outcome.mended += way.written
          outcome.report.push(note(input, at, end, "repaired", row.cost))
        } else {
          name = if not is_tie and left.is_empty() { "over_limit" } else { "tie" }
          outcome.unresolved += input[at..end]
          outcome.report.push(note(input, at, end, name, last.cost))
        }

        at = end
        continue
      }
    }

    outcome.unresolved += input[at..first_line_end]
    if is_too_long {
      outcome.report.push(note(input, at, first_line_end, "too_long", none))
    } else if is_excluded {
      outcome.report.push(note(input, at, first_line_end, "excluded", none))
    } else {
      for line in line_number(input, at)..=line_number(input, first_line_end - 1) {
        outcome.report.push(Note { first_line: line, last_line: line, outcome: "no_fit" })
      }
    }

    at = first_line_end
  }

  outcome
}

// The cheapest repair that begins at each line, whatever becomes of the lines above it.
pub fn every_repair(rules: Rules, input: Str) -> List<Note> {
  line_starts(rules, input, 0, input.size).filter_map(start => {
    row = try candidate(rules, input, start)
    some(note(input, start, row.end, "repaired", row.cost))
  })
}

fn note(input: Str, start: Int, end: Int, outcome: Str, cost: Int?) -> Note {
  Note {
    first_line: line_number(input, start),
    last_line: line_number(input, end - 1),
    outcome,
    cost,
  }
}

fn line_number(input: Str, at: Int) -> Int { 1 + input.bytes[..at].count(byte => byte == '\n') }

fn has_cr_between_rows(rules: Rules, row: Str) -> Bool {
  counts = row.replace("\r\n", "\n").split('\r').map(part => part.count("{Char(rules.separator)}"))
  for cut in 1..counts.size {
    if min(counts[..cut].sum(), counts[cut..].sum()) >= rules.kinds.size - 1 { return true }
  }

  false
}

fn ties_whatever_the_limits(rules: Rules, ways: [Way]) -> Bool {
  ways.any(way => places(rules, way) != places(rules, ways[0]) or cuts_number(rules, way.fields))
    or ways.any(way => holds_row_start(rules, way))
    or (ways is [only] and not is_one_row(rules, only.plain))
}

fn holds_row_start(rules: Rules, way: Way) -> Bool {
  for column, field in way.fields {
    if rules.kinds[column] is not :text { continue }
    description: Text = if way.cells[column] is [cell] and cell.is_quoted {
      field[1..field.size - 1].replace("\"\"", "\"")
    } else {
      field
    }

    for from in 0..description.size {
      for filled in filled_kinds(rules, leading_kinds(rules), description.bytes[from..]) {
        if filled.has(:date) and (filled.has(:letter) or filled.has(:optional_letter)) {
          return true
        }
      }
    }
  }

  false
}

// Where in the row each code, date and amount begins and ends.
fn places(rules: Rules, way: Way) -> List<(Int, Int)> {
  var found = List<(Int, Int)>(), at = 0
  for index, field in way.fields {
    if rules.kinds[index] is not :text { found.push((at, at + field.size)) }
    at += field.size + 1
  }

  found
}

fn joins_quoted_field(way: Way) -> Bool {
  way.cells.any(cells => cells.size > 1 and cells.any(cell => cell.is_quoted))
}

fn keeps_limits(rules: Rules, way: Way) -> Bool {
  rules.limits.all((column, limits) => {
    (way.cells[column] is [cell] and cell.is_quoted)
      or limits.all(limit => keeps(way.fields[column], limit, rules.separator))
  })
}

fn keeps(value: Str, limit: Limit, separator: u8) -> Bool {
  match limit {
    :max(most) => value.char_count() <= most
    :lines(most) => value.split('\n').count() <= most
    :separators(most) => value.bytes.count(byte => byte == separator) <= most
    :spaced => {
      var rest = value.bytes
      while rest.cut(separator).1 is some(after) {
        if not [" ", "\n", "\r\n"].any(gap => after.starts_with(gap)) { return false }
        rest = after
      }

      true
    }
    :trimmed => not value.starts_with(" ") and not value.ends_with(" ")
  }
}

fn is_one_row(rules: Rules, lines: Str) -> Bool {
  candidate(Rules { ..rules, exclude: [] }, lines, 0) is some(row)
    and row.end == lines.size
    and row.ways.size == 1
}

fn cuts_number(rules: Rules, fields: [Text]) -> Bool {
  for index in 1..fields.size {
    description = match rules.kinds[index - 1..index + 1] {
      [:text, :amount] => fields[index - 1]
      [:amount, :text] => fields[index]
      else => continue
    }

    left = fields[index - 1].split(',').last() else panic("a split has a part")
    right = fields[index].split(',').first() else panic("a split has a part")
    if rules.separator == ','
        and description.has(',')
        and not (left + right).bytes.any(byte => byte.is_letter())
        and left.bytes is [.., '0'..='9']
        and right.bytes.map(byte => byte.is_digit()) is [true]
          | [true, true]
          | [true, true, true]
          | [true, true, true, false, ..] {
      return true
    }
  }

  false
}

fn rivals(rules: Rules, input: Str, row: Candidate) -> List<Candidate> {
  starts = line_starts(rules, input, row.start, row.end)[1..]
  starts.filter_map(start => candidate(rules, input, start))
}

// Follows the rivals that cost no more, from each to the next.
fn last_in_tie(rules: Rules, input: Str, row: Candidate) -> Candidate {
  next = rivals(rules, input, row).first_where(rival => rival.cost <= row.cost) else return row
  last_in_tie(rules, input, next)
}

// The shortest row that begins here, unless a shorter one lies inside it.
fn candidate(rules: Rules, input: Str, start: Int) -> Candidate? {
  row = try shortest_row(rules, input, start)
  for inner_start in line_starts(rules, input, start, row.end)[1..] {
    if shortest_row(rules, input, inner_start) is some(inner) and inner.end <= row.end {
      return none
    }
  }

  row
}

fn shortest_row(rules: Rules, input: Str, start: Int) -> Candidate? {
  var cells = List<Cell>(), end = start
  loop {
    cells.append(line_cells(rules, input, end, true))
    end = start + size_of(cells)
    if end - start > rules.window { return none }

    ways = splits(rules, rules.kinds, cells)
    if not ways.is_empty() {
      return Candidate { start, end, cost: cells.size - rules.kinds.size, ways }
    }

    if end == input.size or is_own_row(rules, input, end) { return none }
  }
}

fn splits(rules: Rules, kinds: [Kind], cells: [Cell]) -> List<Way> {
  if kinds.is_empty() {
    return if cells.is_empty() { [Way {}] } else { [] }
  }

  var ways = List<Way>()
  for count in 1..=cells.size {
    last = cells[count - 1]
    if kinds.size > 1 and last.separator.bytes != [rules.separator] { continue }

    field = cells[..count - 1].map(cell => cell.text + cell.separator).join("") + last.text
    is_quoted = count == 1 and last.is_quoted
    value = if is_quoted { field[1..field.size - 1] } else { field[..] }
    if not fits(rules, kinds[0], value) { continue }

    is_safe =
      is_quoted or not field.bytes.any(byte => byte == rules.separator or byte is '"' | '\r' | '\n')
    written = if is_safe { field } else { "\"" + field.replace("\"", "\"\"") + "\"" }
    plain = if is_safe { field } else { field.replace("\"", "?") }
    for rest in splits(rules, kinds[1..], cells[count..]) {
      ways.push(Way {
        written: written + last.separator + rest.written,
        plain: plain + last.separator + rest.plain,
        fields: [field] + rest.fields,
        cells: [copy cells[..count]] + rest.cells,
      })
    }
  }

  ways
}

fn fits(rules: Rules, kind: Kind, value: Str) -> Bool {
  match kind {
    :text => true
    :plain_code => value != "" and value.bytes.all(byte => byte.is_letter() or byte.is_digit())
    :letter => value.size == 1 and value[0] is 'A'..='Z'
    :optional_letter => value.is_empty() or fits(rules, :letter, value)
    :date => {
      [some(day), some(month), some(year)] = value.split('.')
          .map(part => if part.size == 2 { part.parse_digits(10) } else { none })
        else return false
      days = [31, 28 + Int(year % 4 == 0), 31, 30, 31, 30, 31, 31, 30, 31, 30, 31]
      1 <= month <= 12 and 1 <= day <= days[month - 1]
    }
    :amount => {
      digits = if value.starts_with("-") { value[1..] } else { value }
      groups = digits.bytes.split(rules.group_mark).list()
      groups.all(group => not group.is_empty() and group.all(byte => byte.is_digit()))
        and (groups.size == 1
          or (groups[0].size <= 3 and groups[1..].all(group => group.size == 3)))
    }
  }
}

// A row is valid if it has a cell for each column, and the repair would leave it as it is.
fn valid_end(rules: Rules, input: Str, start: Int) -> Int? {
  cells = line_cells(rules, input, start, false)
  end = start + size_of(cells)
  if end - start > rules.window or cells.size != rules.kinds.size { return none }
  if splits(rules, rules.kinds, cells).any(way => way.written == input[start..end]) {
    end
  } else {
    none
  }
}

fn is_own_row(rules: Rules, input: Str, start: Int) -> Bool {
  (line, after) = input.bytes[start..].first_items(rules.window).cut('\n')
  if begins_with_excluded_text(rules, line) { return true }

  leading = leading_kinds(rules)
  if line.split(rules.separator).count() >= rules.kinds.size {
    without_ending = if after is none { line } else { line.strip_suffix("\r") else line }
    if has_fitting_value(rules, leading, without_ending) { return true }
  }

  filled_kinds(rules, leading, line)
      .join([])
      .any(kind => kind is :letter | :optional_letter | :date)
    or valid_end(rules, input, start) is not none
}

fn has_fitting_value(rules: Rules, kinds: [Kind], line: [u8]) -> Bool {
  kind = kinds.first() else return false
  ends = List
    .filled_by(line.size + 1, at => at)
    .filter(at => at == line.size or line[at] == rules.separator)
  if ends.any(end => fits(rules, kind, unquoted(rules, line[..end]))) { return true }

  field_end = ends.first_where(end => is_in_quotes(rules, line[..end].utf8_lossy())) else ends[0]
  field_end < line.size and has_fitting_value(rules, kinds[1..], line[field_end + 1..])
}

pub fn leading_kinds(rules: Rules) -> [Kind] {
  rules.kinds[..rules.kinds.find(:text) else rules.kinds.size]
}

fn begins_with_excluded_text(rules: Rules, line: [u8]) -> Bool {
  rules.exclude.any(text => line.first_items(text.size) == text.bytes)
}

// For each way that the line begins with a value and a separator for each of these kinds, the kinds
// whose values aren't empty.
fn filled_kinds(rules: Rules, kinds: [Kind], line: [u8]) -> List<List<Kind>> {
  kind = kinds.first() else return [[]]
  var ways = List<List<Kind>>()
  for end, byte in line {
    if byte != rules.separator { continue }
    value = unquoted(rules, line[..end])
    if not fits(rules, kind, value) { continue }
    for rest in filled_kinds(rules, kinds[1..], line[end + 1..]) {
      ways.push(if value == "" { rest } else { [kind] + rest })
    }
  }

  ways
}

fn unquoted(rules: Rules, bytes: [u8]) -> Text {
  field = bytes.utf8_lossy()
  if is_in_quotes(rules, field) { field[1..field.size - 1] } else { field }
}

fn size_of(cells: [Cell]) -> Int { cells.sum(cell => cell.text.size + cell.separator.size) }

fn line_end(rules: Rules, input: Str, start: Int) -> Int {
  start + size_of(line_cells(rules, input, start, true))
}

fn line_starts(rules: Rules, input: Str, start: Int, end: Int) -> List<Int> {
  if start >= end { return [] }
  var starts: List<Int> = [start]
  starts + line_starts(rules, input, line_end(rules, input, start), end)
}

fn line_cells(rules: Rules, input: Str, start: Int, is_broken: Bool) -> List<Cell> {
  var cells = List<Cell>()
  loop {
    at = start + size_of(cells)
    var end = at, is_quoted = false
    while separator_at(rules, input, end) is none { end += 1 }

    for close in at + 2..=min(start + rules.window, input.size) {
      if separator_at(rules, input, close) is none or not is_in_quotes(rules, input[at..close]) {
        continue
      }

      var hides_row = false
      for inner in at + 1..close {
        if is_broken and input[inner - 1] == '\n' and is_own_row(rules, input, inner) {
          hides_row = true
        }
      }

      if not hides_row { (end, is_quoted) = (close, true) }
    }

    separator = separator_at(rules, input, end) else panic("a cell ends at a separator")
    cells.push(Cell { text: input[at..end], is_quoted, separator })
    if separator.bytes != [rules.separator] { return cells }
  }
}

fn is_in_quotes(rules: Rules, field: Str) -> Bool {
  not rules.no_quotes
    and field.size >= 2
    and field.starts_with("\"")
    and field.ends_with("\"")
    and not field[1..field.size - 1].replace("\"\"", "").has('"')
}

fn separator_at(rules: Rules, input: Str, at: Int) -> Text? {
  if at == input.size { return "" }
  for separator in ["{Char(rules.separator)}", "\n", "\r\n"] {
    if input.bytes[at..].starts_with(separator) { return separator }
  }

  none
}
