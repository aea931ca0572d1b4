// A slow and plain version of the rules, which tries every split of every run of lines. It must
// call none of the program's code.

pub table Kind    | description: Str {
  text            | "text"
  letter          | "code [A-Z]"
  optional_letter | "optional code [A-Z]"
  amount          | "amount places=0"
}

pub data Rules { kinds: List<Kind>, window: Int }
pub data Outcome { mended: Text = "", unresolved: Text = "", repairs: Int = 0, ties: Int = 0 }

// What lies between two separators, and the separator after it, which is empty at the very end.
data Cell { text: Text, is_quoted: Bool, separator: Text }

// The cheapest splits of some lines. Each of `ways` is the row as it would be written.
data Candidate { end: Int, cost: Int, ways: List<Text> }

pub fn mend(rules: Rules, input: Str) -> Outcome {
  var outcome = Outcome {}, at = 0
  while at < input.size {
    if valid_end(rules, input, at) is some(end) {
      outcome.mended += input[at..end]
      at = end
      continue
    }

    var aside_end = line_end(rules, input, at)
    if candidate(rules, input, at) is some(row) {
      rivals = line_starts(rules, input, at, row.end)[1..]
        .filter_map(start => candidate(rules, input, start))
      equals = rivals.filter(rival => rival.cost == row.cost)
      if rivals.all(rival => rival.cost >= row.cost) {
        if row.ways.size == 1 and equals.is_empty() {
          outcome.mended += row.ways[0]
          outcome.repairs += 1
          at = row.end
          continue
        }

        outcome.ties += 1
        aside_end = equals.map(rival => rival.end).max() else row.end
      }
    }

    outcome.unresolved += input[at..aside_end]
    at = aside_end
  }

  outcome
}

// The shortest row that begins here, unless a shorter one lies inside it.
fn candidate(rules: Rules, input: Str, start: Int) -> Candidate? {
  row = try shortest_row(rules, input, start)
  for inner_start in line_starts(rules, input, start, row.end)[1..] {
    if shortest_row(rules, input, inner_start) is some(inner) and inner.end <= row.end {
      return none
    }
  }

  row
}

fn shortest_row(rules: Rules, input: Str, start: Int) -> Candidate? {
  var cells = List<Cell>(), end = start
  loop {
    cells.append(line_cells(rules, input, end, true))
    end = start + size_of(cells)
    if end - start > rules.window { return none }

    ways = splits(rules.kinds, cells)
    if not ways.is_empty() {
      return Candidate { end, cost: cells.size - rules.kinds.size, ways }
    }

    if end == input.size or is_own_row(rules, input, end) { return none }
  }
}

fn splits(kinds: [Kind], cells: [Cell]) -> List<Text> {
  if kinds.is_empty() {
    return if cells.is_empty() { [""] } else { [] }
  }

  var ways = List<Text>()
  for count in 1..=cells.size {
    last = cells[count - 1]
    if kinds.size > 1 and last.separator != "," { continue }

    field = cells[..count - 1].map(cell => cell.text + cell.separator).join("") + last.text
    is_quoted = count == 1 and last.is_quoted
    if not fits(kinds[0], if is_quoted { field[1..field.size - 1] } else { field }) { continue }

    is_safe = is_quoted or not field.bytes.any(byte => byte is ',' | '"' | '\r' | '\n')
    written = if is_safe { field } else { "\"" + field.replace("\"", "\"\"") + "\"" }
    for rest in splits(kinds[1..], cells[count..]) { ways.push(written + last.separator + rest) }
  }

  ways
}

fn fits(kind: Kind, value: Str) -> Bool {
  match kind {
    :text => true
    :letter => value.size == 1 and value[0] is 'A'..='Z'
    :optional_letter => value.is_empty() or fits(:letter, value)
    :amount => {
      groups = value.split(',').list()
      groups.all(group => not group.is_empty() and group.bytes.all(byte => byte.is_digit()))
        and (groups.size == 1
          or (groups[0].size <= 3 and groups[1..].all(group => group.size == 3)))
    }
  }
}

// A row is valid if it has a cell for each column, and the repair would leave it as it is.
fn valid_end(rules: Rules, input: Str, start: Int) -> Int? {
  cells = line_cells(rules, input, start, false)
  end = start + size_of(cells)
  if end - start > rules.window or cells.size != rules.kinds.size { return none }
  if splits(rules.kinds, cells).any(way => way == input[start..end]) { end } else { none }
}

fn is_own_row(rules: Rules, input: Str, start: Int) -> Bool {
  fields = input[start..].first_bytes(rules.window).cut('\n').0.split(',').list()
  leading = rules.kinds[..rules.kinds.find(:text) else rules.kinds.size]
  if fields.size >= rules.kinds.size {
    for index, kind in leading {
      value = fields[index].trim_chars("\"")
      if value != "" and fits(kind, value) { return true }
    }
  }

  valid_end(rules, input, start) is not none
}

fn size_of(cells: [Cell]) -> Int { cells.sum(cell => cell.text.size + cell.separator.size) }

fn line_end(rules: Rules, input: Str, start: Int) -> Int {
  start + size_of(line_cells(rules, input, start, true))
}

fn line_starts(rules: Rules, input: Str, start: Int, end: Int) -> List<Int> {
  if start >= end { return [] }
  var starts: List<Int> = [start]
  starts + line_starts(rules, input, line_end(rules, input, start), end)
}

fn line_cells(rules: Rules, input: Str, start: Int, is_broken: Bool) -> List<Cell> {
  var cells = List<Cell>()
  loop {
    at = start + size_of(cells)
    var end = at, is_quoted = false
    while separator_at(input, end) is none { end += 1 }

    for close in at + 2..=min(start + rules.window, input.size) {
      if not is_in_quotes(input[at..close]) or separator_at(input, close) is none { continue }

      var hides_row = false
      for inner in at + 1..close {
        if is_broken and input[inner - 1] == '\n' and is_own_row(rules, input, inner) {
          hides_row = true
        }
      }

      if not hides_row { (end, is_quoted) = (close, true) }
    }

    separator = separator_at(input, end) else panic("a cell ends at a separator")
    cells.push(Cell { text: input[at..end], is_quoted, separator })
    if separator != "," { return cells }
  }
}

fn is_in_quotes(field: Str) -> Bool {
  field.starts_with("\"")
    and field.ends_with("\"")
    and not field[1..field.size - 1].replace("\"\"", "").has('"')
}

fn separator_at(input: Str, at: Int) -> Text? {
  if at == input.size { return "" }
  for separator in [",", "\n", "\r\n"] {
    if input[at..].starts_with(separator) { return separator }
  }

  none
}
