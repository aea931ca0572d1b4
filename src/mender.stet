// Divides a stream of bytes between the mended rows and the unresolved ones. It uses no ports.
import ./layout { Layout }
import ./quoting { Span }
import ./search
import ./splits { Splits }

pub table Outcome | is_written: Bool {
  valid           | true
  repaired        | true
  tie             | false
  no_fit          | false
  too_long        | false
}

// What became of some lines that weren't valid. Lines are counted from 1.
pub data Entry { first_line: Int, last_line: Int, outcome: Outcome, cost: Int? }

// What's ready to be written to each file.
pub data Output { mended: List<u8> = [], unresolved: List<u8> = [], entries: List<Entry> = [] }

pub fn Output.clear(edit self) {
  @mended.clear()
  @unresolved.clear()
  @entries.clear()
}

const byte_order_mark = "\u{feff}"

// What the next byte belongs to.
type Stage = start | header | rows | long_line

pub type Mender {
  layout: Layout,
  splits: Splits,
  fields: List<Span> = [],  // This is kept only so that its memory is reused.
  has_header: Bool,
  stage: Stage = :start,
  line: Int = 1,
  counts: List<Int>,  // by Outcome: rows if they're written, and otherwise lines
}

pub fn Mender.new(take layout: Layout, has_header: Bool = false) -> Mender {
  splits = Splits(layout.columns)
  Mender { layout, splits, has_header, counts: List.filled(Outcome.all.size, 0) }
}

// How many bytes one decision can depend on.
pub fn Mender.lookahead(self) -> Int { search.lookahead(@layout) }

// Adds all that can be decided yet to `output`, and returns how many bytes that took. The caller
// passes the rest again, with more after it. Less than the lookahead is left, and nothing if
// `is_last`. The output doesn't depend on how the input is divided among calls.
pub fn Mender.feed(edit self, input: [u8], is_last: Bool, edit output: Output) -> Int {
  needed = if is_last { 1 } else { @lookahead() }
  var at = 0
  while input.size - at >= needed {
    rest = input[at..]
    used = @take_next(rest, needed, edit output)
    @line += count_line_breaks(rest[..used])
    at += used
  }

  at
}

simd fn count_line_breaks(bytes: [u8]) -> Int { bytes.count(byte => byte == '\n') }

fn Mender.take_next(edit self, input: [u8], needed: Int, edit output: Output) -> Int {
  match @stage {
    :start => {
      @stage = if @has_header { :header } else { :rows }
      if not input.starts_with(byte_order_mark) { return 0 }
      output.mended.extend(byte_order_mark)
      byte_order_mark.size
    }
    :header => {
      @stage = :rows
      end = @layout.each_piece_of_line(input, 0, _ => {})
        else return @take_long_line(input, edit output)
      output.mended.extend(input[..end])
      end
    }
    :rows => {
      valid_size = @copy_valid_rows(input, needed, edit output)
      if valid_size > 0 { valid_size } else { @take_broken_lines(input, edit output) }
    }
    :long_line => @set_long_line_aside(input, 0, edit output)
  }
}

fn Mender.copy_valid_rows(edit self, input: [u8], needed: Int, edit output: Output) -> Int {
  var at = 0
  while input.size - at >= needed {
    at = @layout.valid_row_end(input, at) else break
    @counts[Int(Outcome.valid)] += 1
  }

  output.mended.extend(input[..at])
  at
}

fn Mender.take_broken_lines(edit self, input: [u8], edit output: Output) -> Int {
  match search.decide(@layout, input, edit @splits) {
    :repair(split, end) => {
      @splits.list_quoted(split, edit @fields)
      quoting.write_repaired(edit output.mended, input[..end], @fields)
      @record(:repaired, @line, @last_line_of(input[..end]), split.cost, edit output)
      end
    }
    :tie(cost, end) => {
      output.unresolved.extend(input[..end])
      @record(:tie, @line, @last_line_of(input[..end]), cost, edit output)
      end
    }
    :no_fit(end) => {
      output.unresolved.extend(input[..end])

      // Nothing says which of these lines belong together, so each has its own entry.
      first_line = @line
      last_line = @last_line_of(input[..end])
      for line in first_line..=last_line { @record(:no_fit, line, line, none, edit output) }
      end
    }
    :too_long => @take_long_line(input, edit output)
  }
}

fn Mender.take_long_line(edit self, input: [u8], edit output: Output) -> Int {
  end = @set_long_line_aside(input, @layout.window, edit output)
  @record(:too_long, @line, @last_line_of(input[..end]), none, edit output)
  end
}

// The line ends at the first line break at or after `from`, which may not have been read yet.
fn Mender.set_long_line_aside(edit self, input: [u8], from: Int, edit output: Output) -> Int {
  line_break = input[from..].find('\n')
  @stage = if line_break is none { :long_line } else { :rows }
  end = if line_break is some(offset) { from + offset + 1 } else { input.size }
  output.unresolved.extend(input[..end])
  end
}

fn Mender.last_line_of(self, lines: [u8]) -> Int {
  @line + count_line_breaks(lines[..lines.size - 1])
}

fn Mender.record(
  edit self,
  outcome: Outcome,
  first_line: Int,
  last_line: Int,
  cost: Int?,
  edit output: Output,
) {
  @counts[Int(outcome)] += if outcome.is_written { 1 } else { last_line - first_line + 1 }
  output.entries.push(Entry { first_line, last_line, outcome, cost })
}

pub fn Mender.count(self, outcome: Outcome) -> Int { @counts[Int(outcome)] }

pub fn Mender.has_unresolved(self) -> Bool {
  Outcome.all.any(outcome => not outcome.is_written and @count(outcome) > 0)
}
