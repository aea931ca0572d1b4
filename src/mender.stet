// Divides a stream of bytes between the mended rows and the unresolved ones. It uses no ports.
import ./layout { Layout }
import ./output { Entry, Outcome, Output, Part, source }
import ./quoting { Span }
import ./search
import ./splits { Splits }

const byte_order_mark = "\u{feff}"

// What the next byte belongs to.
type Stage = start | header | rows | long_line

pub type Mender {
  layout: Layout,
  splits: Splits,
  fields: List<Span> = [],  // This is kept only so that its memory is reused.
  has_header: Bool,
  stage: Stage = :start,
  line: Int = 1,
  counts: List<Int>,  // by Outcome: rows if they're written, and otherwise lines
}

pub fn Mender.new(take layout: Layout, has_header: Bool = false) -> Mender {
  splits = Splits(layout.columns)
  Mender { layout, splits, has_header, counts: List.filled(Outcome.all.size, 0) }
}

// How many bytes one decision can depend on.
pub fn Mender.lookahead(self) -> Int { search.lookahead(@layout) }

// Replaces `output` with all that can be decided yet, and returns how many bytes that took. The
// caller passes the rest again, with more after it. Less than the lookahead is left, and nothing if
// `is_last`. The output doesn't depend on how the input is divided among calls.
pub fn Mender.feed(edit self, input: [u8], is_last: Bool, edit output: Output) -> Int {
  // Each byte that's taken goes to one of the two files, once and in order.
  claim 0 <= result <= input.size and source(output.parts) == input[..result]
  claim if is_last { result == input.size } else { input.size - result < @lookahead() }

  output.clear()
  needed = if is_last { 1 } else { @lookahead() }
  var at = 0
  while input.size - at >= needed {
    invariant 0 <= at <= input.size and source(output.parts) == input[..at]
    invariant @layout.window == old @layout.window

    rest = input[at..]
    used = @take_next(rest, needed, edit output)
    @line += count_line_breaks(rest[..used])
    at += used
  }

  at
}

// Whether the first `size` bytes of the input were added as one part.
spec fn adds_part(before: [Part], after: [Part], input: [u8], size: Int) -> Bool {
  0 <= size <= input.size
    and after.last() is some(part)
    and after == before + [part]
    and part.bytes == input[..size]
}

simd fn count_line_breaks(bytes: [u8]) -> Int { bytes.count(byte => byte == '\n') }

fn Mender.take_next(edit self, input: [u8], needed: Int, edit output: Output) -> Int {
  claim adds_part(old output.parts, output.parts, input, result)
  claim identical(@layout, old @layout)

  match @stage {
    :start => {
      @stage = if @has_header { :header } else { :rows }
      end = if input.starts_with(byte_order_mark) { byte_order_mark.size } else { 0 }
      output.add_copy(input[..end])
      end
    }
    :header => {
      @stage = :rows
      end = @layout.each_piece_of_line(input, 0, _ => {})
        else return @take_long_line(input, edit output)
      output.add_copy(input[..end])
      end
    }
    :rows => {
      end = @count_valid_rows(input, needed)
      if end == 0 { return @take_broken_lines(input, edit output) }
      output.add_copy(input[..end])
      end
    }
    :long_line => @set_long_line_aside(input, 0, edit output)
  }
}

// Returns where the valid rows at the start of the input end.
fn Mender.count_valid_rows(edit self, input: [u8], needed: Int) -> Int {
  var at = 0
  while input.size - at >= needed {
    at = @layout.valid_row_end(input, at) else break
    @counts[Int(Outcome.valid)] += 1
  }

  at
}

fn Mender.take_broken_lines(edit self, input: [u8], edit output: Output) -> Int {
  claim adds_part(old output.parts, output.parts, input, result)

  // Only a repair is written. Any other verdict, such as a tie, leaves the bytes as they were.
  claim every search.decide(_, _, _) returned verdict {
    if verdict is not :repair(_, _) { output.parts.last()?.fate == :set_aside }
  }

  match search.decide(@layout, input, edit @splits) {
    :repair(split, end) => {
      @splits.list_quoted(split, edit @fields)
      output.add_repair(input[..end], @fields)
      @record(:repaired, @line, @last_line_of(input[..end]), split.cost, edit output)
      end
    }
    :tie(cost, end) => {
      output.set_aside(input[..end])
      @record(:tie, @line, @last_line_of(input[..end]), cost, edit output)
      end
    }
    :no_fit(end) => {
      output.set_aside(input[..end])

      // Nothing says which of these lines belong together, so each has its own entry.
      first_line = @line
      last_line = @last_line_of(input[..end])
      for line in first_line..=last_line { @record(:no_fit, line, line, none, edit output) }
      end
    }
    :too_long => @take_long_line(input, edit output)
  }
}

fn Mender.take_long_line(edit self, input: [u8], edit output: Output) -> Int {
  end = @set_long_line_aside(input, @layout.window, edit output)
  @record(:too_long, @line, @last_line_of(input[..end]), none, edit output)
  end
}

// The line ends at the first line break at or after `from`, which may not have been read yet.
fn Mender.set_long_line_aside(edit self, input: [u8], from: Int, edit output: Output) -> Int {
  line_break = input[from..].find('\n')
  @stage = if line_break is none { :long_line } else { :rows }
  end = if line_break is some(offset) { from + offset + 1 } else { input.size }
  output.set_aside(input[..end])
  end
}

fn Mender.last_line_of(self, lines: [u8]) -> Int {
  @line + count_line_breaks(lines[..lines.size - 1])
}

fn Mender.record(
  edit self,
  outcome: Outcome,
  first_line: Int,
  last_line: Int,
  cost: Int?,
  edit output: Output,
) {
  @counts[Int(outcome)] += if outcome.is_written { 1 } else { last_line - first_line + 1 }
  output.entries.push(Entry { first_line, last_line, outcome, cost })
}

pub fn Mender.count(self, outcome: Outcome) -> Int { @counts[Int(outcome)] }

pub fn Mender.has_unresolved(self) -> Bool {
  Outcome.all.any(outcome => not outcome.is_written and @count(outcome) > 0)
}
