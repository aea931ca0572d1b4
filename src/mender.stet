// Divides a stream of bytes between the mended rows and the unresolved ones. It uses no ports.
import ./layout { Layout }
import ./quoting { Span }
import ./search
import ./splits { Splits }

pub table Outcome | is_written: Bool {
  valid           | true
  repaired        | true
  tie             | false
  no_fit          | false
  too_long        | false
}

// What's ready to be written to each file.
pub data Output { mended: List<u8> = [], unresolved: List<u8> = [] }

pub type Mender {
  layout: Layout,
  splits: Splits,
  fields: List<Span> = [],  // This is kept only so that its memory is reused.
  is_in_long_line: Bool = false,
  counts: List<Int>,  // by Outcome, of rows, or else of lines
}

pub fn Mender.new(take layout: Layout) -> Mender {
  splits = Splits(layout.columns)
  Mender { layout, splits, counts: List.filled(Outcome.all.size, 0) }
}

// How many bytes one decision can depend on.
pub fn Mender.lookahead(self) -> Int { search.lookahead(@layout) }

// Adds all that can be decided yet to `output`, and returns how many bytes that took. The caller
// passes the rest again, with more after it. Less than the lookahead is left, and nothing if
// `is_last`. The output doesn't depend on how the input is divided among calls.
pub fn Mender.feed(edit self, input: [u8], is_last: Bool, edit output: Output) -> Int {
  needed = if is_last { 1 } else { @lookahead() }
  var at = 0
  while input.size - at >= needed { at += @take_next(input[at..], edit output) }
  at
}

fn Mender.take_next(edit self, input: [u8], edit output: Output) -> Int {
  if @is_in_long_line { return @set_long_line_aside(input, 0, edit output) }
  if @layout.valid_row_end(input, 0) is some(end) {
    output.mended.extend(input[..end])
    @counts[Int(Outcome.valid)] += 1
    return end
  }

  match search.decide(@layout, input, edit @splits) {
    :repair(split, end) => {
      @splits.list_quoted(split, edit @fields)
      quoting.write_repaired(edit output.mended, input[..end], @fields)
      @counts[Int(Outcome.repaired)] += 1
      end
    }
    :tie(end) => @set_aside(:tie, input[..end], edit output)
    :no_fit(end) => @set_aside(:no_fit, input[..end], edit output)
    :too_long => {
      @counts[Int(Outcome.too_long)] += 1
      @set_long_line_aside(input, @layout.window, edit output)
    }
  }
}

fn Mender.set_aside(edit self, outcome: Outcome, lines: [u8], edit output: Output) -> Int {
  output.unresolved.extend(lines)
  @counts[Int(outcome)] += 1
  lines.size
}

// The line ends at the first line break at or after `from`, which may not have been read yet.
fn Mender.set_long_line_aside(edit self, input: [u8], from: Int, edit output: Output) -> Int {
  line_break = input[from..].find('\n')
  @is_in_long_line = line_break is none
  end = if line_break is some(offset) { from + offset + 1 } else { input.size }
  output.unresolved.extend(input[..end])
  end
}

pub fn Mender.count(self, outcome: Outcome) -> Int { @counts[Int(outcome)] }

pub fn Mender.has_unresolved(self) -> Bool {
  Outcome.all.any(outcome => not outcome.is_written and @count(outcome) > 0)
}
