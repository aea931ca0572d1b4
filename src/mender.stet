// Divides a stream of bytes between the mended rows and the unresolved ones. It uses no ports.
part proofs/mender

import ./broken_lines
import ./exclusions
import ./header
import ./layout { Layout, validity_is_local }
import ./merged
import ./output { Entry, Outcome, Output, Part, source }
import ./own_row
import ./quoting { Span }
import ./rules
import ./search { Candidate }
import ./splits { Splits }

const byte_order_mark = "\u{feff}"

// What the next byte belongs to.
type Stage = start | header | rows | tie(OpenTie) | long_line

// A tie that began at `first_line`, and goes on with the row that comes next.
data OpenTie { first_line: Int, next_row: Candidate }

pub type Mender {
  layout: Layout,
  splits: Splits,
  fields: List<Span> = [],  // This is kept only so that its memory is reused.
  has_header: Bool,
  stage: Stage = :start,
  line: Int = 1,
  counts: List<Int>,  // by Outcome: rows if they're written, and otherwise lines
}
  claim @splits.is_for(@layout.columns)

pub fn Mender.new(take layout: Layout, has_header: Bool = false) -> Mender {
  splits = Splits(layout.columns)
  Mender { layout, splits, has_header, counts: List.filled(Outcome.all.size, 0) }
}

pub fn Mender.is_at_start(self) -> Bool { @stage is :start }

// Where the first row begins, if that's in this input and not after one of its line breaks.
pub spec fn Mender.first_row(self, input: [u8]) -> Int? {
  match @stage {
    :start if not @has_header => if input.starts_with(byte_order_mark) {
      byte_order_mark.size
    } else {
      0
    }
    :rows | :tie(_) => 0
    else => none
  }
}

// How many of the undecided bytes an open tie has to take in.
pub spec fn Mender.tied_size(self) -> Int {
  if @stage is :tie(tie) { tie.next_row.size } else { 0 }
}

// Whether the input begins with the row that an open tie goes on with.
spec fn Mender.has_tied_row(self, input: [u8]) -> Bool {
  if @stage is :tie(tie) { tie.next_row.spares_valid_rows(@layout, input) }
}

// Whether `feed` may be given this input. What it last left will do, with anything after it.
pub spec fn Mender.can_resume(self, input: [u8]) -> Bool {
  @stage is not :tie(_) or (@has_tied_row(input) and input.size > 2 * @layout.window)
}

// How many bytes one decision can depend on.
pub fn Mender.lookahead(self) -> Int { search.lookahead(@layout) }

// Replaces `output` with all that can be decided yet, and returns how many bytes that took. The
// caller passes the rest again, with more after it. Less than the lookahead is left, and nothing if
// `is_last`. The output doesn't depend on how the input is divided among calls.
pub fn Mender.feed(edit self, input: [u8], is_last: Bool, edit output: Output) -> Int {
  proved require @can_resume(input)

  // Each byte that's taken goes to one of the two files, once and in order.
  claim 0 <= result <= input.size and source(output.parts) == input[..result]
  claim if is_last { result == input.size } else { input.size - result < @lookahead() }
  claim input.size - result < 4 * @layout.window + 2

  // Valid rows are copied, and none is made part of a repair or set aside. A row is only repaired
  // if it has no other repair that's as cheap, and the repair cuts no number in two and takes in no
  // line that begins as a row does. It keeps every limit, and limits chose none of its typed
  // values. An excluded line is a part by itself, so no repair begins at one or takes one in.
  // No row is repaired that shows signs of being two.
  spec first_row = (old self).first_row(input)
  claim rules.are_kept(@layout, input, first_row, output.parts)

  // A tie takes in all the lines that it has reached, in this call or in later ones.
  spec tied = (old self).tied_size()
  claim rules.keep_ties_whole(tied, output.parts)
  claim @tied_size() == rules.tied_after(tied, output.parts) <= input.size - result

  // Those rules carry over to the next call. Each row was judged with more than a window in view,
  // so later input can't change whether it's valid (`layout.validity_is_local`).
  claim identical(@layout, old @layout) and @has_header == old @has_header
  claim @can_resume(input[result..])
  claim if @stage is :start {
    old @stage is :start and result == 0
  } else if rules.may_begin_row(input, first_row, result) {
    @stage is :rows | :tie(_)
  }

  claim is_last or every at in 0..result {
    if rules.may_begin_row(input, first_row, at) { input.size - at > @layout.window }
  }

  output.clear()
  needed = if is_last { 1 } else { @lookahead() }
  var at = 0
  while input.size - at >= needed {
    // Each pass adds one part, which keeps to the rules.
    invariant rules.are_kept(@layout, input, first_row, output.parts)
    invariant 0 <= at <= input.size and source(output.parts) == input[..at]
    invariant @tied_size() == rules.tied_after(tied, output.parts)
    invariant @has_tied_row(input[at..]) and (is_last or @can_resume(input[at..]))
    invariant if @stage is :start {
      old @stage is :start and at == 0
    } else {
      (if rules.may_begin_row(input, first_row, at) { @stage is :rows | :tie(_) })
        and if first_row is some(first) { first <= at }
    }

    rest = input[at..]
    used = @take_next(rest, needed, edit output)
    @line += count_line_breaks(rest[..used])
    at += used
  }

  at
}

// Whether the first `size` bytes of the input were added as one part.
spec fn adds_part(before: [Part], after: [Part], input: [u8], size: Int) -> Bool {
  0 <= size <= input.size
    and after.last() is some(part)
    and after == before + [part]
    and part.bytes == input[..size]
}

// Whether the last part goes on with a tie that had `open` bytes left, and the rest is noted.
spec fn Mender.carries_tie(self, open: Int, parts: [Part]) -> Bool {
  parts.last() is some(part)
    and rules.ties_in(part, open)
    and @tied_size() == rules.tied_after(open, parts)
}

simd fn count_line_breaks(bytes: [u8]) -> Int { bytes.count(byte => byte == '\n') }

fn Mender.take_next(edit self, input: [u8], needed: Int, edit output: Output) -> Int {
  proved require 1 <= needed <= input.size and @has_tied_row(input)

  claim adds_part(old output.parts, output.parts, input, result)
  claim @carries_tie((old self).tied_size(), output.parts)
  claim @stage is not :tie(_) or (@has_tied_row(input[result..]) and result <= @layout.window)
  claim identical(@layout, old @layout) and @has_header == old @has_header
  claim if output.parts.last() is some(part) {
    rules.is_allowed(@layout, input, (old self).first_row(input) == 0, part)
  }

  // A well-formed header is copied whole, whatever its lines look like.
  claim if old @stage is :header and header.well_formed_size(@layout, input) is some(size) {
    result == size and output.parts.last()?.fate == :copied
  }

  // Any other isn't copied if it has a lone CR with enough separators for a row on each side.
  claim if old @stage is :header and output.parts.last()?.fate == :copied {
    header.well_formed_size(@layout, input) == result
      or not merged.has_cr_between_rows(@layout, input[..result])
  }

  claim @stage is not :start
  claim if (old self).first_row(input) is some(first) { first <= result }
  claim if rules.may_begin_row(input, (old self).first_row(input), result) {
    @stage is :rows | :tie(_)
  }

  claim every at in 1..result {
    if input[at - 1] == '\n' { at <= input.size - needed + 2 * @layout.window }
  }

  match @stage {
    :start => @take_byte_order_mark(input, edit output)
    :header => @take_header(input, edit output)
    :rows => @take_rows(input, needed, edit output)
    :tie(_) => @take_broken_lines(input, edit output)
    :long_line => @set_long_line_aside(input, 0, edit output)
  }
}

fn Mender.take_byte_order_mark(edit self, input: [u8], edit output: Output) -> Int {
  @stage = if @has_header { :header } else { :rows }
  end = if input.starts_with(byte_order_mark) { byte_order_mark.size } else { 0 }
  take_copy(input[..end], edit output)
}

fn Mender.take_header(edit self, input: [u8], edit output: Output) -> Int {
  @stage = :rows
  if header.well_formed_end(@layout, input) is some(end) {
    return take_copy(input[..end], edit output)
  }

  if @is_cr_only_file(input) { return @take_unfit_lines(input, edit output) }

  end = broken_lines.first_line_end(@layout, input) else return @take_long_line(input, edit output)
  line = input[..end]

  // A file that has an LF may still have only a CR between its header and its first row.
  if merged.finds_cr_between_rows(@layout, line) { return @take_unfit_lines(line, edit output) }
  take_copy(line, edit output)
}

inline fn Mender.take_rows(edit self, input: [u8], needed: Int, edit output: Output) -> Int {
  proved require 1 <= needed <= input.size and @stage is :rows

  end = @pass_valid_rows(input, needed)
  if end > 0 { return take_copy(input[..end], edit output) }
  if @is_cr_only_file(input) { return @take_unfit_lines(input, edit output) }
  if exclusions.finds_excluded_start(@layout, input) {
    return @take_excluded_line(input, edit output)
  }

  @take_broken_lines(input, edit output)
}

fn take_copy(bytes: [u8], edit output: Output) -> Int {
  output.add_copy(bytes)
  bytes.size
}

// Whether this is the whole file, and its lines seem to end in CR alone. Nothing as short as a
// window is decided until the file has ended.
fn Mender.is_cr_only_file(self, input: [u8]) -> Bool {
  @line == 1 and input.size <= @layout.window and input.has('\r') and not input.has('\n')
}

// Returns where the valid rows at the start of the input end, and adds them to the counts.
fn Mender.pass_valid_rows(edit self, input: [u8], needed: Int) -> Int {
  proved require 1 <= needed <= input.size

  claim 0 <= result <= min(input.size - needed + @layout.window, input.size)
  claim rules.are_valid_rows(@layout, input, result)
  claim if result == 0 { @layout.valid_size(input) is none }
  claim identical(self, Mender { ..old self, counts: @counts })

  var at = 0
  while input.size - at >= needed {
    end = @layout.valid_row_end(input, at) else break
    proof rules.one_more_valid_row(@layout, input, at, end - at)
    at = end
    @counts[Int(Outcome.valid)] += 1
  }

  at
}

fn Mender.take_broken_lines(edit self, input: [u8], edit output: Output) -> Int {
  proved require input.size > 0 and @stage is :rows | :tie(_) and @layout.valid_size(input) is none
  proved require @has_tied_row(input) and not exclusions.has_excluded_start(@layout, input)

  claim adds_part(old output.parts, output.parts, input, result)
  claim @carries_tie((old self).tied_size(), output.parts)
  claim @stage is not :tie(_) or (@has_tied_row(input[result..]) and result <= @layout.window)
  claim identical(@layout, old @layout) and @has_header == old @has_header
  claim if output.parts.last() is some(part) { rules.is_allowed(@layout, input, true, part) }
  claim @stage is :rows | :tie(_)
    or (@stage is :long_line and result > 0 and input[result - 1] != '\n')
  claim every at in 1..result {
    if input[at - 1] == '\n' { at <= 2 * @layout.window }
  }

  // Only a repair is written. Any other verdict, such as a tie, leaves the bytes as they were.
  claim every search.decide(_, _, _, _) returned verdict {
    if verdict is not :repair(_, _) { output.parts.last()?.fate is some(:tied(_) | :set_aside) }
  }

  claim every search.decide(_, _, _, _) returned verdict { @has_followed(verdict, result) }
  claim every search.follow_tie(_, _, _, _) returned verdict { @has_followed(verdict, result) }
  claim if old @stage is :tie(_) { output.parts.last()?.fate is some(:tied(_)) }

  decided = if @stage is :tie(tie) {
    search.follow_tie(@layout, input, tie.next_row, edit @splits)
  } else {
    search.decide(@layout, input, edit @splits, edit @fields)
  }

  match decided {
    :repair(repair, end) => {
      output.add_repair(input[..end], @fields)
      @record(:repaired, @line, @last_line_of(input[..end]), repair.cost, edit output)
      end
    }
    :tie(cost, end) => {
      output.add_tie(input[..end], 0)
      @record(:tie, @first_tied_line(), @last_line_of(input[..end]), cost, edit output)
      @stage = :rows
      end
    }
    :tie_goes_on(end, rival) => {
      output.add_tie(input[..end], rival.size)
      @stage = :tie(OpenTie { first_line: @first_tied_line(), next_row: rival })
      end
    }
    :over_limit(cost, end) => {
      output.set_aside(input[..end])
      @record(:over_limit, @line, @last_line_of(input[..end]), cost, edit output)
      end
    }
    :no_fit(end) => @take_unfit_lines(input[..end], edit output)
    :too_long => @take_long_line(input, edit output)
  }
}

// Where a tie that takes in the current line begins.
fn Mender.first_tied_line(self) -> Int {
  if @stage is :tie(tie) { tie.first_line } else { @line }
}

// For a tie, whether its lines were taken, and any row that it goes on with was noted.
spec fn Mender.has_followed(self, verdict: search.Verdict, taken: Int) -> Bool {
  (if verdict is :tie(_, end) { taken == end })
    and if verdict is :tie_goes_on(end, rival) {
      taken == end and @stage is :tie(tie) and tie.next_row == rival
    }
}

inline fn Mender.take_unfit_lines(edit self, lines: [u8], edit output: Output) -> Int {
  output.set_aside(lines)

  // Nothing says which of these lines belong together, so each has its own entry.
  first_line = @line
  last_line = @last_line_of(lines)
  for line in first_line..=last_line { @record(:no_fit, line, line, none, edit output) }
  lines.size
}

// The line isn't a row, so its quotes can't carry it past a line break.
fn Mender.take_excluded_line(edit self, input: [u8], edit output: Output) -> Int {
  end = if input.find('\n') is some(at) { at + 1 } else { input.size }
  if end > @layout.window { return @take_long_line(input, edit output) }
  output.exclude(input[..end])
  @record(:excluded, @line, @line, none, edit output)
  end
}

fn Mender.take_long_line(edit self, input: [u8], edit output: Output) -> Int {
  end = @set_long_line_aside(input, @layout.window, edit output)
  @record(:too_long, @line, @last_line_of(input[..end]), none, edit output)
  end
}

// The line ends at the first line break at or after `from`, which may not have been read yet.
fn Mender.set_long_line_aside(edit self, input: [u8], from: Int, edit output: Output) -> Int {
  line_break = input[from..].find('\n')
  @stage = if line_break is none { :long_line } else { :rows }
  end = if line_break is some(offset) { from + offset + 1 } else { input.size }
  output.set_aside(input[..end])
  end
}

fn Mender.last_line_of(self, lines: [u8]) -> Int {
  @line + count_line_breaks(lines[..lines.size - 1])
}

fn Mender.record(
  edit self,
  outcome: Outcome,
  first_line: Int,
  last_line: Int,
  cost: Int?,
  edit output: Output,
) {
  @counts[Int(outcome)] += if outcome.is_written { 1 } else { last_line - first_line + 1 }
  output.entries.push(Entry { first_line, last_line, outcome, cost })
}

pub fn Mender.count(self, outcome: Outcome) -> Int { @counts[Int(outcome)] }

pub fn Mender.has_problems(self) -> Bool {
  Outcome.all.any(outcome => outcome.is_problem and @count(outcome) > 0)
}
