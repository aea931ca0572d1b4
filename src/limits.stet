// What a description is known to hold.

pub data Limits {
  characters: Int? = none,
  lines: Int? = none,
  separators: Int? = none,
  is_spaced: Bool = false,   // A space or a line break follows each separator.
  is_trimmed: Bool = false,  // It neither begins nor ends with a space.
}

pub spec fn Limits.allow(self, value: [u8], separator: u8) -> Bool {
  opaque

  claim if self == Limits {} { result }
  claim if @is_trimmed and value.first() == ' ' { not result }

  (if @characters is some(most) { value.count(byte => byte is not 0x80..=0xBF) <= most })
    and (if @lines is some(most) { value.count(byte => byte == '\n') + 1 <= most })
    and (if @separators is some(most) { value.count(byte => byte == separator) <= most })
    and (if @is_spaced {
      every at in 0..value.size { not is_unspaced(value, at, separator) }
    })
    and if @is_trimmed { value.first() != ' ' and value.last() != ' ' }
}

spec fn is_unspaced(bytes: [u8], at: Int, separator: u8) -> Bool {
  bytes.get(at) == separator
    and bytes.get(at + 1) is not some(' ' | '\n')
    and not (bytes.get(at + 1) == '\r' and bytes.get(at + 2) == '\n')
}

// What the input has before an offset. A row may have a window's worth of possible values, so each
// is judged by the tallies at its two ends, and isn't read again.
pub type Tally {
  pub readonly at: Int = 0,
  characters: Int = 0,
  line_breaks: Int = 0,
  separators: Int = 0,
  spaced_from: Int = 0,  // just after the last separator that has no space or line break after it
}

pub spec fn Tally.is_for(self, input: [u8], separator: u8) -> Bool {
  opaque

  claim if result { 0 <= @at <= input.size }

  0 <= @spaced_from <= @at <= input.size
    and @characters == input[..@at].count(byte => byte is not 0x80..=0xBF)
    and @line_breaks == input[..@at].count(byte => byte == '\n')
    and @separators == input[..@at].count(byte => byte == separator)
    and (@spaced_from == 0 or is_unspaced(input, @spaced_from - 1, separator))
    and every at in @spaced_from..@at { not is_unspaced(input, at, separator) }
}

pub fn Tally.new() -> Tally { Tally {} }

pub fn Tally.up_to(self, end: Int, input: [u8], separator: u8) -> Tally {
  proved require @is_for(input, separator) and @at <= end <= input.size

  claim result.at == end and result.is_for(input, separator)

  var tally = Tally { ..self, at: end }
  for at in @at..end {
    invariant tally.at == end and Tally { ..tally, at }.is_for(input, separator)

    byte = input[at]
    if byte is not 0x80..=0xBF { tally.characters += 1 }
    if byte == '\n' { tally.line_breaks += 1 }
    if byte == separator {
      tally.separators += 1
      if input[at + 1..] is not ([' ' | '\n', ..] | ['\r', '\n', ..]) { tally.spaced_from = at + 1 }
    }
  }

  tally
}

// Whether the value between the two tallies keeps every limit.
pub fn Limits.are_kept(self, input: [u8], separator: u8, from: Tally, to: Tally) -> Bool {
  proved require from.is_for(input, separator) and to.is_for(input, separator) and from.at <= to.at

  claim result == @allow(input[from.at..to.at], separator)

  value = input[from.at..to.at]
  if @characters is some(most) and to.characters - from.characters > most { return false }
  if @lines is some(most) and to.line_breaks - from.line_breaks >= most { return false }
  if @separators is some(most) and to.separators - from.separators > most { return false }
  if @is_trimmed and (value.first() == ' ' or value.last() == ' ') { return false }
  if not @is_spaced { return true }

  // A space or a line break only counts if it's inside the value.
  to.spaced_from <= from.at and value.last() != separator and not value.ends_with([separator, '\r'])
}

// A value that keeps its limits still does without its first bytes, unless it then begins badly.
pub proof fn later_start_is_allowed(
  limits: Limits,
  input: [u8],
  separator: u8,
  from: Int,
  later: Int,
  to: Int,
) {
  require 0 <= from <= later <= to <= input.size and limits.allow(input[from..to], separator)
  require from == later or not (limits.is_trimmed and input.get(later) == ' ')
  claim limits.allow(input[later..to], separator)
}
