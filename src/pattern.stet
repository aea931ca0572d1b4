// The patterns that describe a column's values, which are a small kind of regular expression.
import scan

pub type Pattern =
  | one_of(AsciiSet)
  | sequence(List<Pattern>)
  | choice(List<Pattern>)
  | repeat(Pattern, least: Size, most: Size?)

// Why a column's description can't be used, in words for the person who wrote it.
pub data Unusable { reason: Text }

const digits = ascii_set("0123456789")

// The other characters with a meaning in regular expressions are refused, so that none of them is
// silently taken as itself.
const special = ascii_set(`\|()[]{}?*+.^$`)

pub fn parse(text: Str) -> Pattern {
  var input = scan.new(text)
  pattern = parse_choice(edit input) catch TooDeep {} {
    fail Unusable { reason: "the pattern is nested too deeply" }
  }

  if not input.is_at_end() { fail Unusable { reason: "a ) has no (" } }
  pattern
}

// Returns the source of a pattern that matches just this character.
pub fn escaped(character: Char) -> Text {
  if u8.of(Int(character)) is some(byte) and special.has(byte) {
    "\\{character}"
  } else {
    "{character}"
  }
}

fn parse_choice(edit input: scan.Scanner) -> Pattern {
  max_depth 64

  var choices = List<Pattern>()
  loop {
    var items = List<Pattern>()
    while input.peek_byte() is some(byte) and byte != '|' and byte != ')' {
      item = parse_item(edit input)
      items.push(parse_repeat(edit input, item))
    }

    choices.push(:sequence(items))
    if not input.eat("|") { return :choice(choices) }
  }
}

fn parse_item(edit input: scan.Scanner) -> Pattern {
  if input.eat("(") {
    group = parse_choice(edit input)
    if not input.eat(")") { fail Unusable { reason: "a ( has no )" } }
    return group
  }

  if input.eat("[") { return :one_of(parse_class(edit input)) }
  if input.peek_byte() is some(byte) and byte != '\\' and special.has(byte) {
    fail Unusable { reason: "write \\{Char(byte)} to match {Char(byte)}" }
  }

  wanted = parse_character(edit input)
  :one_of(ascii_set_where(byte => byte == wanted))
}

// Reads what follows the [ of a class such as [A-Z0-9].
fn parse_class(edit input: scan.Scanner) -> AsciiSet {
  if input.rest.starts_with("^") or input.rest.starts_with("]") {
    fail Unusable { reason: "list the characters that may appear between [ and ]" }
  }

  var ranges = List<(u8, u8)>()
  while not input.eat("]") {
    low = parse_character(edit input)
    is_range = not input.rest.starts_with("-]") and input.eat("-")
    high = if is_range { parse_character(edit input) } else { low }
    if high < low {
      fail Unusable { reason: "the range {Char(low)}-{Char(high)} is backward" }
    }

    ranges.push((low, high))
  }

  // A range may span the quote, which is never part of a typed value.
  ascii_set_where(byte => byte != '"' and ranges.any(((low, high)) => low <= byte <= high))
}

fn parse_character(edit input: scan.Scanner) -> u8 {
  is_escaped = input.eat("\\")
  character = input.next() else fail Unusable { reason: "the pattern ends too soon" }
  if character is not ' '..='~' or character == '"' {
    fail Unusable { reason: "a pattern can only have printable ASCII, and no double quote" }
  }

  byte = u8(Int(character))
  if is_escaped and (byte.is_letter() or byte.is_digit()) {
    fail Unusable { reason: "\\{character} isn't supported, so write a class such as [0-9]" }
  }

  byte
}

// Reads the ?, *, + or count after an item, if there is one.
fn parse_repeat(edit input: scan.Scanner, take item: Pattern) -> Pattern {
  if input.eat("?") { return :repeat(item, 0, 1) }
  if input.eat("*") { return :repeat(item, 0, none) }
  if input.eat("+") { return :repeat(item, 1, none) }
  if not input.eat("\{") { return item }

  least = parse_count(edit input)
  most = if input.eat(",") { parse_count(edit input) } else { least }
  if most < least or not input.eat("}") { fail bad_count() }
  :repeat(item, least, most)
}

fn parse_count(edit input: scan.Scanner) -> Size {
  count = input.eat_while(digits).parse_digits(10) else fail bad_count()
  Size.of(count) else fail bad_count()
}

fn bad_count() -> Unusable { Unusable { reason: `write a count as {3} or {1,3}` } }
