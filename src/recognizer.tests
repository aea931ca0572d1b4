import ./pattern

fn is_match(source: Str, value: Str) -> Bool { compile(pattern.parse(source)).matches(value) }

test is_match {
  `[A-Z]{2}[0-9]{1,3}`, "DE1"    => true
  `[A-Z]{2}[0-9]{1,3}`, "DE123"  => true
  `[A-Z]{2}[0-9]{1,3}`, "DE1234" => false
  `[A-Z]{2}[0-9]{1,3}`, "DE"     => false
  `[A-Z]{2}[0-9]{1,3}`, "de1"    => false
  "EUR|USD", "USD"               => true
  "EUR|USD", "EUSD"              => false
  `[0-9]+(\.[0-9]+)*`, "84.7.1"  => true
  `[0-9]+(\.[0-9]+)*`, "84."     => false
  "[a-]b?", "-"                  => true
  "(a*)*", ""                    => true
  "[ -~]+", "a\"b"               => false
  "[ -~]+", "é"                  => false
}

fn refusal(source: Str) -> Text {
  _ = compile(pattern.parse(source)) catch e { return e.reason }
  "accepted"
}

test refusal {
  "(a"             => "a ( has no )"
  "a)"             => "a ) has no ("
  "[a"             => "the pattern ends too soon"
  "[^a]"           => "list the characters that may appear between [ and ]"
  "[z-a]"          => "the range z-a is backward"
  "a.b"            => `write \. to match .`
  `\d`             => `\d isn't supported, so write a class such as [0-9]`
  `a{3,1}`         => `write a count as {3} or {1,3}`
  `a{}`            => `write a count as {3} or {1,3}`
  `a"b`            => "a pattern can only have printable ASCII, and no double quote"
  `[\"]`           => "a pattern can only have printable ASCII, and no double quote"
  "é"              => "a pattern can only have printable ASCII, and no double quote"
  `a{9999999999}`  => "the pattern is too large"
  `(){9999999999}` => "the pattern is too large"
  `[ab]*a[ab]{11}` => "the pattern is too large"
}

expect refusal("a\{{Int.max_value()}}") == `write a count as {3} or {1,3}`
expect refusal("(".repeat(100)) == "the pattern is nested too deeply"

// judge.stet relies on this, when it puts that byte in a quote's place.
test "no pattern accepts a zero byte" {
  expect refusal(each("\u{0}", "\\\u{0}", "[\u{0}-~]"))
    == "a pattern can only have printable ASCII, and no double quote"
}

test "no byte leads back to the start" {
  recognizer = compile(pattern.parse("(a,)*"))
  expect recognizer.run(start, "a,") != start
}

type Letter = a | b

type Shape =
  | letter(Letter)
  | both(Shape, Shape)
  | either(Shape, Shape)
  | any_number(Shape)
  | one_or_two(Shape)

fn Shape.source(self) -> Text {
  match self {
    :letter(letter) => letter.name
    :both(left, right) => left.source() + right.source()
    :either(left, right) => "({left.source()}|{right.source()})"
    :any_number(item) => "({item.source()})*"
    :one_or_two(item) => "({item.source()})\{1,2}"
  }
}

fn Shape.fits(self, word: [Letter]) -> Bool {
  match self {
    :letter(letter) => word == [letter]
    :both(left, right) => {
      for cut in 0..=word.size {
        if left.fits(word[..cut]) and right.fits(word[cut..]) { return true }
      }

      false
    }
    :either(left, right) => left.fits(word) or right.fits(word)
    :any_number(item) => {
      for cut in 1..=word.size {
        if item.fits(word[..cut]) and @fits(word[cut..]) { return true }
      }

      word.is_empty()
    }
    :one_or_two(item) => item.fits(word) or Shape.both(item, item).fits(word)
  }
}

test "a recognizer agrees with trying every way to match" (shape: Shape) {
  recognizer = compile(pattern.parse(shape.source()))
  for size in 0..=4 {
    for bits in 0..(1 << size) {
      word = List.filled_by(size, at => Letter.all[(bits >> at) & 1])
      expect recognizer.matches(word.map(letter => letter.name).join("")) == shape.fits(word)
    }
  }
}
