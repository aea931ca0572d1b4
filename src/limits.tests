import ./schema

// What's around the value must make no difference.
fn keeps(words: Str, value: Str) -> Bool {
  :free_text(limits) = schema.parse("goods text {words}")[0] else panic("the column is typed")
  (before, after) = each(("", ""), ("a,b\n ,", " ,c"), (",", "\n"))
  input = before + value + after
  from = Tally().up_to(before.size, input, ',')
  limits.are_kept(input, ',', from, from.up_to(before.size + value.size, input, ','))
}

test keeps {
  "max=6", "Müller"                               => true
  "max=6", "Mueller"                              => false
  "max=3", "€,€"                                  => true
  "max=3", "a\r\nb"                               => false
  "lines=1", "a\rb"                               => true
  "lines=1", "a\n"                                => false
  "lines=2", "a\r\nb"                             => true
  "lines=2", "a\n\nb"                             => false
  "separators=0", "a;b\nc"                        => true
  "separators=1", "a,b"                           => true
  "separators=1", ",,"                            => false
  "spaced", "a, b,\nc,\r\n"                       => true
  "spaced", "a,b, c"                              => false
  "spaced", "a,\tb"                               => false
  "spaced", "a,\rb"                               => false
  "spaced", "a,"                                  => false
  "spaced", "a,\r"                                => false
  "trimmed", "\ta b\n"                            => true
  "trimmed", " a"                                 => false
  "trimmed", "a "                                 => false
  "max=1 lines=1 separators=0 spaced trimmed", "" => true
}
