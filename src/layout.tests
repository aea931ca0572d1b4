import ./schema

fn valid_size(input: Str) -> Int? {
  Layout(schema.parse("id code\ngoods text\nvalue amount"), ',', 20).valid_row_end(input, 0)
}

test valid_size {
  "A,nuts,5\nB"         => 9
  "A,nuts,5\r\nB"       => 10
  "A,nuts,5"            => 8
  "A,,5\n"              => 5
  "A,\"a,\n\"\"b\",5\n" => 13
  `"A","","1,000"`      => 14
  "A,nuts,bolts,5\n"    => none
  "A,nuts\nbolts,5\n"   => none
  "A,nuts,five\n"       => none
  "A,nuts,5,\n"         => none
  "A,nuts,1,000\n"      => none
  "A,3\" pipe,5\n"      => none
  "A,\"3 pipe,5\n"      => none
  "A,\"a\"b,5\n"        => none
  "A,a\rb,5\n"          => none
}

test "the window counts a row's line ending" {
  expect valid_size("A,{"x".repeat(15)},5\n") == 20
  expect valid_size("A,{"x".repeat(16)},5") == 20
  expect valid_size("A,{"x".repeat(16)},5\n") is none
  expect valid_size("A,{"x".repeat(15)},5\r\n") is none
}
