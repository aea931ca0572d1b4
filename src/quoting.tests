fn repaired(row: Str, fields: [(Int, Int, Int)]) -> Text {
  var out = List<u8>()
  write_repaired(edit out, row, fields.map(((start, end, column)) => Span { start, end, column }))
  out.utf8_lossy()
}

expect repaired("A1,a,b,5\r\n", [(3, 6, 1)]) == "A1,\"a,b\",5\r\n"
expect repaired("a\nb,1,000", [(0, 3, 0), (4, 9, 1)]) == "\"a\nb\",\"1,000\""
expect repaired(`A1,3" pipe,5`, [(3, 10, 1)]) == `A1,"3"" pipe",5`
