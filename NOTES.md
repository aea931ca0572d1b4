# Notes

## Open questions about the spec
- **Should a line break in the first or last column be repaired?** When that column is text, the
  line with the typed values is a row by itself, and a valid row is never reinterpreted. So that
  line is written, with part of its description, and the other lines are set aside.
- **Should a leftover line count against a repair?** Only separators cost anything. So if the first
  line of a description happens to end as a row does, as in `A1,pipe,12` and then `long,5.00`, that
  line is the cheapest row and is written, and the rest is set aside. Strict types make this rare.
- **Should separators have different costs?** Each costs 1, be it a comma or a line break. Nothing
  is guessed from a space after a comma, so two text columns side by side tie if either has one.

## Rules that must always hold
1. A row that's already valid comes out byte for byte, and is never made part of another row.
2. A repair only adds quotes, so no digit of any amount ever changes.
3. When two repairs tie for the lowest cost, neither is written, and the row is set aside with its
   original bytes.
4. A repair that's written is the cheapest one, and each of its values fits its column.
5. Nothing is lost or written twice. Every byte of the input goes, in order, to the mended rows or
   to the unresolved ones.
6. Memory is set by the window and the columns, however large or damaged the input is.
