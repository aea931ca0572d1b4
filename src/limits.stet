// What a description is known to hold.

pub data Limits {
  characters: Int? = none,
  lines: Int? = none,
  separators: Int? = none,
  is_spaced: Bool = false,   // A space or a line break follows each separator.
  is_trimmed: Bool = false,  // It neither begins nor ends with a space.
}
