// Recognizes the lines that --exclude names, such as totals and page lines.
import ./layout { Layout }

// An exclusion that's longer than the window could only match a line that's too long.
pub spec fn has_excluded_start(layout: Layout, bytes: [u8]) -> Bool {
  any exclusion in layout.exclusions {
    exclusion.size <= layout.window and exclusion.is_prefix_of(bytes)
  }
}

pub inline fn finds_excluded_start(layout: Layout, bytes: [u8]) -> Bool {
  claim result == has_excluded_start(layout, bytes)

  layout.exclusions.any(exclusion => bytes.first_items(layout.window).starts_with(exclusion))
}

// The size of the excluded line that the bytes begin with, if they do.
pub spec fn excluded_size(layout: Layout, bytes: [u8]) -> Int? {
  if not has_excluded_start(layout, bytes) or layout.valid_size(bytes) is not none { return none }
  size = if bytes.find('\n') is some(at) { at + 1 } else { bytes.size }
  if size <= layout.window { size } else { none }
}
