// Words the report, which is a CSV file, and the summary.
import ./mender { Mender }
import ./output { Entry }

pub const heading = "first_line,last_line,outcome,cost\n"

pub fn rows(entries: [Entry]) -> Text {
  var text = ""
  for entry in entries {
    text.add("{entry.first_line},{entry.last_line},{entry.outcome.name},")
    if entry.cost is some(cost) { text.add_int(cost) }
    text.push('\n')
  }

  text
}

pub fn summary(mender: Mender) -> Text {
  over_limit = mender.count(:over_limit)
  excluded = mender.count(:excluded)
  "rows written: {mender.count(:valid)} valid, {mender.count(:repaired)} repaired; "
    + "lines set aside: {mender.count(:tie)} tied, {mender.count(:no_fit)} with no fit, "
    + "{mender.count(:too_long)} too long"
    + (if over_limit > 0 { ", {over_limit} over a limit" } else { "" })
    + if excluded > 0 { ", {excluded} excluded" } else { "" }
}
