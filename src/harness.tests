// Feeds a mender for the tests, and returns what it wrote in the same form as the model does.
import ./layout { Exclusion, Layout }
import ./mender { Mender }
import ./model { Rules }
import ./output { Entry, Output }
import ./samples
import ./schema

// Mends the input in one call. Its separator is a comma, and a ; may end a line of `columns`.
pub fn mend(
  columns: Str,
  input: Str,
  window: Int = 200,
  pairs_quotes: Bool = true,
  exclusions: [Exclusion] = [],
) -> model.Outcome {
  layout = Layout(schema.parse(columns.replace(";", "\n")), ',', window, pairs_quotes, exclusions)
  feed_all(Mender(layout), input, none)
}

// Offers the mender `step` more bytes in each call.
pub fn mend_in_steps(rules: Rules, input: Str, step: Int) -> model.Outcome {
  columns = schema.parse(samples.columns(rules))
  exclusions = rules.exclude.map(text => Exclusion.of(text.bytes) else panic("it can begin a line"))
  layout = Layout(
    columns,
    rules.separator,
    rules.window,
    pairs_quotes: not rules.no_quotes,
    exclusions: exclusions,
  )
  feed_all(Mender(layout, rules.has_header), input, step)
}

// This also checks that the mender's counts agree with what it wrote.
fn feed_all(take mender: Mender, input: Str, step: Int?) -> model.Outcome {
  var output = Output(), at = 0, read = if step is none { input.size } else { 0 }
  var mended = List<u8>(), unresolved = List<u8>(), entries = List<Entry>()
  loop {
    is_last = read == input.size
    if step is some(size) { read = min(read + size, input.size) }
    at += mender.feed(input.bytes[at..read], is_last, edit output)
    expect read - at < mender.lookahead()

    mended.extend(output.mended)
    unresolved.extend(output.unresolved)
    entries.extend(output.entries)
    if is_last { break }
  }

  expect at == input.size
  expect mender.count(:repaired) == entries.count(entry => entry.outcome is :repaired)
  ties = entries.filter(entry => entry.outcome is :tie)
  expect mender.count(:tie) == ties.sum(entry => entry.last_line - entry.first_line + 1)
  excluded = entries.count(entry => entry.outcome is :excluded)
  expect mender.count(:excluded) == excluded
  has_unended_line = unresolved.last() is some(last) and last != '\n'
  unresolved_lines = unresolved.count(byte => byte == '\n') + Int(has_unended_line)
  expect mender.has_problems() == (unresolved_lines > excluded)
  model.Outcome {
    mended: mended.utf8_lossy(),
    unresolved: unresolved.utf8_lossy(),
    report: entries.map(entry => model.Note {
      first_line: entry.first_line,
      last_line: entry.last_line,
      outcome: entry.outcome.name,
      cost: entry.cost,
    }),
  }
}
