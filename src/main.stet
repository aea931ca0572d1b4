// The command: its options, its files and its exit codes.
import cli
import file_details
import io
import system
import ./layout { Exclusion, Layout, Separator, Window }
import ./mender { Mender, resumes_with_more }
import ./output { Entry, Output }
import ./pattern { Unusable }
import ./report
import ./schema

// Repairs delimited rows whose descriptions have bare separators and line breaks.
data Options {
  input: cli.File?,            // the export to mend, or else standard input
  columns: cli.File,           // describes each column as a code, date, amount or text
  unresolved: cli.File,        // gets the original bytes of the rows that are set aside
  out: cli.File?,              // gets the mended rows, which are otherwise printed
  report: cli.File?,           // lists the lines that were repaired or set aside, and why
  header: Bool,                // copy the first line as it is
  no_quotes: Bool,             // the export never quotes, so each quote in a row is text
  exclude: List<cli.AnyText>,  // set aside each line that begins with this, unless it's a valid row
  separator: Text = ",",       // a punctuation mark, a space, or the word tab
  window: Window = 65_536,     // the most bytes that a row may have
}

Options is cli.Cli {
  input as "FILE",
  columns as "-c --columns",
  unresolved as "-u --unresolved",
  out as "-o --out",
  report as "-r --report",
  exclude as "--exclude TEXT",
  separator as "-s --separator CHAR",
  window as "-w --window BYTES"
}

data Files { input: Path?, columns: Path, unresolved: Path, out: Path?, report: Path? }

const min_batch_bytes = 1 << 17

// The text of a whole batch's entries can take over a megabyte, and grows with the line numbers.
const entries_per_write = 1024

fn main() -> u8 {
  options = cli.read<Options>("rowmend") catch e { return cli.report(e) }
  separator = parse_separator(options.separator) else {
    message: LogLine = "--separator must be a space, tab, or any punctuation but a double quote"
    return cli.report(cli.invalid("rowmend", message))
  }

  exclusions = parse_exclusions(options.exclude)
    else return cli.report(cli.invalid("rowmend", "--exclude can't be empty, or have a CR or LF"))

  run(options, separator, exclusions) catch e {
    match e {
      Unusable(problem) => finish(2, "{options.columns.text()}: {problem.reason}")
      io.Error(error) => finish(2, "{error}")
    }
  }
}

fn finish(exit_code: u8, message: Str) -> u8 {
  io.report(exit_code, "rowmend: {system.unquoted_line(message)}")
}

fn parse_separator(text: Str) -> Separator? {
  if text == "tab" { return '\t' }
  [byte] = text.bytes else return none
  if byte.is_letter() or byte.is_digit() { none } else { Separator.of(byte) }
}

// The bytes are taken as they were typed, since an export needn't be in UTF-8.
fn parse_exclusions(texts: [cli.AnyText]) -> List<Exclusion>? {
  var exclusions = List<Exclusion>()
  for text in texts {
    exclusions.push(try Exclusion.of(system.raw_name_bytes(text.text())))
  }

  exclusions
}

// Whether an output leads to an input or another output, even through a link or a redirection.
fn has_shared_file(files: Files) -> Bool {
  out: Path = files.out else "/dev/stdout"
  var outputs: List<Path> = [out, files.unresolved]
  if files.report is some(path) { outputs.push(path) }

  inputs: List<Path> = [files.input else "/dev/stdin", files.columns]
  for index, output in outputs {
    // A terminal or /dev/null may be shared, and a socket keeps its two directions apart.
    kind = io.stat(output)?.kind
    if kind is some(:char_device) { continue }
    if kind is not some(:socket) and inputs.any(input => is_same_place(output, input)) {
      return true
    }

    if outputs[..index].any(other => is_same_place(output, other)) { return true }
  }

  false
}

// A save follows a link even if there's nothing at its end yet.
fn is_same_place(output: Path, other: Path) -> Bool {
  if io.stat(output) is not none or io.stat(other) is not none {
    return io.is_same_file(output, other)
  }

  io.is_within(file_details.resolve_link(output), file_details.resolve_link(other))
}

fn run(options: Options, separator: Separator, exclusions: [Exclusion]) -> u8 {
  files = Files {
    input: options.input?.path(),
    columns: options.columns.path(),
    unresolved: options.unresolved.path(),
    out: options.out?.path(),
    report: options.report?.path(),
  }

  if has_shared_file(files) {
    return finish(2, "each output needs a file of its own, which isn't an input")
  }

  columns = schema.parse(io.read_text(files.columns))
  layout = Layout(
    columns,
    separator,
    options.window,
    pairs_quotes: not options.no_quotes,
    exclusions: exclusions,
  )
  var mender = Mender(layout, options.header)
  var input = io.reader_or_stdin(files.input)

  // The inner file is saved first, so mended rows are never saved without their unresolved ones.
  io.save_or_print(files.out, add_mended => {
    io.save_or_print(files.unresolved, add_unresolved => {
      with_report(files.report, add_entries => {
        mend_all(edit mender, edit input, output => {
          add_mended(output.mended)
          add_unresolved(output.unresolved)
          add_entries(output.entries)
        })
      })
    })
  })

  finish(if mender.has_problems() { 1 } else { 0 }, report.summary(mender))
}

fn with_report(path: Path?, fill: fn(fn([Entry]) fails io.Error) fails io.Error) {
  if path is none {
    return fill(_ => {})
  }

  io.save_or_print(path, add => {
    add(report.heading)
    fill(entries => {
      for chunk in entries.chunks(entries_per_write) { add(report.rows(chunk)) }
    })
  })
}

fn mend_all(edit mender: Mender, edit input: io.Reader, write: fn(Output) fails io.Error) {
  require mender.is_at_start()

  // The lookahead is carried over to the next batch, so a batch is at least as large.
  wanted = mender.lookahead() + max(mender.lookahead(), min_batch_bytes)
  var output = Output()
  loop {
    // What the mender left is still at the front of the buffer.
    invariant mender.can_resume(input.buffered())

    spec rest = input.buffered()
    is_last = input.fill(wanted) < wanted
    proof resumes_with_more(mender, rest, input.buffered())
    used = mender.feed(input.buffered(), is_last, edit output)
    input.skip(used)
    write(output)
    if is_last { return }
  }
}
