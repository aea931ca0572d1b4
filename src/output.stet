// What's ready to be written to each file, and which parts of the input it came from.
import ./quoting { Span }

pub table Outcome | is_written: Bool | is_problem: Bool {
  valid           | true             | false
  repaired        | true             | false
  tie             | false            | true
  no_fit          | false            | true
  too_long        | false            | true
  over_limit      | false            | true
  excluded        | false            | false
}

// What became of some lines that weren't valid. Lines are counted from 1.
pub data Entry { first_line: Int, last_line: Int, outcome: Outcome, cost: Int? }

// Some bytes of the input, and what was done with them.
pub spec data Part { bytes: List<u8>, fate: Fate }

pub spec type Fate =
  | copied
  | repaired(List<Span>)
  | tied(rest: Int)  // It's set aside in a tie, which also takes in this many bytes after it.
  | set_aside
  | excluded

pub spec fn mended_bytes(part: Part) -> [u8] {
  match part.fate {
    :copied => part.bytes
    :repaired(spans) => quoting.with_quotes(part.bytes, spans)
    :tied(_) | :set_aside | :excluded => []
  }
}

pub spec fn unresolved_bytes(part: Part) -> [u8] {
  if part.fate is :tied(_) | :set_aside | :excluded { part.bytes } else { [] }
}

// The input that the parts came from.
pub spec fn source(parts: [Part]) -> [u8] { parts.flat_map(part => part.bytes) }

pub type Output {
  pub readonly mended: List<u8> = [],
  pub readonly unresolved: List<u8> = [],
  pub entries: List<Entry> = [],
  pub readonly parts: ProofOnly<List<Part>> = proof_only([]),
}
  // Each part is in just one of the two, in order, and they hold nothing else.
  claim @mended == @parts.flat_map(mended_bytes)
  claim @unresolved == @parts.flat_map(unresolved_bytes)

pub fn Output.new() -> Output { Output {} }

pub fn Output.clear(edit self) {
  claim @parts == []

  @mended.clear()
  @unresolved.clear()
  @entries.clear()
  @parts = proof_only([])
}

pub fn Output.add_copy(edit self, bytes: [u8]) {
  claim @parts == old @parts + [Part { bytes, fate: :copied }]

  @mended.extend(bytes)
  @parts = proof_only(@parts + [Part { bytes, fate: :copied }])
}

pub fn Output.add_repair(edit self, row: [u8], fields: [Span]) {
  claim @parts == old @parts + [Part { bytes: row, fate: :repaired(fields) }]

  quoting.write_repaired(edit @mended, row, fields)
  @parts = proof_only(@parts + [Part { bytes: row, fate: :repaired(fields) }])
}

pub fn Output.set_aside(edit self, bytes: [u8]) {
  claim @parts == old @parts + [Part { bytes, fate: :set_aside }]

  @unresolved.extend(bytes)
  @parts = proof_only(@parts + [Part { bytes, fate: :set_aside }])
}

pub fn Output.exclude(edit self, line: [u8]) {
  claim @parts == old @parts + [Part { bytes: line, fate: :excluded }]

  @unresolved.extend(line)
  @parts = proof_only(@parts + [Part { bytes: line, fate: :excluded }])
}

pub fn Output.add_tie(edit self, bytes: [u8], rest: Int) {
  claim @parts == old @parts + [Part { bytes, fate: :tied(rest) }]

  @unresolved.extend(bytes)
  @parts = proof_only(@parts + [Part { bytes, fate: :tied(rest) }])
}
