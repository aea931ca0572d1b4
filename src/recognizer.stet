// Compiles a pattern into a deterministic automaton, which takes one table lookup for each byte. A
// value can be fed to it in parts, so the search can pause it at a separator.
import ./pattern { Pattern, Unusable }

pub type State = u16

// No further bytes can lead from this state to a match.
pub const dead: State = 0

// No byte leads back to this state, so it also means that nothing has been read.
pub const start: State = 1

// A short pattern can need exponentially many states, and the search may carry a split for each.
const max_states = 2048
const max_nodes = 16_384

pub type Recognizer {
  // By byte and then by state, so that the few bytes that values use share a few cache lines.
  next: List<State>,
  is_match: List<Bool>,
}
  // The search relies on these. They're checked once, when the recognizer is built.
  where start < is_match.size
    and next.size == 256 * is_match.size
    and not is_match[dead]
    and next.all(state => state != start and state < is_match.size)
    and (every byte in 0..256 { next[byte * is_match.size + dead] == dead })
    and (every state in 0..is_match.size { next[Int('"') * is_match.size + state] == dead })

// The state that the table gives after these bytes.
pub spec fn Recognizer.state_after(self, from: State, bytes: [u8]) -> State {
  claim if from < @state_count() { result < @state_count() }
  claim if from == dead { result == dead }
  claim if from < @state_count() and bytes.size > 0 { result != start }
  claim if from < @state_count() and bytes.has('"') { result == dead }

  last = bytes.last() else return from
  state = @state_after(from, bytes[..bytes.size - 1])
  @next.get(Int(last) * @state_count() + Int(state)) else dead
}

pub spec fn Recognizer.recognizes(self, value: [u8]) -> Bool {
  @is_final(@state_after(start, value))
}

pub spec fn Recognizer.is_final(self, state: State) -> Bool { @is_match.get(Int(state)) == true }

// A value can be read in two parts.
pub proof fn reads_in_parts(values: Recognizer, from: State, first: [u8], second: [u8]) {
  claim values.state_after(from, first + second)
    == values.state_after(values.state_after(from, first), second)
  decreases second.size

  if second.size > 0 {
    reads_in_parts(values, from, first, second[..second.size - 1])
  }
}

pub fn Recognizer.state_count(self) -> Size { @is_match.size }

pub inline fn Recognizer.step(self, state: State, byte: u8) -> State {
  @next[Int(byte) * @state_count() + Int(state)]
}

pub inline fn Recognizer.run(self, from: State, bytes: [u8]) -> State {
  claim result == @state_after(from, bytes)

  var state = from
  for at, byte in bytes {
    invariant state == @state_after(from, bytes[..at])

    state = @step(state, byte)
    if state == dead { break }
  }

  state
}

pub inline fn Recognizer.accepts(self, state: State) -> Bool { @is_match[Int(state)] }

pub inline fn Recognizer.matches(self, value: [u8]) -> Bool {
  claim result == @recognizes(value)

  @accepts(@run(start, value))
}

// Each state stands for the set of nodes that the bytes so far could have led to.
pub fn compile(pattern: Pattern) -> Recognizer {
  var graph = Graph { nodes: [:done] }
  entry = graph.add_pattern(pattern, done_node)
  var sets: List<List<Int>> = [[], graph.reachable([entry])]
  var states = Map<List<Int>, State>()  // `start` is left out, so that no byte leads to it.
  states[sets[dead]] = dead

  var by_byte = List.filled(128, List<State>()), is_match = List<Bool>()
  while is_match.size < sets.size {
    set = copy sets[is_match.size]
    is_match.push(set.has(done_node))
    for byte in 0..128 {
      target = graph.after(set, u8(byte))
      if not states.has(target) {
        if sets.size == max_states { fail too_large() }
        states[target] = State(sets.size)
        sets.push(target)
      }

      by_byte[byte].push(states[target])
    }
  }

  var next = by_byte.join([])
  next.grow_by(128 * sets.size, dead)  // No pattern has a byte outside ASCII.
  Recognizer { next, is_match }
}

fn too_large() -> Unusable { Unusable { reason: "the pattern is too large" } }

// A nondeterministic automaton, whose nodes name each other by position.
type Graph { nodes: List<Node> }
type Node = done | consume(AsciiSet, then: Int) | fork(List<Int>)

const done_node = 0

fn Graph.add(edit self, take node: Node) -> Int {
  if @nodes.size == max_nodes { fail too_large() }
  @nodes.push(node)
  @nodes.size - 1
}

// Adds nodes that match the pattern and go on to `then`, and returns the first of them.
fn Graph.add_pattern(edit self, pattern: Pattern, then: Int) -> Int {
  var first = then
  match pattern {
    :one_of(bytes) => first = @add(:consume(bytes, then))
    :sequence(items) => for item in reverse items { first = @add_pattern(item, first) }
    :choice(choices) => {
      var entries = List<Int>()
      for choice in choices { entries.push(@add_pattern(choice, then)) }
      first = @add(:fork(entries))
    }
    :repeat(item, least, most) => {
      if most is some(limit) {
        for _ in least..limit {
          again = @add_pattern(item, first)
          first = @add(:fork([again, then]))
        }
      } else {
        first = @add(:fork([]))
        again = @add_pattern(item, first)
        @nodes[first] = :fork([again, then])
      }

      for _ in 0..least { first = @add_pattern(item, first) }
    }
  }

  first
}

fn Graph.after(self, set: [Int], byte: u8) -> List<Int> {
  @reachable(set.filter_map(node => {
    if @nodes[node] is :consume(bytes, then) and bytes.has(byte) { some(then) } else { none }
  }))
}

// Follows the forks from these nodes, and returns the other nodes that they lead to, in order.
fn Graph.reachable(self, take pending: List<Int>) -> List<Int> {
  var seen = Set<Int>(), found = List<Int>()
  while pending.pop() is some(node) {
    if seen.has(node) { continue }
    seen.add(node)
    if @nodes[node] is :fork(targets) { pending.extend(targets) } else { found.push(node) }
  }

  found.sort()
  found
}
