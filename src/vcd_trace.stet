// Reads a trace from a value change dump (IEEE 1364), which is what simulators write. A cycle is a
// rising edge of the clock, counted from 0, and signals are sampled just before it, as a flip-flop
// or an assertion would see them.
import ./signals { Level, Signal, State, States }
import ./waveform { Cycle, Handshake, Unreadable, Waveform }

pub fn is_vcd(content: [u8]) -> Bool { content.trim_start().starts_with("$") }

// A name is a signal's whole path, such as tb.dut.req, or an end of it that no other signal has.
pub fn parse(content: [u8], signals: [Signal], handshake: Handshake) -> Waveform {
  // A dump is never judged without a cycle to judge it by.
  claim if succeeds { result.latest is not none }

  var words = Words { rest: content }
  declared = read_declarations(edit words, signals)
  read_changes(edit words, declared, Sampler(signals, handshake, words.line))
}

// ## Words

const spaces = ascii_set(" \t\r\n")

// They're bytes, since a code needn't be UTF-8. `line` is that of the latest word.
type Words { rest: [u8], line: Size = 1 }

fn Words.next(edit self) -> [u8]? {
  start = @rest.skip(0, spaces)
  if start == @rest.size { return none }
  @line += @rest[..start].count(byte => byte == '\n')
  from_word = @rest[start..]
  end = from_word.find_in(spaces) else from_word.size
  @rest = from_word[end..]
  from_word[..end]
}

fn Words.required(edit self) -> [u8] { @next() else fail @unreadable("the file ends too soon") }

fn Words.skip_command(edit self) {
  while @required() != "$end" {}
}

fn Words.unreadable(self, take problem: Text) -> Unreadable { Unreadable { line: @line, problem } }

// ## Declarations

// The next word of a declaration, or none at its end. One that ran on would hide the next.
fn Words.field(edit self) -> [u8]? {
  match @required() {
    "$end" => none
    "$scope" | "$upscope" | "$var" | "$enddefinitions" => fail @unreadable("$end was expected")
    word => word
  }
}

fn Words.required_field(edit self) -> [u8] {
  @field() else fail @unreadable("the declaration ends too soon")
}

fn Words.skip_fields(edit self) {
  while @field() is not none {}
}

// Whether a name is a variable's whole path, or only an end of it.
type Fit = no | partial | exact

// `path` has a dot before each of its parts.
fn fit_of(name: Str, path: Str) -> Fit {
  scope = path.strip_suffix(name) else return :no
  if scope == "." { :exact } else if scope.ends_with(".") { :partial } else { :no }
}

// Changes refer to a variable by its code. Variables that are the same net may share one, so
// they're told apart by `id`, which counts them in the order of the file. `fits` has one for each
// signal.
data Variable { id: Size, code: [u8], is_one_bit: Bool, line: Size, fits: List<Fit> }

// In its methods, `n` is a signal's position in `signals`.
type Search { signals: [Signal], kept: List<Variable> = [] }

// The names can fit millions of variables. Of those that they fit alike, a problem can only be
// about the first, or the first with another code, so no more are kept.
fn Search.consider(edit self, take variable: Variable) {
  is_known = @kept.any(one => one.fits == variable.fits and one.code == variable.code)
  if not is_known and @kept.count(one => one.fits == variable.fits) < 2 { @kept.push(variable) }
}

// The variables whose path is the signal's name, or else those whose path ends with it.
fn Search.matches(self, n: Size) -> List<Variable> {
  exact = @kept.filter(variable => variable.fits[n] is :exact)
  if exact.is_empty() { @kept.filter(variable => variable.fits[n] is :partial) } else { exact }
}

fn Search.code(self, n: Size, words: Words) -> [u8] {
  (name, matches) = (@signals[n].name, @matches(n))
  first = matches.first() else fail words.unreadable("no signal is named {name}")
  if matches.first_where(variable => variable.code != first.code) is some(other) {
    fail Unreadable { line: other.line, problem: "several signals are named {name}" }
  }

  if not first.is_one_bit {
    fail Unreadable { line: first.line, problem: "{name} isn't one bit" }
  }

  first.code
}

// Names such as req and tb.req can find the same variable, whose edges would answer themselves. The
// later of the two is named, where the readies come last.
fn Search.refuse_shared_variables(self) {
  var taken = Set<Size>()
  positions = List.filled_by(@signals.size, n => n)
  for n in positions.sorted_by(n => @signals[n].is_ready()) {
    for variable in @matches(n) {
      if not taken.add(variable.id) {
        problem = "{@signals[n].name} names the same variable as another signal"
        fail Unreadable { line: variable.line, problem }
      }
    }
  }
}

// One of the interface's signals, and the code that its changes have.
data Wire { signal: Signal, code: [u8] }

// `codes` has those of the dump's other variables too.
data Declarations { wires: List<Wire>, codes: Set<[u8]> }

fn read_declarations(edit words: Words, signals: [Signal]) -> Declarations {
  var search = Search { signals }, codes = Set<[u8]>(), next_id: Size = 0
  var path = "", outer_sizes = List<Size>()
  loop {
    match words.required() {
      "$scope" => {
        _ = words.required_field()  // its kind
        outer_sizes.push(path.size)

        // A scope with no name adds nothing to the path.
        if words.field() is some(name) {
          add_part(edit path, name)
          words.skip_fields()
        }
      }
      "$upscope" => {
        path.truncate(outer_sizes.pop() else fail words.unreadable("there's no scope to leave"))
        words.skip_fields()
      }
      "$var" => {
        variable = read_variable(edit words, edit path, next_id, signals)
        next_id += 1
        codes.add(variable.code)
        search.consider(variable)
      }
      "$enddefinitions" => break
      word if word.starts_with("$") and word != "$end" => words.skip_command()
      else => fail words.unreadable("a declaration was expected")
    }
  }

  if words.required() != "$end" { fail words.unreadable("$end was expected") }
  search.refuse_shared_variables()
  wires =
    List.filled_by(signals.size, n => Wire { signal: signals[n], code: search.code(n, words) })
  Declarations { wires, codes }
}

fn add_part(edit path: Text, name: [u8]) {
  path.push('.')
  path.add(name.utf8_lossy())
}

// The variable's name is added to `path` and taken off again, since a path can be too long to copy
// for each variable.
fn read_variable(edit words: Words, edit path: Text, id: Size, signals: [Signal]) -> Variable {
  // An event is declared with a size of 1, but has no level, and is never written as low.
  (kind, size) = (words.required_field(), words.required_field())
  is_one_bit = size == "1" and kind != "event"
  code = words.required()  // It may be any word, even a keyword.
  (line, scope_size) = (words.line, path.size)
  add_part(edit path, words.required_field())
  var fits = signals.map(signal => fit_of(signal.name, path))

  // One bit of a bus is declared as `req [2]`, and can also be asked for as req[2].
  if words.field() is some(selection) {
    path.add(selection.utf8_lossy())
    for n, edit fit in fits {
      if fit is :no { fit = fit_of(signals[n].name, path) }
    }

    words.skip_fields()
  }

  path.truncate(scope_size)
  Variable { id, code, is_one_bit, line, fits }
}

// ## Changes

// These are Verilog's four values, and the rest of VHDL's nine.
table level_of(value: u8) -> Level? {
  '0' or 'l'                      => :low
  '1' or 'h'                      => :high
  'x' or 'z' or 'u' or 'w' or '-' => :unknown
  else                            => none
}

// Which signals have been sampled as known. For the first two, samples in reset don't count.
data Known { request: Bool = false, acknowledge: Bool = false, reset: Bool = false }

// A step is all of the changes at one time. Their order in the file means nothing.
type Sampler {
  trace: Waveform,
  next_cycle: Cycle = 0,
  step_line: Size,
  all_unknown: States,
  before_step: States,
  now: States,
  known: Known = Known {},
  is_count_lost: Bool = false,
}

fn Sampler.new(signals: [Signal], handshake: Handshake, line: Size) -> Sampler {
  all_unknown = States.unknown(signals)
  Sampler {
    trace: Waveform.new(handshake),
    step_line: line,
    all_unknown,
    before_step: all_unknown,
    now: all_unknown,
  }
}

fn Sampler.change(edit self, signal: Signal, level: Level) { @now.set(signal, level) }

fn Sampler.next_step(edit self, line: Size) {
  @end_step()
  @step_line = line
}

fn Sampler.stop_dumping(edit self) {
  @end_step()  // The clock may have just risen, and that isn't undone.
  @now = @all_unknown
}

fn Sampler.end_step(edit self) {
  if @before_step.clock() is :inactive and @now.clock() is :active { @sample() }
  if @now.clock() is :unknown and @next_cycle > 0 { @is_count_lost = true }
  @before_step = @now
}

// Signals are usually unknown at first. Once one has been known, or a transfer has begun, an
// unknown value could hide an edge, and an unknown clock could hide cycles. Either would make a
// latency wrong.
fn Sampler.sample(edit self) {
  (cycle, states) = (@next_cycle, @before_step)
  if @is_count_lost {
    fail @unreadable("the clock is unknown before cycle {cycle}")
  }

  if states.reset() is :unknown and @known.reset { fail @unknown("reset") }
  @known.reset = states.reset() is not :unknown

  sample = states.sample(cycle)
  if not sample.is_in_reset {
    @refuse_hidden_transfers(states.request(), states.acknowledge())
  }

  @trace.record(sample) catch refusal { fail @unreadable(refusal.problem) }
  @next_cycle += 1
}

// Each has to be known in a cycle where either is active, and has to stay known once it has been.
fn Sampler.refuse_hidden_transfers(edit self, request: State, acknowledge: State) {
  is_busy = request is :active or acknowledge is :active
  if request is :unknown and (is_busy or @known.request) { fail @unknown("request") }
  if acknowledge is :unknown and (is_busy or @known.acknowledge) { fail @unknown("acknowledge") }
  @known.request = request is not :unknown
  @known.acknowledge = acknowledge is not :unknown
}

fn Sampler.unknown(self, what: Str) -> Unreadable {
  @unreadable("the {what} is unknown in cycle {@next_cycle}")
}

fn Sampler.unreadable(self, take problem: Text) -> Unreadable {
  Unreadable { line: @step_line, problem }
}

fn read_changes(edit words: Words, declared: Declarations, take sampler: Sampler) -> Waveform {
  claim if succeeds { result.latest is not none }

  var time: u64 = 0
  while words.next() is some(word) {
    match word {
      "$dumpvars" | "$dumpall" | "$dumpon" | "$end" => {}
      "$dumpoff" => sampler.stop_dumping()
      "$comment" => words.skip_command()
      _ if word.strip_prefix("#") is some(digits) => {
        next_time = digits.to_u64() else fail words.unreadable("a time must be a whole number")
        if next_time < time { fail words.unreadable("time goes backward") }
        if next_time > time {
          sampler.next_step(words.line)
          time = next_time
        }
      }
      else => read_change(edit words, word, declared, edit sampler)
    }
  }

  sampler.end_step()
  if sampler.trace.latest is none { fail words.unreadable("the clock never rises") }
  sampler.trace
}

// A single bit is followed directly by its code, as in `1!`. A vector, a real number or a string is
// a word of its own, as in `b1010 !`.
fn read_change(edit words: Words, word: [u8], declared: Declarations, edit sampler: Sampler) {
  kind = word[0].lower_ascii()
  (level, code): (Level?, [u8]) = match kind {
    'b' if word.size == 2 => (level_of(word[1].lower_ascii()), words.required())
    'b' | 'r' | 's' => (none, words.required())
    _ if word.size > 1 and level_of(kind) is some(level) => (some(level), word[1..])
    else => fail words.unreadable("a value change was expected")
  }

  // A lost space or a stray word swallows a change, and leaves a code like this.
  if not declared.codes.has(code) {
    fail words.unreadable("no variable has the code {code.utf8_lossy()}")
  }

  for wire in declared.wires {
    if wire.code == code { sampler.change(wire.signal, words.one_bit(level)) }
  }
}

fn Words.one_bit(self, level: Level?) -> Level {
  level else fail @unreadable("the value must be one bit")
}
