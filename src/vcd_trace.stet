// Reads a trace from a value change dump (IEEE 1364), which is what simulators write. A cycle is a
// rising edge of the clock, counted from 0, and signals are sampled just before it, as a flip-flop
// or an assertion would see them.
import ./waveform { Cycle, Handshake, Reset, Sample, Side, Unreadable, Waveform }

// The signals that matter, by their names.
pub data Signals { clock: Text, request: Side, acknowledge: Side, reset: Reset? = none }

pub fn is_vcd(content: [u8]) -> Bool { content.trim_start().starts_with("$") }

// A name is a signal's whole path, such as tb.dut.req, or an end of it that no other signal has.
pub fn parse(content: [u8], names: Signals, handshake: Handshake) -> Waveform {
  // A dump is never judged without a cycle to judge it by.
  claim if succeeds { result.latest is not none }

  var words = Words { rest: content }
  codes = read_declarations(edit words, names)
  read_changes(edit words, names, codes, handshake)
}

// ## Words

const spaces = ascii_set(" \t\r\n")

// They're bytes, since a code needn't be UTF-8. `line` is that of the latest word.
type Words { rest: [u8], line: Size = 1 }

fn Words.next(edit self) -> [u8]? {
  start = @rest.skip(0, spaces)
  if start == @rest.size { return none }
  @line += @rest[..start].count(byte => byte == '\n')
  from_word = @rest[start..]
  end = from_word.find_in(spaces) else from_word.size
  @rest = from_word[end..]
  from_word[..end]
}

fn Words.required(edit self) -> [u8] { @next() else fail @unreadable("the file ends too soon") }

fn Words.skip_command(edit self) {
  while @required() != "$end" {}
}

fn Words.unreadable(self, take problem: Text) -> Unreadable { Unreadable { line: @line, problem } }

// ## Declarations

// The next word of a declaration, or none at its end. One that ran on would hide the next.
fn Words.field(edit self) -> [u8]? {
  match @required() {
    "$end" => none
    "$scope" | "$upscope" | "$var" | "$enddefinitions" => fail @unreadable("$end was expected")
    word => word
  }
}

fn Words.required_field(edit self) -> [u8] {
  @field() else fail @unreadable("the declaration ends too soon")
}

fn Words.skip_fields(edit self) {
  while @field() is not none {}
}

// Whether a name is a variable's whole path, or only an end of it.
type Fit = no | partial | exact

// `path` has a dot before each of its parts.
fn fit_of(name: Str, path: Str) -> Fit {
  scope = path.strip_suffix(name) else return :no
  if scope == "." { :exact } else if scope.ends_with(".") { :partial } else { :no }
}

// Changes refer to a variable by its code. Variables that are the same net may share one, so
// they're told apart by `place`, which is how much of the file follows. `fits` has one for each
// name.
data Variable { place: Size, code: [u8], is_one_bit: Bool, line: Size, fits: List<Fit> }

type Search { names: List<Str>, kept: List<Variable> = [] }

// The names can fit millions of variables. Of those that they fit alike, a problem can only be
// about the first, or the first with another code, so no more are kept.
fn Search.consider(edit self, take variable: Variable) {
  is_known = @kept.any(one => one.fits == variable.fits and one.code == variable.code)
  if not is_known and @kept.count(one => one.fits == variable.fits) < 2 { @kept.push(variable) }
}

// The variables whose path is `name`, or else those whose path ends with it.
fn Search.matches(self, name: Str) -> List<Variable> {
  n = @names.find(name) else panic("every name is searched for")
  exact = @kept.filter(variable => variable.fits[n] is :exact)
  if exact.is_empty() { @kept.filter(variable => variable.fits[n] is :partial) } else { exact }
}

fn Search.code(self, name: Str, words: Words) -> [u8] {
  matches = @matches(name)
  first = matches.first() else fail words.unreadable("no signal is named {name}")
  if matches.first_where(variable => variable.code != first.code) is some(other) {
    fail Unreadable { line: other.line, problem: "several signals are named {name}" }
  }

  if not first.is_one_bit {
    fail Unreadable { line: first.line, problem: "{name} isn't one bit" }
  }

  first.code
}

// Names such as req and tb.req can find the same variable, whose edges would answer themselves.
fn Search.refuse_shared_variables(self) {
  var places = Set<Size>()
  for name in @names {
    for variable in @matches(name) {
      if not places.add(variable.place) {
        problem = "{name} names the same variable as another signal"
        fail Unreadable { line: variable.line, problem }
      }
    }
  }
}

// The codes of the signals that matter, and `all` that were declared.
data Codes {
  clock: [u8],
  request: [u8],
  request_ready: [u8]?,
  acknowledge: [u8],
  acknowledge_ready: [u8]?,
  reset: [u8]?,
  all: Set<[u8]>,
}

fn read_declarations(edit words: Words, names: Signals) -> Codes {
  var search = Search { names: [names.clock, names.request.signal, names.acknowledge.signal] }
  if names.reset is some(reset) { search.names.push(reset.signal) }
  if names.request.ready is some(name) { search.names.push(name) }
  if names.acknowledge.ready is some(name) { search.names.push(name) }

  var path = "", outer_sizes = List<Size>(), all = Set<[u8]>()
  loop {
    match words.required() {
      "$scope" => {
        _ = words.required_field()  // its kind
        outer_sizes.push(path.size)

        // A scope with no name adds nothing to the path.
        if words.field() is some(name) {
          add_part(edit path, name)
          words.skip_fields()
        }
      }
      "$upscope" => {
        path.truncate(outer_sizes.pop() else fail words.unreadable("there's no scope to leave"))
        words.skip_fields()
      }
      "$var" => {
        variable = read_variable(edit words, edit path, search.names)
        all.add(variable.code)
        search.consider(variable)
      }
      "$enddefinitions" => break
      word if word.starts_with("$") and word != "$end" => words.skip_command()
      else => fail words.unreadable("a declaration was expected")
    }
  }

  if words.required() != "$end" { fail words.unreadable("$end was expected") }
  search.refuse_shared_variables()
  Codes {
    clock: search.code(names.clock, words),
    request: search.code(names.request.signal, words),
    request_ready: names.request.ready.map(name => search.code(name, words)),
    acknowledge: search.code(names.acknowledge.signal, words),
    acknowledge_ready: names.acknowledge.ready.map(name => search.code(name, words)),
    reset: names.reset.map(reset => search.code(reset.signal, words)),
    all,
  }
}

fn add_part(edit path: Text, name: [u8]) {
  path.push('.')
  path.add(name.utf8_lossy())
}

// The variable's name is added to `path` and taken off again, since a path can be too long to copy
// for each variable.
fn read_variable(edit words: Words, edit path: Text, names: [Str]) -> Variable {
  // An event is declared with a size of 1, but has no level, and is never written as low.
  (kind, size) = (words.required_field(), words.required_field())
  is_one_bit = size == "1" and kind != "event"
  code = words.required()  // It may be any word, even a keyword.
  (place, line, scope_size) = (words.rest.size, words.line, path.size)
  add_part(edit path, words.required_field())
  var fits = names.map(name => fit_of(name, path))

  // One bit of a bus is declared as `req [2]`, and can also be asked for as req[2].
  if words.field() is some(selection) {
    path.add(selection.utf8_lossy())
    for n, edit fit in fits {
      if fit is :no { fit = fit_of(names[n], path) }
    }

    words.skip_fields()
  }

  path.truncate(scope_size)
  Variable { place, code, is_one_bit, line, fits }
}

// ## Changes

type Level = low | high | unknown

// These are Verilog's four values, and the rest of VHDL's nine.
table level_of(value: u8) -> Level? {
  '0' or 'l'                      => :low
  '1' or 'h'                      => :high
  'x' or 'z' or 'u' or 'w' or '-' => :unknown
  else                            => none
}

data Levels {
  clock: Level,
  request: Level,
  acknowledge: Level,
  reset: Level,
  request_ready: Level,
  acknowledge_ready: Level,
}

const all_unknown = Levels {
  clock: :unknown,
  request: :unknown,
  acknowledge: :unknown,
  reset: :unknown,
  request_ready: :unknown,
  acknowledge_ready: :unknown,
}

// A side as one signal, which is high while the side counts as active. It's known to be low if its
// own signal is inactive or its ready is low, whatever the other is.
fn as_active_high(side: Side, level: Level, ready: Level) -> Level {
  if level is not :unknown and not side.is_active(level is :high) { return :low }
  if side.ready is not none and ready is not :high { return ready }
  if level is :unknown { :unknown } else { :high }
}

// A step is all of the changes at one time. Their order in the file means nothing.
type Sampler {
  signals: Signals,
  trace: Waveform,
  next_cycle: Cycle = 0,
  step_line: Size,
  before_step: Levels = all_unknown,
  now: Levels = all_unknown,
  sampled: Levels = all_unknown,  // It has the request and the acknowledge from outside reset.
  is_count_lost: Bool = false,
}

fn Sampler.end_step(edit self) {
  if @before_step.clock is :low and @now.clock is :high { @sample() }
  if @now.clock is :unknown and @next_cycle > 0 { @is_count_lost = true }
  @before_step = @now
}

// Signals are usually unknown at first. Once one has been known, or a transfer has begun, an
// unknown value could hide an edge, and an unknown clock could hide cycles. Either would make a
// latency wrong.
fn Sampler.sample(edit self) {
  cycle = @next_cycle
  levels = Levels {
    ..@before_step,
    request: as_active_high(@signals.request, @before_step.request, @before_step.request_ready),
    acknowledge: as_active_high(
      @signals.acknowledge, @before_step.acknowledge, @before_step.acknowledge_ready,
    ),
  }

  if @is_count_lost {
    fail @unreadable("the clock is unknown before cycle {cycle}")
  }

  if levels.reset is :unknown and @sampled.reset is not :unknown {
    fail @unreadable("the reset is unknown in cycle {cycle}")
  }

  is_in_reset = @signals.reset is some(reset)
    and (levels.reset is :unknown or reset.is_active(levels.reset is :high))
  if not is_in_reset { @refuse_unknown_handshake(cycle, levels) }

  sample = Sample {
    cycle,
    request: levels.request is :high,
    acknowledge: levels.acknowledge is :high,
    is_in_reset,
    is_known: levels.request is not :unknown and levels.acknowledge is not :unknown,
  }

  @trace.record(sample) catch refusal { fail @unreadable(refusal.problem) }
  if is_in_reset { @sampled.reset = levels.reset } else { @sampled = levels }
  @next_cycle += 1
}

// Both have to be known in the first cycle where either is active, and so in each one after it.
fn Sampler.refuse_unknown_handshake(self, cycle: Cycle, levels: Levels) {
  is_busy = levels.request is :high or levels.acknowledge is :high
  if levels.request is :unknown and (is_busy or @sampled.request is not :unknown) {
    fail @unreadable("the request is unknown in cycle {cycle}")
  }

  if levels.acknowledge is :unknown and (is_busy or @sampled.acknowledge is not :unknown) {
    fail @unreadable("the acknowledge is unknown in cycle {cycle}")
  }
}

fn Sampler.unreadable(self, take problem: Text) -> Unreadable {
  Unreadable { line: @step_line, problem }
}

fn read_changes(
  edit words: Words,
  signals: Signals,
  codes: Codes,
  handshake: Handshake,
) -> Waveform {
  claim if succeeds { result.latest is not none }

  var sampler = Sampler { signals, trace: Waveform.new(handshake), step_line: words.line }
  var time: u64 = 0
  while words.next() is some(word) {
    match word {
      "$dumpvars" | "$dumpall" | "$dumpon" | "$end" => {}
      "$dumpoff" => {
        sampler.end_step()  // The clock may have just risen, and that isn't undone.
        sampler.now = all_unknown
      }
      "$comment" => words.skip_command()
      _ if word.strip_prefix("#") is some(digits) => {
        next_time = digits.to_u64() else fail words.unreadable("a time must be a whole number")
        if next_time < time { fail words.unreadable("time goes backward") }
        if next_time > time {
          sampler.end_step()
          sampler.step_line = words.line
          time = next_time
        }
      }
      else => read_change(edit words, word, codes, edit sampler.now)
    }
  }

  sampler.end_step()
  if sampler.trace.latest is none { fail words.unreadable("the clock never rises") }
  sampler.trace
}

// A single bit is followed directly by its code, as in `1!`. A vector, a real number or a string is
// a word of its own, as in `b1010 !`.
fn read_change(edit words: Words, word: [u8], codes: Codes, edit levels: Levels) {
  kind = word[0].lower_ascii()
  (level, code): (Level?, [u8]) = match kind {
    'b' if word.size == 2 => (level_of(word[1].lower_ascii()), words.required())
    'b' | 'r' | 's' => (none, words.required())
    _ if word.size > 1 and level_of(kind) is some(level) => (some(level), word[1..])
    else => fail words.unreadable("a value change was expected")
  }

  // A lost space or a stray word swallows a change, and leaves a code like this.
  if not codes.all.has(code) {
    fail words.unreadable("no variable has the code {code.utf8_lossy()}")
  }

  if code == codes.clock { levels.clock = words.one_bit(level) }
  if code == codes.request { levels.request = words.one_bit(level) }
  if code == codes.acknowledge { levels.acknowledge = words.one_bit(level) }
  if codes.reset is some(reset) and code == reset { levels.reset = words.one_bit(level) }
  if codes.request_ready is some(ready) and code == ready {
    levels.request_ready = words.one_bit(level)
  }

  if codes.acknowledge_ready is some(ready) and code == ready {
    levels.acknowledge_ready = words.one_bit(level)
  }
}

fn Words.one_bit(self, level: Level?) -> Level {
  level else fail @unreadable("the value must be one bit")
}
