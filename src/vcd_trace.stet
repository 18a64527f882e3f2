// Reads a trace from a value change dump (IEEE 1364), which is what simulators write. A cycle is a
// rising edge of the clock, counted from 0, and signals are sampled just before it, as a flip-flop
// or an assertion would see them.
import ./waveform { Cycle, Handshake, Reset, Sample, Side, Unreadable, Waveform }

// The signals that matter, by their names or by their codes.
pub data Signals { clock: Text, request: Side, acknowledge: Side, reset: Reset? = none }

pub fn is_vcd(text: Str) -> Bool { text.trim_start().starts_with("$") }

// A name is a signal's whole path, such as tb.dut.req, or an end of it that no other signal has.
pub fn parse(text: Str, names: Signals, handshake: Handshake) -> Waveform {
  var words = Words { rest: text }
  codes = read_declarations(edit words, names)
  read_changes(edit words, codes, handshake)
}

// ## Words

const spaces = ascii_set(" \t\r\n")

// `line` is that of the latest word.
type Words { rest: Str, line: Size = 1 }

fn Words.next(edit self) -> Str? {
  start = @rest.skip(0, spaces)
  if start == @rest.size { return none }
  @line += @rest.bytes[..start].count(byte => byte == '\n')
  from_word = @rest[start..]
  end = from_word.find_in(spaces) else from_word.size
  @rest = from_word[end..]
  from_word[..end]
}

fn Words.required(edit self) -> Str { @next() else fail @unreadable("the file ends too soon") }

fn Words.skip_command(edit self) {
  while @required() != "$end" {}
}

fn Words.unreadable(self, take problem: Text) -> Unreadable { Unreadable { line: @line, problem } }

// ## Declarations

// The next word of a declaration, or none at its end. One that ran on would hide the next.
fn Words.field(edit self) -> Str? {
  match @required() {
    "$end" => none
    "$scope" | "$upscope" | "$var" | "$enddefinitions" => fail @unreadable("$end was expected")
    word => word
  }
}

fn Words.required_field(edit self) -> Str {
  @field() else fail @unreadable("the declaration ends too soon")
}

fn Words.skip_fields(edit self) {
  while @field() is not none {}
}

// Changes refer to a variable by its code. Variables that are the same net may share one, so
// they're told apart by `place`, which is how much of the file follows.
data Variable { place: Size, code: Text, is_one_bit: Bool, line: Size }

// The variables whose path is `name`, and those whose path only ends with it.
type Search { name: Text, exact: List<Variable> = [], partial: List<Variable> = [] }

// `path` has a dot before each of its parts.
fn Search.consider(edit self, path: Str, variable: Variable) {
  scope = path.strip_suffix(@name) else return
  if scope == "." { @exact.push(variable) } else if scope.ends_with(".") { @partial.push(variable) }
}

fn Search.matches(self) -> [Variable] {
  if @exact.is_empty() { @partial[..] } else { @exact[..] }
}

fn Search.code(self, words: Words) -> Text {
  matches = @matches()
  first = matches.first() else fail words.unreadable("no signal is named {@name}")
  if matches.first_where(variable => variable.code != first.code) is some(other) {
    fail Unreadable { line: other.line, problem: "several signals are named {@name}" }
  }

  if not first.is_one_bit {
    fail Unreadable { line: first.line, problem: "{@name} isn't one bit" }
  }

  first.code
}

// Names such as req and tb.req can find the same variable, whose edges would answer themselves.
fn refuse_shared_variables(searches: [Search]) {
  var places = Set<Size>()
  for search in searches {
    for variable in search.matches() {
      if not places.add(variable.place) {
        problem = "{search.name} names the same variable as another signal"
        fail Unreadable { line: variable.line, problem }
      }
    }
  }
}

fn read_declarations(edit words: Words, names: Signals) -> Signals {
  var searches: List<Search> = [
    Search { name: names.clock },
    Search { name: names.request.signal },
    Search { name: names.acknowledge.signal },
  ]

  if names.reset is some(reset) { searches.push(Search { name: reset.signal }) }
  if names.request.ready is some(name) { searches.push(Search { name }) }
  if names.acknowledge.ready is some(name) { searches.push(Search { name }) }

  var path = "", outer_sizes = List<Size>()
  loop {
    match words.required() {
      "$scope" => {
        _ = words.required_field()  // its kind
        outer_sizes.push(path.size)

        // A scope with no name adds nothing to the path.
        if words.field() is some(name) {
          path.add(".{name}")
          words.skip_fields()
        }
      }
      "$upscope" => {
        path.truncate(outer_sizes.pop() else fail words.unreadable("there's no scope to leave"))
        words.skip_fields()
      }
      "$var" => read_variable(edit words, edit path, edit searches)
      "$enddefinitions" => break
      word if word.starts_with("$") and word != "$end" => words.skip_command()
      else => fail words.unreadable("a declaration was expected")
    }
  }

  if words.required() != "$end" { fail words.unreadable("$end was expected") }
  refuse_shared_variables(searches)
  Signals {
    clock: code_for(names.clock, searches, words),
    request: codes_for(names.request, searches, words),
    acknowledge: codes_for(names.acknowledge, searches, words),
    reset: names.reset.map(reset => Reset {
      ..reset,
      signal: code_for(reset.signal, searches, words),
    }),
  }
}

fn code_for(name: Str, searches: [Search], words: Words) -> Text {
  search = searches.first_where(one => one.name == name) else panic("every name is searched for")
  search.code(words)
}

fn codes_for(side: Side, searches: [Search], words: Words) -> Side {
  Side {
    ..side,
    signal: code_for(side.signal, searches, words),
    ready: side.ready.map(name => code_for(name, searches, words)),
  }
}

// The variable's name is added to `path` and taken off again, since a path can be too long to copy
// for each variable.
fn read_variable(edit words: Words, edit path: Text, edit searches: [Search]) {
  // An event is declared with a size of 1, but has no level, and is never written as low.
  (kind, size) = (words.required_field(), words.required_field())
  is_one_bit = size == "1" and kind != "event"
  code: Text = words.required()  // It may be any word, even a keyword.
  variable = Variable { place: words.rest.size, code, is_one_bit, line: words.line }
  scope_size = path.size
  path.add(".{words.required_field()}")
  for edit search in searches { search.consider(path, variable) }

  // One bit of a bus is declared as `req [2]`, and can also be asked for as req[2].
  if words.field() is some(selection) {
    path.add(selection)
    for edit search in searches { search.consider(path, variable) }
    words.skip_fields()
  }

  path.truncate(scope_size)
}

// ## Changes

type Level = low | high | unknown

// These are Verilog's four values, and the rest of VHDL's nine.
table level_of(value: u8) -> Level? {
  '0' or 'l'                      => :low
  '1' or 'h'                      => :high
  'x' or 'z' or 'u' or 'w' or '-' => :unknown
  else                            => none
}

data Levels {
  clock: Level,
  request: Level,
  acknowledge: Level,
  reset: Level,
  request_ready: Level,
  acknowledge_ready: Level,
}

const all_unknown = Levels {
  clock: :unknown,
  request: :unknown,
  acknowledge: :unknown,
  reset: :unknown,
  request_ready: :unknown,
  acknowledge_ready: :unknown,
}

// A side as one signal, which is high while the side counts as active. It's known to be low if its
// own signal is inactive or its ready is low, whatever the other is.
fn as_active_high(side: Side, level: Level, ready: Level) -> Level {
  if level is not :unknown and not side.is_active(level is :high) { return :low }
  if side.ready is not none and ready is not :high { return ready }
  if level is :unknown { :unknown } else { :high }
}

// A step is all of the changes at one time. Their order in the file means nothing.
type Sampler {
  codes: Signals,
  trace: Waveform,
  next_cycle: Cycle = 0,
  step_line: Size,
  before_step: Levels = all_unknown,
  now: Levels = all_unknown,
  sampled: Levels = all_unknown,  // It has the request and the acknowledge from outside reset.
  is_count_lost: Bool = false,
}

fn Sampler.end_step(edit self) {
  if @before_step.clock is :low and @now.clock is :high { @sample() }
  if @now.clock is :unknown and @next_cycle > 0 { @is_count_lost = true }
  @before_step = @now
}

// Signals are usually unknown at first. Once one has been known, or a transfer has begun, an
// unknown value could hide an edge, and an unknown clock could hide cycles. Either would make a
// latency wrong.
fn Sampler.sample(edit self) {
  cycle = @next_cycle
  levels = Levels {
    ..@before_step,
    request: as_active_high(@codes.request, @before_step.request, @before_step.request_ready),
    acknowledge: as_active_high(
      @codes.acknowledge, @before_step.acknowledge, @before_step.acknowledge_ready,
    ),
  }

  if @is_count_lost {
    fail @unreadable("the clock is unknown before cycle {cycle}")
  }

  if levels.reset is :unknown and @sampled.reset is not :unknown {
    fail @unreadable("the reset is unknown in cycle {cycle}")
  }

  is_in_reset = @codes.reset is some(reset)
    and (levels.reset is :unknown or reset.is_active(levels.reset is :high))
  if not is_in_reset { @refuse_unknown_handshake(cycle, levels) }

  sample = Sample {
    cycle,
    request: levels.request is :high,
    acknowledge: levels.acknowledge is :high,
    is_in_reset,
    is_known: levels.request is not :unknown and levels.acknowledge is not :unknown,
  }

  @trace.record(sample) catch refusal { fail @unreadable(refusal.problem) }
  if is_in_reset { @sampled.reset = levels.reset } else { @sampled = levels }
  @next_cycle += 1
}

// Both have to be known in the first cycle where either is active, and so in each one after it.
fn Sampler.refuse_unknown_handshake(self, cycle: Cycle, levels: Levels) {
  is_busy = levels.request is :high or levels.acknowledge is :high
  if levels.request is :unknown and (is_busy or @sampled.request is not :unknown) {
    fail @unreadable("the request is unknown in cycle {cycle}")
  }

  if levels.acknowledge is :unknown and (is_busy or @sampled.acknowledge is not :unknown) {
    fail @unreadable("the acknowledge is unknown in cycle {cycle}")
  }
}

fn Sampler.unreadable(self, take problem: Text) -> Unreadable {
  Unreadable { line: @step_line, problem }
}

fn read_changes(edit words: Words, codes: Signals, handshake: Handshake) -> Waveform {
  var sampler = Sampler { codes, trace: Waveform.new(handshake), step_line: words.line }
  var time: u64 = 0
  while words.next() is some(word) {
    match word {
      "$dumpvars" | "$dumpall" | "$dumpon" | "$end" => {}
      "$dumpoff" => {
        sampler.end_step()  // The clock may have just risen, and that isn't undone.
        sampler.now = all_unknown
      }
      "$comment" => words.skip_command()
      _ if word.strip_prefix("#") is some(digits) => {
        next_time = digits.to_u64() else fail words.unreadable("a time must be a whole number")
        if next_time < time { fail words.unreadable("time goes backward") }
        if next_time > time {
          sampler.end_step()
          sampler.step_line = words.line
          time = next_time
        }
      }
      else => read_change(edit words, word, codes, edit sampler.now)
    }
  }

  sampler.end_step()
  sampler.trace
}

// A single bit is followed directly by its code, as in `1!`. A vector, a real number or a string is
// a word of its own, as in `b1010 !`.
fn read_change(edit words: Words, word: Str, codes: Signals, edit levels: Levels) {
  kind = word[0].lower_ascii()
  (level, code): (Level?, Str) = match kind {
    'b' if word.size == 2 => (level_of(word[1].lower_ascii()), words.required())
    'b' | 'r' | 's' => (none, words.required())
    _ if word.size > 1 and level_of(kind) is some(level) => (some(level), word[1..])
    else => fail words.unreadable("a value change was expected")
  }

  if code == codes.clock { levels.clock = words.one_bit(level) }
  if code == codes.request.signal { levels.request = words.one_bit(level) }
  if code == codes.acknowledge.signal { levels.acknowledge = words.one_bit(level) }
  if codes.reset is some(reset) and code == reset.signal { levels.reset = words.one_bit(level) }
  if codes.request.ready is some(ready) and code == ready {
    levels.request_ready = words.one_bit(level)
  }

  if codes.acknowledge.ready is some(ready) and code == ready {
    levels.acknowledge_ready = words.one_bit(level)
  }
}

fn Words.one_bit(self, level: Level?) -> Level {
  level else fail @unreadable("the value must be one bit")
}
