// Turns a dump's changes into a sample for each cycle. A cycle is a rising edge of the clock,
// counted from 0, and signals are sampled just before it, as a flip-flop or an assertion would see
// them.
import ./signals { Level, Signal, State, States }
import ./waveform { Cycle, Handshake, Unreadable, Waveform }

// Which signals have been sampled as known. For the first two, samples in reset don't count.
data Known { request: Bool = false, acknowledge: Bool = false, reset: Bool = false }

// A step is all of the changes at one time. Their order in the file means nothing.
pub type Sampler {
  trace: Waveform,
  next_cycle: Cycle = 0,
  step_line: Size,
  all_unknown: States,
  before_step: States,
  now: States,
  known: Known = Known {},
  is_count_lost: Bool = false,
}

pub fn Sampler.new(signals: [Signal], handshake: Handshake, line: Size) -> Sampler {
  all_unknown = States.unknown(signals)
  Sampler {
    trace: Waveform.new(handshake),
    step_line: line,
    all_unknown,
    before_step: all_unknown,
    now: all_unknown,
  }
}

pub fn Sampler.change(edit self, signal: Signal, level: Level) { @now.set(signal, level) }

pub fn Sampler.next_step(edit self, line: Size) {
  @end_step()
  @step_line = line
}

pub fn Sampler.stop_dumping(edit self) {
  @end_step()  // The clock may have just risen, and that isn't undone.
  @now = @all_unknown
}

// Returns none if the clock never rose.
pub fn Sampler.finish(take self) -> Waveform? {
  @end_step()
  if @trace.latest is none { none } else { take @trace }
}

fn Sampler.end_step(edit self) {
  if @before_step.clock() is :inactive and @now.clock() is :active { @sample() }
  if @now.clock() is :unknown and @next_cycle > 0 { @is_count_lost = true }
  @before_step = @now
}

// Signals are usually unknown at first. Once one has been known, or a transfer has begun, an
// unknown value could hide an edge, and an unknown clock could hide cycles. Either would make a
// latency wrong.
fn Sampler.sample(edit self) {
  (cycle, states) = (@next_cycle, @before_step)
  if @is_count_lost {
    fail @unreadable("the clock is unknown before cycle {cycle}")
  }

  if states.reset() is :unknown and @known.reset { fail @unknown("reset") }
  @known.reset = states.reset() is not :unknown

  sample = states.sample(cycle)
  if not sample.is_in_reset {
    @refuse_hidden_transfers(states.request(), states.acknowledge())
  }

  @trace.record(sample) catch refusal { fail @unreadable(refusal.problem) }
  @next_cycle += 1
}

// Each has to be known in a cycle where either is active, and has to stay known once it has been.
fn Sampler.refuse_hidden_transfers(edit self, request: State, acknowledge: State) {
  is_busy = request is :active or acknowledge is :active
  if request is :unknown and (is_busy or @known.request) { fail @unknown("request") }
  if acknowledge is :unknown and (is_busy or @known.acknowledge) { fail @unknown("acknowledge") }
  @known.request = request is not :unknown
  @known.acknowledge = acknowledge is not :unknown
}

fn Sampler.unknown(self, what: Str) -> Unreadable {
  @unreadable("the {what} is unknown in cycle {@next_cycle}")
}

fn Sampler.unreadable(self, take problem: Text) -> Unreadable {
  Unreadable { line: @step_line, problem }
}
