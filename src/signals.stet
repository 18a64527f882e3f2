// An interface's signals, and how their levels make a sample. Both readers work with these.
import ./waveform { Cycle, Sample }

// A level is what a file says, and a state is what that means under the signal's polarity.
pub type Level = low | high | unknown
pub type State = inactive | active | unknown

// What a signal is for. A bus with no ready never stalls, and one with no reset is never in reset.
// The other three are never absent.
pub table Purpose   | if_absent: State {
  clock             | :unknown
  request           | :unknown
  request_ready     | :active
  acknowledge       | :unknown
  acknowledge_ready | :active
  reset             | :inactive
}

pub data Signal { purpose: Purpose, name: Text, is_active_low: Bool }

pub fn Signal.is_ready(self) -> Bool { @purpose is :request_ready | :acknowledge_ready }

fn Signal.state_at(self, level: Level) -> State {
  if level is :unknown { return :unknown }
  if (level is :low) == @is_active_low { :active } else { :inactive }
}

// The states of all of an interface's signals at one moment.
pub type States { by_purpose: [State; Purpose.all.size] }

pub fn States.unknown(signals: [Signal]) -> States {
  var states = States { by_purpose: [:unknown; Purpose.all.size] }
  for purpose in Purpose.all { states.by_purpose[Int(purpose)] = purpose.if_absent }
  for signal in signals { states.set(signal, :unknown) }
  states
}

pub fn States.set(edit self, signal: Signal, level: Level) {
  @by_purpose[Int(signal.purpose)] = signal.state_at(level)
}

fn States.get(self, purpose: Purpose) -> State { @by_purpose[Int(purpose)] }

pub fn States.clock(self) -> State { @get(:clock) }

pub fn States.reset(self) -> State { @get(:reset) }

pub fn States.request(self) -> State { with_ready(@get(:request), @get(:request_ready)) }

pub fn States.acknowledge(self) -> State {
  with_ready(@get(:acknowledge), @get(:acknowledge_ready))
}

// A signal only counts as active while its ready is too.
table with_ready(signal: State, ready: State) -> State {
  :active   | :active   => :active
  :inactive | _         => :inactive
  _         | :inactive => :inactive
  _         | _         => :unknown
}

// An unknown request or acknowledge counts as inactive, and an unknown reset as active.
pub fn States.sample(self, cycle: Cycle) -> Sample {
  (request, acknowledge) = (@request(), @acknowledge())
  Sample {
    cycle,
    request: request is :active,
    acknowledge: acknowledge is :active,
    is_in_reset: @reset() is not :inactive,
    is_known: request is not :unknown and acknowledge is not :unknown,
  }
}
