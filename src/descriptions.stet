// What an engineer says about an interface, which is all that its traces are judged by.
import json { Json }
import sql { Row }
import ./signals { Purpose, Signal }
import ./waveform { Handshake }

type Name = Text where 1 <= it.char_count() <= 100
type SignalName = Text where 1 <= it.size <= 1_000

pub data Description is Row {
  name: Name,
  allows_overlap: Bool,
  request_signal: SignalName = "req",
  acknowledge_signal: SignalName = "ack",
  clock_signal: SignalName = "clk",
  reset_signal: SignalName? = none,
  reset_active_low: Bool = false,
  request_active_low: Bool = false,
  acknowledge_active_low: Bool = false,
  handshake: Handshake = :rising,
  request_ready_signal: SignalName? = none,
  acknowledge_ready_signal: SignalName? = none,
}

pub Description is Json { writes_null = true }

// The signals that the interface has. If a file lacks several, the first of them is named.
pub fn Description.signals(self) -> List<Signal> {
  [
    named(:clock, @clock_signal),
    named(:request, @request_signal, @request_active_low),
    named(:request_ready, @request_ready_signal),
    named(:acknowledge, @acknowledge_signal, @acknowledge_active_low),
    named(:acknowledge_ready, @acknowledge_ready_signal),
    named(:reset, @reset_signal, @reset_active_low),
  ].filter_map(signal => signal)
}

fn named(purpose: Purpose, name: SignalName?, is_active_low: Bool = false) -> Signal? {
  Signal { purpose, name: try name, is_active_low }
}

// Whether the two find the same edges in every file. A field that's added later is compared too.
pub fn Description.reads_like(self, other: Description) -> Bool {
  other == Description { ..self, name: other.name, allows_overlap: other.allows_overlap }
}
