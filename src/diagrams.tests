// Timing diagrams for tests. Each character is a cycle, counted from 0, where # is active, _ is
// inactive and x is unknown. A reset's diagram has # in each cycle that's in reset, and may end
// early.
import ./waveform { Handshake, Sample, Waveform }

pub fn drawn(
  request: Str,
  acknowledge: Str,
  reset: Str = "",
  handshake: Handshake = :rising,
) -> Waveform {
  expect request.size == acknowledge.size
  var drawing = Waveform.new(handshake)
  for cycle in 0..request.size {
    sample = Sample {
      cycle,
      request: request[cycle] == '#',
      acknowledge: acknowledge[cycle] == '#',
      is_in_reset: reset.get(cycle) == '#',
      is_known: request[cycle] != 'x' and acknowledge[cycle] != 'x',
    }

    drawing.record(sample) catch refusal { panic("{refusal.problem}") }
  }

  drawing
}
