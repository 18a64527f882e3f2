// Timing diagrams for tests. Each character is a cycle, counted from 0, where # is high and _ is
// low.
import ./waveform { Sample, Waveform }

pub fn drawn(request: Str, acknowledge: Str) -> Waveform {
  expect request.size == acknowledge.size
  var drawing = Waveform.new()
  for cycle in 0..request.size {
    sample = Sample {
      cycle,
      request: request[cycle] == '#',
      acknowledge: acknowledge[cycle] == '#',
    }

    expect drawing.record(sample)
  }

  drawing
}
