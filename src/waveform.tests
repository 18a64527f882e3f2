import ./diagrams { drawn }

test "a signal that's held high rises once" {
  waveform = drawn(request: "_###_#", acknowledge: "___##_")

  expect waveform.edges == [
    Edges { cycle: 1, request: true, acknowledge: false },
    Edges { cycle: 3, request: false, acknowledge: true },
    Edges { cycle: 5, request: true, acknowledge: false },
  ]
}

test "signals are low before the trace begins" {
  expect drawn("#", "#").edges == [Edges { cycle: 0, request: true, acknowledge: true }]
}

test "levels hold across skipped cycles, and time only goes forward" {
  var waveform = Waveform.new()
  expect waveform.record(Sample { cycle: 5, request: true, acknowledge: false })
  expect not waveform.record(Sample { cycle: each(4, 5), request: false, acknowledge: true })
  expect waveform.record(Sample { cycle: 90, request: true, acknowledge: false })
  expect waveform.edges == [Edges { cycle: 5, request: true, acknowledge: false }]
}
