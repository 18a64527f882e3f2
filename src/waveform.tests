import ./diagrams { drawn }

test "a signal that's held active has one edge" {
  waveform = drawn(request: "_###_#", acknowledge: "___##_")

  expect waveform.edges == [
    Edges { cycle: 1, request: true, acknowledge: false },
    Edges { cycle: 3, request: false, acknowledge: true },
    Edges { cycle: 5, request: true, acknowledge: false },
  ]
}

test "signals are inactive before the trace begins" {
  expect drawn("#", "#").edges == [Edges { cycle: 0, request: true, acknowledge: true }]
}

test "signals count as inactive in reset, so one that's active after it has an edge" {
  waveform = drawn(request: "#####_", acknowledge: "__#_##", reset: "_##_#_")

  expect waveform.edges == [
    Edges { cycle: 0, request: true, acknowledge: false },
    Edges { cycle: 1, request: false, acknowledge: false, reset: true },
    Edges { cycle: 3, request: true, acknowledge: false },
    Edges { cycle: 4, request: false, acknowledge: false, reset: true },
    Edges { cycle: 5, request: false, acknowledge: true },
  ]
}

test "levels hold across skipped cycles, and time only goes forward" {
  var waveform = Waveform.new(:rising)
  first = Sample { cycle: 5, request: true, acknowledge: false, is_in_reset: false }
  waveform.record(first)
  expect waveform.record(Sample {
    ..first,
    cycle: each(4, 5),
    request: false,
    acknowledge: true,
  }) fails :out_of_order

  waveform.record(Sample { ..first, cycle: 90 })
  expect waveform.edges == [Edges { cycle: 5, request: true, acknowledge: false }]
}
