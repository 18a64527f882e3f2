import ./diagrams { drawn }
import ./pairing_model { model, paired, rejected }
import ./waveform { Handshake }

test "overlapping requests are answered in order, or rejected where they're forbidden" {
  diagram = drawn("#_#_#_____", "___#___#_#")

  expect pair_edges(diagram, allows_overlap: true) == paired([(0, 3), (2, 7), (4, 9)])
  expect pair_edges(diagram, allows_overlap: false) == rejected(:overlapping_request, 2)
}

test "the first acknowledge that answers nothing is reported" {
  allows_overlap = each(true, false)
  expect pair_edges(drawn("_#", "#_"), allows_overlap) == rejected(:unexpected_acknowledge, 0)
  expect pair_edges(drawn("######", "_#_#_#"), allows_overlap)
    == rejected(:unexpected_acknowledge, 3)
}

test "an acknowledge can answer a request in its own cycle, or make room for one" {
  allows_overlap = each(true, false)
  expect pair_edges(drawn("_#_", "_#_"), allows_overlap) == paired([(1, 1)])
  expect pair_edges(drawn("#_#___", "__#__#"), allows_overlap) == paired([(0, 2), (2, 5)])
}

test "a trace may be idle, or end with a request outstanding" {
  allows_overlap = each(true, false)
  expect pair_edges(drawn("", ""), allows_overlap) == paired([])
  expect pair_edges(drawn("#_#___", "_#____"), allows_overlap) == paired([(0, 1)], unanswered: 1)
}

fn all_diagrams(cycles: Size) -> List<Text> {
  List.filled_by(
    2.pow(cycles),
    bits => bits.to_radix(2, cycles).replace("0", "_").replace("1", "#"),
  )
}

test "every trace of eight cycles is paired as a plain model pairs it" {
  signals = all_diagrams(8)
  (allows_overlap, handshake) = (each(true, false), each(Handshake.all))
  for request in signals {
    for acknowledge in signals {
      expect pair_edges(drawn(request, acknowledge, "", handshake), allows_overlap)
        == model(request, acknowledge, allows_overlap, "", handshake)
    }
  }
}

test "every trace of six cycles with a reset is paired as a plain model pairs it" {
  set_time_limit(2m)
  signals = all_diagrams(6)
  (allows_overlap, handshake) = (each(true, false), each(Handshake.all))
  for request in signals {
    for acknowledge in signals {
      for reset in signals {
        expect pair_edges(drawn(request, acknowledge, reset, handshake), allows_overlap)
          == model(request, acknowledge, allows_overlap, reset, handshake)
      }
    }
  }
}
