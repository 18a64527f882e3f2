// A slow and plain way to pair a timing diagram, for tests to compare with.
import ./pairing { Pair, Pairing, Reason, Rejection }
import ./waveform { Cycle, Handshake }

pub fn paired(cycles: [(Cycle, Cycle)], unanswered: Size = 0, cancelled: Size = 0) -> Pairing {
  pairs = cycles.map(((from, to)) => Pair(from, to))
  :paired(pairs, unanswered, cancelled)
}

pub fn rejected(reason: Reason, cycle: Cycle) -> Pairing { :rejected(Rejection { reason, cycle }) }

// Works from the levels, with a queue, and judges overlap as each request arrives.
pub fn model(
  request: Str,
  acknowledge: Str,
  allows_overlap: Bool,
  reset: Str = "",
  handshake: Handshake = :rising,
) -> Pairing {
  var waiting = Deque<Cycle>(), cycles = List<(Cycle, Cycle)>(), cancelled = 0
  var has_been_known = false  // Whether both signals have, since the last reset.
  for cycle in 0..request.size {
    if reset.get(cycle) == '#' {
      cancelled += waiting.size
      waiting.clear()
      has_been_known = false
      continue
    }

    is_fresh = cycle == 0 or reset.get(cycle - 1) == '#'
    (req, ack) = (request[cycle] == '#', acknowledge[cycle] == '#')
    last_req = not is_fresh and request[cycle - 1] == '#'
    last_ack = not is_fresh and acknowledge[cycle - 1] == '#'
    (is_requested, is_acknowledged) = match handshake {
      :rising => (req and not last_req, ack and not last_ack)
      :pipelined => (req, ack)
      :two_phase if req and ack and not has_been_known => (false, false)
      :two_phase => (req != last_req, ack != last_ack)
      :valid_ready if not req and waiting.size > 0 => return rejected(:withdrawn_request, cycle)
      :valid_ready => (req and waiting.is_empty(), req and ack)
    }

    if request[cycle] != 'x' and acknowledge[cycle] != 'x' { has_been_known = true }

    if is_requested {
      if waiting.size > 0 and not is_acknowledged and not allows_overlap {
        return rejected(:overlapping_request, cycle)
      }

      waiting.push_back(cycle)
    }

    if is_acknowledged {
      earliest = waiting.pop_front() else return rejected(:unexpected_acknowledge, cycle)
      cycles.push((earliest, cycle))
    }
  }

  paired(cycles, waiting.size, cancelled)
}
