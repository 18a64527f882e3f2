// Pairs each acknowledge edge with the request edge that it answers.
import json { Json }
import ./waveform { Cycle, Edges, Waveform }

pub data Pair is Json { request_cycle: Cycle, acknowledge_cycle: Cycle, latency: Cycle }
  where latency == acknowledge_cycle - request_cycle

pub fn Pair.new(request_cycle: Cycle, acknowledge_cycle: Cycle) -> Pair {
  require request_cycle <= acknowledge_cycle

  Pair { request_cycle, acknowledge_cycle, latency: acknowledge_cycle - request_cycle }
}

pub type Reason = unexpected_acknowledge | overlapping_request | withdrawn_request

// Why a trace's pairing is ambiguous, and the cycle where it broke.
pub data Rejection is Json { reason: Reason, cycle: Cycle }

pub type Pairing =
  | paired(pairs: List<Pair>, unanswered: Size, cancelled: Size)
  | rejected(Rejection)

// Within a cycle, the request is counted first, and overlap is judged last. So an acknowledge can
// answer a request from its own cycle, or make room for one. A reset cancels every outstanding
// request, and undoes nothing else.
pub fn pair_edges(trace: Waveform, allows_overlap: Bool) -> Pairing {
  claim never panics

  // A trace is rejected if it breaks a rule, at the first cycle where it does, and not otherwise.
  claim if result is :paired(pairs, unanswered, cancelled) {
    is_paired_as(trace.edges, pairs, unanswered, cancelled, allows_overlap)
  }

  claim if result is :rejected(rejection) { is_first_break(trace.edges, rejection, allows_overlap) }

  // Where overlap is forbidden, no latency comes from a transfer that began during another.
  claim if not allows_overlap and result is :paired(pairs, _, _) {
    every n in 1..pairs.size { pairs[n - 1].acknowledge_cycle <= pairs[n].request_cycle }
  }

  // No latency includes the start of a reset.
  claim if result is :paired(pairs, _, _) { avoids_resets(pairs, trace.edges) }

  // Each pair has a request of its own, which was really made.
  claim if result is :paired(pairs, _, _) {
    are_distinct_requests(pairs.map(pair => pair.request_cycle), trace.edges)
  }

  // The requests from `pairs.size` on are outstanding.
  var requests = List<Cycle>(), pairs = List<Pair>(), cancelled: Size = 0
  for at, edges in trace.edges {
    invariant requests == uncancelled_requests(trace.edges[..at])
    invariant pairs.map(pair => pair.acknowledge_cycle) == acknowledge_cycles(trace.edges[..at])
    invariant requests.size + cancelled == trace.edges[..at].count(one => one.request)
    invariant keeps_rules(trace.edges, at, allows_overlap)
    invariant are_distinct_requests(requests, trace.edges[..at])
    invariant pairs.size <= requests.size

    // Requests are answered in the order that they were made.
    invariant every n in 0..pairs.size { pairs[n].request_cycle == requests[n] }

    // No reset has begun since any outstanding request was made.
    invariant avoids_resets(pairs, trace.edges)
    invariant every n in pairs.size..requests.size {
      every earlier in trace.edges[..at] {
        if earlier.reset { earlier.cycle < requests[n] }
      }
    }

    if edges.withdrawal {
      return :rejected(Rejection { reason: :withdrawn_request, cycle: edges.cycle })
    }

    if edges.reset {
      cancelled += requests.size - pairs.size
      requests.truncate(pairs.size)
    }

    if edges.request { requests.push(edges.cycle) }
    if edges.acknowledge {
      request_cycle = requests.get(pairs.size)
        else return :rejected(Rejection { reason: :unexpected_acknowledge, cycle: edges.cycle })
      pairs.push(Pair(request_cycle, edges.cycle))
    }

    if not allows_overlap and requests.size - pairs.size > 1 {
      return :rejected(Rejection { reason: :overlapping_request, cycle: edges.cycle })
    }
  }

  unanswered = requests.size - pairs.size
  :paired(pairs, unanswered, cancelled)
}

// ## The rules, for claims

// No rule is broken, and the nth acknowledge answers the nth request that wasn't cancelled, which
// is the earliest that's still outstanding. Each request is counted once.
pub spec fn is_paired_as(
  history: [Edges],
  pairs: [Pair],
  unanswered: Size,
  cancelled: Size,
  allows_overlap: Bool,
) -> Bool {
  keeps_rules(history, history.size, allows_overlap)
    and pairs.map(pair => pair.acknowledge_cycle) == acknowledge_cycles(history)
    and pairs.size + unanswered == uncancelled_requests(history).size
    and pairs.size + unanswered + cancelled == history.count(edges => edges.request)
    and every n in 0..pairs.size { pairs[n].request_cycle == uncancelled_requests(history)[n] }
}

pub spec fn is_first_break(history: [Edges], rejection: Rejection, allows_overlap: Bool) -> Bool {
  any at in 0..history.size {
    history[at].cycle == rejection.cycle
      and broken_rule(history[..at + 1], allows_overlap) == some(rejection.reason)
      and keeps_rules(history, at, allows_overlap)
  }
}

spec fn avoids_resets(pairs: [Pair], history: [Edges]) -> Bool {
  every pair in pairs {
    every edges in history {
      not (edges.reset and pair.request_cycle <= edges.cycle <= pair.acknowledge_cycle)
    }
  }
}

spec fn are_distinct_requests(cycles: [Int], history: [Edges]) -> Bool {
  every n in 0..cycles.size {
    history.any(edges => edges.request and edges.cycle == cycles[n])
      and every earlier in 0..n { cycles[earlier] < cycles[n] }
  }
}

// A reset cancels the requests that are outstanding, and leaves one for each acknowledge so far.
spec fn uncancelled_requests(history: [Edges]) -> [Int] {
  last = history.last() else return []
  earlier = history[..history.size - 1]
  requests = uncancelled_requests(earlier)
  if last.reset {
    return requests.first_items(acknowledge_cycles(earlier).size)
  }

  if last.request { requests + [last.cycle] } else { requests }
}

spec fn acknowledge_cycles(history: [Edges]) -> [Int] {
  history.filter(edges => edges.acknowledge).map(edges => edges.cycle)
}

// The rule that's broken at the end of `history`, if any.
spec fn broken_rule(history: [Edges], allows_overlap: Bool) -> Reason? {
  outstanding = uncancelled_requests(history).size - acknowledge_cycles(history).size
  if history.last() is some(last) and last.withdrawal { return :withdrawn_request }
  if outstanding < 0 { return :unexpected_acknowledge }
  if outstanding > 1 and not allows_overlap { return :overlapping_request }
  none
}

// Whether no rule is broken in any of the first `count` cycles that have an edge.
spec fn keeps_rules(history: [Edges], count: Int, allows_overlap: Bool) -> Bool {
  every n in 0..=history.size {
    n > count or broken_rule(history[..n], allows_overlap) is none
  }
}
