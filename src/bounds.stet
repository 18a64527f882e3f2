// The tightest bounds that all of an interface's accepted traces satisfy.
import ./pairing { Pair }
import ./verdicts { Verdict }

pub data Judged { id: Int, verdict: Verdict }

// A bound is the latency of `pair`, which is in the trace `trace_id`.
pub data Bound { trace_id: Int, pair: Pair }

// Both are none if no accepted trace has a pair.
pub data Bounds { minimum: Bound?, maximum: Bound? }

// If several traces achieve a bound, the one with the lowest id is named, which was uploaded first.
pub fn tightest(traces: [Judged]) -> Bounds {
  Bounds {
    minimum: traces.filter_map(fastest_in).min_by(bound => (bound.pair.latency, bound.trace_id)),
    maximum: traces.filter_map(slowest_in).min_by(bound => (-bound.pair.latency, bound.trace_id)),
  }
}

fn fastest_in(trace: Judged) -> Bound? {
  :accepted(summary) = trace.verdict else return none
  Bound { trace_id: trace.id, pair: try summary.fastest }
}

fn slowest_in(trace: Judged) -> Bound? {
  :accepted(summary) = trace.verdict else return none
  Bound { trace_id: trace.id, pair: try summary.slowest }
}

// ## The rules
// Here `pairs[i]` is all of the pairs in `traces[i]`.

pub proof fn every_latency_is_within(traces: [Judged], pairs: [[Pair]]) {
  require are_summarized(traces, pairs)
  claim are_all_within(tightest(traces), traces, pairs)
}

pub proof fn each_bound_is_achieved(traces: [Judged], pairs: [[Pair]]) {
  require are_summarized(traces, pairs)
  claim if tightest(traces).minimum is some(bound) { is_achieved(bound, traces, pairs) }
  claim if tightest(traces).maximum is some(bound) { is_achieved(bound, traces, pairs) }
}

// Of the pairs that achieve a bound, the earliest one in the earliest trace is named.
pub proof fn ties_go_to_the_earliest(traces: [Judged], pairs: [[Pair]]) {
  require are_summarized(traces, pairs)
  claim if tightest(traces).minimum is some(bound) { is_earliest(bound, traces, pairs) }
  claim if tightest(traces).maximum is some(bound) { is_earliest(bound, traces, pairs) }
}

pub proof fn only_accepted_traces_count(traces: [Judged]) {
  claim tightest(traces) == tightest(traces.filter(trace => trace.verdict is :accepted(_)))
}

// All that's asked of the bounds, for the claims of those who report them.
pub spec fn are_tightest(found: Bounds, traces: [Judged], pairs: [[Pair]]) -> Bool {
  are_all_within(found, traces, pairs) and every bound in [found.minimum, found.maximum] {
    if bound is some(named) {
      is_achieved(named, traces, pairs) and is_earliest(named, traces, pairs)
    }
  }
}

// `verdicts.judge` claims this of each verdict that it gives, and the database checks it of each
// that it saves.
pub spec fn are_summarized(traces: [Judged], pairs: [[Pair]]) -> Bool {
  traces.size == pairs.size and every i in 0..traces.size {
    if traces[i].verdict is :accepted(summary) { verdicts.summarizes(summary, pairs[i]) }
  }
}

spec fn are_all_within(found: Bounds, traces: [Judged], pairs: [[Pair]]) -> Bool {
  traces.size == pairs.size and every i in 0..traces.size {
    if traces[i].verdict is :accepted(_) {
      every pair in pairs[i] {
        found.minimum is some(minimum)
          and found.maximum is some(maximum)
          and minimum.pair.latency <= pair.latency <= maximum.pair.latency
      }
    }
  }
}

spec fn is_achieved(bound: Bound, traces: [Judged], pairs: [[Pair]]) -> Bool {
  traces.size == pairs.size and any i in 0..traces.size {
    traces[i].id == bound.trace_id
      and traces[i].verdict is :accepted(_)
      and pairs[i].has(bound.pair)
  }
}

spec fn is_earliest(bound: Bound, traces: [Judged], pairs: [[Pair]]) -> Bool {
  if traces.size != pairs.size { return false }
  is_first_in_its_trace = any i in 0..traces.size {
    traces[i].id == bound.trace_id and verdicts.is_first_with_its_latency(bound.pair, pairs[i])
  }

  is_first_in_its_trace and every i in 0..traces.size {
    if traces[i].verdict is :accepted(_) and traces[i].id < bound.trace_id {
      every pair in pairs[i] { pair.latency != bound.pair.latency }
    }
  }
}
