// What's concluded about one trace. A verdict keeps only what the bounds need, so that they can be
// found without reading every pair of every trace.
import json { Json }
import ./pairing { Pair, Pairing, Rejection }
import ./waveform { Unreadable }

// `fastest` and `slowest` are none if the trace has no pairs.
pub data Summary {
  pair_count: Size,
  unanswered_count: Size,
  cancelled_count: Size = 0,  // Verdicts that were saved before resets were read don't have it.
  fastest: Pair?,
  slowest: Pair?,
}

pub type Verdict = pending | accepted(Summary) | rejected(Rejection) | unreadable(Unreadable)

pub Verdict is Json {
  tag = :member("status")
  is_saved = true
}

pub fn judge(outcome: Pairing) -> Verdict {
  claim match outcome {
    :paired(pairs, unanswered, cancelled) => result is :accepted(summary)
      and summarizes(summary, pairs)
      and summary.unanswered_count == unanswered
      and summary.cancelled_count == cancelled
    :rejected(rejection) => result == :rejected(rejection)
  }

  match outcome {
    :paired(pairs, unanswered, cancelled) => :accepted(Summary {
      pair_count: pairs.size,
      unanswered_count: unanswered,
      cancelled_count: cancelled,
      fastest: pairs.min_by(pair => pair.latency),
      slowest: pairs.max_by(pair => pair.latency),
    })
    :rejected(rejection) => :rejected(rejection)
  }
}

pub spec fn summarizes(summary: Summary, pairs: [Pair]) -> Bool {
  summary.pair_count == pairs.size and match (summary.fastest, summary.slowest) {
    (some(fastest), some(slowest)) => is_first_with_its_latency(fastest, pairs)
      and is_first_with_its_latency(slowest, pairs)
      and every pair in pairs { fastest.latency <= pair.latency <= slowest.latency }
    (none, none) => pairs.size == 0
    else => false
  }
}

pub spec fn is_first_with_its_latency(pair: Pair, pairs: [Pair]) -> Bool {
  any n in 0..pairs.size {
    pairs[n] == pair and every earlier in 0..n { pairs[earlier].latency != pair.latency }
  }
}
