// Takes one file from its bytes to its verdict and its pairs.
import ./descriptions { Description }
import ./pairing { Pair }
import ./reading { max_problem_bytes, parse }
import ./verdicts { Verdict }
import ./waveform { Waveform }

// `may_overlap` is true exactly when requests overlap before any other rule is broken. It's named
// after its column, which is also true for a trace from before moves if that can't be told.
pub data Judgment { verdict: Verdict, pairs: List<Pair> = [], may_overlap: Bool = false }

pub fn judge_file(content: [u8], interface: Description) -> Judgment {
  spec allows_overlap = interface.allows_overlap

  // A file that can be read is judged by its own edges, and by its interface's rule on overlap.
  claim if parse(content, interface) returns trace { follows_rules(result, trace, allows_overlap) }

  // The verdict and the pairs are right for the other rule too, exactly when there's no overlap.
  claim if parse(content, interface) returns trace {
    follows_rules(result, trace, not allows_overlap) == not result.may_overlap
  }

  claim if parse(content, interface) fails why { result.verdict == :unreadable(why) }

  // Whatever a zeroed block hides, nothing is made of the rest.
  claim if content.has(0) { result.verdict is :unreadable(_) }

  // Whatever the file and the interface have in them, the verdict is small.
  claim if result.verdict is :unreadable(why) { why.problem.size <= max_problem_bytes }

  // The verdict sums up the same pairs that can be downloaded.
  claim if result.verdict is :accepted(summary) {
    verdicts.summarizes(summary, result.pairs)
  } else {
    result.pairs.is_empty() and result.verdict is not :pending
  }

  trace = parse(content, interface) catch e { return Judgment { verdict: :unreadable(e) } }

  // A move needs to know whether requests overlap, even where they're allowed to. So the trace is
  // first paired as if they weren't. That's also the right pairing unless an overlap stopped it.
  var outcome = pairing.pair_edges(trace, allows_overlap: false)
  may_overlap = outcome is :rejected(why) and why.reason is :overlapping_request
  if may_overlap and interface.allows_overlap {
    outcome = pairing.pair_edges(trace, allows_overlap: true)
  }

  verdict = verdicts.judge(outcome)
  match take outcome {
    :paired(pairs, _, _) => Judgment { verdict, pairs, may_overlap }
    :rejected(_) => Judgment { verdict, may_overlap }
  }
}

pub spec fn follows_rules(judgment: Judgment, trace: Waveform, allows_overlap: Bool) -> Bool {
  match judgment.verdict {
    :accepted(summary) => pairing.is_paired_as(
      trace.edges, judgment.pairs, summary.unanswered_count, summary.cancelled_count,
      allows_overlap,
    )
    :rejected(rejection) => pairing.is_first_break(trace.edges, rejection, allows_overlap)
    :pending | :unreadable(_) => false
  }
}
