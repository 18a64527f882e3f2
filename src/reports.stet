// The routes that report an interface's bounds.
import json { Json }
import server/db { Tx }
import server/http { SignedIn }
import server/row_ids { Id }
import server/verbs { Verbs }
import ./access { Interfaces }
import ./bounds { Bound, Bounds, Judged }
import ./pairing { Pair }
import ./traces { Trace }
import ./verdicts

pub fn add_routes(edit router: http.Router<Text>) {
  router.with(http.Options { cpu: 2s }, group => {
    group.query("GET /interfaces/:id/bounds", show_bounds)
  })
}

// The counts say how much the bounds rest on, and what they leave out.
data Report {
  minimum: Bound?,
  maximum: Bound?,
  pair_count: Int = 0,
  unanswered_count: Int = 0,
  cancelled_count: Int = 0,
  traces: TraceCounts = TraceCounts {},
}

Report is Json { writes_null = true }

data TraceCounts { pending: Int = 0, accepted: Int = 0, rejected: Int = 0, unreadable: Int = 0 }

// The bounds aren't stored, so they can't fall out of step with the traces.
pub fn bounds_of(all: [Trace]) -> Bounds {
  claim are_bounds_of(all, result)

  bounds.tightest(all.map(trace => Judged { id: trace.id.value, verdict: trace.verdict.value }))
}

fn report_on(all: [Trace]) -> Report {
  claim is_report_on(all, result)

  found = bounds_of(all)
  var report = Report { minimum: found.minimum, maximum: found.maximum }
  for trace in all {
    match trace.verdict.value {
      :pending => report.traces.pending += 1
      :rejected(_) => report.traces.rejected += 1
      :unreadable(_) => report.traces.unreadable += 1
      :accepted(summary) => {
        report.traces.accepted += 1
        report.pair_count += summary.pair_count
        report.unanswered_count += summary.unanswered_count
        report.cancelled_count += summary.cancelled_count
      }
    }
  }

  report
}

fn show_bounds(caller: SignedIn<Text>, edit tx: Tx, id: Id<Interfaces>) -> Report {
  claim if succeeds {
    last traces.all_in(_, _, id) returned all and is_report_on(all, result)
  }

  report_on(traces.all_in(edit tx, caller.owner(), id))
}

// ## The rules

pub proof fn only_accepted_traces_count(all: [Trace]) {
  claim bounds_of(all) == bounds_of(all.filter(trace => trace.verdict.value is :accepted(_)))

  bounds.only_accepted_traces_count(judged(all))
  prove judged(all.filter(trace => trace.verdict.value is :accepted(_)))
    == judged(all).filter(trace => trace.verdict is :accepted(_))
}

spec fn judged(all: [Trace]) -> [Judged] {
  all.map(trace => Judged { id: trace.id.value, verdict: trace.verdict.value })
}

// The pairs aren't read, so this holds for any pairs that the verdicts sum up.
spec fn are_bounds_of(all: [Trace], found: Bounds) -> Bool {
  every pairs: [[Pair]] {
    if bounds.are_summarized(judged(all), pairs) { bounds.are_tightest(found, judged(all), pairs) }
  }
}

spec fn is_report_on(all: [Trace], report: Report) -> Bool {
  are_bounds_of(all, Bounds { minimum: report.minimum, maximum: report.maximum })
    and report.traces.pending == all.count(trace => trace.verdict.value is :pending)
    and report.traces.accepted == all.count(trace => trace.verdict.value is :accepted(_))
    and report.traces.rejected == all.count(trace => trace.verdict.value is :rejected(_))
    and report.traces.unreadable == all.count(trace => trace.verdict.value is :unreadable(_))
    and report.pair_count == all.sum(trace => summary_of(trace)?.pair_count else 0)
    and report.unanswered_count == all.sum(trace => summary_of(trace)?.unanswered_count else 0)
    and report.cancelled_count == all.sum(trace => summary_of(trace)?.cancelled_count else 0)
}

spec fn summary_of(trace: Trace) -> verdicts.Summary? {
  if trace.verdict.value is :accepted(summary) { summary } else { none }
}
