// The routes that report an interface's bounds.
import json { Json }
import server/db { Tx }
import server/http { SignedIn }
import server/row_ids { Id }
import server/verbs { Verbs }
import ./access { Interfaces }
import ./bounds { Bound, Bounds, Judged }
import ./traces { Trace }

pub fn add_routes(edit router: http.Router<Text>) {
  router.with(http.Options { cpu: 2s }, group => {
    group.query("GET /interfaces/:id/bounds", show_bounds)
  })
}

// The counts say how much the bounds rest on, and what they leave out.
data Report {
  minimum: Bound?,
  maximum: Bound?,
  pair_count: Int = 0,
  unanswered_count: Int = 0,
  traces: TraceCounts = TraceCounts {},
}

Report is Json { writes_null = true }

data TraceCounts { pending: Int = 0, accepted: Int = 0, rejected: Int = 0, unreadable: Int = 0 }

// The bounds aren't stored, so they can't fall out of step with the traces.
pub fn bounds_of(all: [Trace]) -> Bounds {
  bounds.tightest(all.map(trace => Judged { id: trace.id.value, verdict: trace.verdict.value }))
}

fn report_on(all: [Trace]) -> Report {
  found = bounds_of(all)
  var report = Report { minimum: found.minimum, maximum: found.maximum }
  for trace in all {
    match trace.verdict.value {
      :pending => report.traces.pending += 1
      :rejected(_) => report.traces.rejected += 1
      :unreadable(_) => report.traces.unreadable += 1
      :accepted(summary) => {
        report.traces.accepted += 1
        report.pair_count += summary.pair_count
        report.unanswered_count += summary.unanswered_count
      }
    }
  }

  report
}

fn show_bounds(caller: SignedIn<Text>, edit tx: Tx, id: Id<Interfaces>) -> Report {
  report_on(traces.all_in(edit tx, caller.owner(), id))
}
