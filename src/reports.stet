// The routes that report an interface's bounds.
import json { Json }
import server/auth
import server/db { Tx }
import server/http { SignedIn }
import server/row_ids { Id }
import server/verbs { Verbs }
import ./access { Interfaces }
import ./bounds { Bound, Judged }
import ./interfaces
import ./traces { Trace }

pub fn add_routes(edit router: http.Router<Text>) {
  router.query("GET /interfaces/:id/bounds", show_bounds)
}

// The counts say how much the bounds rest on, and what they leave out.
data Report {
  minimum: Bound?,
  maximum: Bound?,
  pair_count: Int = 0,
  unanswered_count: Int = 0,
  traces: TraceCounts = TraceCounts {},
}

Report is Json { writes_null = true }

data TraceCounts { pending: Int = 0, accepted: Int = 0, rejected: Int = 0, unreadable: Int = 0 }

// The bounds aren't stored, so they can't fall out of step with the traces.
fn report_on(all: [Trace]) -> Report {
  found =
    bounds.tightest(all.map(trace => Judged { id: trace.id.value, verdict: trace.verdict.value }))
  var report = Report { minimum: found.minimum, maximum: found.maximum }
  for trace in all {
    match trace.verdict.value {
      :pending => report.traces.pending += 1
      :rejected(_) => report.traces.rejected += 1
      :unreadable(_) => report.traces.unreadable += 1
      :accepted(summary) => {
        report.traces.accepted += 1
        report.pair_count += summary.pair_count
        report.unanswered_count += summary.unanswered_count
      }
    }
  }

  report
}

fn traces_of(edit tx: Tx, owner: auth.Owner, id: Id<Interfaces>) -> List<Trace> {
  interface = interfaces.find(edit tx, owner, id)
  tx.all<Trace>(
    "select * from {access.traces(owner)} where interface_id = {interface.id} order by id"
  )
}

fn show_bounds(caller: SignedIn<Text>, edit tx: Tx, id: Id<Interfaces>) -> Report {
  report_on(traces_of(edit tx, caller.owner(), id))
}
