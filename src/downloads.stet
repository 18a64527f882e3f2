// The bounds and the latencies, as CSV.
import csv
import error
import sql { Row }
import tasks
import server/auth
import server/db { Tx }
import server/http { SignedIn }
import server/row_ids { Id }
import server/sheets
import server/verbs { Verbs }
import ./access { Interfaces, Traces }
import ./bounds { Bound }
import ./pairing { Pair }
import ./reports
import ./traces { Trace }
import ./waveform { Cycle }

pub fn add_routes(edit router: http.Router<Text>) {
  router.with(http.Options { cpu: 2s }, group => {
    group.query("GET /interfaces/:id/bounds.csv", download_bounds)
    group.query("GET /interfaces/:id/traces.csv", download_traces)
    group.stream("GET /traces/:id/latencies.csv", download_latencies)
  })
}

fn download_bounds(caller: SignedIn<Text>, edit tx: Tx, id: Id<Interfaces>) -> http.Response {
  found = reports.bounds_of(traces.all_in(edit tx, caller.owner(), id))
  var sheet = csv.Writer.for_programs(',')
  sheet.write_row(["bound", "latency", "trace_id", "request_cycle", "acknowledge_cycle"])
  if found.minimum is some(bound) { sheet.write_row(bound_row("minimum", bound)) }
  if found.maximum is some(bound) { sheet.write_row(bound_row("maximum", bound)) }
  sheets.download("interface-{id.value}-bounds.csv", sheet)
}

fn bound_row(name: Str, bound: Bound) -> List<Text> {
  pair = bound.pair
  [name, "{pair.latency}", "{bound.trace_id}", "{pair.request_cycle}", "{pair.acknowledge_cycle}"]
}

data TraceRow is csv.Csv {
  trace_id: Int,
  file_name: Text,
  status: Text,
  pair_count: Int? = none,
  unanswered_count: Int? = none,
  minimum: Int? = none,
  maximum: Int? = none,
  reason: Text? = none,
  cycle: Int? = none,
  line: Int? = none,
  cancelled_count: Int? = none,
}

fn trace_row(trace: Trace) -> TraceRow {
  pending = TraceRow { trace_id: trace.id.value, file_name: trace.file_name, status: "pending" }
  match trace.verdict.value {
    :pending => pending
    :accepted(summary) => TraceRow {
      ..pending,
      status: "accepted",
      pair_count: summary.pair_count,
      unanswered_count: summary.unanswered_count,
      minimum: summary.fastest?.latency,
      maximum: summary.slowest?.latency,
      cancelled_count: summary.cancelled_count,
    }
    :rejected(why) => TraceRow {
      ..pending,
      status: "rejected",
      reason: why.reason.name,
      cycle: why.cycle,
    }
    :unreadable(why) => TraceRow {
      ..pending,
      status: "unreadable",
      reason: why.problem,
      line: why.line,
    }
  }
}

// This sheet is for people, so that a spreadsheet won't run a file's name as a formula.
fn download_traces(caller: SignedIn<Text>, edit tx: Tx, id: Id<Interfaces>) -> http.Response {
  var sheet = csv.Writer.for_people(',')
  sheet.write_header<TraceRow>()
  for trace in traces.all_in(edit tx, caller.owner(), id) {
    sheet.write_record(trace_row(trace)) catch e { panic("a row doesn't fit its own header: {e}") }
  }

  sheets.download("interface-{id.value}-traces.csv", sheet)
}

data SavedPairs is Row { request_cycles: List<Cycle>, acknowledge_cycles: List<Cycle> }

const rows_per_chunk = 1_000

// A sheet can have 183 MB, which is too much to build in memory, so it's sent as it's written. No
// connection is held meanwhile.
fn download_latencies(caller: SignedIn<Text>, edit out: http.Stream, id: Id<Traces>) {
  // A stream has no time limit of its own.
  saved = tasks.limit_waits(30s, () => saved_pairs(caller.owner(), id))
  head = http.bytes(200, sheets.content_type, []).as_attachment("trace-{id.value}-latencies.csv")
  out.send_with(head, to => {
    var sheet = csv.Writer.for_programs(',')
    sheet.write_row(["request_cycle", "acknowledge_cycle", "latency"])
    for n, request_cycle in saved.request_cycles {
      pair = Pair(request_cycle, saved.acknowledge_cycles[n])
      sheet.write_row(["{pair.request_cycle}", "{pair.acknowledge_cycle}", "{pair.latency}"])
      if (n + 1) % rows_per_chunk == 0 { to.add(sheet.take_text()) }
    }

    to.add(sheet.take_text())
  })
}

fn saved_pairs(owner: auth.Owner, id: Id<Traces>) -> SavedPairs {
  trace = error.found(db.find<Trace>(access.traces(owner), id))
  match trace.verdict.value {
    :accepted(_) => {}
    :pending => fail error.conflict("the trace hasn't been analyzed yet", code: "pending")
    :rejected(_) => fail error.conflict("the trace was rejected", code: "rejected")
    :unreadable(_) => fail error.conflict("the trace couldn't be read", code: "unreadable")
  }

  error.found(db.one<SavedPairs>("select * from {access.trace_pairs(owner)} where trace_id = {id}"))
}
