// Analyzes each uploaded trace as a background job.
import cores
import error
import json { Json }
import sql { Row }
import tasks
import server/auth
import server/db { Tx }
import server/jobs
import server/jobs_sql
import server/row_ids { Id }
import ./access { Interfaces }
import ./csv_trace
import ./interfaces { Interface }
import ./pairing { Pair }
import ./vcd_trace { Signals }
import ./verdicts { Verdict }
import ./waveform { Unreadable, Waveform }

data Wanted { trace_id: Int }
Wanted is Json { is_saved = true }

data Analyses {}

Analyses is jobs_sql.Queue<auth.Owner> {
  name = "analyses"
  Value = Wanted
}

// Call this in the transaction that saves the trace, so that no trace is left without a job.
pub fn enqueue(edit tx: Tx, owner: auth.Owner, trace_id: Int) {
  Analyses {}.add(edit tx, owner, Wanted { trace_id })
}

// The jobs that are waiting or running, including those whose traces have been deleted.
pub fn job_count(edit tx: Tx, owner: auth.Owner) -> Int { Analyses {}.count_for(edit tx, owner) }

// A bad file gets a verdict, so a try only fails through a fault of the service's own. Giving up
// would leave its trace pending for good. Few run at once, since each holds a whole file.
pub fn run() {
  options = jobs.Options {
    give_up: :not_ever,
    max_concurrent: 2,
    max_concurrent_per_owner: 2,
    try_timeout: 5m,
    limits: tasks.Limits { cpu: :total(1m) },
  }

  Analyses {}.run(:exact, load_and_analyze, save, options)
}

// A report has all of an interface's verdicts in memory at once, so each has to be small.
const max_problem_bytes = 200

// `has_overlap` says that requests overlap before any other rule is broken.
data Analysis { verdict: Verdict, pairs: List<Pair> = [], has_overlap: Bool = false }
data Upload is Row { interface: Interface, content: List<u8> }
data Finding { judged_by: Id<Interfaces>, analysis: Frozen<Analysis> }

// Returns none if the trace has been deleted.
fn load_and_analyze(owner: auth.Owner, job: jobs.Job<Wanted>) -> Finding? {
  upload = try db.one<Upload>("""
    select interface.*, trace_file.content
    from {access.trace_files(owner)}
      join {access.traces(owner)} on trace.id = trace_file.trace_id
      join {access.interfaces(owner)} on interface.id = trace.interface_id
    where trace_file.trace_id = {job.value.trace_id}
    """)

  analysis = cores.compute(() => Frozen.of(analyze(upload.content, upload.interface)))
    else fail error.unavailable("the analysis was canceled, or the server is busy")
  Finding { judged_by: upload.interface.id, analysis }
}

fn analyze(content: [u8], interface: Interface) -> Analysis {
  spec allows_overlap = interface.allows_overlap

  // A file that can be read is judged by its own edges, and by its interface's rule on overlap.
  claim if parse(content, interface) returns trace { follows_rules(result, trace, allows_overlap) }

  // The verdict and the pairs are right for the other rule too, exactly when there's no overlap.
  claim if parse(content, interface) returns trace {
    follows_rules(result, trace, not allows_overlap) == not result.has_overlap
  }

  claim if parse(content, interface) fails why { result.verdict == :unreadable(why) }

  // Whatever a zeroed block hides, nothing is made of the rest.
  claim if content.has(0) { result.verdict is :unreadable(_) }

  // Whatever the file and the interface have in them, the verdict is small.
  claim if result.verdict is :unreadable(why) { why.problem.size <= max_problem_bytes }

  // The verdict sums up the same pairs that can be downloaded.
  claim if result.verdict is :accepted(summary) {
    verdicts.summarizes(summary, result.pairs)
  } else {
    result.pairs.is_empty() and result.verdict is not :pending
  }

  trace = parse(content, interface) catch e { return Analysis { verdict: :unreadable(e) } }
  var outcome = pairing.pair_edges(trace, allows_overlap: false)
  has_overlap = outcome is :rejected(why) and why.reason is :overlapping_request
  if has_overlap and interface.allows_overlap {
    outcome = pairing.pair_edges(trace, allows_overlap: true)
  }

  verdict = verdicts.judge(outcome)
  match take outcome {
    :paired(pairs, _, _) => Analysis { verdict, pairs, has_overlap }
    :rejected(_) => Analysis { verdict, has_overlap }
  }
}

spec fn follows_rules(analysis: Analysis, trace: Waveform, allows_overlap: Bool) -> Bool {
  match analysis.verdict {
    :accepted(summary) => pairing.is_paired_as(
      trace.edges, analysis.pairs, summary.unanswered_count, summary.cancelled_count,
      allows_overlap,
    )
    :rejected(rejection) => pairing.is_first_break(trace.edges, rejection, allows_overlap)
    :pending | :unreadable(_) => false
  }
}

fn parse(content: [u8], interface: Interface) -> Waveform fails Unreadable {
  claim if fails Unreadable(why) { why.problem.size <= max_problem_bytes }
  claim if content.has(0) { fails }

  // A crash can leave a block of NULs, which may begin and end in what a reader passes over.
  zeroed = content.find(0).map(at => Unreadable {
    line: 1 + content[..at].count(byte => byte == '\n'),
    problem: "the line has a NUL byte",
  })

  trace = parse_either_format(content, interface) catch e {
    if zeroed is some(why) and why.line <= e.line { fail why }
    fail Unreadable { line: e.line, problem: shortened(e.problem) }
  }

  if zeroed is some(why) { fail why }
  trace
}

// A problem is only long if it quotes a long name, which may be at either end.
fn shortened(problem: Str) -> Text {
  claim result.size <= max_problem_bytes

  if problem.size <= max_problem_bytes { return problem }
  half = (max_problem_bytes - "…".size) / 2
  problem.first_bytes(half) + "…" + problem.last_bytes(half)
}

fn parse_either_format(content: [u8], interface: Interface) -> Waveform fails Unreadable {
  (request, acknowledge, reset) = (interface.request(), interface.acknowledge(), interface.reset())
  if not vcd_trace.is_vcd(content) {
    // Bytes that aren't UTF-8 are let through, since they do no harm in a column that's ignored.
    text = content.utf8_lossy()
    return csv_trace.parse(text, request, acknowledge, reset, interface.handshake)
  }

  names = Signals { clock: interface.clock_signal, request, acknowledge, reset }
  vcd_trace.parse(content, names, interface.handshake)
}

pub type Mismatch = other_signals | other_overlap_rule

// Why a verdict from `source` might be wrong in `target`. A pending trace has none yet, and an
// unreadable one's says nothing about its pairing.
pub fn mismatch(
  verdict: Verdict,
  may_overlap: Bool,
  source: Interface,
  target: Interface,
) -> Mismatch? {
  if verdict is :pending | :unreadable(_) { return none }
  if not source.reads_like(target) { return :other_signals }
  if may_overlap and source.allows_overlap != target.allows_overlap { return :other_overlap_rule }
  none
}

pub proof fn moved_verdict_is_right(content: [u8], source: Interface, target: Interface) {
  // If a trace that's been paired may move, its new interface can read its file, and its verdict
  // and its pairs follow that one's rules.
  claim if analyze(content, source) returns found {
    if may_move(found, source, target) and found.verdict is not :unreadable(_) {
      parse(content, target) returns trace and follows_rules(found, trace, target.allows_overlap)
    }
  }

  // Where the two read files alike, it's only refused if they wouldn't.
  claim if analyze(content, source) returns found {
    if source.reads_like(target) and parse(content, target) returns trace {
      may_move(found, source, target) == follows_rules(found, trace, target.allows_overlap)
    }
  }
}

spec fn may_move(found: Analysis, source: Interface, target: Interface) -> Bool {
  mismatch(found.verdict, found.has_overlap, source, target) is none
}

// This runs in the transaction that ends the job, so it's committed once. If the interface is
// deleted partway, it can fail, and the next try finds nothing to do.
fn save(owner: auth.Owner, edit tx: Tx, wanted: Wanted, found: Finding?) {
  Finding { judged_by, analysis } = found else return
  id = wanted.trace_id
  updated = tx.execute_and_count("""
    update {access.traces(owner)}
    set verdict = {json.AsText(analysis.verdict)}, may_overlap = {analysis.has_overlap}
    where id = {id} and interface_id = {judged_by}
    """)

  // The trace was deleted or moved while it was being analyzed. If it was moved, another job judges
  // it by its new interface.
  if updated == 0 {
    was_moved = tx.one<Int>("select id from {access.traces(owner)} where id = {id}") is not none
    if was_moved { enqueue(edit tx, owner, id) }
    return
  }

  tx.execute("delete from {access.trace_files(owner)} where trace_id = {id}")
  if analysis.verdict is :accepted(_) {
    requests = analysis.pairs.map(pair => pair.request_cycle)
    acknowledges = analysis.pairs.map(pair => pair.acknowledge_cycle)
    tx.execute("""
      insert into {access.trace_pairs(owner)} (trace_id, request_cycles, acknowledge_cycles)
      values ({id}, {requests}::bigint[], {acknowledges}::bigint[])
      """)
  }
}
