// The background job that analyzes an uploaded trace. It loads the file, has it judged, and saves
// the verdict and the pairs.
import cores
import error
import json { Json }
import sql { Row }
import tasks
import server/auth
import server/db { Tx }
import server/jobs
import server/jobs_sql
import server/row_ids { Id }
import ./access { Interfaces }
import ./interfaces { Interface }
import ./judging { Judgment, judge_file }

data Wanted { trace_id: Int }
Wanted is Json { is_saved = true }

data Analyses {}

Analyses is jobs_sql.Queue<auth.Owner> {
  name = "analyses"
  Value = Wanted
}

// Call this in the transaction that saves the trace, so that no trace is left without a job.
pub fn enqueue(edit tx: Tx, owner: auth.Owner, trace_id: Int) {
  Analyses {}.add(edit tx, owner, Wanted { trace_id })
}

// The jobs that are waiting or running, including those whose traces have been deleted.
pub fn job_count(edit tx: Tx, owner: auth.Owner) -> Int { Analyses {}.count_for(edit tx, owner) }

// A bad file gets a verdict, so a try only fails through a fault of the service's own. Giving up
// would leave its trace pending for good. Few run at once, since each holds a whole file.
pub fn run() {
  options = jobs.Options {
    give_up: :not_ever,
    max_concurrent: 2,
    max_concurrent_per_owner: 2,
    try_timeout: 5m,
    limits: tasks.Limits { cpu: :total(1m) },
  }

  Analyses {}.run(:exact, load_and_analyze, save, options)
}

data Upload is Row { interface: Interface, content: List<u8> }
data Finding { judged_by: Id<Interfaces>, judgment: Frozen<Judgment> }

// Returns none if the trace has been deleted.
fn load_and_analyze(owner: auth.Owner, job: jobs.Job<Wanted>) -> Finding? {
  upload = try db.one<Upload>("""
    select interface.*, trace_file.content
    from {access.trace_files(owner)}
      join {access.traces(owner)} on trace.id = trace_file.trace_id
      join {access.interfaces(owner)} on interface.id = trace.interface_id
    where trace_file.trace_id = {job.value.trace_id}
    """)

  judgment = cores.compute(
    () => Frozen.of(judge_file(upload.content, upload.interface.description.value))
  ) else fail error.unavailable("the analysis was canceled, or the server is busy")
  Finding { judged_by: upload.interface.id, judgment }
}

// This runs in the transaction that ends the job, so it's committed once. If the interface is
// deleted partway, it can fail, and the next try finds nothing to do.
fn save(owner: auth.Owner, edit tx: Tx, wanted: Wanted, found: Finding?) {
  Finding { judged_by, judgment } = found else return
  id = wanted.trace_id
  updated = tx.execute_and_count("""
    update {access.traces(owner)}
    set verdict = {json.AsText(judgment.verdict)}, may_overlap = {judgment.may_overlap}
    where id = {id} and interface_id = {judged_by}
    """)

  // The trace was deleted or moved while it was being analyzed. If it was moved, another job judges
  // it by its new interface.
  if updated == 0 {
    was_moved = tx.one<Int>("select id from {access.traces(owner)} where id = {id}") is not none
    if was_moved { enqueue(edit tx, owner, id) }
    return
  }

  tx.execute("delete from {access.trace_files(owner)} where trace_id = {id}")
  if judgment.verdict is :accepted(_) {
    requests = judgment.pairs.map(pair => pair.request_cycle)
    acknowledges = judgment.pairs.map(pair => pair.acknowledge_cycle)
    tx.execute("""
      insert into {access.trace_pairs(owner)} (trace_id, request_cycles, acknowledge_cycles)
      values ({id}, {requests}::bigint[], {acknowledges}::bigint[])
      """)
  }
}
