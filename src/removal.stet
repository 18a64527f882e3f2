// Removes a deleted interface's rows, as a background job. That can take an hour, and has to wait
// for any verdict that's being saved, so a request only hides them.
import json { Json }
import server/auth
import server/db { Tx }
import server/jobs
import server/jobs_sql
import ./access

data Deleted { interface_id: Int }
Deleted is Json { is_saved = true }

data Removals {}

Removals is jobs_sql.Queue<auth.Owner> {
  name = "removals"
  Value = Deleted
}

// Call this in the transaction that hides the interface, so that no rows are left without a job.
pub fn enqueue(edit tx: Tx, owner: auth.Owner, interface_id: Int) {
  Removals {}.add(edit tx, owner, Deleted { interface_id })
}

// One runs at a time, so that removals never hold more than one of the database's connections.
pub fn run() {
  options = jobs.Options { give_up: :not_ever, max_concurrent: 1, try_timeout: 5m }
  Removals {}.run_calls(:exact, remove_some, options)
}

// A trace with the most pairs takes about 0.1 s.
const traces_per_try = 100

fn remove_some(owner: auth.Owner, job: jobs.Job<Deleted>) {
  (id, rows) = (job.value.interface_id, access.deleted_traces(owner))
  removed = db.execute("""
    delete from {rows}
    where id in (select id from {rows} where interface_id = {id} limit {traces_per_try})
    """)

  if removed > 0 { fail jobs.again_in(0s) }

  // This waits for any upload that raced the deletion, and takes its traces too.
  _ = db.execute("delete from {access.deleted_interfaces(owner)} where id = {id}")
}
