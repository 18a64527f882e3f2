// The routes that upload and move traces, and show what became of them.
import error
import format { Flat }
import json { Json }
import multipart
import sql { Row }
import server/auth
import server/db { Page, Tx }
import server/http { Accepted, SignedIn }
import server/owned
import server/row
import server/row_ids { Id }
import server/verbs { Verbs }
import ./access { Interfaces, Traces }
import ./analysis
import ./interfaces
import ./moves
import ./stalls { stall_allowance }
import ./verdicts { Verdict }

const max_upload_bytes = 32 << 20
const max_file_name_bytes = 1_000
const max_traces_per_account = 50_000

pub fn add_routes(edit router: http.Router<Text>) {
  router.with(http.Options { max_body: max_upload_bytes, cpu: stall_allowance }, group => {
    group.change("POST /interfaces/:id/traces", upload)
  })

  router.query("GET /interfaces/:id/traces", list_traces)
  router.query("GET /traces/:id", show_trace)
  router.change("POST /traces/:id/move", move_trace)
  router.change("DELETE /traces/:id", delete_trace)
}

pub data Trace is Row {
  id: Id<Traces>,
  interface_id: Id<Interfaces>,
  file_name: Text,
  verdict: json.AsText<Verdict>,
}

// All of an interface's traces, in the order that they were uploaded.
pub fn all_in(edit tx: Tx, owner: auth.Owner, id: Id<Interfaces>) -> List<Trace> {
  interface = interfaces.find(edit tx, owner, id)
  tx.all<Trace>(
    "select * from {access.traces(owner)} where interface_id = {interface.id} order by id"
  )
}

data TraceView is Json {
  id: Id<Traces>,
  interface_id: Id<Interfaces>,
  file_name: Text,
  verdict: Flat<Verdict>,
}

TraceView is row_ids.Searchable { skip verdict }  // It's part of the same row.

fn Trace.view(self) -> TraceView {
  TraceView {
    id: @id,
    interface_id: @interface_id,
    file_name: @file_name,
    verdict: Flat(@verdict.value),
  }
}

data Uploaded is Json { items: List<TraceView> }

// Each of the form's files is a trace. Either all of them are saved, or none is.
fn upload(
  caller: SignedIn<Text>,
  edit tx: Tx,
  id: Id<Interfaces>,
  form: multipart.Form,
) -> Accepted<Uploaded> {
  owner = caller.owner()
  interface = interfaces.hold(edit tx, owner, id)
  if form.files.is_empty() { fail error.bad_request("the form has no file") }

  var items = List<TraceView>()
  for file in form.files {
    file_name = file.header.client_file_name
    if file_name.size > max_file_name_bytes { fail error.bad_request("a file's name is too long") }
    items.push(add_trace(edit tx, owner, interface.id, file_name, file.content).view())
  }

  enforce_quota(edit tx, owner)
  Accepted(Uploaded { items })
}

fn add_trace(
  edit tx: Tx,
  owner: auth.Owner,
  interface_id: Id<Interfaces>,
  file_name: Str,
  content: [u8],
) -> Trace {
  trace = row.required(tx.execute_one<Trace>("""
    insert into {access.traces_for_upload(owner)} (interface_id, file_name, verdict)
    values ({interface_id}, {file_name}, {json.AsText(Verdict.pending)})
    returning *
    """))

  tx.execute(
    "insert into {access.trace_files_for_upload(owner)} (trace_id, content) values ({trace.id}, {content})"
  )

  analysis.enqueue(edit tx, owner, trace.id.value)
  trace
}

// This comes after the inserts, so that an account's uploads only take turns for the count.
fn enforce_quota(edit tx: Tx, owner: auth.Owner, quota: Int = max_traces_per_account) {
  tx.lock(owner)
  if row.required(tx.one<Int>("select count(*) from {access.traces(owner)}")) > quota {
    fail error.conflict("the account would have too many traces", code: "quota")
  }

  // A deleted trace's job stays queued, so uploading and deleting could fill the queue.
  if analysis.job_count(edit tx, owner) > quota {
    fail error.conflict("the account has too many analyses waiting, so try later", code: "quota")
  }
}

fn list_traces(
  caller: SignedIn<Text>,
  edit tx: Tx,
  id: Id<Interfaces>,
  paging: owned.Wanted<100>,
) -> Page<TraceView> {
  interface = interfaces.find(edit tx, caller.owner(), id)
  rows = access.traces(caller.owner()).where("interface_id = {interface.id}")
  page = tx.page<Trace>(rows, "id", paging.page())
  Page { items: page.items.map(trace => trace.view()), next: page.next }
}

fn show_trace(caller: SignedIn<Text>, edit tx: Tx, id: Id<Traces>) -> TraceView {
  error.found(tx.find<Trace>(access.traces(caller.owner()), id)).view()
}

data Move is Json { interface_id: Id<Interfaces> }
data Movable is Row { trace: Trace, may_overlap: Bool }

// The trace's lock keeps out other moves and its verdict. That can be a long wait, so the
// interfaces are locked after it, or their deletion would wait too. A move to no interface doesn't
// wait at all.
fn move_trace(caller: SignedIn<Text>, edit tx: Tx, id: Id<Traces>, move: Move) -> TraceView {
  (owner, rows) = (caller.owner(), access.traces(caller.owner()))
  Movable { trace, may_overlap } = error.found(tx.one<Movable>("""
    select * from {rows}
    where id = {id}
      and exists (select 1 from {access.interfaces(owner)} where interface.id = {move.interface_id})
    for no key update
    """))

  (source, target) = interfaces.lock_both(edit tx, owner, trace.interface_id, move.interface_id)
  match moves.mismatch(
    trace.verdict.value, may_overlap, source.description.value, target.description.value,
  ) {
    none => {}
    some(:other_signals) => fail error.conflict(
      "the trace was judged by other signals, polarities or another handshake",
      code: "other_signals",
    )
    some(:other_overlap_rule) => fail error.conflict(
      "the trace's requests may overlap, and it was judged by the other rule on that",
      code: "other_overlap_rule",
    )
  }

  tx.must_change("update {rows} set interface_id = {target.id} where id = {id}")
  Trace { ..trace, interface_id: target.id }.view()
}

// Its file and its pairs go with it. If it has a job, that finds nothing to do.
fn delete_trace(caller: SignedIn<Text>, edit tx: Tx, id: Id<Traces>) {
  tx.must_change("delete from {access.traces(caller.owner())} where id = {id}")
}
