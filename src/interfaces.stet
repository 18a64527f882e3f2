// An interface is one request-and-acknowledge handshake, whose traces are mined together. It can't
// be changed, because its traces were judged by what it says.
import error
import format { Flat }
import json { Json }
import sql { Row }
import server/auth
import server/db { Page, Tx }
import server/http { Created, SignedIn }
import server/owned
import server/row
import server/row_ids { Id }
import server/verbs { Verbs }
import ./access { Interfaces }
import ./descriptions { Description }
import ./removal

const max_interfaces_per_account = 1_000

pub fn add_routes(edit router: http.Router<Text>) {
  router.change("POST /interfaces", add_interface)
  router.read("GET /interfaces", list_interfaces)
  router.change("DELETE /interfaces/:id", delete_interface)
}

pub data Interface is Row { id: Id<Interfaces>, description: Flat<Description> }

pub Interface is Json { writes_null = true }

// Someone else's interface gets 404, as if it didn't exist.
pub fn find(edit tx: Tx, owner: auth.Owner, id: Id<Interfaces>) -> Interface {
  error.found(tx.find<Interface>(access.interfaces(owner), id))
}

// Like `find`, and keeps its row from being removed until the commit. Several can hold it at once,
// and it can be deleted meanwhile.
pub fn hold(edit tx: Tx, owner: auth.Owner, id: Id<Interfaces>) -> Interface {
  error.found(
    tx.one<Interface>("select * from {access.interfaces(owner)} where id = {id} for key share")
  )
}

// Like `find`, and keeps either from being deleted until the commit. They may be the same one.
pub fn lock_both(
  edit tx: Tx,
  owner: auth.Owner,
  one: Id<Interfaces>,
  other: Id<Interfaces>,
) -> (Interface, Interface) {
  locked = tx.all<Interface>("""
    select * from {access.interfaces(owner)} where id in ({one}, {other}) order by id for no key update
    """)

  (
    error.found(locked.first_where(interface => interface.id == one)),
    error.found(locked.first_where(interface => interface.id == other)),
  )
}

fn list_interfaces(caller: SignedIn<Text>, paging: owned.Wanted<100>) -> Page<Interface> {
  db.page<Interface>(access.interfaces(caller.owner()), "id", paging.page())
}

fn add_interface(caller: SignedIn<Text>, edit tx: Tx, new: Description) -> Created<Interface> {
  names = new.signals().map(signal => signal.name)
  if Set.of(names).size < names.size {
    fail error.bad_request("each signal needs a different name")
  }

  if new.reset_active_low and new.reset_signal is none {
    fail error.bad_request("reset_active_low needs a reset_signal")
  }

  has_ready = new.request_ready_signal is not none or new.acknowledge_ready_signal is not none
  if has_ready and new.handshake is not :pipelined {
    fail error.bad_request("a ready signal needs the pipelined handshake")
  }

  rows = access.interfaces(caller.owner())
  tx.lock(caller.owner())  // so that the count stays true until the commit
  if row.required(tx.one<Int>("select count(*) from {rows}")) >= max_interfaces_per_account {
    fail error.conflict("the account has too many interfaces", code: "quota")
  }

  Created(row.required(tx.execute_one<Interface>("""
    insert into {rows}
      (name, allows_overlap, request_signal, acknowledge_signal, clock_signal, reset_signal,
        reset_active_low, request_active_low, acknowledge_active_low, handshake,
        request_ready_signal, acknowledge_ready_signal)
    values ({new.name}, {new.allows_overlap}, {new.request_signal}, {new.acknowledge_signal},
      {new.clock_signal}, {new.reset_signal}, {new.reset_active_low}, {new.request_active_low},
      {new.acknowledge_active_low}, {new.handshake}, {new.request_ready_signal},
      {new.acknowledge_ready_signal})
    returning *
    """)))
}

// Its traces are hidden with it. This doesn't wait for an upload or an analysis.
fn delete_interface(caller: SignedIn<Text>, edit tx: Tx, id: Id<Interfaces>) {
  owner = caller.owner()
  tx.must_change("update {access.interfaces(owner)} set is_deleted = true where id = {id}")
  removal.enqueue(edit tx, owner, id.value)
}
