// The states that scenes start from. All that they hold is the admin's.
import server/db { Db }
import server/test_db
import /src/access
import /src/main { with_rows, with_server }
import ./calls { add_interface, add_trace, admin }
import ./files { csv_rows }
import ./saved_rows { interface_row, trace_rows }

// The scene is given two interfaces, and then two traces in the first and one in the second.
pub fn with_three_traces(scene: fn(Int, Int, [Int; 3])) {
  with_server(() => {
    (a, b) = (add_interface(admin()), add_interface(admin()))
    first = add_trace(admin(), a, csv_rows("0,1,0 2,0,1 3,1,0 8,0,1"))
    second = add_trace(admin(), a, csv_rows("0,1,0 9,0,1"))
    scene(a, b, [first, second, add_trace(admin(), b, csv_rows("0,1,0 3,0,1 4,1,0"))])
  })
}

// Simulations try fewer cases when a run is long, so theirs start with interface 1 in place.
pub fn with_interface(scene: fn()) { with_rows([interface_row(allows_overlap: false)], scene) }

// Interfaces 1 to 3 forbid overlap, and 4 allows it. Trace 1 is in the first, with a latency
// of 102.
pub fn with_saved_trace(scene: fn()) {
  buses = [false, false, false, true].map(interface_row)
  with_rows(buses + [trace_rows(unanswered_count: 0)], scene)
}

// `:every_trace` is locked as by the slowest of saves or removals, with each interface held as an
// upload holds it.
pub type Lock = every_trace | interface(Int)

pub fn while_locked(lock: Lock, scene: fn()) {
  owner = test_db.owner("1")
  var connection = test_db.of_scene()
  connection.idle_transaction_timeout = none
  with db.Pool = db.new_pool(), Db = connection {
    db.transaction_no_retry(tx => {
      buses = access.interfaces(owner)
      match lock {
        :every_trace => {
          _ = tx.all<Int>("select id from {buses} for key share")
          _ = tx.all<Int>("select id from {access.traces(owner)} for update")
        }
        :interface(id) => _ = tx.all<Int>("select id from {buses} where id = {id} for update")
      }

      scene()
    }) catch e {
      panic("{e}")
    }
  }
}
