// No jobs run in these tests, as if the server were far behind.
import fake_net
import server/db { Schema }
import server/test_db
import ./database

with fake_net.Network = test_db.network(),
  Net = fake_net.FakeNet {},
  test_db.TestDb = test_db.new(database.Migrations.steps)

test "the jobs that deleted traces leave behind can't pile up without end" {
  set_time_limit(2m)
  owner = test_db.owner("1")
  test_db.connect(connection => with db.Pool = db.new_pool(), db.Db = connection {
    expect db.transaction(tx => {
      for trace_id in 0..=max_traces_per_account { analysis.enqueue(edit tx, owner, trace_id) }
      enforce_quota(edit tx, owner)
    }) fails error.Error { status: 409, .. }
  })
}

const small_quota = 3

type FileCount = Int where 1 <= it <= 3
type Step = upload(FileCount) | delete_oldest | delete_all

fn take_step(edit tx: Tx, owner: auth.Owner, bus: Id<Interfaces>, step: Step) {
  rows = access.traces(owner)
  match step {
    :upload(count) => {
      for _ in 0..count { _ = add_trace(edit tx, owner, bus, "a.csv", "") }
      enforce_quota(edit tx, owner, small_quota)
    }
    :delete_oldest => tx.execute("delete from {rows} where id = (select min(id) from {rows})")
    :delete_all => tx.execute("delete from {rows}")
  }
}

// An account's traces and its jobs are each counted against its quota.
fn usage(owner: auth.Owner) -> Int {
  db.transaction(tx => {
    max(
      tx.all<Int>("select id from {access.traces(owner)}").size,
      analysis.job_count(edit tx, owner),
    )
  })
}

test "uploads and deletions keep an account within its quota, and what fits is saved" (
  steps: [Step; 12],
) {
  owner = test_db.owner("1")
  test_db.connect(connection => with db.Pool = db.new_pool(), db.Db = connection {
    {
      bus = db.transaction(tx => row.required(tx.execute_one<interfaces.Interface>("""
        insert into {access.interfaces(owner)}
          (name, allows_overlap, request_signal, acknowledge_signal)
        values ('bus', true, 'req', 'ack') returning *
        """))).id

      for step in steps {
        fits = not (step is :upload(count) and usage(owner) + count > small_quota)
        db.transaction(
          tx => take_step(edit tx, owner, bus, step)
        ) catch error.Error { status: 409, .. } {
          expect not fits
        }

        expect usage(owner) <= small_quota
      }
    } catch e {
      panic("{e}")
    }
  })
}
