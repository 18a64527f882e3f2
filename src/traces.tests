// No jobs run in these tests, as if the server were far behind.
import fake_net
import server/db { Schema }
import server/test_db
import ./database

with fake_net.Network = test_db.network(),
  Net = fake_net.FakeNet {},
  test_db.TestDb = test_db.new(database.Migrations.steps)

test "the jobs that deleted traces leave behind can't pile up without end" {
  set_time_limit(2m)
  owner = test_db.owner("1")
  test_db.connect(connection => with db.Pool = db.new_pool(), db.Db = connection {
    expect db.transaction(tx => {
      for trace_id in 0..=max_traces_per_account { analysis.enqueue(edit tx, owner, trace_id) }
      enforce_quota(edit tx, owner)
    }) fails error.Error { status: 409, .. }
  })
}
