import fake_net
import server/db { Schema }
import server/test_db
import ./database

with fake_net.Network = test_db.network(),
  Net = fake_net.FakeNet {},
  test_db.TestDb = test_db.new(database.Migrations.steps)

test "a job ends without saving if its trace was deleted while it was being analyzed" {
  pairs: List<Pair> = [Pair(0, 1)]
  analysis = Frozen.of(Analysis { verdict: verdicts.judge(:paired(pairs, 0, 0)), pairs })
  owner = test_db.owner("1")
  test_db.connect(connection => with db.Pool = db.new_pool(), db.Db = connection {
    db.transaction(tx => save(owner, edit tx, Wanted { trace_id: 1 }, analysis)) catch e {
      panic("the job would be tried again: {e}")
    }

    saved = db.all<Int>("select trace_id from {access.trace_pairs(owner)}") catch e { panic("{e}") }
    expect saved.is_empty()
  })
}

test "a long problem keeps both of its ends" {
  expect shortened("a".repeat(200)) == "a".repeat(200)
  expect shortened("{"é".repeat(500)} isn't one bit")
    == "{"é".repeat(49)}…{"é".repeat(42)} isn't one bit"
}
