import fake_net
import server/db { Schema }
import server/test_db
import ./database
import ./pairing { Pair }
import ./verdicts { Verdict }

with fake_net.Network = test_db.network(),
  Net = fake_net.FakeNet {},
  test_db.TestDb = test_db.new(database.Migrations.steps)

// Ends a job that analyzed trace 1 by interface 1.
fn save_one_pair(owner: auth.Owner) {
  pairs: List<Pair> = [Pair(0, 1)]
  judgment = Frozen.of(Judgment { verdict: verdicts.judge(:paired(pairs, 0, 0)), pairs })
  finding = Finding { judged_by: Id<Interfaces>(1), judgment }
  db.transaction(tx => save(owner, edit tx, Wanted { trace_id: 1 }, finding)) catch e {
    panic("the job would be tried again: {e}")
  }
}

test "a job ends without saving if its trace was deleted while it was being analyzed" {
  owner = test_db.owner("1")
  test_db.connect(connection => with db.Pool = db.new_pool(), db.Db = connection {
    save_one_pair(owner)
    expect db.all<Int>("select trace_id from {access.trace_pairs(owner)}").is_empty()
    expect db.transaction(tx => job_count(edit tx, owner)) == 0
  })
}

test "a trace that was moved while it was being analyzed stays pending, and gets another job" {
  owner = test_db.owner("1")
  test_db.connect(connection => with db.Pool = db.new_pool(), db.Db = connection {
    db.transaction(tx => {
      for allows_overlap in [true, false] {
        tx.execute("""
          insert into {access.interfaces(owner)}
            (name, allows_overlap, request_signal, acknowledge_signal)
          values ('bus', {allows_overlap}, 'req', 'ack')
          """)
      }

      tx.execute("""
        insert into {access.traces(owner)} (interface_id, file_name, verdict)
        values (2, 'a.csv', {json.AsText(Verdict.pending)})
        """)

      tx.execute("insert into {access.trace_files(owner)} (trace_id, content) values (1, '')")
    }) catch e {
      panic("the set-up was refused: {e}")
    }

    save_one_pair(owner)
    expect db.all<Text>("select verdict ->> 'status' from {access.traces(owner)}") == ["pending"]
    expect db.all<Int>("select trace_id from {access.trace_files(owner)}") == [1]
    expect db.transaction(tx => job_count(edit tx, owner)) == 1
  })
}
