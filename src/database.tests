// No route should be able to break the rules about rows, so these tests send statements themselves.
import fake_net
import json
import server/db { Schema }
import server/test_db
import ./access
import ./pairing { Pair, Rejection }
import ./verdicts { Summary, Verdict }
import ./waveform { Unreadable }

with fake_net.Network = test_db.network(),
  Net = fake_net.FakeNet {},
  test_db.TestDb = test_db.new(Migrations.steps)

type Write =
  | set_verdict(Verdict)
  | add_pairs(List<Pair>)
  | change_pairs
  | delete_pairs
  | move_trace
  | move_with_verdict(Verdict)
  | change_interface
  | delete_interface
  | restore_interface

fn send(edit tx: db.Tx, write: Write) {
  owner = test_db.owner("1")
  (traces, pairs) = (access.traces(owner), access.trace_pairs(owner))
  match write {
    :set_verdict(verdict) => tx.execute("update {traces} set verdict = {json.AsText(verdict)}")
    :add_pairs(added) => {
      requests = added.map(pair => pair.request_cycle)
      acknowledges = added.map(pair => pair.acknowledge_cycle)
      tx.execute("""
        insert into {pairs} (trace_id, request_cycles, acknowledge_cycles)
        values (1, {requests}::bigint[], {acknowledges}::bigint[])
        """)
    }
    :change_pairs => tx.execute("update {pairs} set request_cycles = acknowledge_cycles")
    :delete_pairs => tx.execute("delete from {pairs}")
    :move_trace => tx.execute("update {traces} set interface_id = 2")
    :move_with_verdict(verdict) =>
      tx.execute("update {traces} set interface_id = 2, verdict = {json.AsText(verdict)}")
    :change_interface => tx.execute("update {access.interfaces(owner)} set allows_overlap = false")
    :delete_interface => tx.execute("update {access.interfaces(owner)} set is_deleted = true")
    :restore_interface =>
      tx.execute("update {access.deleted_interfaces(owner)} set is_deleted = false")
  }
}

fn add_pending_trace(edit tx: db.Tx) {
  owner = test_db.owner("1")
  for name in ["bus", "other"] {
    tx.execute("""
      insert into {access.interfaces(owner)}
        (name, allows_overlap, request_signal, acknowledge_signal)
      values ({name}, true, 'req', 'ack')
      """)
  }

  tx.execute("""
    insert into {access.traces(owner)} (interface_id, file_name, verdict)
    values (1, 'a.csv', {json.AsText(Verdict.pending)})
    """)
}

// Starts with a pending trace, commits `earlier`, and returns why `writes` were then refused.
fn refusal(writes: [Write], earlier: [Write] = []) -> Text {
  level = db.all_read_committed()
  test_db.connect(level, connection => with db.Pool = db.new_pool(), db.Db = connection {
    db.transaction(tx => {
      add_pending_trace(edit tx)
      for write in earlier { send(edit tx, write) }
    }) catch e {
      panic("the set-up was refused: {e}")
    }

    db.transaction(tx => for write in writes { send(edit tx, write) }) catch e { return e.detail() }
    ""
  })
}

// Their latencies are 2, 1, 3, 1 and 3.
const five_pairs: List<Pair> = [Pair(0, 2), Pair(4, 5), Pair(6, 9), Pair(10, 11), Pair(12, 15)]

const their_summary = Summary {
  pair_count: 5,
  unanswered_count: 0,
  fastest: Pair(4, 5),
  slowest: Pair(6, 9),
}

const no_pairs = Summary { pair_count: 0, unanswered_count: 0, fastest: none, slowest: none }
const rejected: Verdict = :rejected(Rejection { reason: :overlapping_request, cycle: 2 })

fn accept(summary: Summary, pairs: List<Pair> = five_pairs) -> List<Write> {
  [:set_verdict(:accepted(summary)), :add_pairs(pairs)]
}

test "a verdict is saved with the pairs that it sums up" {
  expect refusal(each(accept(their_summary), accept(no_pairs, []), [:set_verdict(rejected)])) == ""
}

test "a verdict that doesn't sum up its pairs is refused" {
  writes = each(
    accept(Summary { ..their_summary, pair_count: 4 }),
    accept(Summary { ..their_summary, fastest: none }),
    accept(Summary { ..their_summary, fastest: Pair(3, 5) }),
    accept(Summary { ..their_summary, fastest: Pair(4, 4) }),
    accept(Summary { ..their_summary, fastest: Pair(0, 2) }),
    accept(Summary { ..their_summary, fastest: Pair(10, 11) }),
    accept(Summary { ..their_summary, slowest: none }),
    accept(Summary { ..their_summary, slowest: Pair(5, 9) }),
    accept(Summary { ..their_summary, slowest: Pair(6, 10) }),
    accept(Summary { ..their_summary, slowest: Pair(0, 2) }),
    accept(Summary { ..their_summary, slowest: Pair(12, 15) }),
    accept(Summary { ..their_summary, pair_count: 0 }, []),
    accept(no_pairs),
  )

  expect refusal(writes).contains("verdict_sums_up_pairs")
}

test "an accepted trace needs its pairs" {
  (writes, earlier): (List<Write>, List<Write>) =
    each(([:set_verdict(:accepted(their_summary))], []), ([:delete_pairs], accept(their_summary)))
  expect refusal(writes, earlier).contains("only_accepted_traces_have_pairs")
}

test "no other trace can have pairs" {
  verdict = each(Verdict.pending, rejected, :unreadable(Unreadable { line: 1, problem: "bad" }))
  why = refusal([:add_pairs(five_pairs)], earlier: [:set_verdict(verdict)])
  expect why.contains("verdict_sums_up_pairs")
}

test "what a trace was judged by, and what was found, can't be changed" {
  (write, rule): (Write, Str) = each(
    (:set_verdict(:accepted(no_pairs)), "given_verdict_is_final"),
    (:change_pairs, "pairs_are_final"),
    (:change_interface, "shown_interface_is_final"),
  )

  expect refusal([write], earlier: accept(their_summary)).contains(rule)
}

test "a deleted interface can't be brought back" {
  expect refusal([:restore_interface], earlier: [:delete_interface])
    .contains("shown_interface_is_final")
}

test "a trace can move, whether or not it has a verdict" {
  earlier: List<Write> = each([], accept(their_summary))
  expect refusal([:move_trace], earlier) == ""
}

test "a trace can't move as its verdict is given or changed" {
  (verdict, earlier): (Verdict, List<Write>) =
    each((rejected, []), (:accepted(no_pairs), accept(their_summary)))
  expect refusal([:move_with_verdict(verdict)], earlier).contains("given_verdict_is_final")
}
