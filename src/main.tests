// These tests run the real server beside an empty database, on a simulated network and clock.
import multipart
import sim
import sql { Sql }
import tasks
import server/db { Db }
import server/scenarios { Reply, TestClient, becomes_true, kill, start, wait }
import server/test_db
import ./access
import ./scenes/helpers/calls {
  acknowledge_low, add_interface, add_member, add_trace, admin, bounds_of, download, field, ids_in,
  move, overlapping, pairs_in, pipelined, post_interface, rejection_in, report_of, request_low,
  reset_low, send_form, unpaired_in, upload, verdict_of, with_reset,
}
import ./scenes/helpers/files {
  csv_rows, dropped_request, late_answer, levels, reset_with_two_waiting, rows_with_reset,
}
import ./scenes/helpers/saved_rows { interface_row, migrations_before, trace_rows }

with main

test "what was saved before resets were read has no reset, and nothing cancelled" with scenarios {
  saved = [interface_row(allows_overlap: true), trace_rows(unanswered_count: 1)]
  after_upgrade(migrations_before(column: "reset_signal"), saved, () => {
    listed = admin().get("/interfaces")
    expect listed.json_at("items.0.reset_signal") == "null"
    expect listed.json_at("items.0.reset_active_low") == "false"
    expect unpaired_in(admin().get("/traces/1")) == "0 cancelled, 1 unanswered"
    expect unpaired_in(report_of(admin(), 1)) == "0 cancelled, 1 unanswered"
    expect bounds_of(admin(), 1) == (102, 102)
    expect download(admin(), "/interfaces/1/traces.csv")[1..]
      == ["1,old.csv,accepted,1,1,102,102,,,,0"]
    expect pairs_in(admin(), verdict_of(admin(), upload(admin(), 1, dropped_request)))
      == ["0,102,102"]
  })
}

// ## Handshakes

test "an interface shows how its handshake works, and a saved one has the defaults" with scenarios {
  saved = [interface_row(allows_overlap: false)]
  after_upgrade(migrations_before(column: "request_active_low"), saved, () => {
    for n, (name, default, given) in [
      ("request_active_low", "false", request_low),
      ("acknowledge_active_low", "false", acknowledge_low),
      ("handshake", `"rising"`, pipelined),
      ("request_ready_signal", "null", field("request_ready_signal", "go")),
      ("acknowledge_ready_signal", "null", field("acknowledge_ready_signal", "go")),
    ] {
      expect admin().get("/interfaces").json_at("items.0.{name}") == default
      expect post_interface(admin()).json_at(name) == default
      fields: List<Text> = if name.contains("ready") { [pipelined, given] } else { [given] }
      added = post_interface(admin(), fields)
      expect given == "\"{name}\":{added.json_at(name)}"
      expect admin().get("/interfaces").json_at("items.{2 * n + 2}") == added.body
    }
  })
}

// ## Moves

// Expects the move to change nothing about the trace but its interface.
fn expect_moved(client: TestClient, trace_id: Int, to: Int) {
  before = client.get("/traces/{trace_id}")
  moved = move(client, trace_id, to)
  expect moved.status() == 200 and moved.body == client.get("/traces/{trace_id}").body
  field: Str = `"interface_id":`
  expect moved.body
    == before.body.replace("{field}{before.int_at("interface_id")},", "{field}{to},")
}

// The scene is given two interfaces, and then two traces in the first and one in the second.
fn with_three_traces(scene: fn(Int, Int, [Int; 3])) {
  with_server(() => {
    (a, b) = (add_interface(admin()), add_interface(admin()))
    first = add_trace(admin(), a, csv_rows("0,1,0 2,0,1 3,1,0 8,0,1"))
    second = add_trace(admin(), a, csv_rows("0,1,0 9,0,1"))
    scene(a, b, [first, second, add_trace(admin(), b, csv_rows("0,1,0 3,0,1 4,1,0"))])
  })
}

test "a moved trace leaves one interface's bounds, counts and lists, and joins another's"
    with scenarios {
  with_three_traces((a, b, [first, second, third]) => {
    expect_moved(admin(), second, to: b)
    expect bounds_of(admin(), a) == (2, 5) and report_of(admin(), a).int_at("pair_count") == 2
    expect report_of(admin(), a).int_at("traces.accepted") == 1
    expect bounds_of(admin(), b) == (3, 9) and report_of(admin(), b).int_at("pair_count") == 2
    expect report_of(admin(), b).int_at("unanswered_count") == 1
    expect report_of(admin(), b).int_at("traces.accepted") == 2
    expect ids_in(admin(), a) == [first] and ids_in(admin(), b) == [second, third]
    expect download(admin(), "/interfaces/{a}/traces.csv")[1..]
      == ["1,run.csv,accepted,2,0,2,5,,,,0"]
    expect download(admin(), "/interfaces/{b}/traces.csv")[1..]
      == ["2,run.csv,accepted,1,0,9,9,,,,0", "3,run.csv,accepted,1,1,3,3,,,,0"]
    expect download(admin(), "/traces/{second}/latencies.csv")[1..] == ["0,9,9"]
  })
}

test "a tie goes by id, and not by when a trace joined its interface" with scenarios {
  with_three_traces((a, b, [_, second, _]) => {
    fourth = add_trace(admin(), b, csv_rows("5,1,0 14,0,1"))
    for (to, trace_id, request, acknowledge) in [(b, second, 0, 9), (a, fourth, 5, 14)] {
      expect_moved(admin(), second, to)
      expect report_of(admin(), b).int_at("maximum.trace_id") == trace_id
      expect download(admin(), "/interfaces/{b}/bounds.csv")[2]
        == "maximum,9,{trace_id},{request},{acknowledge}"
    }

    expect bounds_of(admin(), a) == (2, 9)
  })
}

test "a moved trace is deleted with its new interface, and not with its old one" with scenarios {
  with_three_traces((a, b, [first, second, third]) => {
    for id in [first, second] { expect_moved(admin(), id, to: b) }
    expect report_of(admin(), a).body
      == `{"minimum":null,"maximum":null,"pair_count":0,"unanswered_count":0,"cancelled_count":0,`
        + `"traces":{"pending":0,"accepted":0,"rejected":0,"unreadable":0}}`

    expect admin().delete("/interfaces/{a}").status() == 204
    expect ids_in(admin(), b) == [first, second, third]
    expect bounds_of(admin(), b) == (2, 9) and report_of(admin(), b).int_at("pair_count") == 4

    expect admin().delete("/interfaces/{b}").status() == 204
    for id in [first, second, third] { expect admin().get("/traces/{id}").status() == 404 }
    expect becomes_true(1m, has_no_traces)
  })
}

test "a rejected or unreadable trace moves with its verdict" with scenarios {
  with_three_traces((a, b, _) => {
    rejected = verdict_of(admin(), upload(admin(), a, csv_rows("0,0,1")))
    unreadable = verdict_of(admin(), upload(admin(), a, ""))
    expect rejection_in(rejected) == "unexpected_acknowledge at 0"
    for trace in [rejected, unreadable] { expect_moved(admin(), trace.int_at("id"), to: b) }
    expect report_of(admin(), a).json_at("traces")
      == `{"pending":0,"accepted":2,"rejected":0,"unreadable":0}`
    expect report_of(admin(), b).json_at("traces")
      == `{"pending":0,"accepted":1,"rejected":1,"unreadable":1}`
    expect bounds_of(admin(), b) == (3, 3)
  })
}

test "a trace that's moved while it's pending gets its verdict in its new interface"
    with scenarios {
  with_three_traces((a, b, _) => {
    id = upload(admin(), a, csv_rows("0,1,0 20,0,1"))
    expect move(admin(), id, to: b).text_at("status") == "pending"
    _ = verdict_of(admin(), id)
    expect bounds_of(admin(), b) == (3, 20) and report_of(admin(), b).int_at("pair_count") == 2
    expect bounds_of(admin(), a) == (2, 9) and report_of(admin(), a).int_at("pair_count") == 3
  })
}

test "a move to the same interface changes nothing, and nor does one that's refused"
    with scenarios {
  with_three_traces((a, b, [first, second, _]) => {
    expect_moved(admin(), first, to: a)
    for path in ["/interfaces/{b}", "/traces/{second}"] {
      expect admin().delete(path).status() == 204
    }

    expect move(admin(), first, to: b).status() == 404
      and move(admin(), second, to: a).status() == 404
    for id in [0, -1, Int.max_value()] { expect move(admin(), first, to: id).status() == 404 }

    for body in [
      "",
      `{}`,
      "1",
      `{"interface_id":"B"}`,
      `{"interface_id":"1"}`,
      `{"interface_id":1.5}`,
      `{"interface_id":null}`,
    ] {
      expect admin().post("/traces/{first}/move", body).status() == 400
    }

    ann = add_member("ann")
    anns = add_interface(ann)
    expect move(admin(), first, to: anns).status() == 404
    for to in [a, anns] { expect move(ann, first, to).status() == 404 }
    expect ids_in(admin(), a) == [first]
  })
}

fn expect_conflict(client: TestClient, trace_id: Int, to: Int, code: Str) {
  before = client.get("/traces/{trace_id}").body
  refused = move(client, trace_id, to)
  expect refused.status() == 409 and refused.text_at("code") == code
  expect client.get("/traces/{trace_id}").body == before
}

test "a trace that's been paired can't move to an interface that reads files in another way"
    with scenarios {
  with_server(() => {
    for (usual, change) in [
      (with_reset, field("request_signal", "go")),
      (with_reset, field("acknowledge_signal", "go")),
      (with_reset, field("clock_signal", "go")),
      (with_reset, request_low),
      (with_reset, acknowledge_low),
      (with_reset, reset_low),
      (with_reset, pipelined),
      (pipelined, with_reset),
      (pipelined, field("request_ready_signal", "go")),
      (pipelined, field("acknowledge_ready_signal", "go")),
    ] {
      bus = add_interface(admin(), [overlapping, usual])
      other = add_interface(admin(), [overlapping, usual, change])
      for rows in ["0,1,1,0", "0,0,1,0"] {
        expect_conflict(
          admin(),
          add_trace(admin(), bus, rows_with_reset(rows)),
          to: other,
          "other_signals",
        )
      }

      expect_moved(admin(), add_trace(admin(), bus, rows_with_reset("?")), to: other)
      renamed = add_interface(admin(), [overlapping, usual, field("name", "v2")])
      for id in ids_in(admin(), bus) { expect_moved(admin(), id, to: renamed) }
    }
  })
}

// Each has a file, and whether its requests overlap before any other break.
const overlap_cases: List<(Text, Bool)> = [
  (rows_with_reset("0,0,0,0"), false),
  (rows_with_reset("0,1,0,0 1,0,0,0 2,1,1,0 3,0,0,0 5,0,1,0"), false),  // back to back
  (rows_with_reset("0,1,0,0 1,0,0,0 2,1,0,0 3,0,1,0 4,0,0,0 5,0,1,0"), true),
  // after the first pair
  (rows_with_reset("0,1,1,0 1,0,0,0 2,1,0,0 3,0,0,0 4,1,0,0 5,0,1,0 6,0,0,0 7,0,1,0"), true),
  // These two have the same pair, and one unanswered.
  (rows_with_reset("0,1,0,0 3,0,1,0 4,1,0,0"), false),
  (rows_with_reset("0,1,0,0 1,0,0,0 2,1,0,0 3,0,1,0"), true),
  (dropped_request, false),
  (reset_with_two_waiting, true),
  // These two have an unexpected acknowledge.
  (rows_with_reset("0,0,1,0 1,1,0,0 2,0,0,0 3,1,0,0"), false),
  (late_answer, true),
]

test "a trace only moves to the other rule on overlap if its requests didn't overlap"
    with scenarios {
  with_server(() => {
    for allows_overlap in [true, false] {
      (bus, same, other) = (
        add_interface(admin(), [field("allows_overlap", allows_overlap), with_reset]),
        add_interface(admin(), [field("allows_overlap", allows_overlap), with_reset]),
        add_interface(admin(), [field("allows_overlap", not allows_overlap), with_reset]),
      )

      for (file, has_overlap) in overlap_cases {
        id = add_trace(admin(), bus, file)
        if has_overlap {
          expect_conflict(admin(), id, to: other, "other_overlap_rule")
        } else {
          expect_moved(admin(), id, to: other)
        }

        expect_moved(admin(), id, to: same)
      }
    }
  })
}

// Interfaces 1 and 2 forbid and allow overlap, and so do 3 and 4, under valid/ready. A trace's name
// says whether it can move between the two.
const saved_before_moves: Sql = """
  insert into interface
    (member_id, name, allows_overlap, request_signal, acknowledge_signal, handshake)
    select 1, 'bus', n % 2 = 0, 'req', 'ack', case when n > 2 then 'valid_ready' else 'rising' end
    from generate_series(1, 4) n;
  insert into trace (member_id, interface_id, file_name, verdict)
    select 1, bus, name, jsonb_build_object('status', 'rejected', 'reason', reason, 'cycle', 5)
    from (values (1, 'moves', 'unexpected_acknowledge'), (1, 'stays', 'overlapping_request'),
      (2, 'stays', 'unexpected_acknowledge'), (4, 'moves', 'withdrawn_request')
    ) old (bus, name, reason);
  with old (id, bus, name, requests, unanswered, cancelled) as (
    values (5, 1, 'moves', array[0, 2, 4], 1, 1), (6, 4, 'moves', array[0, 3, 6], 1, 1),
      (7, 2, 'moves', array[0, 2, 4], 0, 0), (8, 2, 'moves', array[0, 2, 4], 0, null),
      (9, 2, 'stays', array[0, 1, 4], 0, 0), (10, 2, 'stays', array[0, 2, 3], 0, 0),
      (11, 2, 'stays', array[0, 2, 4], 1, 0), (12, 2, 'stays', array[0, 2, 4], 0, 1)
  ), added as (
    insert into trace (id, member_id, interface_id, file_name, verdict)
    select id, 1, bus, name, jsonb_strip_nulls(jsonb_build_object('status', 'accepted',
      'pair_count', 3, 'unanswered_count', unanswered, 'cancelled_count', cancelled,
      'fastest', pair, 'slowest', pair))
    from old, jsonb_build_object('request_cycle', 0, 'acknowledge_cycle', 2, 'latency', 2) pair)
  insert into trace_pairs (member_id, trace_id, request_cycles, acknowledge_cycles)
    select 1, id, requests, array[2, requests[2] + 2, requests[3] + 2] from old
  """

test "a trace from before moves only changes its rule on overlap if it's known to have none"
    with scenarios {
  after_upgrade(migrations_before(column: "may_overlap"), [saved_before_moves], () => {
    for id in 1..=12 {
      trace = admin().get("/traces/{id}")
      bus = trace.int_at("interface_id")
      other = if bus % 2 == 0 { bus - 1 } else { bus + 1 }
      if trace.text_at("file_name") == "moves" {
        for to in [other, bus] { expect_moved(admin(), id, to) }
      } else {
        expect_conflict(admin(), id, to: other, "other_overlap_rule")
      }
    }
  })
}

// ## Deletions, quotas, faults and access

test "deleting a trace takes it out of the bounds, and deleting an interface leaves nothing"
    with scenarios {
  with_server(() => {
    ann = add_member("ann")
    bus = add_interface(ann)
    (_, slow) = (
      add_trace(ann, bus, levels("1000", "0100").csv()),
      add_trace(ann, bus, levels("1000", "0001").csv()),
    )
    expect bounds_of(ann, bus) == (1, 3)
    expect ann.delete("/traces/{slow}").status() == 204
    expect bounds_of(ann, bus) == (1, 1)
    expect ann.delete("/traces/{slow}").status() == 404

    expect ann.delete("/interfaces/{bus}").status() == 204
    expect report_of(ann, bus).status() == 404
    expect becomes_true(1m, has_no_traces)
  })
}

fn has_no_traces() -> Bool {
  test_db.rows("""
    select id::text from trace union all select trace_id::text from trace_file
    union all select trace_id::text from trace_pairs union all select id from st_jobs
    """)
    .is_empty()
}

test "a trace that's deleted as soon as it's uploaded leaves nothing" with scenarios {
  set_time_limit(5m)
  with_server(() => {
    ann = add_member("ann")
    bus = add_interface(ann)
    simulate(only: [], () => {
      expect ann.delete("/traces/{upload(ann, bus, levels("10", "01").csv())}").status() == 204
    })

    expect becomes_true(1m, has_no_traces)
  })
}

test "an upload that races its interface's deletion leaves nothing" with scenarios {
  set_time_limit(5m)
  with_server(() => {
    ann = add_member("ann")
    (bus, content) = (add_interface(ann), levels("10", "01").csv())
    statuses = simulate(only: [], () => tasks.map_index(2, i => if i == 0 {
      send_form(ann, bus, [:file("trace", "a.csv", "", content)]).status()
    } else {
      ann.delete("/interfaces/{bus}").status()
    }))

    expect statuses == [202, 204] or statuses == [404, 204]
    expect becomes_true(1m, has_no_traces)
  })
}

test "an upload gets 202 or 404 and leaves nothing, wherever in it a deletion falls"
    with scenarios {
  set_time_limit(5m)
  delay = 1ms * each(0..30)
  with_interface(() => {
    files = List.filled(4, multipart.Part.file("trace", "a.csv", "", "cycle,req,ack\n0,1,1"))
    _ = tasks.map_index(2, i => if i == 0 {
      expect send_form(admin(), 1, files).status() is 202 | 404
    } else {
      wait(delay)
      expect admin().delete("/interfaces/1").status() == 204
    })

    expect becomes_true(1m, has_no_traces)
  })
}

// The admin has room for one more interface, and one more trace. These traces have no jobs, so they
// stay pending.
const nearly_full: Sql = """
  insert into interface (member_id, name, allows_overlap, request_signal, acknowledge_signal)
    select 1, 'bus', true, 'req', 'ack' from generate_series(1, 999);
  insert into trace (member_id, interface_id, file_name, verdict)
    select 1, 1 + n % 999, 'a.csv', jsonb_build_object('status', 'pending')
    from generate_series(1, 49999) n
  """

test "an account's quotas hold when requests race, and don't affect another's" with scenarios {
  set_time_limit(5m)
  with_rows([nearly_full], () => {
    expect tasks.map_index(2, _ => post_interface(admin()).status()).sorted() == [201, 409]

    content = levels("10", "01").csv()
    file: multipart.Part = :file("trace", "a.csv", "", content)
    expect send_form(admin(), 1, [file, file]).text_at("code") == "quota"

    // The first round prepares the statements on each connection, so that the second keeps in step.
    expect tasks.map_index(4, _ => send_form(admin(), 1, [file, file]).status()) == [409; 4]
    expect tasks.map_index(4, _ => send_form(admin(), 1, [file]).status()).sorted()
      == [202, 409, 409, 409]

    ann = add_member("ann")
    _ = upload(ann, add_interface(ann), content)

    expect report_of(admin(), 2).int_at("traces.pending") == 51
    expect admin().get("/traces/1/latencies.csv").text_at("code") == "pending"
    expect_moved(admin(), 1, to: 3)  // A move uses no quota.
  })
}

// `:every_trace` is locked as by the slowest of saves or removals, with each interface held as an
// upload holds it.
type Lock = every_trace | interface(Int)

fn while_locked(lock: Lock, scene: fn()) {
  owner = test_db.owner("1")
  var connection = test_db.of_scene()
  connection.idle_transaction_timeout = none
  with db.Pool = db.new_pool(), Db = connection {
    db.transaction_no_retry(tx => {
      buses = access.interfaces(owner)
      match lock {
        :every_trace => {
          _ = tx.all<Int>("select id from {buses} for key share")
          _ = tx.all<Int>("select id from {access.traces(owner)} for update")
        }
        :interface(id) => _ = tx.all<Int>("select id from {buses} where id = {id} for update")
      }

      scene()
    }) catch e {
      panic("{e}")
    }
  }
}

// Sends every route that names an interface or a trace, including those that are added later.
fn expect_gone(client: TestClient, bus: Int, trace_ids: [Int], other: Int) {
  for (method, pattern) in scenarios.served_routes() {
    ids: List<Int> = if pattern.starts_with("/traces/:id") { trace_ids } else { [bus] }
    if not pattern.contains(":id") or pattern.starts_with("/accounts") { continue }
    for id in ids {
      path = pattern.replace(":id", "{id}")
      reply = match (method[..], pattern.cut_last('/').1) {
        ("POST", some("traces")) => send_form(client, id, [:file("trace", "a", "", "")])
        ("POST", some("move")) => move(client, id, to: other)
        else => client.call(method, path, "")
      }

      expect reply.status() == 404
    }
  }

  listed = client.get("/interfaces")
  for n in 0..listed.int_at("items.size") { expect listed.int_at("items.{n}.id") != bus }
}

test "a deletion takes effect at once on every route, however long its traces stay busy"
    with scenarios {
  with_three_traces((a, b, [first, second, third]) => {
    ids = [
      first,
      second,
      add_trace(admin(), a, csv_rows("0,0,1")),
      add_trace(admin(), a, csv_rows("?")),
    ]
    while_locked(:every_trace, () => {
      expect admin().with_timeout(1s).delete("/interfaces/{a}").status() == 204
      expect_gone(admin(), a, ids, other: b)
      expect move(admin(), third, to: a).status() == 404
      expect ids_in(admin(), b) == [third]
      kill()
    })

    start([])
    expect_gone(admin(), a, ids, other: b)
    expect becomes_true(5m, () => test_db.rows("select id from interface") == [["{b}"]])
    expect test_db.rows("select trace_id from trace_pairs") == [["{third}"]]
    expect bounds_of(admin(), b) == (3, 3)
  })
}

test "a deletion frees its quotas at once, however long its traces stay busy" with scenarios {
  set_time_limit(5m)
  with_rows([nearly_full], () => {
    last = add_interface(admin())
    files = List.filled(52, multipart.Part.file("trace", "a.csv", "", ""))
    while_locked(:every_trace, () => {
      expect admin().with_timeout(1s).delete("/interfaces/2").status() == 204  // It has 51 traces.
      expect post_interface(admin()).status() == 201
      expect post_interface(admin()).status() == 409
      expect send_form(admin(), last, files).status() == 202
      expect send_form(admin(), last, files[..1]).status() == 409
    })
  })
}

// Simulations try fewer cases when a run is long, so theirs start with interface 1 in place.
fn with_interface(scene: fn()) { with_rows([interface_row(allows_overlap: false)], scene) }

// This runs many times, with a different fault inside `simulate` each time.
fn upload_through_faults(only: [sim.FaultKind] = sim.FaultKind.all, except: [sim.FaultKind] = []) {
  with_interface(() => {
    (good, bad) = (levels("100", "001").csv(), levels("1000", "0101").csv())
    files: List<multipart.Part> = [:file("trace", "a", "", good), :file("trace", "b", "", bad)]
    client = admin().with_header("idempotency-key", "the one upload")
    reply = simulate(only, except, () => {
      sent = send_form(client, 1, files)
      wait(1s)  // The files are analyzed in this time.
      sent
    })

    // Both files were saved, or neither was. Sending them again only saves them in the second case.
    count = test_db.rows("select id from trace").size
    expect count == 2 or (count == 0 and reply.end is not :status(202))
    again = send_form(client, 1, files)
    expect if count == 0 { again.status() == 202 } else { again.text_at("code") == "already_done" }

    expect becomes_true(15m, () => test_db.rows("select trace_id from trace_file").is_empty())
    report = report_of(admin(), 1)
    expect report.json_at("traces") == `{"pending":0,"accepted":1,"rejected":1,"unreadable":0}`
    expect report.int_at("pair_count") == 1 and report.int_at("maximum.pair.latency") == 2
    expect test_db.rows("select trace_id from trace_pairs").size == 1
  })
}

// One test would only get through some of the faults, so three share them.

test "an upload is analyzed and counted once, if a request to the database is lost" with scenarios {
  set_time_limit(15m)
  upload_through_faults(only: [:lost_request])
}

test "an upload is analyzed and counted once, if a reply from the database is lost" with scenarios {
  set_time_limit(15m)
  upload_through_faults(only: [:lost_reply])
}

test "an upload is analyzed and counted once, through a crash or any other fault" with scenarios {
  set_time_limit(15m)
  upload_through_faults(except: [:lost_request, :lost_reply])
}

// The server is paused at a different point of the upload in each run. Returns the reply, and how
// many traces were accepted in the end.
fn upload_through_pause(pause: Duration, check: fn(Reply, Int)) {
  delay = 1ms * each(0..40)
  with_interface(() => {
    file: multipart.Part = :file("trace", "a", "", "cycle,req,ack\n0,1,1")
    replies = tasks.map_index(2, i => if i == 0 {
      some(send_form(admin().with_timeout(1h), 1, [file, file]))
    } else {
      wait(delay)
      scenarios.main_host().pause(pause)
      none
    })

    wait(pause + 1m)
    check(
      replies[0] else panic("the first task uploads"),
      report_of(admin(), 1).int_at("traces.accepted"),
    )
  })
}

test "an upload gets 202 through a stall of 10 s, wherever that falls" with scenarios {
  set_time_limit(5m)
  upload_through_pause(10s, (reply, accepted) => expect reply.status() == 202 and accepted == 2)
}

test "an upload that's refused after a longer stall saves nothing" with scenarios {
  set_time_limit(5m)
  upload_through_pause(each(25s, 45s), (reply, accepted) => {
    expect (reply.status(), accepted) is (202, 2) | (503, 0)
  })
}

// Interfaces 1 to 3 forbid overlap, and 4 allows it. Trace 1 is in the first, with a latency
// of 102.
fn with_saved_trace(scene: fn()) {
  buses = [false, false, false, true].map(interface_row)
  with_rows(buses + [trace_rows(unanswered_count: 0)], scene)
}

// Expects just one of these interfaces to list trace 1 and count it, and returns that one.
fn only_home(client: TestClient, among: [Int]) -> Int {
  home = client.get("/traces/1").int_at("interface_id")
  for bus in among {
    expected: List<Int> = if bus == home { [1] } else { [] }
    expect ids_in(client, bus) == expected
      and report_of(client, bus).int_at("pair_count") == expected.size
  }

  expect bounds_of(client, home) == (102, 102)
  expect download(client, "/traces/1/latencies.csv")[1..] == ["0,102,102"]
  home
}

test "moves that race leave a trace in one interface" with scenarios {
  set_time_limit(5m)
  with_saved_trace(() => {
    replies = simulate(only: [], () => tasks.map_index(3, i => move(admin(), 1, to: i + 1)))
    expect replies.map(reply => reply.int_at("interface_id")) == [1, 2, 3]
    expect only_home(admin(), among: [1, 2, 3]) is 1..=3
  })
}

test "a move that races a deletion either comes before it, or gets 404" with scenarios {
  set_time_limit(5m)
  deleted = each(1, 2)
  with_saved_trace(() => {
    statuses = simulate(only: [], () => tasks.map_index(2, i => if i == 0 {
      move(admin(), 1, to: 2).status()
    } else {
      admin().delete("/interfaces/{deleted}").status()
    }))

    expect statuses == [200, 204] or statuses == [404, 204]
    home = if statuses[0] == 200 { 2 } else { 1 }
    wait(1m)
    expect if home == deleted { has_no_traces() } else { only_home(admin(), among: [home]) == home }
  })
}

test "a move never brings back a trace that a deletion has taken" with scenarios {
  set_time_limit(5m)
  with_saved_trace(() => {
    statuses = simulate(only: [:slow], () => tasks.map_index(2, i => if i == 0 {
      move(admin(), 1, to: 2).status()
    } else {
      _ = admin().delete("/interfaces/1")
      admin().get("/traces/1").status()
    }))

    // A request that's held up for long enough gets 503.
    if statuses.has(404) {
      expect not statuses.has(200) and admin().get("/traces/1").status() == 404
    }

    if statuses[0] == 200 {
      wait(1m)
      expect only_home(admin(), among: [2]) == 2
    }
  })
}

test "a deletion waits for a move that's about to commit" with scenarios {
  with_saved_trace(() => {
    _ = tasks.map_index(3, i => {
      wait(1s * i)
      match i {
        // This holds the move up inside the database, where a simulation can't.
        0 => while_locked(:interface(2), () => wait(3s))
        1 => expect move(admin(), 1, to: 2).status() == 200
        else => {
          expect admin().delete("/interfaces/1").status() == 204
          expect admin().get("/traces/1").status() == 200
        }
      }
    })

    expect only_home(admin(), among: [2]) == 2
  })
}

test "a deletion happens whole or not at all, through a crash or any other fault" with scenarios {
  set_time_limit(15m)
  with_saved_trace(() => {
    reply = simulate(() => {
      sent = admin().delete("/interfaces/1")
      wait(1s)  // Its rows are removed in this time.
      sent
    })

    if report_of(admin(), 1).status() == 200 {
      expect reply.end is not :status(204)
      wait(1m)
      expect only_home(admin(), among: [1]) == 1
    } else {
      // If the reply to its commit is lost, the server can only say that it doesn't know.
      if reply.end is :status(status) {
        expect status == 204 or reply.contains("may have been done")
      }

      expect admin().get("/traces/1").status() == 404
      expect becomes_true(15m, has_no_traces)
    }
  })
}

test "a move happens whole or not at all, through a crash or any other fault" with scenarios {
  set_time_limit(15m)
  with_saved_trace(() => {
    reply = simulate(() => move(admin(), 1, to: 2))
    home = only_home(admin(), among: [1, 2])
    expect home == 2 or (home == 1 and reply.end is not :status(200))
    expect_moved(admin(), 1, to: 2)
  })
}

test "a move that races an analysis never brings an overlap to where it's forbidden"
    with scenarios {
  set_time_limit(5m)
  with_saved_trace(() => {
    (id, status) = simulate(only: [], () => {
      uploaded = upload(admin(), 4, levels("101000", "000101").csv())
      (uploaded, move(admin(), uploaded, to: 2).status())
    })

    verdict = verdict_of(admin(), id)
    expect (status, verdict.int_at("interface_id"), verdict.text_at("status")) is (
      200,
      2,
      "rejected",
    ) | (409, 4, "accepted")
    expect report_of(admin(), 2).int_at("pair_count") == 0
    expect becomes_true(1m, () => test_db.rows("select id from st_jobs").is_empty())
  })
}
