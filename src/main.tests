// These tests run the real server beside an empty database, on a simulated network and clock.
import multipart
import sim
import sql { Sql }
import tasks
import server/scenarios { Reply, TestClient, becomes_true, kill, start, wait }
import server/test_db
import ./scenes/helpers/calls {
  add_interface, add_member, add_trace, admin, bounds_of, ids_in, move, post_interface, report_of,
  send_form, upload, verdict_of,
}
import ./scenes/helpers/checks { expect_moved, has_no_traces, only_home }
import ./scenes/helpers/files { csv_rows, levels }
import ./scenes/helpers/setups { while_locked, with_interface, with_saved_trace, with_three_traces }

with main

// ## Deletions, quotas, faults and access

test "deleting a trace takes it out of the bounds, and deleting an interface leaves nothing"
    with scenarios {
  with_server(() => {
    ann = add_member("ann")
    bus = add_interface(ann)
    (_, slow) = (
      add_trace(ann, bus, levels("1000", "0100").csv()),
      add_trace(ann, bus, levels("1000", "0001").csv()),
    )
    expect bounds_of(ann, bus) == (1, 3)
    expect ann.delete("/traces/{slow}").status() == 204
    expect bounds_of(ann, bus) == (1, 1)
    expect ann.delete("/traces/{slow}").status() == 404

    expect ann.delete("/interfaces/{bus}").status() == 204
    expect report_of(ann, bus).status() == 404
    expect becomes_true(1m, has_no_traces)
  })
}

test "a trace that's deleted as soon as it's uploaded leaves nothing" with scenarios {
  set_time_limit(5m)
  with_server(() => {
    ann = add_member("ann")
    bus = add_interface(ann)
    simulate(only: [], () => {
      expect ann.delete("/traces/{upload(ann, bus, levels("10", "01").csv())}").status() == 204
    })

    expect becomes_true(1m, has_no_traces)
  })
}

test "an upload that races its interface's deletion leaves nothing" with scenarios {
  set_time_limit(5m)
  with_server(() => {
    ann = add_member("ann")
    (bus, content) = (add_interface(ann), levels("10", "01").csv())
    statuses = simulate(only: [], () => tasks.map_index(2, i => if i == 0 {
      send_form(ann, bus, [:file("trace", "a.csv", "", content)]).status()
    } else {
      ann.delete("/interfaces/{bus}").status()
    }))

    expect statuses == [202, 204] or statuses == [404, 204]
    expect becomes_true(1m, has_no_traces)
  })
}

test "an upload gets 202 or 404 and leaves nothing, wherever in it a deletion falls"
    with scenarios {
  set_time_limit(5m)
  delay = 1ms * each(0..30)
  with_interface(() => {
    files = List.filled(4, multipart.Part.file("trace", "a.csv", "", "cycle,req,ack\n0,1,1"))
    _ = tasks.map_index(2, i => if i == 0 {
      expect send_form(admin(), 1, files).status() is 202 | 404
    } else {
      wait(delay)
      expect admin().delete("/interfaces/1").status() == 204
    })

    expect becomes_true(1m, has_no_traces)
  })
}

// The admin has room for one more interface, and one more trace. These traces have no jobs, so they
// stay pending.
const nearly_full: Sql = """
  insert into interface (member_id, name, allows_overlap, request_signal, acknowledge_signal)
    select 1, 'bus', true, 'req', 'ack' from generate_series(1, 999);
  insert into trace (member_id, interface_id, file_name, verdict)
    select 1, 1 + n % 999, 'a.csv', jsonb_build_object('status', 'pending')
    from generate_series(1, 49999) n
  """

test "an account's quotas hold when requests race, and don't affect another's" with scenarios {
  set_time_limit(5m)
  with_rows([nearly_full], () => {
    expect tasks.map_index(2, _ => post_interface(admin()).status()).sorted() == [201, 409]

    content = levels("10", "01").csv()
    file: multipart.Part = :file("trace", "a.csv", "", content)
    expect send_form(admin(), 1, [file, file]).text_at("code") == "quota"

    // The first round prepares the statements on each connection, so that the second keeps in step.
    expect tasks.map_index(4, _ => send_form(admin(), 1, [file, file]).status()) == [409; 4]
    expect tasks.map_index(4, _ => send_form(admin(), 1, [file]).status()).sorted()
      == [202, 409, 409, 409]

    ann = add_member("ann")
    _ = upload(ann, add_interface(ann), content)

    expect report_of(admin(), 2).int_at("traces.pending") == 51
    expect admin().get("/traces/1/latencies.csv").text_at("code") == "pending"
    expect_moved(admin(), 1, to: 3)  // A move uses no quota.
  })
}

// Sends every route that names an interface or a trace, including those that are added later.
fn expect_gone(client: TestClient, bus: Int, trace_ids: [Int], other: Int) {
  for (method, pattern) in scenarios.served_routes() {
    ids: List<Int> = if pattern.starts_with("/traces/:id") { trace_ids } else { [bus] }
    if not pattern.contains(":id") or pattern.starts_with("/accounts") { continue }
    for id in ids {
      path = pattern.replace(":id", "{id}")
      reply = match (method[..], pattern.cut_last('/').1) {
        ("POST", some("traces")) => send_form(client, id, [:file("trace", "a", "", "")])
        ("POST", some("move")) => move(client, id, to: other)
        else => client.call(method, path, "")
      }

      expect reply.status() == 404
    }
  }

  listed = client.get("/interfaces")
  for n in 0..listed.int_at("items.size") { expect listed.int_at("items.{n}.id") != bus }
}

test "a deletion takes effect at once on every route, however long its traces stay busy"
    with scenarios {
  with_three_traces((a, b, [first, second, third]) => {
    ids = [
      first,
      second,
      add_trace(admin(), a, csv_rows("0,0,1")),
      add_trace(admin(), a, csv_rows("?")),
    ]
    while_locked(:every_trace, () => {
      expect admin().with_timeout(1s).delete("/interfaces/{a}").status() == 204
      expect_gone(admin(), a, ids, other: b)
      expect move(admin(), third, to: a).status() == 404
      expect ids_in(admin(), b) == [third]
      kill()
    })

    start([])
    expect_gone(admin(), a, ids, other: b)
    expect becomes_true(5m, () => test_db.rows("select id from interface") == [["{b}"]])
    expect test_db.rows("select trace_id from trace_pairs") == [["{third}"]]
    expect bounds_of(admin(), b) == (3, 3)
  })
}

test "a deletion frees its quotas at once, however long its traces stay busy" with scenarios {
  set_time_limit(5m)
  with_rows([nearly_full], () => {
    last = add_interface(admin())
    files = List.filled(52, multipart.Part.file("trace", "a.csv", "", ""))
    while_locked(:every_trace, () => {
      expect admin().with_timeout(1s).delete("/interfaces/2").status() == 204  // It has 51 traces.
      expect post_interface(admin()).status() == 201
      expect post_interface(admin()).status() == 409
      expect send_form(admin(), last, files).status() == 202
      expect send_form(admin(), last, files[..1]).status() == 409
    })
  })
}

// This runs many times, with a different fault inside `simulate` each time.
fn upload_through_faults(only: [sim.FaultKind] = sim.FaultKind.all, except: [sim.FaultKind] = []) {
  with_interface(() => {
    (good, bad) = (levels("100", "001").csv(), levels("1000", "0101").csv())
    files: List<multipart.Part> = [:file("trace", "a", "", good), :file("trace", "b", "", bad)]
    client = admin().with_header("idempotency-key", "the one upload")
    reply = simulate(only, except, () => {
      sent = send_form(client, 1, files)
      wait(1s)  // The files are analyzed in this time.
      sent
    })

    // Both files were saved, or neither was. Sending them again only saves them in the second case.
    count = test_db.rows("select id from trace").size
    expect count == 2 or (count == 0 and reply.end is not :status(202))
    again = send_form(client, 1, files)
    expect if count == 0 { again.status() == 202 } else { again.text_at("code") == "already_done" }

    expect becomes_true(15m, () => test_db.rows("select trace_id from trace_file").is_empty())
    report = report_of(admin(), 1)
    expect report.json_at("traces") == `{"pending":0,"accepted":1,"rejected":1,"unreadable":0}`
    expect report.int_at("pair_count") == 1 and report.int_at("maximum.pair.latency") == 2
    expect test_db.rows("select trace_id from trace_pairs").size == 1
  })
}

// One test would only get through some of the faults, so three share them.

test "an upload is analyzed and counted once, if a request to the database is lost" with scenarios {
  set_time_limit(15m)
  upload_through_faults(only: [:lost_request])
}

test "an upload is analyzed and counted once, if a reply from the database is lost" with scenarios {
  set_time_limit(15m)
  upload_through_faults(only: [:lost_reply])
}

test "an upload is analyzed and counted once, through a crash or any other fault" with scenarios {
  set_time_limit(15m)
  upload_through_faults(except: [:lost_request, :lost_reply])
}

// The server is paused at a different point of the upload in each run. Returns the reply, and how
// many traces were accepted in the end.
fn upload_through_pause(pause: Duration, check: fn(Reply, Int)) {
  delay = 1ms * each(0..40)
  with_interface(() => {
    file: multipart.Part = :file("trace", "a", "", "cycle,req,ack\n0,1,1")
    replies = tasks.map_index(2, i => if i == 0 {
      some(send_form(admin().with_timeout(1h), 1, [file, file]))
    } else {
      wait(delay)
      scenarios.main_host().pause(pause)
      none
    })

    wait(pause + 1m)
    check(
      replies[0] else panic("the first task uploads"),
      report_of(admin(), 1).int_at("traces.accepted"),
    )
  })
}

test "an upload gets 202 through a stall of 10 s, wherever that falls" with scenarios {
  set_time_limit(5m)
  upload_through_pause(10s, (reply, accepted) => expect reply.status() == 202 and accepted == 2)
}

test "an upload that's refused after a longer stall saves nothing" with scenarios {
  set_time_limit(5m)
  upload_through_pause(each(25s, 45s), (reply, accepted) => {
    expect (reply.status(), accepted) is (202, 2) | (503, 0)
  })
}

test "moves that race leave a trace in one interface" with scenarios {
  set_time_limit(5m)
  with_saved_trace(() => {
    replies = simulate(only: [], () => tasks.map_index(3, i => move(admin(), 1, to: i + 1)))
    expect replies.map(reply => reply.int_at("interface_id")) == [1, 2, 3]
    expect only_home(admin(), among: [1, 2, 3]) is 1..=3
  })
}

test "a move that races a deletion either comes before it, or gets 404" with scenarios {
  set_time_limit(5m)
  deleted = each(1, 2)
  with_saved_trace(() => {
    statuses = simulate(only: [], () => tasks.map_index(2, i => if i == 0 {
      move(admin(), 1, to: 2).status()
    } else {
      admin().delete("/interfaces/{deleted}").status()
    }))

    expect statuses == [200, 204] or statuses == [404, 204]
    home = if statuses[0] == 200 { 2 } else { 1 }
    wait(1m)
    expect if home == deleted { has_no_traces() } else { only_home(admin(), among: [home]) == home }
  })
}

test "a move never brings back a trace that a deletion has taken" with scenarios {
  set_time_limit(5m)
  with_saved_trace(() => {
    statuses = simulate(only: [:slow], () => tasks.map_index(2, i => if i == 0 {
      move(admin(), 1, to: 2).status()
    } else {
      _ = admin().delete("/interfaces/1")
      admin().get("/traces/1").status()
    }))

    // A request that's held up for long enough gets 503.
    if statuses.has(404) {
      expect not statuses.has(200) and admin().get("/traces/1").status() == 404
    }

    if statuses[0] == 200 {
      wait(1m)
      expect only_home(admin(), among: [2]) == 2
    }
  })
}

test "a deletion waits for a move that's about to commit" with scenarios {
  with_saved_trace(() => {
    _ = tasks.map_index(3, i => {
      wait(1s * i)
      match i {
        // This holds the move up inside the database, where a simulation can't.
        0 => while_locked(:interface(2), () => wait(3s))
        1 => expect move(admin(), 1, to: 2).status() == 200
        else => {
          expect admin().delete("/interfaces/1").status() == 204
          expect admin().get("/traces/1").status() == 200
        }
      }
    })

    expect only_home(admin(), among: [2]) == 2
  })
}

test "a deletion happens whole or not at all, through a crash or any other fault" with scenarios {
  set_time_limit(15m)
  with_saved_trace(() => {
    reply = simulate(() => {
      sent = admin().delete("/interfaces/1")
      wait(1s)  // Its rows are removed in this time.
      sent
    })

    if report_of(admin(), 1).status() == 200 {
      expect reply.end is not :status(204)
      wait(1m)
      expect only_home(admin(), among: [1]) == 1
    } else {
      // If the reply to its commit is lost, the server can only say that it doesn't know.
      if reply.end is :status(status) {
        expect status == 204 or reply.contains("may have been done")
      }

      expect admin().get("/traces/1").status() == 404
      expect becomes_true(15m, has_no_traces)
    }
  })
}

test "a move happens whole or not at all, through a crash or any other fault" with scenarios {
  set_time_limit(15m)
  with_saved_trace(() => {
    reply = simulate(() => move(admin(), 1, to: 2))
    home = only_home(admin(), among: [1, 2])
    expect home == 2 or (home == 1 and reply.end is not :status(200))
    expect_moved(admin(), 1, to: 2)
  })
}

test "a move that races an analysis never brings an overlap to where it's forbidden"
    with scenarios {
  set_time_limit(5m)
  with_saved_trace(() => {
    (id, status) = simulate(only: [], () => {
      uploaded = upload(admin(), 4, levels("101000", "000101").csv())
      (uploaded, move(admin(), uploaded, to: 2).status())
    })

    verdict = verdict_of(admin(), id)
    expect (status, verdict.int_at("interface_id"), verdict.text_at("status")) is (
      200,
      2,
      "rejected",
    ) | (409, 4, "accepted")
    expect report_of(admin(), 2).int_at("pair_count") == 0
    expect becomes_true(1m, () => test_db.rows("select id from st_jobs").is_empty())
  })
}
