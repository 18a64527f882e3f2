// These tests run the real server beside an empty database, on a simulated network and clock.
import multipart
import sim
import tasks
import server/scenarios { Reply, becomes_true, wait }
import server/test_db
import ./scenes/helpers/calls { admin, move, report_of, send_form, upload, verdict_of }
import ./scenes/helpers/checks { expect_moved, has_no_traces, only_home }
import ./scenes/helpers/files { levels }
import ./scenes/helpers/setups { while_locked, with_interface, with_saved_trace }

with scenarios, main

// ## Deletions, quotas, faults and access

// This runs many times, with a different fault inside `simulate` each time.
fn upload_through_faults(only: [sim.FaultKind] = sim.FaultKind.all, except: [sim.FaultKind] = []) {
  with_interface(() => {
    (good, bad) = (levels("100", "001").csv(), levels("1000", "0101").csv())
    files: List<multipart.Part> = [:file("trace", "a", "", good), :file("trace", "b", "", bad)]
    client = admin().with_header("idempotency-key", "the one upload")
    reply = simulate(only, except, () => {
      sent = send_form(client, 1, files)
      wait(1s)  // The files are analyzed in this time.
      sent
    })

    // Both files were saved, or neither was. Sending them again only saves them in the second case.
    count = test_db.rows("select id from trace").size
    expect count == 2 or (count == 0 and reply.end is not :status(202))
    again = send_form(client, 1, files)
    expect if count == 0 { again.status() == 202 } else { again.text_at("code") == "already_done" }

    expect becomes_true(15m, () => test_db.rows("select trace_id from trace_file").is_empty())
    report = report_of(admin(), 1)
    expect report.json_at("traces") == `{"pending":0,"accepted":1,"rejected":1,"unreadable":0}`
    expect report.int_at("pair_count") == 1 and report.int_at("maximum.pair.latency") == 2
    expect test_db.rows("select trace_id from trace_pairs").size == 1
  })
}

// One test would only get through some of the faults, so three share them.

test "an upload is analyzed and counted once, if a request to the database is lost" {
  set_time_limit(15m)
  upload_through_faults(only: [:lost_request])
}

test "an upload is analyzed and counted once, if a reply from the database is lost" {
  set_time_limit(15m)
  upload_through_faults(only: [:lost_reply])
}

test "an upload is analyzed and counted once, through a crash or any other fault" {
  set_time_limit(15m)
  upload_through_faults(except: [:lost_request, :lost_reply])
}

// The server is paused at a different point of the upload in each run. Returns the reply, and how
// many traces were accepted in the end.
fn upload_through_pause(pause: Duration, check: fn(Reply, Int)) {
  delay = 1ms * each(0..40)
  with_interface(() => {
    file: multipart.Part = :file("trace", "a", "", "cycle,req,ack\n0,1,1")
    replies = tasks.map_index(2, i => if i == 0 {
      some(send_form(admin().with_timeout(1h), 1, [file, file]))
    } else {
      wait(delay)
      scenarios.main_host().pause(pause)
      none
    })

    wait(pause + 1m)
    check(
      replies[0] else panic("the first task uploads"),
      report_of(admin(), 1).int_at("traces.accepted"),
    )
  })
}

test "an upload gets 202 through a stall of 10 s, wherever that falls" {
  set_time_limit(5m)
  upload_through_pause(10s, (reply, accepted) => expect reply.status() == 202 and accepted == 2)
}

test "an upload that's refused after a longer stall saves nothing" {
  set_time_limit(5m)
  upload_through_pause(each(25s, 45s), (reply, accepted) => {
    expect (reply.status(), accepted) is (202, 2) | (503, 0)
  })
}

test "moves that race leave a trace in one interface" {
  set_time_limit(5m)
  with_saved_trace(() => {
    replies = simulate(only: [], () => tasks.map_index(3, i => move(admin(), 1, to: i + 1)))
    expect replies.map(reply => reply.int_at("interface_id")) == [1, 2, 3]
    expect only_home(admin(), among: [1, 2, 3]) is 1..=3
  })
}

test "a move that races a deletion either comes before it, or gets 404" {
  set_time_limit(5m)
  deleted = each(1, 2)
  with_saved_trace(() => {
    statuses = simulate(only: [], () => tasks.map_index(2, i => if i == 0 {
      move(admin(), 1, to: 2).status()
    } else {
      admin().delete("/interfaces/{deleted}").status()
    }))

    expect statuses == [200, 204] or statuses == [404, 204]
    home = if statuses[0] == 200 { 2 } else { 1 }
    wait(1m)
    expect if home == deleted { has_no_traces() } else { only_home(admin(), among: [home]) == home }
  })
}

test "a move never brings back a trace that a deletion has taken" {
  set_time_limit(5m)
  with_saved_trace(() => {
    statuses = simulate(only: [:slow], () => tasks.map_index(2, i => if i == 0 {
      move(admin(), 1, to: 2).status()
    } else {
      _ = admin().delete("/interfaces/1")
      admin().get("/traces/1").status()
    }))

    // A request that's held up for long enough gets 503.
    if statuses.has(404) {
      expect not statuses.has(200) and admin().get("/traces/1").status() == 404
    }

    if statuses[0] == 200 {
      wait(1m)
      expect only_home(admin(), among: [2]) == 2
    }
  })
}

test "a deletion waits for a move that's about to commit" {
  with_saved_trace(() => {
    _ = tasks.map_index(3, i => {
      wait(1s * i)
      match i {
        // This holds the move up inside the database, where a simulation can't.
        0 => while_locked(:interface(2), () => wait(3s))
        1 => expect move(admin(), 1, to: 2).status() == 200
        else => {
          expect admin().delete("/interfaces/1").status() == 204
          expect admin().get("/traces/1").status() == 200
        }
      }
    })

    expect only_home(admin(), among: [2]) == 2
  })
}

test "a deletion happens whole or not at all, through a crash or any other fault" {
  set_time_limit(15m)
  with_saved_trace(() => {
    reply = simulate(() => {
      sent = admin().delete("/interfaces/1")
      wait(1s)  // Its rows are removed in this time.
      sent
    })

    if report_of(admin(), 1).status() == 200 {
      expect reply.end is not :status(204)
      wait(1m)
      expect only_home(admin(), among: [1]) == 1
    } else {
      // If the reply to its commit is lost, the server can only say that it doesn't know.
      if reply.end is :status(status) {
        expect status == 204 or reply.contains("may have been done")
      }

      expect admin().get("/traces/1").status() == 404
      expect becomes_true(15m, has_no_traces)
    }
  })
}

test "a move happens whole or not at all, through a crash or any other fault" {
  set_time_limit(15m)
  with_saved_trace(() => {
    reply = simulate(() => move(admin(), 1, to: 2))
    home = only_home(admin(), among: [1, 2])
    expect home == 2 or (home == 1 and reply.end is not :status(200))
    expect_moved(admin(), 1, to: 2)
  })
}

test "a move that races an analysis never brings an overlap to where it's forbidden" {
  set_time_limit(5m)
  with_saved_trace(() => {
    (id, status) = simulate(only: [], () => {
      uploaded = upload(admin(), 4, levels("101000", "000101").csv())
      (uploaded, move(admin(), uploaded, to: 2).status())
    })

    verdict = verdict_of(admin(), id)
    expect (status, verdict.int_at("interface_id"), verdict.text_at("status")) is (
      200,
      2,
      "rejected",
    ) | (409, 4, "accepted")
    expect report_of(admin(), 2).int_at("pair_count") == 0
    expect becomes_true(1m, () => test_db.rows("select id from st_jobs").is_empty())
  })
}
