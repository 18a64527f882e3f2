// Uploads, deletions and moves, through crashes, lost messages and the simulator's other faults.
import multipart
import sim
import server/scenarios { becomes_true, wait }
import server/test_db
import /src/main
import ./helpers/calls { admin, move, report_of, send_form }
import ./helpers/checks { expect_moved, has_no_traces, only_home }
import ./helpers/files { levels }
import ./helpers/setups { with_interface, with_saved_trace }

with scenarios, main

// This runs many times, with a different fault inside `simulate` each time.
fn upload_through_faults(only: [sim.FaultKind] = sim.FaultKind.all, except: [sim.FaultKind] = []) {
  with_interface(() => {
    (good, bad) = (levels("100", "001").csv(), levels("1000", "0101").csv())
    files: List<multipart.Part> = [:file("trace", "a", "", good), :file("trace", "b", "", bad)]
    client = admin().with_header("idempotency-key", "the one upload")
    reply = simulate(only, except, () => {
      sent = send_form(client, 1, files)
      wait(1s)  // The files are analyzed in this time.
      sent
    })

    // Both files were saved, or neither was. Sending them again only saves them in the second case.
    count = test_db.rows("select id from trace").size
    expect count == 2 or (count == 0 and reply.end is not :status(202))
    again = send_form(client, 1, files)
    expect if count == 0 { again.status() == 202 } else { again.text_at("code") == "already_done" }

    expect becomes_true(15m, () => test_db.rows("select trace_id from trace_file").is_empty())
    report = report_of(admin(), 1)
    expect report.json_at("traces") == `{"pending":0,"accepted":1,"rejected":1,"unreadable":0}`
    expect report.int_at("pair_count") == 1 and report.int_at("maximum.pair.latency") == 2
    expect test_db.rows("select trace_id from trace_pairs").size == 1
  })
}

// One test would only get through some of the faults, so three share them.

test "an upload is analyzed and counted once, if a request to the database is lost" {
  set_time_limit(15m)
  upload_through_faults(only: [:lost_request])
}

test "an upload is analyzed and counted once, if a reply from the database is lost" {
  set_time_limit(15m)
  upload_through_faults(only: [:lost_reply])
}

test "an upload is analyzed and counted once, through a crash or any other fault" {
  set_time_limit(15m)
  upload_through_faults(except: [:lost_request, :lost_reply])
}

test "a deletion happens whole or not at all, through a crash or any other fault" {
  set_time_limit(15m)
  with_saved_trace(() => {
    reply = simulate(() => {
      sent = admin().delete("/interfaces/1")
      wait(1s)  // Its rows are removed in this time.
      sent
    })

    if report_of(admin(), 1).status() == 200 {
      expect reply.end is not :status(204)
      wait(1m)
      expect only_home(admin(), among: [1]) == 1
    } else {
      // If the reply to its commit is lost, the server can only say that it doesn't know.
      if reply.end is :status(status) {
        expect status == 204 or reply.contains("may have been done")
      }

      expect admin().get("/traces/1").status() == 404
      expect becomes_true(15m, has_no_traces)
    }
  })
}

test "a move happens whole or not at all, through a crash or any other fault" {
  set_time_limit(15m)
  with_saved_trace(() => {
    reply = simulate(() => move(admin(), 1, to: 2))
    home = only_home(admin(), among: [1, 2])
    expect home == 2 or (home == 1 and reply.end is not :status(200))
    expect_moved(admin(), 1, to: 2)
  })
}
