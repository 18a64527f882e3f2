// Moves that race each other, a deletion or an analysis.
import tasks
import server/scenarios { becomes_true, wait }
import server/test_db
import /src/main
import ./helpers/calls { admin, move, report_of, upload, verdict_of }
import ./helpers/checks { has_no_traces, only_home }
import ./helpers/files { levels }
import ./helpers/setups { while_locked, with_saved_trace }

with scenarios, main

test "moves that race leave a trace in one interface" {
  set_time_limit(5m)
  with_saved_trace(() => {
    replies = simulate(only: [], () => tasks.map_index(3, i => move(admin(), 1, to: i + 1)))
    expect replies.map(reply => reply.int_at("interface_id")) == [1, 2, 3]
    expect only_home(admin(), among: [1, 2, 3]) is 1..=3
  })
}

test "a move that races a deletion either comes before it, or gets 404" {
  set_time_limit(5m)
  deleted = each(1, 2)
  with_saved_trace(() => {
    statuses = simulate(only: [], () => tasks.map_index(2, i => if i == 0 {
      move(admin(), 1, to: 2).status()
    } else {
      admin().delete("/interfaces/{deleted}").status()
    }))

    expect statuses == [200, 204] or statuses == [404, 204]
    home = if statuses[0] == 200 { 2 } else { 1 }
    wait(1m)
    expect if home == deleted { has_no_traces() } else { only_home(admin(), among: [home]) == home }
  })
}

test "a move never brings back a trace that a deletion has taken" {
  set_time_limit(5m)
  with_saved_trace(() => {
    statuses = simulate(only: [:slow], () => tasks.map_index(2, i => if i == 0 {
      move(admin(), 1, to: 2).status()
    } else {
      _ = admin().delete("/interfaces/1")
      admin().get("/traces/1").status()
    }))

    // A request that's held up for long enough gets 503.
    if statuses.has(404) {
      expect not statuses.has(200) and admin().get("/traces/1").status() == 404
    }

    if statuses[0] == 200 {
      wait(1m)
      expect only_home(admin(), among: [2]) == 2
    }
  })
}

test "a deletion waits for a move that's about to commit" {
  with_saved_trace(() => {
    _ = tasks.map_index(3, i => {
      wait(1s * i)
      match i {
        // This holds the move up inside the database, where a simulation can't.
        0 => while_locked(:interface(2), () => wait(3s))
        1 => expect move(admin(), 1, to: 2).status() == 200
        else => {
          expect admin().delete("/interfaces/1").status() == 204
          expect admin().get("/traces/1").status() == 200
        }
      }
    })

    expect only_home(admin(), among: [2]) == 2
  })
}

test "a move that races an analysis never brings an overlap to where it's forbidden" {
  set_time_limit(5m)
  with_saved_trace(() => {
    (id, status) = simulate(only: [], () => {
      uploaded = upload(admin(), 4, levels("101000", "000101").csv())
      (uploaded, move(admin(), uploaded, to: 2).status())
    })

    verdict = verdict_of(admin(), id)
    expect (status, verdict.int_at("interface_id"), verdict.text_at("status")) is (
      200,
      2,
      "rejected",
    ) | (409, 4, "accepted")
    expect report_of(admin(), 2).int_at("pair_count") == 0
    expect becomes_true(1m, () => test_db.rows("select id from st_jobs").is_empty())
  })
}
