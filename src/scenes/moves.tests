// Moving a trace to another interface, one request at a time.
import server/scenarios { becomes_true }
import /src/main { with_server }
import ./helpers/calls {
  acknowledge_low, add_interface, add_member, add_trace, admin, bounds_of, download, field, ids_in,
  move, overlapping, pipelined, rejection_in, report_of, request_low, reset_low, upload, verdict_of,
  with_reset,
}
import ./helpers/checks { expect_conflict, expect_moved, has_no_traces }
import ./helpers/files {
  csv_rows, dropped_request, late_answer, reset_with_two_waiting, rows_with_reset,
}
import ./helpers/setups { with_three_traces }

with scenarios, main

test "a moved trace leaves one interface's bounds, counts and lists, and joins another's" {
  with_three_traces((a, b, [first, second, third]) => {
    expect_moved(admin(), second, to: b)
    expect bounds_of(admin(), a) == (2, 5) and report_of(admin(), a).int_at("pair_count") == 2
    expect report_of(admin(), a).int_at("traces.accepted") == 1
    expect bounds_of(admin(), b) == (3, 9) and report_of(admin(), b).int_at("pair_count") == 2
    expect report_of(admin(), b).int_at("unanswered_count") == 1
    expect report_of(admin(), b).int_at("traces.accepted") == 2
    expect ids_in(admin(), a) == [first] and ids_in(admin(), b) == [second, third]
    expect download(admin(), "/interfaces/{a}/traces.csv")[1..]
      == ["1,run.csv,accepted,2,0,2,5,,,,0"]
    expect download(admin(), "/interfaces/{b}/traces.csv")[1..]
      == ["2,run.csv,accepted,1,0,9,9,,,,0", "3,run.csv,accepted,1,1,3,3,,,,0"]
    expect download(admin(), "/traces/{second}/latencies.csv")[1..] == ["0,9,9"]
  })
}

test "a tie goes by id, and not by when a trace joined its interface" {
  with_three_traces((a, b, [_, second, _]) => {
    fourth = add_trace(admin(), b, csv_rows("5,1,0 14,0,1"))
    for (to, trace_id, request, acknowledge) in [(b, second, 0, 9), (a, fourth, 5, 14)] {
      expect_moved(admin(), second, to)
      expect report_of(admin(), b).int_at("maximum.trace_id") == trace_id
      expect download(admin(), "/interfaces/{b}/bounds.csv")[2]
        == "maximum,9,{trace_id},{request},{acknowledge}"
    }

    expect bounds_of(admin(), a) == (2, 9)
  })
}

test "a moved trace is deleted with its new interface, and not with its old one" {
  with_three_traces((a, b, [first, second, third]) => {
    for id in [first, second] { expect_moved(admin(), id, to: b) }
    expect report_of(admin(), a).body
      == `{"minimum":null,"maximum":null,"pair_count":0,"unanswered_count":0,"cancelled_count":0,`
        + `"traces":{"pending":0,"accepted":0,"rejected":0,"unreadable":0}}`

    expect admin().delete("/interfaces/{a}").status() == 204
    expect ids_in(admin(), b) == [first, second, third]
    expect bounds_of(admin(), b) == (2, 9) and report_of(admin(), b).int_at("pair_count") == 4

    expect admin().delete("/interfaces/{b}").status() == 204
    for id in [first, second, third] { expect admin().get("/traces/{id}").status() == 404 }
    expect becomes_true(1m, has_no_traces)
  })
}

test "a rejected or unreadable trace moves with its verdict" {
  with_three_traces((a, b, _) => {
    rejected = verdict_of(admin(), upload(admin(), a, csv_rows("0,0,1")))
    unreadable = verdict_of(admin(), upload(admin(), a, ""))
    expect rejection_in(rejected) == "unexpected_acknowledge at 0"
    for trace in [rejected, unreadable] { expect_moved(admin(), trace.int_at("id"), to: b) }
    expect report_of(admin(), a).json_at("traces")
      == `{"pending":0,"accepted":2,"rejected":0,"unreadable":0}`
    expect report_of(admin(), b).json_at("traces")
      == `{"pending":0,"accepted":1,"rejected":1,"unreadable":1}`
    expect bounds_of(admin(), b) == (3, 3)
  })
}

test "a trace that's moved while it's pending gets its verdict in its new interface" {
  with_three_traces((a, b, _) => {
    id = upload(admin(), a, csv_rows("0,1,0 20,0,1"))
    expect move(admin(), id, to: b).text_at("status") == "pending"
    _ = verdict_of(admin(), id)
    expect bounds_of(admin(), b) == (3, 20) and report_of(admin(), b).int_at("pair_count") == 2
    expect bounds_of(admin(), a) == (2, 9) and report_of(admin(), a).int_at("pair_count") == 3
  })
}

test "a move to the same interface changes nothing, and nor does one that's refused" {
  with_three_traces((a, b, [first, second, _]) => {
    expect_moved(admin(), first, to: a)
    for path in ["/interfaces/{b}", "/traces/{second}"] {
      expect admin().delete(path).status() == 204
    }

    expect move(admin(), first, to: b).status() == 404
      and move(admin(), second, to: a).status() == 404
    for id in [0, -1, Int.max_value()] { expect move(admin(), first, to: id).status() == 404 }

    for body in [
      "",
      `{}`,
      "1",
      `{"interface_id":"B"}`,
      `{"interface_id":"1"}`,
      `{"interface_id":1.5}`,
      `{"interface_id":null}`,
    ] {
      expect admin().post("/traces/{first}/move", body).status() == 400
    }

    ann = add_member("ann")
    anns = add_interface(ann)
    expect move(admin(), first, to: anns).status() == 404
    for to in [a, anns] { expect move(ann, first, to).status() == 404 }
    expect ids_in(admin(), a) == [first]
  })
}

test "a trace that's been paired can't move to an interface that reads files in another way" {
  with_server(() => {
    for (usual, change) in [
      (with_reset, field("request_signal", "go")),
      (with_reset, field("acknowledge_signal", "go")),
      (with_reset, field("clock_signal", "go")),
      (with_reset, request_low),
      (with_reset, acknowledge_low),
      (with_reset, reset_low),
      (with_reset, pipelined),
      (pipelined, with_reset),
      (pipelined, field("request_ready_signal", "go")),
      (pipelined, field("acknowledge_ready_signal", "go")),
    ] {
      bus = add_interface(admin(), [overlapping, usual])
      other = add_interface(admin(), [overlapping, usual, change])
      for rows in ["0,1,1,0", "0,0,1,0"] {
        id = add_trace(admin(), bus, rows_with_reset(rows))
        expect_conflict(admin(), id, to: other, "other_signals")
      }

      expect_moved(admin(), add_trace(admin(), bus, rows_with_reset("?")), to: other)
      renamed = add_interface(admin(), [overlapping, usual, field("name", "v2")])
      for id in ids_in(admin(), bus) { expect_moved(admin(), id, to: renamed) }
    }
  })
}

// Each has a file, and whether its requests overlap before any other break.
const overlap_cases: List<(Text, Bool)> = [
  (rows_with_reset("0,0,0,0"), false),
  (rows_with_reset("0,1,0,0 1,0,0,0 2,1,1,0 3,0,0,0 5,0,1,0"), false),  // back to back
  (rows_with_reset("0,1,0,0 1,0,0,0 2,1,0,0 3,0,1,0 4,0,0,0 5,0,1,0"), true),
  // after the first pair
  (rows_with_reset("0,1,1,0 1,0,0,0 2,1,0,0 3,0,0,0 4,1,0,0 5,0,1,0 6,0,0,0 7,0,1,0"), true),
  // These two have the same pair, and one unanswered.
  (rows_with_reset("0,1,0,0 3,0,1,0 4,1,0,0"), false),
  (rows_with_reset("0,1,0,0 1,0,0,0 2,1,0,0 3,0,1,0"), true),
  (dropped_request, false),
  (reset_with_two_waiting, true),
  // These two have an unexpected acknowledge.
  (rows_with_reset("0,0,1,0 1,1,0,0 2,0,0,0 3,1,0,0"), false),
  (late_answer, true),
]

test "a trace only moves to the other rule on overlap if its requests didn't overlap" {
  with_server(() => {
    for allows_overlap in [true, false] {
      (bus, same, other) = (
        add_interface(admin(), [field("allows_overlap", allows_overlap), with_reset]),
        add_interface(admin(), [field("allows_overlap", allows_overlap), with_reset]),
        add_interface(admin(), [field("allows_overlap", not allows_overlap), with_reset]),
      )

      for (file, has_overlap) in overlap_cases {
        id = add_trace(admin(), bus, file)
        if has_overlap {
          expect_conflict(admin(), id, to: other, "other_overlap_rule")
        } else {
          expect_moved(admin(), id, to: other)
        }

        expect_moved(admin(), id, to: same)
      }
    }
  })
}
