// How uploaded files become traces, and get their verdicts.
import multipart
import tasks
import server/scenarios
import server/test_db
import /src/main { with_server }
import ./helpers/calls {
  add_interface, add_member, add_trace, admin, bounds_of, field, overlapping, report_of, send_form,
  upload, verdict_of,
}
import ./helpers/files { levels, sound_dump }

with scenarios, main

test "each file in an upload becomes a pending trace" {
  with_server(() => {
    ann = add_member("ann")
    (bus, other) = (add_interface(ann), add_interface(ann))
    content = levels("10", "01").csv()
    reply =
      send_form(ann, bus, [:file("trace", "a.csv", "", content), :file("x", "b", "", content)])
    expect reply.status() == 202
    expect reply.json_at("items.1")
      == `{"status":"pending","id":2,"interface_id":1,"file_name":"b"}`
    expect ann.get("/traces/1").text_at("file_name") == "a.csv"
    expect ann.get("/interfaces").int_at("items.size") == 2
    expect ann.get("/interfaces/{other}/traces").int_at("items.size") == 0

    next = ann.get("/interfaces/{bus}/traces?limit=1").text_at("next")
    expect ann.get("/interfaces/{bus}/traces?after={next}").text_at("items.0.file_name") == "b"
  })
}

test "an upload that's refused saves nothing" {
  with_server(() => {
    ann = add_member("ann")
    (bus, content, long_name) = (add_interface(ann), levels("10", "01").csv(), "a".repeat(1_001))
    good: multipart.Part = :file("trace", "a.csv", "", content)
    expect send_form(ann, bus, [:field("trace", content)]).status() == 400
    expect send_form(ann, bus, [good, :file("trace", long_name, "", content)]).status() == 400
    expect send_form(ann, bus + 1, [good]).status() == 404
    expect send_form(add_member("bo"), bus, [good]).status() == 404
    expect test_db.rows("select id from trace").is_empty()
  })
}

test "an upload under a key that's been used saves nothing, even if its files differ" {
  with_server(() => {
    ann = add_member("ann")
    (bus, keyed) = (add_interface(ann), ann.with_header("idempotency-key", "run 1"))
    _ = upload(keyed, bus, levels("10", "01").csv())
    other = levels("100", "001").csv()
    expect send_form(keyed, bus, [:file("trace", "b", "", other)]).text_at("code") == "already_done"
    expect test_db.rows("select id from trace").size == 1
  })
}

test "a trace is judged by its own interface's rule on overlap" {
  with_server(() => {
    (ann, content) = (add_member("ann"), levels("10100001", "00010010").csv())
    accepted = verdict_of(ann, upload(ann, add_interface(ann, [overlapping]), content))
    expect accepted.text_at("status") == "accepted"
    expect accepted.int_at("pair_count") == 2 and accepted.int_at("unanswered_count") == 1
    expect accepted.json_at("fastest") == `{"request_cycle":0,"acknowledge_cycle":3,"latency":3}`
    expect accepted.json_at("slowest") == `{"request_cycle":2,"acknowledge_cycle":6,"latency":4}`

    rejected = verdict_of(ann, upload(ann, add_interface(ann), content))
    expect rejected.text_at("status") == "rejected"
    expect rejected.text_at("reason") == "overlapping_request" and rejected.int_at("cycle") == 2
    expect test_db.rows("select trace_id from trace_file").is_empty()
  })
}

test "dumps and CSV are mined together, by the interface's names for its signals" {
  with_server(() => {
    ann = add_member("ann")
    bus = add_interface(ann, [
      field("request_signal", "valid"),
      field("acknowledge_signal", "ready"),
      field("clock_signal", "aclk"),
    ])
    dump = """
      $scope module tb $end
      $var reg 1 c aclk $end $var reg 1 v valid $end $var reg 1 r ready $end
      $upscope $end $enddefinitions $end
      #0 0c 0v 0r #5 1c 1v #10 0c #15 1c #20 0c #25 1c 1r #30 0c #35 1c
      """

    _ = add_trace(ann, bus, concat(["$comment ", [0xff], " $end ", dump]), "run.vcd")
    _ = add_trace(ann, bus, "cycle,ready,valid\n10,0,1\n17,1,1\n")
    expect bounds_of(ann, bus) == (2, 7)
  })
}

test "a file that isn't a trace is unreadable, and says where" {
  with_server(() => {
    ann = add_member("ann")
    bus = add_interface(ann)
    verdict = verdict_of(ann, upload(ann, bus, "cycle,req,ack\n0,1,0\n1,0,x\n"))
    expect verdict.text_at("status") == "unreadable" and verdict.int_at("line") == 3
    expect verdict.text_at("problem") == "ack must be 0 or 1"
    expect verdict_of(ann, upload(ann, bus, "")).text_at("status") == "unreadable"
    expect verdict_of(ann, upload(ann, bus, [0, 255, 10, 0])).text_at("status") == "unreadable"
  })
}

test "traces that are uploaded at once are each counted once" {
  with_server(() => {
    ann = add_member("ann")
    bus = add_interface(ann)
    ids = tasks.map_index(6, i => upload(ann, bus, "cycle,req,ack\n0,1,0\n{i + 1},0,1\n"))
    for i, id in ids {
      expect verdict_of(ann, id).int_at("fastest.latency") == i + 1
    }

    expect bounds_of(ann, bus) == (1, 6)
    expect report_of(ann, bus).int_at("pair_count") == 6
  })
}

test "a form may have 1,000 parts, counting those that aren't files" {
  set_time_limit(5m)
  with_server(() => {
    bus = add_interface(admin())
    note: List<multipart.Part> = [:field("note", "nightly")]
    dumps = List.filled(1_000, multipart.Part.file("trace", "run.vcd", "", sound_dump))
    expect send_form(admin(), bus, note + dumps).status() == 413
    expect test_db.rows("select id from trace").is_empty()
    expect send_form(admin(), bus, note + dumps[..999]).status() == 202
    expect test_db.rows("select id from trace").size == 999
  })
}
