// The bounds, and the sheets that can be downloaded.
import server/scenarios
import /src/main { with_server }
import ./helpers/calls {
  add_interface, add_member, add_trace, admin, bounds_of, download, overlapping, pairs_in,
  pipelined, report_of, upload, verdict_of,
}
import ./helpers/files { levels }

with scenarios, main

test "the bounds come from an interface's accepted traces alone" {
  with_server(() => {
    ann = add_member("ann")
    (bus, other) = (add_interface(ann), add_interface(ann))
    _ = add_trace(ann, other, levels("100000000", "000000001").csv())

    // Its pairs have latencies of 0 and 6.
    _ = add_trace(ann, bus, levels("10100000000", "10000000101").csv())
    _ = add_trace(ann, bus, "cycle,req,ack\n0,1,0\n99,0,1\n100,0,x")
    _ = add_trace(ann, bus, levels("10", "00").csv())
    empty = report_of(ann, bus)
    expect empty.json_at("minimum") == "null" and empty.json_at("maximum") == "null"

    slow = add_trace(ann, bus, levels("100010000", "000100001").csv())
    expect bounds_of(ann, bus) == (3, 4)
    fast = add_trace(ann, bus, levels("010010001", "000100010").csv())
    expect bounds_of(ann, bus) == (2, 4) and bounds_of(ann, other) == (8, 8)

    report = report_of(ann, bus)
    expect report.int_at("minimum.trace_id") == fast and report.int_at("maximum.trace_id") == slow
    expect report.int_at("maximum.pair.request_cycle") == 4
    expect report.int_at("pair_count") == 4 and report.int_at("unanswered_count") == 2
    expect report.json_at("traces") == `{"pending":0,"accepted":3,"rejected":1,"unreadable":1}`
  })
}

test "of the pairs that achieve a bound, the earliest in the earliest trace is named" {
  with_server(() => {
    ann = add_member("ann")
    bus = add_interface(ann)

    // Both have latencies of 1, 3, 1 and 3. The second trace's pairs are at earlier cycles.
    first = add_trace(ann, bus, levels("00101000101000", "00010001010001").csv())
    second = add_trace(ann, bus, levels("101000101000", "010001010001").csv())
    expect download(ann, "/interfaces/{bus}/bounds.csv")[1..]
      == ["minimum,1,{first},2,3", "maximum,3,{first},4,7"]

    expect ann.delete("/traces/{first}").status() == 204
    _ = add_trace(ann, bus, levels("100010", "000101").csv())
    report = report_of(ann, bus)
    for (bound, request_cycle) in [("minimum", 0), ("maximum", 2)] {
      expect report.int_at("{bound}.trace_id") == second
      expect report.int_at("{bound}.pair.request_cycle") == request_cycle
    }
  })
}

test "the bounds, each trace's verdict and each pair can be downloaded" {
  with_server(() => {
    ann = add_member("ann")
    bus = add_interface(ann, [overlapping])
    bounds_header = "bound,latency,trace_id,request_cycle,acknowledge_cycle"
    expect download(ann, "/interfaces/{bus}/bounds.csv") == [bounds_header]

    _ = add_trace(ann, bus, levels("010100001", "000001010").csv())
    _ = add_trace(ann, bus, levels("100100000", "001000001").csv())
    _ = add_trace(ann, bus, levels("1000", "0101").csv())
    _ = add_trace(ann, bus, "cycle,req", name: "=1+1")
    _ = add_trace(ann, bus, levels("0", "0").csv())

    expect download(ann, "/interfaces/{bus}/bounds.csv")
      == [bounds_header, "minimum,2,2,0,2", "maximum,5,2,3,8"]
    expect download(ann, "/interfaces/{bus}/traces.csv") == [
      "trace_id,file_name,status,pair_count,unanswered_count,minimum,maximum,reason,cycle,line,cancelled_count",
      "1,run.csv,accepted,2,1,4,4,,,,0",
      "2,run.csv,accepted,2,0,2,5,,,,0",
      "3,run.csv,rejected,,,,,unexpected_acknowledge,3,,",
      "4,'=1+1,unreadable,,,,,no column is named ack,,1,",
      "5,run.csv,accepted,0,0,,,,,,0",
    ]

    pairs_header = "request_cycle,acknowledge_cycle,latency"
    expect download(ann, "/traces/1/latencies.csv") == [pairs_header, "1,5,4", "3,7,4"]
    expect download(ann, "/traces/5/latencies.csv") == [pairs_header]
    for (id, code) in [(3, "rejected"), (4, "unreadable")] {
      refused = ann.get("/traces/{id}/latencies.csv")
      expect refused.status() == 409 and refused.text_at("code") == code
    }

    expect ann.get("/traces/6/latencies.csv").status() == 404
    bo = add_member("bo")
    for id in 1..=5 { expect bo.get("/traces/{id}/latencies.csv").status() == 404 }
  })
}

test "a long sheet of latencies is sent whole, as a file" {
  with_server(() => {
    bus = add_interface(admin(), [overlapping, pipelined])
    verdict = verdict_of(admin(), upload(admin(), bus, "cycle,req,ack\n0,1,0\n2,1,1\n9001,1,1"))
    expect pairs_in(admin(), verdict) == List.filled_by(9_000, n => "{n},{n + 2},2")
    expect admin()
      .get("/traces/1/latencies.csv")
      .header("content-disposition")
      .starts_with(`attachment; filename="trace-1-latencies.csv"`)
  })
}
