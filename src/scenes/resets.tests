// Traces that are reset during traffic.
import server/scenarios
import /src/main { with_server }
import ./helpers/calls {
  add_interface, add_member, add_trace, bounds_of, download, field, outcome_of, overlapping,
  report_of, reset_low, unpaired_in, with_reset,
}
import ./helpers/files {
  dropped_request, late_answer, levels, reset_with_two_waiting, rows_with_reset,
}

with scenarios, main

const held_through_reset = rows_with_reset("0,1,0,0 3,1,0,1 6,1,0,0 9,0,1,0 10,1,0,0")

test "a request that a reset dropped isn't paired later, and overlaps nothing" {
  with_server(() => {
    ann = add_member("ann")
    inverted = rows_with_reset("0,1,0,1 5,0,0,0 7,0,0,1 100,1,0,1 102,0,1,1")
    for allows_overlap in [true, false] {
      rule = field("allows_overlap", allows_overlap)
      active_high = add_interface(ann, [rule, with_reset])
      active_low = add_interface(ann, [rule, with_reset, reset_low])
      expect outcome_of(ann, active_high, dropped_request) == "100 to 102, 1 cancelled"
      expect outcome_of(ann, active_low, inverted) == "100 to 102, 1 cancelled"
    }

    unnamed = add_interface(ann, [overlapping])
    expect outcome_of(ann, unnamed, dropped_request) == "0 to 102, 1 unanswered"
  })
}

test "a reset cancels every outstanding request, but not an earlier break" {
  with_server(() => {
    ann = add_member("ann")
    bus = add_interface(ann, [overlapping, with_reset])
    expect outcome_of(ann, bus, reset_with_two_waiting) == "2 cancelled"
    expect outcome_of(ann, bus, late_answer) == "unexpected_acknowledge at 6"

    strict = add_interface(ann, [with_reset])
    for file in [reset_with_two_waiting, late_answer] {
      expect outcome_of(ann, strict, file) == "overlapping_request at 2"
    }
  })
}

test "a request that's held through a reset is made again after it" {
  with_server(() => {
    ann = add_member("ann")
    bus = add_interface(ann, [overlapping, with_reset])
    expect outcome_of(ann, bus, held_through_reset) == "6 to 9, 1 cancelled, 1 unanswered"
  })
}

test "the accepted traces' cancelled requests are counted beside the bounds, and in the sheet" {
  with_server(() => {
    ann = add_member("ann")
    bus = add_interface(ann, [overlapping, with_reset])
    for file in [dropped_request, late_answer, held_through_reset] { _ = add_trace(ann, bus, file) }
    report = report_of(ann, bus)
    expect bounds_of(ann, bus) == (2, 3) and report.int_at("pair_count") == 2
    expect unpaired_in(report) == "2 cancelled, 1 unanswered"
    expect download(ann, "/interfaces/{bus}/traces.csv")[1..] == [
      "1,run.csv,accepted,1,0,2,2,,,,1",
      "2,run.csv,rejected,,,,,unexpected_acknowledge,6,,",
      "3,run.csv,accepted,1,1,3,3,,,,1",
    ]
  })
}

test "a dump's unknown values are passed over in its interface's reset" {
  with_server(() => {
    ann = add_member("ann")
    bus = add_interface(ann, [overlapping, with_reset])
    dump = levels("x1010x0100", "xx0000x001").plus("rst", "x100011000").vcd()
    expect outcome_of(ann, bus, dump) == "7 to 9, 1 cancelled"
  })
}
