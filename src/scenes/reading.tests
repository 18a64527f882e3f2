// Which format a file is read in, and how its interface's signals are found there.
import server/scenarios
import /src/main { with_server }
import ./helpers/calls {
  add_interface, admin, field, outcome_of, outcome_of_levels, overlapping, pipelined, request_low,
  reset_low,
}
import ./helpers/files { csv_rows, levels, sound_dump }

with scenarios, main

test "a file is only read as a dump if it begins with $, after any blank lines" {
  with_server(() => {
    bus = add_interface(admin())
    expect outcome_of(admin(), bus, "\n\n{sound_dump}") == "0 to 3"
    expect outcome_of(admin(), bus, "\u{feff}{sound_dump}") == "line 1: no column is named cycle"
    timed = csv_rows("0,0,1,0 20,2,0,1", header: "$time,cycle,req,ack")
    expect outcome_of(admin(), bus, timed) == "line 3: the file ends too soon"
  })
}

test "a name can only leave out a variable's range if a space comes before that" {
  with_server(() => {
    plain = add_interface(admin())
    ranged = add_interface(admin(), [field("request_signal", "req[0:0]")])
    spaced = sound_dump.replace("req", "req [0:0]")
    for bus in [plain, ranged] { expect outcome_of(admin(), bus, spaced) == "0 to 3" }

    joined = sound_dump.replace("req", "req[0:0]")
    expect outcome_of(admin(), ranged, joined) == "0 to 3"
    expect outcome_of(admin(), plain, joined) == "line 1: no signal is named req"
  })
}

// The fields of an interface that has every kind of signal.
fn all_signals(reset: Str = "rst") -> List<Text> {
  [
    overlapping,
    pipelined,
    request_low,
    field("request_ready_signal", "go"),
    field("acknowledge_ready_signal", "done"),
    field("reset_signal", reset),
    reset_low,
  ]
}

const all_but_done =
  levels("0000100101", "1001110101").plus("go", "1011111111").plus("rst", "0111101111")

test "polarities, readies and a reset all apply at once" {
  with_server(() => {
    bus = add_interface(admin(), all_signals())
    expect outcome_of_levels(admin(), bus, all_but_done.plus("done", "1110111011"))
      == "2 to 4, 6 to 9, 1 cancelled, 1 unanswered"
  })
}

test "a change reaches each signal that has its code" {
  with_server(() => {
    bus = add_interface(admin(), all_signals())
    dump = "$var reg 1 ack done $end {all_but_done.vcd()}"
    expect outcome_of(admin(), bus, dump) == "2 to 3, 3 to 4, 6 to 7, 8 to 9"
  })
}

test "of several missing signals or bad cells, the first in a fixed order is named" {
  with_server(() => {
    bus = add_interface(admin(), all_signals())
    order: List<Str> = ["req", "go", "ack", "done", "rst"]
    for n, name in order {
      header = "cycle,{order[..n].join(",")}"
      expect outcome_of(admin(), bus, header) == "line 1: no column is named {name}"

      declared = order[..n].map(one => "$var reg 1 {one} {one} $end").join(" ")
      dump = "$var reg 1 c clk $end {declared} $enddefinitions $end"
      expect outcome_of(admin(), bus, dump) == "line 1: no signal is named {name}"

      row = "x,".repeat(order.size - n) + "0,".repeat(n) + "0"
      backward = csv_rows(row, header: "rst,done,ack,go,req,cycle")
      expect outcome_of(admin(), bus, backward) == "line 2: {name} must be 0 or 1"
    }
  })
}

test "a ready that shares the reset's variable is named before any signal that's missing" {
  with_server(() => {
    bus = add_interface(admin(), all_signals(reset: "tb.go"))
    dump = "$scope module tb $end $var wire 1 g go $end $enddefinitions $end"
    expect outcome_of(admin(), bus, dump) == "line 1: go names the same variable as another signal"
  })
}
