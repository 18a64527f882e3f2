// What counts as a request and an acknowledge, under each handshake, polarity and ready.
import server/scenarios
import /src/main { with_server }
import ./helpers/calls {
  acknowledge_low, add_interface, admin, axi_lite, bounds_of, download, field, outcome_of,
  outcome_of_levels, overlapping, pipelined, request_low, two_phase, valid_ready, with_reset,
}
import ./helpers/files { csv_rows, levels }

with scenarios, main

test "an active-low signal is active when it's low" {
  with_server(() => {
    bus = add_interface(admin(), [overlapping, request_low, acknowledge_low])
    expect outcome_of_levels(admin(), bus, levels("11000011", "11111011")) == "2 to 5"
    expect outcome_of_levels(admin(), bus, levels("x1011", "xx110")) == "2 to 4"
    expect outcome_of_levels(admin(), bus, levels("x0111", "xx110"))
      == "line 3: the acknowledge is unknown in cycle 1"

    // It's inactive before the trace begins, and in reset.
    one_low = add_interface(admin(), [overlapping, request_low, with_reset])
    expect outcome_of_levels(admin(), one_low, levels("0000", "0001").plus("rst", "0100"))
      == "2 to 3, 1 cancelled"
    other_low = add_interface(admin(), [overlapping, acknowledge_low])
    expect outcome_of_levels(admin(), other_low, levels("0100", "1110")) == "1 to 3"
  })
}

test "a pipelined signal counts in every cycle in which it's active" {
  with_server(() => {
    bus = add_interface(admin(), [overlapping, pipelined])
    expect outcome_of_levels(admin(), bus, levels("0111001000", "0000111010"))
      == "1 to 4, 2 to 5, 3 to 6, 6 to 8"
    expect bounds_of(admin(), bus) == (2, 3)
    expect outcome_of(admin(), bus, csv_rows("0,1,0 2,0,0 5,0,1 9,0,0"))
      == "unexpected_acknowledge at 7"

    strict = add_interface(admin(), [pipelined])
    expect outcome_of_levels(admin(), strict, levels("0111001000", "0000111010"))
      == "overlapping_request at 2"
  })
}

test "a two-phase signal counts whenever it changes, and its bus may start with both active" {
  with_server(() => {
    bus = add_interface(admin(), [overlapping, two_phase])
    expect outcome_of_levels(admin(), bus, levels("0111110000000000", "0000111111111110"))
      == "1 to 4, 6 to 15"
    expect outcome_of_levels(admin(), bus, levels("11000", "11110")) == "2 to 4"
    expect outcome_of_levels(admin(), bus, levels("x11000", "x11110")) == "3 to 5"
    expect outcome_of_levels(admin(), bus, levels("011000", "x11110")) == "3 to 5"
    expect outcome_of_levels(admin(), bus, levels("01", "01")) == "1 to 1"

    resettable = add_interface(admin(), [overlapping, two_phase, with_reset])
    cut_off = levels("0111011", "0000001").plus("rst", "0001100")
    expect outcome_of_levels(admin(), resettable, cut_off) == "5 to 6, 1 cancelled"
    expect outcome_of_levels(admin(), resettable, levels("011100", "001110").plus("rst", "001000"))
      == "4 to 5, 1 cancelled"
  })
}

test "a valid/ready request waits for ready, and ready alone means nothing" {
  with_server(() => {
    for overlap in [true, false] {
      bus = add_interface(admin(), [valid_ready, field("allows_overlap", overlap)])
      expect outcome_of_levels(admin(), bus, levels("0011111011", "1110011100"))
        == "2 to 2, 3 to 5, 6 to 6, 1 unanswered"
      expect outcome_of(admin(), bus, csv_rows("0,1,0 9223372036854775807,1,1"))
        == "0 to 9223372036854775807"
      expect bounds_of(admin(), bus) == (0, Int.max_value())
    }
  })
}

test "a valid/ready request can't be withdrawn, except by a reset" {
  with_server(() => {
    for overlap in [true, false] {
      rule = field("allows_overlap", overlap)
      bus = add_interface(admin(), [valid_ready, rule])
      resettable = add_interface(admin(), [valid_ready, rule, with_reset])
      expect outcome_of_levels(admin(), bus, levels("01100", "00010")) == "withdrawn_request at 3"
      expect download(admin(), "/interfaces/{bus}/traces.csv")[1]
        .ends_with(",rejected,,,,,withdrawn_request,3,,")
      expect outcome_of_levels(admin(), resettable, levels("01100", "00010").plus("rst", "00010"))
        == "1 cancelled"
      expect outcome_of_levels(admin(), resettable, levels("01100", "00010").plus("rst", "11111"))
        == ""
    }
  })
}

test "a pipelined bus can stall on either side" {
  with_server(() => {
    bus = add_interface(admin(), axi_lite + [overlapping])
    for (arready, expected) in [
      ("x0011x11111", "3 to 7, 4 to 9"),
      ("10011011111", "3 to 7, 4 to 9"),
      ("x0x11x11111", "line 4: the request is unknown in cycle 2"),
    ] {
      signals =
        levels("01111000000", "00000011110").plus("arready", arready).plus("rready", "11111101011")
      expect outcome_of_levels(admin(), bus, signals) == expected
    }

    expect outcome_of(admin(), bus, "cycle,req,ack,rready\n")
      == "line 1: no column is named arready"
  })
}

test "a short file with too many requests is unreadable, even if its pairing broke first" {
  with_server(() => {
    for handshake in [pipelined, valid_ready] {
      bus = add_interface(admin(), [overlapping, handshake])
      for row in ["3000000,1,1", "9223372036854775807,0,0"] {
        expect outcome_of(admin(), bus, csv_rows("0,1,1 {row}"))
          == "line 3: too many requests or acknowledges"
      }

      expect outcome_of(admin(), bus, csv_rows("0,1,0 1,0,1 3,1,1 3000003,0,0"))
        == "line 5: too many requests or acknowledges"
    }
  })
}
