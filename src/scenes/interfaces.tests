// What an interface may say.
import server/scenarios
import /src/main { with_server }
import ./helpers/calls {
  add_member, admin, field, overlapping, pipelined, post_interface, reset_low, two_phase,
  valid_ready, with_reset,
}

with scenarios, main

test "an interface has to say whether requests may overlap, and name different signals" {
  with_server(() => {
    ann = add_member("ann")
    added = post_interface(ann, [overlapping])
    expect added.text_at("request_signal") == "req" and added.text_at("acknowledge_signal") == "ack"
    expect ann.post("/interfaces", `{"name":"bus"}`).status() == 400
    for (name, value) in [
      ("name", ""),
      ("request_signal", ""),
      ("request_signal", "ack"),
      ("clock_signal", "req"),
    ] {
      expect post_interface(ann, [overlapping, field(name, value)]).status() == 400
    }
  })
}

test "an interface may name a reset, which is none of its other signals" {
  with_server(() => {
    ann = add_member("ann")
    for name in ["req", "ack", "clk", "", "r".repeat(1_001)] {
      expect post_interface(ann, [field("reset_signal", name)]).status() == 400
    }

    expect post_interface(ann, [reset_low]).status() == 400

    resets: List<(List<Text>, Str, Str)> = [
      ([], "null", "false"),
      ([field("reset_active_low", false)], "null", "false"),
      ([with_reset], `"rst"`, "false"),
      ([reset_low, field("reset_signal", "rst_n")], `"rst_n"`, "true"),
    ]

    for n, (fields, signal, is_active_low) in resets {
      added = post_interface(ann, fields)
      expect added.json_at("reset_signal") == signal
      expect added.json_at("reset_active_low") == is_active_low
      expect ann.get("/interfaces").json_at("items.{n}") == added.body
    }
  })
}

test "an interface has to name a handshake that exists" {
  with_server(() => {
    for value in [`"level"`, `"Pipelined"`, `""`, "1", "null"] {
      expect post_interface(admin(), ["\"handshake\":{value}"]).status() == 400
    }
  })
}

test "only a pipelined interface has readies, and each needs a name of its own" {
  with_server(() => {
    readies = ["request_ready_signal", "acknowledge_ready_signal"]
    for ready in readies {
      expect post_interface(admin(), [field(ready, "go")]).status() == 400
      for handshake in [field("handshake", "rising"), two_phase, valid_ready] {
        expect post_interface(admin(), [handshake, field(ready, "go")]).status() == 400
      }

      for name in ["req", "ack", "clk", "rst", "", "r".repeat(1_001)] {
        expect post_interface(admin(), [pipelined, with_reset, field(ready, name)]).status() == 400
      }
    }

    both_alike = readies.map(ready => field(ready, "rready"))
    expect post_interface(admin(), both_alike + [pipelined]).status() == 400
  })
}

test "an interface's name may have 100 characters, and a signal's 1,000 bytes" {
  with_server(() => {
    for (name, most) in [("name", 100), ("request_signal", 500)] {
      expect post_interface(admin(), [field(name, "é".repeat(most))]).status() == 201
      expect post_interface(admin(), [field(name, "é".repeat(most + 1))]).status() == 400
    }
  })
}
