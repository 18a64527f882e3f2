import ./descriptions { Description, usual, with_names, with_reset }
import ./diagrams { drawn }
import ./waveform { Sample }

fn parse_for(text: Str, interface: Description) -> Waveform {
  parse(text, interface.signals(), interface.handshake)
}

fn parse_usual(text: Str) -> Waveform { parse_for(text, usual) }

test "columns are found by name, and cycles may be skipped" {
  text = "\u{feff}ready, data,cycle, valid\r\n0,\"a,b\",1, 1\r\n\r\n1,ff,4,1\r\n0,x,5,0"
  interface = with_names("valid", "ready")
  expect parse_for(text, interface) == drawn("_####_", "____#_")
}

test "a header alone is an idle trace" { expect parse_usual("cycle,req,ack\n").edges.is_empty() }

test "the header needs all three columns, once each" {
  expect parse_usual("cycle,req\n") fails Unreadable { line: 1, problem: "no column is named ack" }
  expect parse_usual(each("", "0,1,0\n", "req,ack\n", "cycle,req,ack, req\n")) fails Unreadable {
    line: 1,
    ..,
  }
}

test "two other columns may have the same name" {
  expect parse_usual("cycle,req,data,ack,data\n0,1,a,0,b\n1,0,a,1,b\n") == drawn("#_", "_#")
}

test "the cycles aren't read as a signal's levels" {
  interface = each(with_names("cycle"), with_names("req", "cycle"), with_reset("cycle"))
  expect parse_for("cycle,req,ack\n0,0,0\n1,1,1\n", interface) fails Unreadable {
    line: 1,
    problem: "in CSV, a signal can't be named cycle",
  }
}

test "a bad row is reported by its line" {
  row = each("6,x,0", "6,1,2", "6,,0", "6,1", "6,1,0,0", "6,\"1,0", "5,0,0", "4,0,0", "-6,0,0")
  expect parse_usual("cycle,req,ack\n5,1,0\n{row}\n") fails Unreadable { line: 3, .. }
}

test "a cycle may be any Int that isn't negative" {
  expect parse_usual("cycle,req,ack\n9223372036854775807,1,0").edges[0].cycle == Int.max_value()
  expect parse_usual(
    "cycle,req,ack\n{each("9223372036854775808", "-1", "1.5", "")},1,0"
  ) fails Unreadable { line: 2, .. }
}

test "any levels are read back" (levels: List<(Bool, Bool)>) {
  var text = "cycle,req,ack\n", expected = Waveform.new(:rising)
  for cycle, (request, acknowledge) in levels {
    text.add("{cycle},{if request { 1 } else { 0 }},{if acknowledge { 1 } else { 0 }}\n")
    expected.record(Sample { cycle, request, acknowledge, is_in_reset: false })
  }

  expect parse_usual(text) == expected
}

test "leaving out rows where nothing changes, or moving columns, makes no difference" (
  rows: List<(Bool, Bool, Bool)>,
) {
  order = each([0, 1, 2, 3], [3, 2, 1, 0], [2, 0, 3, 1])
  names: List<Str> = ["cycle", "req", "ack", "nack"]
  var text = order.map(column => names[column]).join(","), requests = "", acknowledges = ""
  var held = (false, false)
  for cycle, (request, acknowledge, is_left_out) in rows {
    if not is_left_out {
      held = (request, acknowledge)
      cells = [cycle, if request { 1 } else { 0 }, if acknowledge { 1 } else { 0 }, cycle % 2]
      text.add("\n{order.map(column => "{cells[column]}").join(",")}")
    }

    requests.add(if held.0 { "#" } else { "_" })
    acknowledges.add(if held.1 { "#" } else { "_" })
  }

  expect parse_usual(text).edges == drawn(requests, acknowledges).edges
}

type Heading = cycle | req | ack | data | blank

test "a header is read exactly when it has each of the three columns once" (
  others: List<(Heading, u8)>,
) {
  var columns: List<Heading> = [:cycle, :req, :ack]
  for (column, place) in others { columns.insert(Int(place) % (columns.size + 1), column) }
  header = columns.map(column => if column is :blank { "" } else { column.name }).join(",")
  row = columns.map(column => match column {
    :cycle | :ack => "0"
    :req => "1"
    :data | :blank => "x"
  })

  text = "{header}\n{row.join(",")}"
  if others.all(((column, _)) => column is :data | :blank) {
    expect parse_usual(text) == drawn("#", "_")
  } else {
    expect parse_usual(text) fails Unreadable { line: 1, .. }
  }
}

fn parse_with_reset(text: Str, is_active_low: Bool = false) -> Waveform {
  parse_for(text, with_reset("rst", is_active_low))
}

test "an interface's reset needs one column" {
  expect parse_with_reset("cycle,req,ack\n") fails Unreadable {
    line: 1,
    problem: "no column is named rst",
  }

  expect parse_with_reset("rst,cycle,req,ack,rst\n") fails Unreadable {
    line: 1,
    problem: "several columns are named rst",
  }
}

test "levels have to be 0 or 1, in reset too" {
  (row, name) = each(("0,x,0,1", "req"), ("0,0,x,1", "ack"), ("0,0,0,x", "rst"))
  expect parse_with_reset("cycle,req,ack,rst\n{row}") fails why
    and why == Unreadable { line: 2, problem: "{name} must be 0 or 1" }
}

test "a reset of either polarity is read back, and holds across skipped cycles" (
  rows: List<([Bool; 3], Bool)>,
  is_active_low: Bool,
) {
  var text = "rst,cycle,req,ack", diagrams = ["", "", ""].map(line => copy line), held = [false; 3]
  for cycle, (levels, is_left_out) in rows {
    if not is_left_out {
      held = levels
      digits =
        [held[0], held[1], held[2] != is_active_low].map(is_high => if is_high { 1 } else { 0 })
      text.add("\n{digits[2]},{cycle},{digits[0]},{digits[1]}")
    }

    for n, edit diagram in diagrams {
      diagram.add(if held[n] { "#" } else { "_" })
    }
  }

  expect parse_with_reset(text, is_active_low).edges
    == drawn(diagrams[0], diagrams[1], diagrams[2]).edges
}

test "each signal has a polarity of its own" {
  (request_active_low, acknowledge_active_low) = (each(false, true), each(false, true))
  interface = Description { ..usual, request_active_low, acknowledge_active_low }
  expect parse_for("cycle,req,ack\n0,0,0\n1,0,1\n2,1,0\n3,1,1", interface) == drawn(
    if request_active_low { "##__" } else { "__##" },
    if acknowledge_active_low { "#_#_" } else { "_#_#" },
  )
}

// Each word of `rows` is a row.
fn parse_rows(rows: Str, handshake: Handshake) -> Waveform {
  text = "cycle,req,ack,rst\n{rows.replace(" ", "\n")}"
  parse_for(text, Description { ..usual, reset_signal: "rst", handshake })
}

type Gap = Int where 0 <= it <= 4

test "in every handshake, rows that repeat the levels before can be skipped" (
  handshake: Handshake,
  start: Gap,
  rows: List<([Bool; 3], Gap)>,
) {
  var full = "", sparse = "", cycle: Int = start
  for n, (levels, repeats) in rows {
    cells = levels.map(is_high => if is_high { "1" } else { "0" }).join(",")
    for repeat in 0..=repeats {
      full.add("{cycle},{cells} ")
      is_last = n == rows.size - 1 and repeat == repeats
      if repeat == 0 or is_last { sparse.add("{cycle},{cells} ") }
      cycle += 1
    }
  }

  expect parse_rows(sparse, handshake) == parse_rows(full, handshake)
}

test "a trace may have 3,000,000 requests and as many acknowledges" {
  set_time_limit(2m)
  (rows, busy_cycles) = each(
    ("0,1,1,0 3000000,0,0,0", 3_000_000),
    ("1,1,1,0 3000000,1,1,0", 3_000_000),
    ("0,1,0,0 3000000,0,1,0 6000000,0,0,0", 6_000_000),
    ("0,1,1,1 9223372036854775806,1,1,0 9223372036854775807,1,1,0", 3),
  )

  expect parse_rows(rows, :pipelined).edges.size == busy_cycles
}

test "only what the handshake counts is held against that limit" {
  (rows, handshake, busy_cycles): (Str, Handshake, Int) = each(
    ("0,1,1,0 9223372036854775807,1,1,0", :rising, 1),
    ("0,1,0,0 9223372036854775807,1,1,0", :two_phase, 2),
    ("0,1,0,0 9223372036854775807,1,1,0", :valid_ready, 2),
    ("0,0,1,0 9223372036854775807,1,1,0", :valid_ready, 1),
  )

  expect parse_rows(rows, handshake).edges.size == busy_cycles
}

test "one more is refused at the first row at or after its cycle, however long the skip" {
  set_time_limit(2m)
  (rows, line) = each(
    ("0,1,0,0 3000000,1,0,0 3000001,0,0,0", 3),
    ("0,0,1,0 3000000,0,1,0 3000001,0,0,0", 3),
    ("0,1,0,0 3000001,0,0,0", 3),
    ("0,0,1,0 3000001,0,0,1", 3),
    ("0,1,1,0 9223372036854775807,1,1,0", 3),
    ("0,1,0,0 2999999,1,0,0 3000000,0,0,1 4000000,1,0,0 4000001,0,0,0", 5),
  )

  expect parse_rows(rows, :pipelined) fails why
    and why == Unreadable { line, problem: "too many requests or acknowledges" }
}

fn parse_stalled(
  text: Str,
  is_active_low: Bool = false,
  readies: (Str, Str) = ("go", "done"),
) -> Waveform {
  parse_for(text, Description {
    ..usual,
    handshake: :pipelined,
    request_active_low: is_active_low,
    acknowledge_active_low: is_active_low,
    request_ready_signal: readies.0,
    acknowledge_ready_signal: readies.1,
  })
}

test "a signal only counts while its own ready is high, whatever its polarity" {
  text = "cycle,req,go,ack,done\n0,0,0,1,1\n1,0,1,1,0\n3,1,0,0,1\n4,1,1,0,0\n6,1,1,0,1"
  expect parse_stalled(text) == drawn("____###", "#______", "", :pipelined)
  expect parse_stalled(text, is_active_low: true) == drawn("_##____", "___#__#", "", :pipelined)
}

test "a ready needs a column of its own, with 0 or 1 even where its signal is inactive" {
  (text, line, problem): (Str, Size, Text) = each(
    ("cycle,req,ack,go", 1, "no column is named done"),
    ("cycle,req,ack,go,done,go", 1, "several columns are named go"),
    ("cycle,req,ack,go,done\n0,0,0,x,1", 2, "go must be 0 or 1"),
    ("cycle,req,ack,go,done\n0,0,0,1,", 2, "done must be 0 or 1"),
  )

  expect parse_stalled(text) fails why and why == Unreadable { line, problem }
}

test "the cycles aren't read as a ready's levels" {
  readies: (Str, Str) = each(("cycle", "done"), ("go", "cycle"))
  expect parse_stalled("cycle,req,ack,go,done\n0,1,1,1,1", false, readies) fails Unreadable {
    line: 1,
    problem: "in CSV, a signal can't be named cycle",
  }
}
