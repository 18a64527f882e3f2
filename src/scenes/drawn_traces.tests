// Random traces are sent through the routes, and compared with a plain model.
import random
import server/scenarios { TestClient }
import /src/main { with_server }
import /src/pairing { Pairing }
import /src/pairing_model { model }
import ./helpers/calls {
  add_interface, add_member, download, field, report_of, reset_low, upload, verdict_of, with_reset,
}
import ./helpers/files { levels }

with scenarios, main

type ResetKind = absent | active_high | active_low

fn ResetKind.fields(self) -> List<Text> {
  match self {
    :absent => []
    :active_high => [with_reset]
    :active_low => [with_reset, reset_low]
  }
}

// What the plain model makes of these levels. It takes diagrams, with a # wherever a signal is
// active.
fn modeled(req: Str, ack: Str, rst: Str, allows_overlap: Bool, reset: ResetKind) -> Pairing {
  in_reset: Text = match reset {
    :absent => ""
    :active_high => rst.replace("1", "#")
    :active_low => rst.replace("0", "#")
  }

  model(req.replace("1", "#"), ack.replace("1", "#"), allows_overlap, in_reset)
}

// Random levels soon break a rule, so most of the cycles that would are left idle.
fn draw_levels(edit rng: random.Rng, allows_overlap: Bool, reset: ResetKind) -> (Text, Text, Text) {
  var request = "", acknowledge = "", rst = ""
  for _ in 0..rng.below(40) {
    rst.add(if (rng.below(6) == 0) != (reset is :active_low) { "1" } else { "0" })
    next_request = request + if rng.below(3) == 0 { "1" } else { "0" }
    next_acknowledge = acknowledge + if rng.below(3) == 0 { "1" } else { "0" }
    outcome = modeled(next_request, next_acknowledge, rst, allows_overlap, reset)
    is_idle = outcome is :rejected(_) and rng.below(6) > 0
    request = if is_idle { request + "0" } else { next_request }
    acknowledge = if is_idle { acknowledge + "0" } else { next_acknowledge }
  }

  (request, acknowledge, rst)
}

// `outcome` is none if the file is unreadable.
data ModelTrace { id: Int, outcome: Pairing? }

fn ModelTrace.status(self) -> Str {
  match @outcome {
    some(:paired(_, _, _)) => "accepted"
    some(:rejected(_)) => "rejected"
    none => "unreadable"
  }
}

fn upload_drawn(
  client: TestClient,
  bus: Int,
  allows_overlap: Bool,
  reset: ResetKind,
  edit rng: random.Rng,
) -> ModelTrace {
  (request, acknowledge, rst) = draw_levels(edit rng, allows_overlap, reset)
  is_dump = rng.below(2) != 0
  drawn = levels(request, acknowledge).plus("rst", rst)
  content = if is_dump { drawn.vcd() } else { drawn.csv() }
  if rng.below(8) == 0 {
    return ModelTrace { id: upload(client, bus, "{content}\n?"), outcome: none }
  }

  // Its clock never rises.
  if is_dump and request.is_empty() {
    return ModelTrace { id: upload(client, bus, content), outcome: none }
  }

  ModelTrace {
    id: upload(client, bus, content),
    outcome: modeled(request, acknowledge, rst, allows_overlap, reset),
  }
}

// A row of a trace's latencies.csv.
data Latency { trace_id: Int, request_cycle: Int, acknowledge_cycle: Int, latency: Int }

// Compares the trace's verdict and its latencies.csv with the model, and returns that file's rows.
fn checked_latencies(client: TestClient, trace: ModelTrace) -> List<Latency> {
  (verdict, path) = (verdict_of(client, trace.id), "/traces/{trace.id}/latencies.csv")
  expect verdict.text_at("status") == trace.status()
  if trace.outcome is some(:rejected(why)) {
    expect verdict.text_at("reason") == why.reason.name and verdict.int_at("cycle") == why.cycle
  }

  some(:paired(pairs, unanswered, cancelled)) = trace.outcome else {
    expect client.get(path).status() == 409
    return []
  }

  expect verdict.int_at("pair_count") == pairs.size
  expect verdict.int_at("unanswered_count") == unanswered
  expect verdict.int_at("cancelled_count") == cancelled
  rows = download(client, path)[1..].map(line => {
    cells = line.split(',').map(cell => cell.to_int() else panic("{cell} isn't a number"))
    Latency {
      trace_id: trace.id,
      request_cycle: cells[0],
      acknowledge_cycle: cells[1],
      latency: cells[2],
    }
  })

  expect rows.map(row => (row.request_cycle, row.acknowledge_cycle, row.latency))
    == pairs.map(pair => (Int(pair.request_cycle), Int(pair.acknowledge_cycle), Int(pair.latency)))
  rows
}

// Works the bounds out from every row of each latencies.csv, which the server never does.
fn check_bounds(client: TestClient, bus: Int, uploaded: [ModelTrace]) {
  rows = uploaded.flat_map(trace => checked_latencies(client, trace))
  report = report_of(client, bus)
  latencies = rows.map(row => row.latency)
  var sheet = List<Text>()
  for (name, bound) in [("minimum", latencies.min()), ("maximum", latencies.max())] {
    first = rows.first_where(row => some(row.latency) == bound) else {
      expect report.json_at(name) == "null"
      continue
    }

    expect report.int_at("{name}.trace_id") == first.trace_id
    expect report.int_at("{name}.pair.latency") == first.latency
    expect report.int_at("{name}.pair.request_cycle") == first.request_cycle
    sheet.push(
      "{name},{first.latency},{first.trace_id},{first.request_cycle},{first.acknowledge_cycle}"
    )
  }

  expect download(client, "/interfaces/{bus}/bounds.csv")[1..] == sheet
  expect report.int_at("pair_count") == rows.size
  expect report.int_at("unanswered_count")
    == uploaded.sum(trace => if trace.outcome is some(:paired(_, count, _)) { count } else { 0 })
  expect report.int_at("cancelled_count")
    == uploaded.sum(trace => if trace.outcome is some(:paired(_, _, count)) { count } else { 0 })
  for status in ["pending", "accepted", "rejected", "unreadable"] {
    expect report.int_at("traces.{status}") == uploaded.count(trace => trace.status() == status)
  }
}

test "drawn traces get a model's verdicts, and the bounds of all their latencies" (
  seed: u64,
  reset: ResetKind,
) {
  set_time_limit(5m)
  with_server(() => {
    var rng = random.new(seed)
    ann = add_member("ann")
    for allows_overlap in [false, true] {
      bus = add_interface(ann, reset.fields() + [field("allows_overlap", allows_overlap)])
      var uploaded = List<ModelTrace>()
      for _ in 0..6 {
        uploaded.push(upload_drawn(ann, bus, allows_overlap, reset, edit rng))
      }

      check_bounds(ann, bus, uploaded)

      for _ in 0..1 + rng.below(5) {
        deleted = uploaded.remove(rng.below(uploaded.size))
        expect ann.delete("/traces/{deleted.id}").status() == 204
      }

      check_bounds(ann, bus, uploaded)
    }
  })
}
