// The requests that scenes send, each as the client that it's given. A `bus` is an interface's id.
import csv
import json
import multipart
import server/scenarios { Reply, TestClient, as_user, becomes_true }
import /src/main { admin_token }
import ./files { Levels }

// ## Accounts

fn with_token(name: Str, token: Str) -> TestClient {
  as_user(name).with_header("authorization", "Bearer {token}")
}

pub fn admin() -> TestClient { with_token("admin", admin_token) }

pub fn add_member(name: Str) -> TestClient {
  body = json.object().text("name", name).text("role", "member").finish()
  id = admin().post("/accounts", body).int_at("id")
  with_token(name, admin().post("/accounts/{id}/token", "").text_at("token"))
}

// ## Interfaces

// One field of an interface, as JSON.
pub fn field<T: json.Json>(name: Str, value: T) -> Text {
  "{json.quote(name)}:{json.encode(value)}"
}

pub const overlapping = field("allows_overlap", true)
pub const pipelined = field("handshake", "pipelined")
pub const two_phase = field("handshake", "two_phase")
pub const valid_ready = field("handshake", "valid_ready")
pub const with_reset = field("reset_signal", "rst")
pub const request_low = field("request_active_low", true)
pub const acknowledge_low = field("acknowledge_active_low", true)
pub const reset_low = field("reset_active_low", true)

pub const axi_lite: List<Text> = [
  pipelined,
  field("request_ready_signal", "arready"),
  field("acknowledge_ready_signal", "rready"),
]

// The interface is named after its owner, and forbids overlap, unless `fields` say otherwise.
pub fn post_interface(client: TestClient, fields: [Text] = []) -> Reply {
  defaults = [field("name", "{client.name}'s bus"), field("allows_overlap", false)]
  missing =
    defaults.filter(default => not fields.any(given => given.starts_with(default.cut(':').0)))
  client.post("/interfaces", "\{{(missing + fields).join(",")}}")
}

pub fn add_interface(client: TestClient, fields: [Text] = []) -> Int {
  post_interface(client, fields).int_at("id")
}

// ## Traces

pub fn send_form(client: TestClient, bus: Int, parts: [multipart.Part]) -> Reply {
  form = multipart.encode(parts) catch e { panic("the form is malformed: {e}") }
  client.with_header("content-type", form.content_type)
    .call_with_bytes("POST", "/interfaces/{bus}/traces", form.body)
}

pub fn upload(client: TestClient, bus: Int, content: [u8], name: Str = "run.csv") -> Int {
  reply = send_form(client, bus, [:file("trace", name, "", content)])
  expect reply.status() == 202
  reply.int_at("items.0.id")
}

// Waits until the trace has been analyzed.
pub fn verdict_of(client: TestClient, trace_id: Int) -> Reply {
  expect becomes_true(15m, () => client.get("/traces/{trace_id}").text_at("status") != "pending")
  client.get("/traces/{trace_id}")
}

// Uploads a file, and returns its trace's id once that has a verdict.
pub fn add_trace(client: TestClient, bus: Int, content: [u8], name: Str = "run.csv") -> Int {
  verdict_of(client, upload(client, bus, content, name)).int_at("id")
}

pub fn move(client: TestClient, trace_id: Int, to: Int) -> Reply {
  client.post("/traces/{trace_id}/move", json.object().put("interface_id", to).finish())
}

pub fn ids_in(client: TestClient, bus: Int) -> List<Int> {
  listed = client.get("/interfaces/{bus}/traces")
  List.filled_by(listed.int_at("items.size"), n => listed.int_at("items.{n}.id"))
}

// ## Reports

pub fn report_of(client: TestClient, bus: Int) -> Reply { client.get("/interfaces/{bus}/bounds") }

pub fn bounds_of(client: TestClient, bus: Int) -> (Int, Int) {
  reply = report_of(client, bus)
  (reply.int_at("minimum.pair.latency"), reply.int_at("maximum.pair.latency"))
}

pub fn download(client: TestClient, path: Str) -> List<Text> {
  reply = client.get(path)
  expect reply.status() == 200 and reply.header("content-type") == "text/csv; charset=utf-8"
  csv.rows(reply.body, ',').map(cells => cells.join(","))
}

pub fn pairs_in(client: TestClient, verdict: Reply) -> List<Text> {
  copy download(client, "/traces/{verdict.int_at("id")}/latencies.csv")[1..]
}

// ## Verdicts in words

pub fn unpaired_in(reply: Reply) -> Text {
  "{reply.int_at("cancelled_count")} cancelled, {reply.int_at("unanswered_count")} unanswered"
}

pub fn rejection_in(verdict: Reply) -> Text {
  "{verdict.text_at("reason")} at {verdict.int_at("cycle")}"
}

fn pair_in_words(row: Str) -> Text {
  cells = row.split(',').map(cell => cell.to_int() else panic("{cell} isn't a number"))
  (request, acknowledge) = (cells[0], cells[1])
  expect row == "{request},{acknowledge},{acknowledge - request}"
  "{request} to {acknowledge}"
}

// Uploads a file, and returns its verdict and its pairs in words. A count of 0 is left out.
pub fn outcome_of(client: TestClient, bus: Int, content: [u8]) -> Text {
  verdict = verdict_of(client, upload(client, bus, content))
  status = verdict.text_at("status")
  if status == "rejected" { return rejection_in(verdict) }
  if status == "unreadable" {
    return "line {verdict.int_at("line")}: {verdict.text_at("problem")}"
  }

  var words = pairs_in(client, verdict).map(row => pair_in_words(row))
  for name in ["cancelled", "unanswered"] {
    count = verdict.int_at("{name}_count")
    if count > 0 { words.push("{count} {name}") }
  }

  words.join(", ")
}

// The levels are sent as a dump, and if none is x, also as CSV, which has to get the same outcome.
pub fn outcome_of_levels(client: TestClient, bus: Int, drawn: Levels) -> Text {
  outcome = outcome_of(client, bus, drawn.vcd())
  if not drawn.has_unknown() { expect outcome_of(client, bus, drawn.csv()) == outcome }
  outcome
}
