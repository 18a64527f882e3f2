// What several scenes expect after a move or a deletion.
import server/scenarios { TestClient }
import server/test_db
import ./calls { bounds_of, download, ids_in, move, report_of }

// Expects the move to change nothing about the trace but its interface.
pub fn expect_moved(client: TestClient, trace_id: Int, to: Int) {
  before = client.get("/traces/{trace_id}")
  moved = move(client, trace_id, to)
  expect moved.status() == 200 and moved.body == client.get("/traces/{trace_id}").body
  key: Str = `"interface_id":`
  expect moved.body == before.body.replace("{key}{before.int_at("interface_id")},", "{key}{to},")
}

pub fn expect_conflict(client: TestClient, trace_id: Int, to: Int, code: Str) {
  before = client.get("/traces/{trace_id}").body
  refused = move(client, trace_id, to)
  expect refused.status() == 409 and refused.text_at("code") == code
  expect client.get("/traces/{trace_id}").body == before
}

// Expects just one of these interfaces to list and count the trace from `with_saved_trace`, and
// returns that one.
pub fn only_home(client: TestClient, among: [Int]) -> Int {
  home = client.get("/traces/1").int_at("interface_id")
  for bus in among {
    expected: List<Int> = if bus == home { [1] } else { [] }
    expect ids_in(client, bus) == expected
      and report_of(client, bus).int_at("pair_count") == expected.size
  }

  expect bounds_of(client, home) == (102, 102)
  expect download(client, "/traces/1/latencies.csv")[1..] == ["0,102,102"]
  home
}

pub fn has_no_traces() -> Bool {
  test_db.rows("""
    select id::text from trace union all select trace_id::text from trace_file
    union all select trace_id::text from trace_pairs union all select id from st_jobs
    """)
    .is_empty()
}
