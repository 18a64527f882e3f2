// The server starts on a database that an older build wrote.
import sql { Sql }
import server/scenarios
import /src/main { after_upgrade }
import ./helpers/calls {
  acknowledge_low, admin, bounds_of, download, field, pairs_in, pipelined, post_interface,
  report_of, request_low, unpaired_in, upload, verdict_of,
}
import ./helpers/checks { expect_conflict, expect_moved }
import ./helpers/files { dropped_request }
import ./helpers/saved_rows { interface_row, migrations_before, trace_rows }

with scenarios, main

test "what was saved before resets were read has no reset, and nothing cancelled" {
  saved = [interface_row(allows_overlap: true), trace_rows(unanswered_count: 1)]
  after_upgrade(migrations_before(column: "reset_signal"), saved, () => {
    listed = admin().get("/interfaces")
    expect listed.json_at("items.0.reset_signal") == "null"
    expect listed.json_at("items.0.reset_active_low") == "false"
    expect unpaired_in(admin().get("/traces/1")) == "0 cancelled, 1 unanswered"
    expect unpaired_in(report_of(admin(), 1)) == "0 cancelled, 1 unanswered"
    expect bounds_of(admin(), 1) == (102, 102)
    expect download(admin(), "/interfaces/1/traces.csv")[1..]
      == ["1,old.csv,accepted,1,1,102,102,,,,0"]
    expect pairs_in(admin(), verdict_of(admin(), upload(admin(), 1, dropped_request)))
      == ["0,102,102"]
  })
}

test "an interface shows how its handshake works, and a saved one has the defaults" {
  saved = [interface_row(allows_overlap: false)]
  after_upgrade(migrations_before(column: "request_active_low"), saved, () => {
    for n, (name, default, given) in [
      ("request_active_low", "false", request_low),
      ("acknowledge_active_low", "false", acknowledge_low),
      ("handshake", `"rising"`, pipelined),
      ("request_ready_signal", "null", field("request_ready_signal", "go")),
      ("acknowledge_ready_signal", "null", field("acknowledge_ready_signal", "go")),
    ] {
      expect admin().get("/interfaces").json_at("items.0.{name}") == default
      expect post_interface(admin()).json_at(name) == default
      fields: List<Text> = if name.contains("ready") { [pipelined, given] } else { [given] }
      added = post_interface(admin(), fields)
      expect given == "\"{name}\":{added.json_at(name)}"
      expect admin().get("/interfaces").json_at("items.{2 * n + 2}") == added.body
    }
  })
}

// Interfaces 1 and 2 forbid and allow overlap, and so do 3 and 4, under valid/ready. A trace's name
// says whether it can move between the two.
const saved_before_moves: Sql = """
  insert into interface
    (member_id, name, allows_overlap, request_signal, acknowledge_signal, handshake)
    select 1, 'bus', n % 2 = 0, 'req', 'ack', case when n > 2 then 'valid_ready' else 'rising' end
    from generate_series(1, 4) n;
  insert into trace (member_id, interface_id, file_name, verdict)
    select 1, bus, name, jsonb_build_object('status', 'rejected', 'reason', reason, 'cycle', 5)
    from (values (1, 'moves', 'unexpected_acknowledge'), (1, 'stays', 'overlapping_request'),
      (2, 'stays', 'unexpected_acknowledge'), (4, 'moves', 'withdrawn_request')
    ) old (bus, name, reason);
  with old (id, bus, name, requests, unanswered, cancelled) as (
    values (5, 1, 'moves', array[0, 2, 4], 1, 1), (6, 4, 'moves', array[0, 3, 6], 1, 1),
      (7, 2, 'moves', array[0, 2, 4], 0, 0), (8, 2, 'moves', array[0, 2, 4], 0, null),
      (9, 2, 'stays', array[0, 1, 4], 0, 0), (10, 2, 'stays', array[0, 2, 3], 0, 0),
      (11, 2, 'stays', array[0, 2, 4], 1, 0), (12, 2, 'stays', array[0, 2, 4], 0, 1)
  ), added as (
    insert into trace (id, member_id, interface_id, file_name, verdict)
    select id, 1, bus, name, jsonb_strip_nulls(jsonb_build_object('status', 'accepted',
      'pair_count', 3, 'unanswered_count', unanswered, 'cancelled_count', cancelled,
      'fastest', pair, 'slowest', pair))
    from old, jsonb_build_object('request_cycle', 0, 'acknowledge_cycle', 2, 'latency', 2) pair)
  insert into trace_pairs (member_id, trace_id, request_cycles, acknowledge_cycles)
    select 1, id, requests, array[2, requests[2] + 2, requests[3] + 2] from old
  """

test "a trace from before moves only changes its rule on overlap if it's known to have none" {
  after_upgrade(migrations_before(column: "may_overlap"), [saved_before_moves], () => {
    for id in 1..=12 {
      trace = admin().get("/traces/{id}")
      bus = trace.int_at("interface_id")
      other = if bus % 2 == 0 { bus - 1 } else { bus + 1 }
      if trace.text_at("file_name") == "moves" {
        for to in [other, bus] { expect_moved(admin(), id, to) }
      } else {
        expect_conflict(admin(), id, to: other, "other_overlap_rule")
      }
    }
  })
}
