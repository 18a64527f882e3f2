// Deleting a trace or an interface, even while it's busy.
import multipart
import tasks
import server/scenarios { TestClient, becomes_true, kill, start, wait }
import server/test_db
import /src/main { with_server }
import ./helpers/calls {
  add_interface, add_member, add_trace, admin, bounds_of, ids_in, move, report_of, send_form,
  upload,
}
import ./helpers/checks { has_no_traces }
import ./helpers/files { csv_rows, levels }
import ./helpers/setups { while_locked, with_interface, with_three_traces }

with scenarios, main

test "deleting a trace takes it out of the bounds, and deleting an interface leaves nothing" {
  with_server(() => {
    ann = add_member("ann")
    bus = add_interface(ann)
    (_, slow) = (
      add_trace(ann, bus, levels("1000", "0100").csv()),
      add_trace(ann, bus, levels("1000", "0001").csv()),
    )
    expect bounds_of(ann, bus) == (1, 3)
    expect ann.delete("/traces/{slow}").status() == 204
    expect bounds_of(ann, bus) == (1, 1)
    expect ann.delete("/traces/{slow}").status() == 404

    expect ann.delete("/interfaces/{bus}").status() == 204
    expect report_of(ann, bus).status() == 404
    expect becomes_true(1m, has_no_traces)
  })
}

test "a trace that's deleted as soon as it's uploaded leaves nothing" {
  set_time_limit(5m)
  with_server(() => {
    ann = add_member("ann")
    bus = add_interface(ann)
    simulate(only: [], () => {
      expect ann.delete("/traces/{upload(ann, bus, levels("10", "01").csv())}").status() == 204
    })

    expect becomes_true(1m, has_no_traces)
  })
}

test "an upload that races its interface's deletion leaves nothing" {
  set_time_limit(5m)
  with_server(() => {
    ann = add_member("ann")
    (bus, content) = (add_interface(ann), levels("10", "01").csv())
    statuses = simulate(only: [], () => tasks.map_index(2, i => if i == 0 {
      send_form(ann, bus, [:file("trace", "a.csv", "", content)]).status()
    } else {
      ann.delete("/interfaces/{bus}").status()
    }))

    expect statuses == [202, 204] or statuses == [404, 204]
    expect becomes_true(1m, has_no_traces)
  })
}

test "an upload gets 202 or 404 and leaves nothing, wherever in it a deletion falls" {
  set_time_limit(5m)
  delay = 1ms * each(0..30)
  with_interface(() => {
    files = List.filled(4, multipart.Part.file("trace", "a.csv", "", "cycle,req,ack\n0,1,1"))
    _ = tasks.map_index(2, i => if i == 0 {
      expect send_form(admin(), 1, files).status() is 202 | 404
    } else {
      wait(delay)
      expect admin().delete("/interfaces/1").status() == 204
    })

    expect becomes_true(1m, has_no_traces)
  })
}

// Sends every route that names an interface or a trace, including those that are added later.
fn expect_gone(client: TestClient, bus: Int, trace_ids: [Int], other: Int) {
  for (method, pattern) in scenarios.served_routes() {
    ids: List<Int> = if pattern.starts_with("/traces/:id") { trace_ids } else { [bus] }
    if not pattern.contains(":id") or pattern.starts_with("/accounts") { continue }
    for id in ids {
      path = pattern.replace(":id", "{id}")
      reply = match (method[..], pattern.cut_last('/').1) {
        ("POST", some("traces")) => send_form(client, id, [:file("trace", "a", "", "")])
        ("POST", some("move")) => move(client, id, to: other)
        else => client.call(method, path, "")
      }

      expect reply.status() == 404
    }
  }

  listed = client.get("/interfaces")
  for n in 0..listed.int_at("items.size") { expect listed.int_at("items.{n}.id") != bus }
}

test "a deletion takes effect at once on every route, however long its traces stay busy" {
  with_three_traces((a, b, [first, second, third]) => {
    ids = [
      first,
      second,
      add_trace(admin(), a, csv_rows("0,0,1")),
      add_trace(admin(), a, csv_rows("?")),
    ]
    while_locked(:every_trace, () => {
      expect admin().with_timeout(1s).delete("/interfaces/{a}").status() == 204
      expect_gone(admin(), a, ids, other: b)
      expect move(admin(), third, to: a).status() == 404
      expect ids_in(admin(), b) == [third]
      kill()
    })

    start([])
    expect_gone(admin(), a, ids, other: b)
    expect becomes_true(5m, () => test_db.rows("select id from interface") == [["{b}"]])
    expect test_db.rows("select trace_id from trace_pairs") == [["{third}"]]
    expect bounds_of(admin(), b) == (3, 3)
  })
}
