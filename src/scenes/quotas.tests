// An account's limits on its interfaces and its traces.
import multipart
import sql { Sql }
import tasks
import server/scenarios
import /src/main { with_rows }
import ./helpers/calls {
  add_interface, add_member, admin, post_interface, report_of, send_form, upload,
}
import ./helpers/checks { expect_moved }
import ./helpers/files { levels }
import ./helpers/setups { while_locked }

with scenarios, main

// The admin has room for one more interface, and one more trace. These traces have no jobs, so they
// stay pending.
const nearly_full: Sql = """
  insert into interface (member_id, name, allows_overlap, request_signal, acknowledge_signal)
    select 1, 'bus', true, 'req', 'ack' from generate_series(1, 999);
  insert into trace (member_id, interface_id, file_name, verdict)
    select 1, 1 + n % 999, 'a.csv', jsonb_build_object('status', 'pending')
    from generate_series(1, 49999) n
  """

test "an account's quotas hold when requests race, and don't affect another's" {
  set_time_limit(5m)
  with_rows([nearly_full], () => {
    expect tasks.map_index(2, _ => post_interface(admin()).status()).sorted() == [201, 409]

    content = levels("10", "01").csv()
    file: multipart.Part = :file("trace", "a.csv", "", content)
    expect send_form(admin(), 1, [file, file]).text_at("code") == "quota"

    // The first round prepares the statements on each connection, so that the second keeps in step.
    expect tasks.map_index(4, _ => send_form(admin(), 1, [file, file]).status()) == [409; 4]
    expect tasks.map_index(4, _ => send_form(admin(), 1, [file]).status()).sorted()
      == [202, 409, 409, 409]

    ann = add_member("ann")
    _ = upload(ann, add_interface(ann), content)

    expect report_of(admin(), 2).int_at("traces.pending") == 51
    expect admin().get("/traces/1/latencies.csv").text_at("code") == "pending"
    expect_moved(admin(), 1, to: 3)  // A move uses no quota.
  })
}

test "a deletion frees its quotas at once, however long its traces stay busy" {
  set_time_limit(5m)
  with_rows([nearly_full], () => {
    last = add_interface(admin())
    files = List.filled(52, multipart.Part.file("trace", "a.csv", "", ""))
    while_locked(:every_trace, () => {
      expect admin().with_timeout(1s).delete("/interfaces/2").status() == 204  // It has 51 traces.
      expect post_interface(admin()).status() == 201
      expect post_interface(admin()).status() == 409
      expect send_form(admin(), last, files).status() == 202
      expect send_form(admin(), last, files[..1]).status() == 409
    })
  })
}
