// Who may call, and that no account can see or change what another has.
import server/access_test { Customer }
import server/scenarios { TestClient, anonymous }
import server/two_worlds
import /src/main { with_server }
import ./helpers/calls {
  add_interface, add_member, add_trace, admin, axi_lite, move, overlapping, post_interface,
  reset_low, two_phase, upload, valid_ready, verdict_of, with_reset,
}
import ./helpers/files { levels }

with scenarios, main

test "only staff hand out tokens, and a new token ends the last one" {
  with_server(() => {
    ann = add_member("ann")
    expect post_interface(ann).status() == 201
    expect post_interface(anonymous()).status() == 401
    expect ann.post("/accounts/2/token", "").status() == 403
    expect admin().post("/accounts/2/token", "").status() == 201
    expect post_interface(ann).status() == 401
  })
}

fn set_up_member(name: Str) -> Customer {
  member = add_member(name)
  bus = add_interface(member)
  _ = add_interface(member, [with_reset, reset_low])
  for fields in [axi_lite, [two_phase], [valid_ready]] {
    _ = add_interface(member, fields + [overlapping])
  }

  for request in ["100", "010"] {
    id = add_trace(member, bus, levels(request, "001").csv(), "{name}.csv")
    _ = move(member, id, to: bus)
  }

  for list in ["/interfaces", "/interfaces/{bus}/traces"] {
    _ = member.get("{list}?after={member.get("{list}?limit=1").text_at("next")}")
  }

  Customer { people: [member], staff: [admin()], staff_only: ["/accounts/*"] }
}

// This finds each route by itself, and fails if one member can see or change another's data. If it
// can't make a request work, send that route one in the set-up.
test "each route keeps members apart" {
  set_time_limit(5m)
  access_test.run(with_server, set_up_member)
}

// The access test can't tell whose numbers a reply has, but these compare every byte. Bo has traces
// of his own, so that there's something for Ann's to be mixed into.
fn add_bo() -> TestClient {
  bo = add_member("bo")
  _ = add_trace(bo, add_interface(bo), levels("10001000", "00100001").csv())
  bo
}

test "nobody else can tell what's in Ann's trace" {
  set_time_limit(5m)
  (request, acknowledge) = each(("100000000", "000000001"), ("1000", "0101"))
  two_worlds.run(with_server, worlds => {
    (bo, ann) = (add_bo(), add_member("ann"))
    bus = add_interface(ann)
    _ = worlds.secretly_either(
      owner: ann,
      outsiders: [bo, anonymous()],
      () => verdict_of(ann, upload(ann, bus, levels("10", "10").csv(), "one.csv")),
      () => verdict_of(ann, upload(ann, bus, levels(request, acknowledge).csv(), "other.csv")),
    )
  })
}

test "nobody else can tell that Ann has an interface and a trace, except by a new id" {
  set_time_limit(5m)

  // Ids are counted across accounts (see NOTES.md). The test above has these two routes as well.
  adding_routes: List<Str> = ["POST /interfaces", "POST /interfaces/:id/traces"]
  two_worlds.run(with_server, except: adding_routes, worlds => {
    (bo, ann) = (add_bo(), add_member("ann"))
    _ = worlds.secretly(
      owner: ann,
      outsiders: [bo, anonymous()],
      () => verdict_of(ann, upload(ann, add_interface(ann), levels("10", "10").csv())),
    )
  })
}
