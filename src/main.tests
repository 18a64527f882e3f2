// These tests run the real server beside an empty database, on a simulated network and clock.
import json
import keys { FakeKeys }
import tasks
import server/access_test { Customer }
import server/db { Schema }
import server/scenarios {
  Reply, TestClient, anonymous, as_user, becomes_true, day, kill, start, wait,
}
import server/test_db

with scenarios

const admin_token: Str = "the admin's token for tests"

// The test database accepts any client, so its password is empty.
with Keys, KeyChecks =
  FakeKeys.with_keys([("DATABASE_URL", "".bytes), ("ADMIN_TOKEN", admin_token.bytes)])

fn with_server(scene: fn()) { test_db.run(main, database.Migrations.steps, scene) }

fn with_token(name: Str, token: Str) -> TestClient {
  as_user(name).with_header("authorization", "Bearer {token}")
}

fn admin() -> TestClient { with_token("admin", admin_token) }

fn add_member(name: Str) -> TestClient {
  body = json.object().text("name", name).text("role", "member").finish()
  id = admin().post("/accounts", body).int_at("id")
  with_token(name, admin().post("/accounts/{id}/token", "").text_at("token"))
}

fn add_interface(client: TestClient, allows_overlap: Bool = false) -> Int {
  body = json.object().put("name", "{client.name}'s bus").put("allows_overlap", allows_overlap)
  client.post("/interfaces", body.finish()).int_at("id")
}

test "only staff hand out tokens, and a new token ends the last one" {
  with_server(() => {
    (ann, body) = (add_member("ann"), `{"name":"bus","allows_overlap":false}`)
    expect ann.post("/interfaces", body).status() == 201
    expect anonymous().post("/interfaces", body).status() == 401
    expect ann.post("/accounts/2/token", "").status() == 403
    expect admin().post("/accounts/2/token", "").status() == 201
    expect ann.post("/interfaces", body).status() == 401
  })
}

test "an interface has to say whether requests may overlap, and name different signals" {
  with_server(() => {
    ann = add_member("ann")
    added = ann.post("/interfaces", `{"name":"bus","allows_overlap":true}`)
    expect added.text_at("request_signal") == "req" and added.text_at("acknowledge_signal") == "ack"
    for body in [
      `{"name":"bus"}`,
      `{"name":"","allows_overlap":true}`,
      `{"name":"bus","allows_overlap":true,"request_signal":""}`,
      `{"name":"bus","allows_overlap":true,"request_signal":"ack"}`,
    ] {
      expect ann.post("/interfaces", body).status() == 400
    }
  })
}

fn set_up_member(name: Str) -> Customer {
  member = add_member(name)
  _ = add_interface(member)
  Customer { people: [member] }
}

// This finds each route by itself, and fails if one member can see or change another's data. If it
// can't make a request work, send that route one in the set-up.
test "each route keeps members apart" {
  set_time_limit(5m)
  access_test.run(with_server, set_up_member, [
    :untested("/accounts/*"),  // Only staff can call these.
  ])
}
