// Runs the real server for the tests in scenes/, beside a database of its own, on a simulated
// network and clock.
import keys { FakeKeys }
import sql { Sql }
import server/db { Schema }
import server/scenarios
import server/test_db

with scenarios

pub const admin_token: Str = "the admin's token for tests"

// The test database accepts any client, so its password is empty.
with Keys, KeyChecks =
  FakeKeys.with_keys([("DATABASE_URL", "".bytes), ("ADMIN_TOKEN", admin_token.bytes)])

pub fn with_server(scene: fn()) { with_rows([], scene) }

pub fn with_rows(inserts: [Sql], scene: fn()) {
  after_upgrade(database.Migrations.steps, inserts, scene)
}

// The rows are saved under the `earlier` migrations, and the server runs the rest as it starts.
pub fn after_upgrade(earlier: [db.Step], inserts: [Sql], scene: fn()) {
  test_db.run(main, earlier, inserts: inserts, scene)
}
