// These tests run the real server beside an empty database, on a simulated network and clock.
import json
import keys { FakeKeys }
import server/db { Schema }
import server/scenarios { Reply, TestClient, anonymous, as_user }
import server/test_db

with scenarios

// The test database accepts any client, so its password is empty.
with Keys, KeyChecks = FakeKeys.with_keys([("DATABASE_URL", "".bytes)])

fn with_server(scene: fn()) { test_db.run(main, database.Migrations.steps, scene) }

const password: Str = "a password for tests"

fn credentials(organization: Str, name: Str, secret: Str = password) -> Text {
  json.object().put("organization", organization).put("name", name).put("password", secret).finish()
}

// ## Organizations and their staff

test "an organization's name is taken only once, whatever its case" {
  with_server(() => {
    expect anonymous().post("/organizations", credentials("acme", "ann")).status() == 201
    expect anonymous().post("/organizations", credentials("ACME", "eve")).status() == 409
    expect anonymous().post("/organizations", credentials("globex", "ann")).status() == 201
    expect anonymous().post("/organizations", credentials("a@b", "ann")).status() == 400
    expect test_db.rows("select name from st_member").size == 2
  })
}
