// These tests run the real server beside an empty database, on a simulated network and clock.
import json
import keys { FakeKeys }
import server/db { Schema }
import server/scenarios { TestClient, anonymous, as_user }
import server/test_db

with scenarios

const admin_token: Str = "the admin's token for tests"

// The test database accepts any client, so its password is empty.
with Keys, KeyChecks =
  FakeKeys.with_keys([("DATABASE_URL", "".bytes), ("ADMIN_TOKEN", admin_token.bytes)])

fn with_server(scene: fn()) { test_db.run(main, database.Migrations.steps, scene) }

fn with_token(name: Str, token: Str) -> TestClient {
  as_user(name).with_header("authorization", "Bearer {token}")
}

fn admin() -> TestClient { with_token("admin", admin_token) }

fn named(name: Str) -> Text { json.object().put("name", name).finish() }

// ## Classes and people

test "only the admin adds a class" {
  with_server(() => {
    expect admin().post("/classes", named("Year 5")).text_at("name") == "Year 5"
    expect admin().post("/classes", named(" ")).status() == 400
    expect anonymous().post("/classes", named("Year 6")).status() == 401
    expect with_token("guess", "not the token").post("/classes", named("Year 6")).status() == 401
  })
}
