// These tests run the real server beside an empty database, on a simulated network and clock.
import keys { FakeKeys }
import server/db { Schema }
import server/scenarios { TestClient, anonymous, as_user }
import server/test_db

with scenarios

const admin_token: Str = "the admin's token for tests"

// The test database accepts any client, so its password is empty.
with Keys, KeyChecks =
  FakeKeys.with_keys([("DATABASE_URL", "".bytes), ("ADMIN_TOKEN", admin_token.bytes)])

fn with_server(scene: fn()) { test_db.run(main, database.Migrations.steps, scene) }

fn admin() -> TestClient {
  as_user("admin").with_header("authorization", "Bearer {admin_token}")
}

test "the admin adds ships, each with its own name" {
  with_server(() => {
    expect anonymous().post("/ships", `{"name":"Aurora"}`).status() == 401
    expect admin().post("/ships", `{"name":"Aurora"}`).status() == 201
    expect admin().post("/ships", `{"name":"Aurora"}`).text_at("code") == "name_taken"
    expect admin().post("/ships", `{"name":""}`).status() == 400
  })
}
