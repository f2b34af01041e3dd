// These tests run the real server beside an empty database, on a simulated network and clock.
import keys { FakeKeys }
import server/db { Schema }
import server/scenarios { TestClient, anonymous, as_user }
import server/test_db

with scenarios

const admin_token: Str = "the admin's token for tests"

// The test database accepts any client, so its password is empty.
with Keys, KeyChecks =
  FakeKeys.with_keys([("DATABASE_URL", "".bytes), ("ADMIN_TOKEN", admin_token.bytes)])

fn with_server(scene: fn()) { test_db.run(main, database.Migrations.steps, scene) }

fn with_token(name: Str, token: Str) -> TestClient {
  as_user(name).with_header("authorization", "Bearer {token}")
}

fn registrar() -> TestClient { with_token("registrar", admin_token) }

test "the registrar adds accounts, and a stranger can't" {
  with_server(() => {
    body = `{"name":"Ann","role":"student"}`
    expect registrar().post("/accounts", body).int_at("id") == 2
    expect registrar().post("/accounts", `{"name":"Ann","role":"dean"}`).status() == 400
    expect anonymous().post("/accounts", body).status() == 401
  })
}
