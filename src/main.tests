// These tests run the real server beside an empty database, on a simulated network and clock.
import json
import keys { FakeKeys }
import server/db { Schema }
import server/scenarios { TestClient, anonymous, as_user }
import server/test_db

with scenarios

const admin_token: Str = "the admin's token for tests"

// The test database accepts any client, so its password is empty.
pub fn test_keys() -> FakeKeys {
  FakeKeys.with_keys([("DATABASE_URL", "".bytes), ("ADMIN_TOKEN", admin_token.bytes)])
}

with Keys, KeyChecks = test_keys()

pub fn with_server(scene: fn()) { test_db.run(main, database.Migrations.steps, scene) }

fn with_token(name: Str, token: Str) -> TestClient {
  as_user(name).with_header("authorization", "Bearer {token}")
}

pub fn registrar() -> TestClient { with_token("registrar", admin_token) }

pub data Person { id: Int, client: TestClient }

pub fn add_person(name: Str, role: Str) -> Person {
  body = json.object().text("name", name).text("role", role).finish()
  id = registrar().post("/accounts", body).int_at("id")
  token = registrar().post("/accounts/{id}/token", "").text_at("token")
  Person { id, client: with_token(name, token) }
}

test "the registrar adds accounts, and a stranger can't" {
  with_server(() => {
    body = `{"name":"Ann","role":"student"}`
    expect registrar().post("/accounts", body).int_at("id") == 2
    expect registrar().post("/accounts", `{"name":"Ann","role":"dean"}`).status() == 400
    expect anonymous().post("/accounts", body).status() == 401
  })
}

test "only a registrar hands out tokens, and one that's replaced or revoked stops working" {
  with_server(() => {
    (clerk, adviser) = (add_person("clerk", "registrar"), add_person("ada", "adviser"))
    path = "/accounts/{adviser.id}/token"
    expect adviser.client.post(path, "").status() == 403
    expect clerk.client.post(path, "").status() == 201
    expect adviser.client.post(path, "").status() == 401

    expect registrar().delete("/accounts/{clerk.id}/token").status() == 204
    expect clerk.client.post(path, "").status() == 401
    expect registrar().post("/accounts/99/token", "").status() == 404
  })
}
