// These tests run the real server beside an empty database, on a simulated network and clock.
import json
import keys { FakeKeys }
import tasks
import server/db { Schema }
import server/scenarios {
  Reply, TestClient, anonymous, as_user, becomes_true, day, kill, start, wait,
}
import server/test_db

with scenarios

const admin_token: Str = "the admin's token for tests"

// The test database accepts any client, so its password is empty.
with Keys, KeyChecks =
  FakeKeys.with_keys([("DATABASE_URL", "".bytes), ("ADMIN_TOKEN", admin_token.bytes)])

fn with_server(scene: fn()) { test_db.run(main, database.Migrations.steps, scene) }

fn with_token(name: Str, token: Str) -> TestClient {
  as_user(name).with_header("authorization", "Bearer {token}")
}

fn controller() -> TestClient { with_token("controller", admin_token) }

fn hire(name: Str, role: Role) -> TestClient {
  body = json.object().text("name", name).text("role", role.name).finish()
  id = controller().post("/accounts", body).int_at("id")
  with_token(name, controller().post("/accounts/{id}/token", "").text_at("token"))
}

test "only the controller hands out tokens, and a new token ends the last one" {
  with_server(() => {
    ann = hire("ann", :cook)
    expect ann.post("/accounts/2/token", "").status() == 403
    expect controller().post("/accounts/2/token", "").status() == 201
    expect ann.post("/accounts/2/token", "").status() == 401
  })
}

test "an ingredient's name is taken once" {
  with_server(() => {
    expect controller().post("/ingredients", `{"name":"carrot"}`).status() == 201
    expect controller().post("/ingredients", `{"name":"carrot"}`).status() == 409
    expect controller().post("/ingredients", `{"name":" "}`).status() == 400
  })
}
