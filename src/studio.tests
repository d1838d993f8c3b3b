// Helpers for the scenes, which run the real server beside an empty database, on a simulated
// network and clock.
import json
import server/db { Schema }
import server/scenarios { TestClient, as_user }
import server/test_db
import ./database
import ./main

const admin_token: Str = "the-admin-token-for-tests"

pub fn with_server(scene: fn()) {
  test_db.run(main.main, database.Migrations.steps, settings: ["ADMIN_TOKEN={admin_token}"], scene)
}

fn with_token(name: Str, token: Str) -> TestClient {
  as_user(name).with_header("authorization", "Bearer {token}")
}

pub fn tutor() -> TestClient { with_token("admin", admin_token) }

pub data User { id: Int, client: TestClient }

pub fn enroll(name: Str, role: Str = "student") -> User {
  body = json.object().put("name", name).put("role", role).finish()
  id = tutor().post("/people", body).int_at("id")
  User { id, client: with_token(name, tutor().post("/people/{id}/token", "").text_at("token")) }
}
