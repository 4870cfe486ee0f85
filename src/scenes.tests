// Steps for the tests that run the real server beside an empty database, on a simulated network
// and clock. The clock starts on 2027-03-01, just after 09:00 UTC.
import json
import keys { FakeKeys }
import server/scenarios { Reply, TestClient, as_user }

const admin_token: Str = "the admin's token for tests"

// The test database accepts any client, so its password is empty.
pub fn server_keys() -> FakeKeys {
  FakeKeys.with_keys([("DATABASE_URL", "".bytes), ("ADMIN_TOKEN", admin_token.bytes)])
}

fn with_token(name: Str, token: Str) -> TestClient {
  as_user(name).with_header("authorization", "Bearer {token}")
}

pub fn admin() -> TestClient { with_token("admin", admin_token) }

pub fn created_id(reply: Reply) -> Int {
  expect reply.status() == 201
  reply.int_at("id")
}

pub fn add_account(name: Str, role: Str) -> TestClient {
  body = json.object().put("name", name).put("role", role).finish()
  id = created_id(admin().post("/accounts", body))
  with_token(name, admin().post("/accounts/{id}/token", "").text_at("token"))
}

pub fn named(name: Str) -> Text { json.object().put("name", name).finish() }

// A truck's waiting costs 100 kobo a minute.
pub fn truck_body(plate: Str, home_city_id: Int) -> Text {
  json.object()
    .put("plate", plate)
    .put("home_city_id", home_city_id)
    .put("waiting_kobo_per_hour", 6000)
    .finish()
}
