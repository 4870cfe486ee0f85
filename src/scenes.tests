// Steps for the tests that run the real server beside an empty database, on a simulated network
// and clock. The clock starts on 2027-03-01, just after 09:00 UTC.
import json
import keys { FakeKeys }
import server/db { Schema }
import server/scenarios { Reply, TestClient, as_user }
import server/test_db
import ./database
import ./main

const admin_token: Str = "the admin's token for tests"

// The test database accepts any client, so its password is empty.
pub fn server_keys() -> FakeKeys {
  FakeKeys.with_keys([("DATABASE_URL", "".bytes), ("ADMIN_TOKEN", admin_token.bytes)])
}

pub fn with_server(scene: fn()) { test_db.run(main.main, database.Migrations.steps, scene) }

pub fn with_token(name: Str, token: Str) -> TestClient {
  as_user(name).with_header("authorization", "Bearer {token}")
}

pub fn admin() -> TestClient { with_token("admin", admin_token) }

pub fn created_id(reply: Reply) -> Int {
  expect reply.status() == 201
  reply.int_at("id")
}

pub fn add_account(name: Str, role: Str) -> TestClient {
  body = json.object().put("name", name).put("role", role).finish()
  id = created_id(admin().post("/accounts", body))
  with_token(name, admin().post("/accounts/{id}/token", "").text_at("token"))
}

pub fn issue_token(by: TestClient, id: Int) -> TestClient {
  reply = by.post("/accounts/{id}/token", "")
  expect reply.status() == 201
  with_token("user {id}", reply.text_at("token"))
}

pub fn named(name: Str) -> Text { json.object().put("name", name).finish() }

pub fn register_city(name: Str) -> Int { created_id(admin().post("/cities", named(name))) }

// By default, a truck's waiting costs 100 kobo a minute.
pub fn truck_body(plate: Str, home_city_id: Int, rate: Int = 6000) -> Text {
  json.object()
    .put("plate", plate)
    .put("home_city_id", home_city_id)
    .put("waiting_kobo_per_hour", rate)
    .finish()
}

// The ids that `with_fleet` registers, along with trucks 1 and 2, whose home is Lagos.
pub const lagos = 1
pub const kano = 2
pub const abuja = 3
pub const cement_co = 1
pub const flour_co = 2

pub fn with_fleet(scene: fn()) {
  with_server(() => {
    for city in ["Lagos", "Kano", "Abuja"] { _ = register_city(city) }
    for name in ["Cement Co", "Flour Co"] {
      _ = created_id(admin().post("/customers", named(name)))
    }

    for plate in ["T1", "T2"] {
      _ = created_id(admin().post("/trucks", truck_body(plate, lagos)))
    }

    scene()
  })
}

pub fn set_waiting_rate(kobo_per_hour: Int) {
  expect admin().put("/trucks/1", truck_body("T1", lagos, kobo_per_hour)).status() == 200
}

// `hour` counts from the start of February 2027, in UTC.
pub fn at_hour(hour: Int) -> Moment { Moment.from_seconds(1_801_440_000) + 1h * hour }

pub fn leg_body(
  from: Int,
  to: Int,
  hour: Int,
  km: Int = 1000,
  truck: Int = 1,
  hours: Int = 2,
) -> Text {
  timed_body(from, to, "{at_hour(hour)}", "{at_hour(hour + hours)}", km, truck)
}

// A leg whose times are sent just as they're written, in any zone and however fine.
pub fn timed_body(
  from: Int,
  to: Int,
  departed_at: Str,
  arrived_at: Str,
  km: Int = 1000,
  truck: Int = 1,
) -> Text {
  json.object()
    .put("truck_id", truck)
    .put("from_city_id", from)
    .put("to_city_id", to)
    .put("km", km)
    .put("departed_at", departed_at)
    .put("arrived_at", arrived_at)
    .finish()
}

pub fn drive(
  client: TestClient,
  from: Int,
  to: Int,
  hour: Int,
  km: Int = 1000,
  truck: Int = 1,
) -> Int {
  created_id(client.post("/legs", leg_body(from, to, hour, km, truck)))
}

pub fn receipt(kobo: Int) -> Text { json.object().put("kobo", kobo).finish() }

pub fn buy_fuel(client: TestClient, leg: Int, kobo: Int) -> Int {
  created_id(client.post("/legs/{leg}/fuel", receipt(kobo)))
}

pub fn pay_toll(client: TestClient, leg: Int, kobo: Int) -> Int {
  created_id(client.post("/legs/{leg}/tolls", receipt(kobo)))
}

pub fn queue(client: TestClient, leg: Int, minutes: Int, customer: Int? = none) -> Int {
  body = json.object().put("minutes", minutes).put("customer_id", customer).finish()
  created_id(client.post("/legs/{leg}/waits", body))
}

pub fn shipment_body(customer: Int, first: Int, last: Int, price: Int, kg: Int = 10_000) -> Text {
  json.object()
    .put("customer_id", customer)
    .put("first_leg_id", first)
    .put("last_leg_id", last)
    .put("weight_kg", kg)
    .put("price_kobo", price)
    .finish()
}

// Adds `is_return` and `detour_km` to a shipment's body. Each is given as JSON.
pub fn marked(shipment: Str, is_return: Str = "null", detour_km: Str = "null") -> Text {
  shipment.trim_suffix("}") + ",\"is_return\":{is_return},\"detour_km\":{detour_km}}"
}

pub fn ship(
  client: TestClient,
  customer: Int,
  first: Int,
  last: Int,
  price: Int,
  kg: Int = 10_000,
) -> Int {
  created_id(client.post("/shipments", shipment_body(customer, first, last, price, kg)))
}

// A load to Kano at 120,000,000 kobo, and the empty drive home. Returns the two legs.
pub fn log_haul(driver: TestClient) -> (Int, Int) {
  (out, home) = (drive(driver, lagos, kano, hour: 0), drive(driver, kano, lagos, hour: 96))
  _ = ship(admin(), cement_co, out, out, price: 120_000_000, kg: 30_000)
  (out, home)
}

pub fn lane_profit() -> Int { admin().get("/reports/lanes").int_at("items.0.profit_kobo") }

// Each trip's km and empty km, oldest first, with a question mark if it's unfinished.
pub fn trips(query: Str = "") -> Text {
  listed = json.parse(admin().get("/trips{query}").body)
  shown = listed.at("items").items().map(trip => {
    mark = if trip.at("is_finished").bool() { "" } else { "?" }
    "{trip.at("km").int()}/{trip.at("empty_km").int()}{mark}"
  })

  shown.reversed().join(" ")
}
