// The list of missing legs. Unless a test gives its times, a leg runs from 06:00 to 18:00 UTC on a
// day of December 2026.
import json
import keys { KeyChecks }
import tasks
import server/scenarios { TestClient, anonymous }
import ./access { Gap }
import ./scenes {
  abuja, add_account, admin, cement_co, created_id, kano, lagos, named, ship, truck_body,
  with_fleet,
}

with scenarios
with Keys, KeyChecks = scenes.server_keys()

fn morning(day: Int) -> Text { "2026-12-{day.zero_pad(2)}T06:00:00.000Z" }
fn evening(day: Int) -> Text { "2026-12-{day.zero_pad(2)}T18:00:00.000Z" }

fn entry(from: Int, to: Int, departed_at: Str, arrived_at: Str, truck: Int = 1) -> Text {
  json.object()
    .put("truck_id", truck)
    .put("from_city_id", from)
    .put("to_city_id", to)
    .put("km", 1000)
    .put("departed_at", departed_at)
    .put("arrived_at", arrived_at)
    .finish()
}

fn drive(client: TestClient, from: Int, to: Int, day: Int, truck: Int = 1) -> Int {
  created_id(client.post("/legs", entry(from, to, morning(day), evening(day), truck)))
}

fn add_city(name: Str) -> Int { created_id(admin().post("/cities", named(name))) }

// Returns each gap's cities, and then the legs before and after it.
fn listed(client: TestClient, query: Str = "") -> List<(Int, Int, Int?, Int)> {
  gaps = json.decode_strict<List<Gap>>(client.get("/gaps{query}").json_at("items"))
  gaps.map(gap => (gap.from_city_id, gap.to_city_id, gap.previous_leg_id, gap.next_leg_id))
}

// Logs a leg with just the cities and times that the client's first gap shows.
fn fill_first_gap(client: TestClient) {
  gaps = client.get("/gaps")
  body = entry(
    gaps.int_at("items.0.from_city_id"),
    gaps.int_at("items.0.to_city_id"),
    gaps.text_at("items.0.earliest_departure"),
    gaps.text_at("items.0.latest_arrival"),
    gaps.int_at("items.0.truck_id"),
  )
  expect client.post("/legs", body).status() == 201
}

// Leg 1 went from Lagos to Kano on day 1 with a load, and leg 2 from Abuja to Lagos on day 5.
pub fn expect_forgotten_leg(client: TestClient) {
  gap = json.object()
    .put("truck_id", 1)
    .put("from_city_id", kano)
    .put("to_city_id", abuja)
    .put("earliest_departure", "2026-12-01T18:00:00.000Z")
    .put("latest_arrival", "2026-12-05T06:00:00.000Z")
    .put("previous_leg_id", 1)
    .put("next_leg_id", 2)
    .finish()
  expect client.get("/gaps").json_at("items") == "[{gap}]"
  expect admin().get("/reports/lanes").int_at("items.size") == 0
}

test "a driver finds the leg that they forgot, and filling the gap brings the haul back" {
  with_fleet(() => {
    (musa, ada) = (add_account("musa", "driver"), add_account("ada", "dispatcher"))
    (out, back) = (drive(musa, lagos, kano, day: 1), drive(musa, abuja, lagos, day: 5))
    _ = ship(ada, cement_co, out, out, price: 120_000_000)
    for client in [musa, ada, admin()] { expect_forgotten_leg(client) }

    kaduna = add_city("Kaduna")
    onward = drive(musa, kano, kaduna, day: 2)
    for client in [musa, ada] {
      expect listed(client) == [(kaduna, abuja, some(onward), back)]
    }

    fill_first_gap(musa)
    for client in [musa, ada] { expect listed(client).is_empty() }
    lanes = admin().get("/reports/lanes")
    expect lanes.text_at("items.0.from_city") == "Lagos"
    expect lanes.text_at("items.0.to_city") == "Kano"

    expect musa.delete("/legs/{onward}").status() == 204
    for client in [musa, ada] {
      expect listed(client) == [(kano, kaduna, some(out), onward + 1)]
      expect client.get("/gaps").text_at("items.0.latest_arrival") == "2026-12-02T18:00:00.000Z"
    }
  })
}

test "there's a gap before a first leg that begins away from home, but none after a last leg" {
  with_fleet(() => {
    ada = add_account("ada", "dispatcher")
    only = drive(ada, kano, lagos, day: 3)
    expect listed(ada) == [(lagos, kano, none, only)]
    expect ada.get("/gaps").json_at("items.0.earliest_departure") == "null"
    expect ada.get("/gaps").json_at("items.0.previous_leg_id") == "null"

    expect ada.put("/legs/{only}", entry(lagos, kano, morning(3), evening(3))).status() == 200
    expect listed(ada).is_empty()
    expect ada.get("/trips").json_at("items.0.is_finished") == "false"

    // Each truck has its own home.
    expect admin().put("/trucks/2", truck_body("T2", abuja)).status() == 200
    other = drive(ada, lagos, abuja, day: 4, truck: 2)
    expect listed(ada) == [(abuja, lagos, none, other)]
  })
}

test "gaps between trips and after a yard move are listed latest first, in any order of entry" {
  is_reversed = each(false, true)
  with_fleet(() => {
    (ada, ibadan) = (add_account("ada", "dispatcher"), add_city("Ibadan"))
    var legs = [
      (lagos, kano, 1),
      (lagos, abuja, 5),
      (abuja, lagos, 6),
      (lagos, lagos, 7),
      (ibadan, lagos, 9),
    ]
    if is_reversed { legs.reverse() }
    var on_day = [0; 10]
    for (from, to, day) in legs { on_day[day] = drive(ada, from, to, day) }

    expect listed(ada)
      == [(lagos, ibadan, some(on_day[7]), on_day[9]), (kano, lagos, some(on_day[1]), on_day[5])]
    gaps = ada.get("/gaps")
    for i, (left_on, seen_on) in [(7, 9), (1, 5)] {
      expect gaps.text_at("items.{i}.earliest_departure") == evening(left_on)
      expect gaps.text_at("items.{i}.latest_arrival") == morning(seen_on)
    }
  })
}

test "a gap is listed even if it leaves no time to drive" {
  with_fleet(() => {
    ada = add_account("ada", "dispatcher")
    out = drive(ada, lagos, kano, day: 1)
    back = created_id(ada.post("/legs", entry(abuja, lagos, evening(1), morning(2))))
    expect listed(ada) == [(kano, abuja, some(out), back)]
    for field in ["earliest_departure", "latest_arrival"] {
      expect ada.get("/gaps").text_at("items.0.{field}") == "2026-12-01T18:00:00.000Z"
    }
  })
}

test "gaps are paged, and can be narrowed to one truck" {
  with_fleet(() => {
    ada = add_account("ada", "dispatcher")
    for n in 3..=102 {
      _ = created_id(admin().post("/trucks", truck_body("T{n}", lagos)))
    }

    var gaps = List<(Int, Int, Int?, Int)>()
    for truck in 1..=101 {
      gaps.push((lagos, kano, none, drive(ada, kano, lagos, 3, truck)))
    }

    expect listed(ada) == gaps[1..].reversed()
    expect listed(ada, "?after={ada.get("/gaps").text_at("next")}") == [gaps[0]]
    expect listed(ada, "?truck_id=7") == [gaps[6]]
    expect listed(ada, "?truck_id=102").is_empty() and listed(ada, "?truck_id=999").is_empty()
    expect ada.get("/gaps?truck_id=abc").status() == 400
    expect anonymous().get("/gaps").status() == 401
  })
}

test "gaps that are microseconds apart are paged in order, and can be filled at their times" {
  with_fleet(() => {
    for truck in [1, 2] {
      (left_at, seen_at) = ("2026-12-01T18:00:00.000007Z", "2026-12-05T06:00:00.00000{3 - truck}Z")
      _ = created_id(admin().post("/legs", entry(lagos, kano, morning(1), left_at, truck)))
      _ = created_id(admin().post("/legs", entry(abuja, lagos, seen_at, evening(5), truck)))
    }

    next = admin().get("/gaps?limit=1").text_at("next")
    expect listed(admin(), "?after={next}") == [(kano, abuja, some(3), 4)]
    for _ in 0..2 { fill_first_gap(admin()) }
    expect listed(admin()).is_empty()
  })
}

test "a driver sees no gap beside another's leg, and none in place of one" {
  with_fleet(() => {
    (musa, emeka) = (add_account("musa", "driver"), add_account("emeka", "driver"))
    first = drive(musa, abuja, kano, day: 1)
    last = drive(musa, abuja, lagos, day: 5)
    before_first: (Int, Int, Int?, Int) = (lagos, abuja, none, first)
    expect listed(musa) == [(kano, abuja, some(first), last), before_first]
    expect listed(emeka).is_empty()

    between = drive(emeka, kano, abuja, day: 3)
    expect listed(musa) == [before_first] and listed(admin()) == [before_first]

    expect emeka.put("/legs/{between}", entry(lagos, kano, morning(3), evening(3))).status() == 200
    expect listed(admin())
      == [(kano, abuja, some(between), last), (kano, lagos, some(first), between), before_first]
    for query in ["", "?truck_id=1"] {
      expect listed(musa, query) == [before_first] and listed(emeka, query).is_empty()
    }
  })
}

test "while two people fill parts of a gap at once, the list shows what's left of it" {
  with_fleet(() => {
    (musa, ada) = (add_account("musa", "driver"), add_account("ada", "dispatcher"))
    (out, back) = (drive(musa, lagos, kano, day: 1), drive(musa, abuja, lagos, day: 5))
    kaduna = add_city("Kaduna")
    (first, second, seen) = simulate(
      only: [],
      () => tasks.all(
        () => drive(musa, kano, kaduna, day: 2),
        () => drive(ada, kaduna, abuja, day: 3),
        () => listed(admin()),
      ),
    )

    expect seen.is_empty()
      or seen == [(kano, abuja, some(out), back)]
      or seen == [(kaduna, abuja, some(first), back)]
      or seen == [(kano, kaduna, some(out), second)]
    for client in [musa, ada] { expect listed(client).is_empty() }
  })
}
