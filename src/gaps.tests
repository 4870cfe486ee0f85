import keys { KeyChecks }
import tasks
import server/scenarios { TestClient, anonymous }
import ./scenes {
  abuja, add_account, admin, at_hour, cement_co, created_id, drive, kano, lagos, leg_body,
  register_city, ship, timed_body, truck_body, with_fleet,
}

with scenarios
with Keys, KeyChecks = scenes.server_keys()

// Returns each gap's cities, and then the legs before and after it.
fn listed(client: TestClient, query: Str = "") -> List<(Int, Int, Int?, Int)> {
  gaps = json.decode_strict<List<Gap>>(client.get("/gaps{query}").json_at("items"))
  gaps.map(gap => (gap.from_city_id, gap.to_city_id, gap.previous_leg_id, gap.next_leg_id))
}

// Logs a leg with just the cities and times that the client's first gap shows.
fn fill_first_gap(client: TestClient) {
  gaps = client.get("/gaps")
  body = timed_body(
    gaps.int_at("items.0.from_city_id"),
    gaps.int_at("items.0.to_city_id"),
    gaps.text_at("items.0.earliest_departure"),
    gaps.text_at("items.0.latest_arrival"),
    truck: gaps.int_at("items.0.truck_id"),
  )
  expect client.post("/legs", body).status() == 201
}

// Leg 1 went from Lagos to Kano on day 1 with a load, and leg 2 from Abuja to Lagos on day 5.
pub fn expect_forgotten_leg(client: TestClient) {
  gap = json.object()
    .put("truck_id", 1)
    .put("from_city_id", kano)
    .put("to_city_id", abuja)
    .put("earliest_departure", "2027-02-01T12:00:00.000Z")
    .put("latest_arrival", "2027-02-03T02:00:00.000Z")
    .put("previous_leg_id", 1)
    .put("next_leg_id", 2)
    .finish()
  expect client.get("/gaps").json_at("items") == "[{gap}]"
  expect admin().get("/reports/lanes").int_at("items.size") == 0
}

test "a driver finds the leg that they forgot, and filling the gap brings the haul back" {
  with_fleet(() => {
    (musa, ada) = (add_account("musa", "driver"), add_account("ada", "dispatcher"))
    (out, back) = (drive(musa, lagos, kano, hour: 10), drive(musa, abuja, lagos, hour: 50))
    _ = ship(ada, cement_co, out, out, price: 120_000_000)
    for client in [musa, ada, admin()] { expect_forgotten_leg(client) }

    kaduna = register_city("Kaduna")
    onward = drive(musa, kano, kaduna, hour: 20)
    for client in [musa, ada] {
      expect listed(client) == [(kaduna, abuja, some(onward), back)]
    }

    fill_first_gap(musa)
    for client in [musa, ada] { expect listed(client).is_empty() }
    lanes = admin().get("/reports/lanes")
    expect lanes.text_at("items.0.from_city") == "Lagos"
    expect lanes.text_at("items.0.to_city") == "Kano"

    expect musa.delete("/legs/{onward}").status() == 204
    for client in [musa, ada] {
      expect listed(client) == [(kano, kaduna, some(out), onward + 1)]
      expect client.get("/gaps").text_at("items.0.latest_arrival") == "2027-02-01T22:00:00.000Z"
    }
  })
}

test "there's a gap before a first leg that begins away from home, but none after a last leg" {
  with_fleet(() => {
    ada = add_account("ada", "dispatcher")
    only = drive(ada, kano, lagos, hour: 30)
    expect listed(ada) == [(lagos, kano, none, only)]
    expect ada.get("/gaps").json_at("items.0.earliest_departure") == "null"
    expect ada.get("/gaps").json_at("items.0.previous_leg_id") == "null"

    expect ada.put("/legs/{only}", leg_body(lagos, kano, hour: 30)).status() == 200
    expect listed(ada).is_empty()
    expect ada.get("/trips").json_at("items.0.is_finished") == "false"

    // Each truck has its own home.
    expect admin().put("/trucks/2", truck_body("T2", abuja)).status() == 200
    other = drive(ada, lagos, abuja, hour: 40, truck: 2)
    expect listed(ada) == [(abuja, lagos, none, other)]
  })
}

test "gaps between trips and after a yard move are listed latest first, in any order of entry" {
  is_reversed = each(false, true)
  with_fleet(() => {
    (ada, ibadan) = (add_account("ada", "dispatcher"), register_city("Ibadan"))
    var legs = [
      (lagos, kano, 10),
      (lagos, abuja, 50),
      (abuja, lagos, 60),
      (lagos, lagos, 70),
      (ibadan, lagos, 90),
    ]
    if is_reversed { legs.reverse() }
    var leg_at = [0; 100]
    for (from, to, hour) in legs { leg_at[hour] = drive(ada, from, to, hour) }

    expect listed(ada) == [
      (lagos, ibadan, some(leg_at[70]), leg_at[90]),
      (kano, lagos, some(leg_at[10]), leg_at[50]),
    ]
    gaps = ada.get("/gaps")
    for i, (left_at, seen_at) in [(72, 90), (12, 50)] {
      expect gaps.json_at("items.{i}.earliest_departure") == json.encode(at_hour(left_at))
      expect gaps.json_at("items.{i}.latest_arrival") == json.encode(at_hour(seen_at))
    }
  })
}

test "a gap is listed even if it leaves no time to drive" {
  with_fleet(() => {
    ada = add_account("ada", "dispatcher")
    out = drive(ada, lagos, kano, hour: 10)
    back = drive(ada, abuja, lagos, hour: 12)
    expect listed(ada) == [(kano, abuja, some(out), back)]
    for field in ["earliest_departure", "latest_arrival"] {
      expect ada.get("/gaps").text_at("items.0.{field}") == "2027-02-01T12:00:00.000Z"
    }
  })
}

test "gaps are paged, and can be narrowed to one truck" {
  with_fleet(() => {
    ada = add_account("ada", "dispatcher")
    for n in 3..=102 {
      _ = created_id(admin().post("/trucks", truck_body("T{n}", lagos)))
    }

    var gaps = List<(Int, Int, Int?, Int)>()
    for truck in 1..=101 {
      gaps.push((lagos, kano, none, drive(ada, kano, lagos, hour: 30, truck: truck)))
    }

    expect listed(ada) == gaps[1..].reversed()
    expect listed(ada, "?after={ada.get("/gaps").text_at("next")}") == [gaps[0]]
    expect listed(ada, "?truck_id=7") == [gaps[6]]
    expect listed(ada, "?truck_id=102").is_empty() and listed(ada, "?truck_id=999").is_empty()
    expect ada.get("/gaps?truck_id=abc").status() == 400
    expect anonymous().get("/gaps").status() == 401
  })
}

test "gaps that are microseconds apart are paged in order, and can be filled at their times" {
  with_fleet(() => {
    for truck in [1, 2] {
      (left_at, seen_at) = ("2027-02-01T12:00:00.000007Z", "2027-02-03T02:00:00.00000{3 - truck}Z")
      out = timed_body(lagos, kano, "{at_hour(10)}", left_at, truck: truck)
      back = timed_body(abuja, lagos, seen_at, "{at_hour(52)}", truck: truck)
      for body in [out, back] { _ = created_id(admin().post("/legs", body)) }
    }

    next = admin().get("/gaps?limit=1").text_at("next")
    expect listed(admin(), "?after={next}") == [(kano, abuja, some(3), 4)]
    for _ in 0..2 { fill_first_gap(admin()) }
    expect listed(admin()).is_empty()
  })
}

test "a driver sees no gap beside another's leg, and none in place of one" {
  with_fleet(() => {
    (musa, emeka) = (add_account("musa", "driver"), add_account("emeka", "driver"))
    first = drive(musa, abuja, kano, hour: 10)
    last = drive(musa, abuja, lagos, hour: 50)
    before_first: (Int, Int, Int?, Int) = (lagos, abuja, none, first)
    expect listed(musa) == [(kano, abuja, some(first), last), before_first]
    expect listed(emeka).is_empty()

    between = drive(emeka, kano, abuja, hour: 30)
    expect listed(musa) == [before_first] and listed(admin()) == [before_first]

    expect emeka.put("/legs/{between}", leg_body(lagos, kano, hour: 30)).status() == 200
    expect listed(admin())
      == [(kano, abuja, some(between), last), (kano, lagos, some(first), between), before_first]
    for query in ["", "?truck_id=1"] {
      expect listed(musa, query) == [before_first] and listed(emeka, query).is_empty()
    }
  })
}

test "while two people fill parts of a gap at once, the list shows what's left of it" {
  with_fleet(() => {
    (musa, ada) = (add_account("musa", "driver"), add_account("ada", "dispatcher"))
    (out, back) = (drive(musa, lagos, kano, hour: 10), drive(musa, abuja, lagos, hour: 50))
    kaduna = register_city("Kaduna")
    (first, second, seen) = simulate(
      only: [],
      () => tasks.all(
        () => drive(musa, kano, kaduna, hour: 20),
        () => drive(ada, kaduna, abuja, hour: 30),
        () => listed(admin()),
      ),
    )

    expect seen.is_empty()
      or seen == [(kano, abuja, some(out), back)]
      or seen == [(kaduna, abuja, some(first), back)]
      or seen == [(kano, kaduna, some(out), second)]
    for client in [musa, ada] { expect listed(client).is_empty() }
  })
}
