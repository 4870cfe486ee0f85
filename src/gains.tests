// Worked examples of loads' own costs and gains, as a trip's statement and the returns and
// round-trip reports show them.
import keys { KeyChecks }
import tasks
import server/scenarios
import ./scenes {
  abuja, add_account, admin, buy_fuel, cement_co, created_id, drive, flour_co, kano, lagos,
  leg_body, marked, pay_toll, queue, register_city, set_waiting_rate, shipment_body, with_fleet,
}

with scenarios
with Keys, KeyChecks = scenes.server_keys()

fn load(customer: Int, first: Int, last: Int, price: Int) -> Text {
  shipment_body(customer, first, last, price, kg: 30_000)
}

fn cement(leg: Int = 1) -> Text { load(cement_co, leg, leg, 120_000_000) }
fn flour() -> Text { load(flour_co, 2, 2, 30_000_000) }

fn attach(body: Str) { _ = created_id(admin().post("/shipments", body)) }
fn correct(id: Int, body: Str) { expect admin().put("/shipments/{id}", body).status() == 200 }

// Drives 1,000 km to Kano and then home, and returns the first leg.
fn drive_to_kano(fuel: Int = 80_000_000, km_home: Int = 1000, hour: Int = 0) -> Int {
  out = drive(admin(), lagos, kano, hour)
  _ = drive(admin(), kano, lagos, hour + 10, km_home)
  _ = buy_fuel(admin(), out, fuel)
  out
}

// Whether each of the first trip's loads is a return load, and its own cost and gain.
pub fn loads() -> List<(Bool, Int, Int)> {
  listed = json.decode_strict<List<Gain>>(admin().get("/trips/1").json_at("loads"))
  expect listed.map(each => each.shipment_id).is_sorted()
  listed.map(each => (each.is_return, each.own_cost_kobo, each.gain_kobo))
}

// Returns each row's rank and lane, and then those of its fields.
fn report(name: Str, fields: Str) -> List<Text> {
  page = admin().get("/reports/{name}")
  List.filled_by(page.int_at("items.size"), i => {
    names = "rank from_city to_city {fields}"
    names.words().map(field => page.text_at("items.{i}.{field}")).join(" ")
  })
}

const own_figures: Str = "shipments revenue_kobo own_cost_kobo gain_kobo floor_kobo_per_shipment"

fn returns() -> List<Text> { report("returns", own_figures) }

fn round_trips() -> List<Text> {
  report("round-trips", "with_return profit_kobo break_even_kobo_per_shipment")
}

fn log_plain_return() {
  _ = drive_to_kano()
  attach(cement())
  attach(flour())
}

pub fn expect_plain_return() {
  expect loads() == [(false, 80_000_000, 30_000_000), (true, 0, 30_000_000)]
  expect returns() == ["1 Kano Lagos 1 30000000 0 30000000 0"]
  expect report("round-trips", own_figures)
    == ["1 Lagos Kano 1 120000000 80000000 30000000 80000000"]
  expect round_trips() == ["1 Lagos Kano 1 70000000 50000000"]
  expect report("lanes", "profit_kobo") == ["1 Lagos Kano 80000000", "2 Kano Lagos -10000000"]
}

test "a load home that caused nothing is all gain" {
  with_fleet(() => {
    log_plain_return()
    expect_plain_return()
    expect add_account("ada", "dispatcher").get("/trips/1").body == admin().get("/trips/1").body
  })
}

fn log_return_with_detour() {
  set_waiting_rate(500_000)
  _ = drive_to_kano(fuel: 84_000_000, km_home: 1100)
  _ = queue(admin(), leg: 2, minutes: 600, customer: flour_co)
  attach(cement())
  attach(marked(flour(), detour_km: "100"))
}

test "a return load pays for its detour and its gate, and follows late entries" {
  with_fleet(() => {
    log_return_with_detour()
    expect loads() == [(false, 80_000_000, 21_000_000), (true, 9_000_000, 21_000_000)]
    expect round_trips() == ["1 Lagos Kano 1 61000000 59000000"]

    _ = pay_toll(admin(), leg: 1, kobo: 2_100_000)
    expect loads() == [(false, 82_000_000, 20_900_000), (true, 9_100_000, 20_900_000)]
    expect round_trips() == ["1 Lagos Kano 1 58900000 61100000"]

    expect admin().put("/legs/2", leg_body(abuja, lagos, hour: 10, km: 1100)).status() == 200
    expect loads().is_empty() and returns().is_empty() and round_trips().is_empty()
  })
}

test "corrections and a driver's entries that are made at once all count" {
  with_fleet(() => {
    (musa, ada) = (add_account("musa", "driver"), add_account("ada", "dispatcher"))
    (out, back) = (drive(musa, lagos, kano, hour: 0), drive(musa, abuja, lagos, hour: 10))
    attach(load(cement_co, out, out, price: 1))
    attach(load(flour_co, back, back, price: 1))
    replies = tasks.map_index(5, i => match i {
      0 => musa.put("/legs/{back}", leg_body(kano, lagos, hour: 10, km: 1100))
      1 => musa.post("/legs/{out}/fuel", `{"kobo":84000000}`)
      2 => musa.post("/legs/{back}/waits", `{"minutes":50000,"customer_id":2}`)
      3 => ada.put("/shipments/1", cement())
      else => ada.put("/shipments/2", marked(flour(), detour_km: "100"))
    })

    expect replies.map(reply => reply.status()) == [200, 201, 201, 200, 200]
    expect loads() == [(false, 80_000_000, 21_000_000), (true, 9_000_000, 21_000_000)]
    expect round_trips() == ["1 Lagos Kano 1 61000000 59000000"]
  })
}

test "a lane's round trips include those that came home empty" {
  with_fleet(() => {
    log_return_with_detour()
    attach(cement(drive_to_kano(fuel: 80_000_000, hour: 20)))
    attach(cement(drive_to_kano(fuel: 80_000_001, hour: 40)))
    expect report("round-trips", own_figures)
      == ["1 Lagos Kano 3 360000000 240000001 21000000 80000001"]
    expect round_trips() == ["1 Lagos Kano 1 140999999 73000001"]
  })
}

test "a dispatcher's mark decides which load is the return load, while there's a main one" {
  with_fleet(() => {
    log_plain_return()
    correct(2, marked(flour(), "false"))
    expect loads() == [(false, 40_000_000, 0), (false, 40_000_000, 0)]
    expect returns().is_empty()
    expect round_trips()
      == ["1 Lagos Kano 0 80000000 40000000", "2 Kano Lagos 0 -10000000 40000000"]

    correct(1, marked(cement(), "true"))
    expect loads() == [(true, 0, 120_000_000), (false, 80_000_000, 120_000_000)]
    expect returns() == ["1 Lagos Kano 1 120000000 0 120000000 0"]
    expect round_trips() == ["1 Kano Lagos 1 70000000 0"]

    expect admin().delete("/shipments/2").status() == 204
    expect admin().get("/shipments").json_at("items.0.is_return") == "true"
    expect loads() == [(false, 80_000_000, 0)]
    expect returns().is_empty() and round_trips() == ["1 Lagos Kano 0 40000000 80000000"]
  })
}

test "a return load's loss is shared among the main loads" {
  with_fleet(() => {
    ibadan = register_city("Ibadan")
    _ = buy_fuel(admin(), drive(admin(), lagos, ibadan, hour: 0, km: 100), 1000)
    _ = drive(admin(), ibadan, kano, hour: 10, km: 200)
    _ = drive(admin(), kano, lagos, hour: 20, km: 400)
    attach(load(cement_co, 1, 1, price: 500))
    attach(load(cement_co, 1, 2, price: 900))
    attach(marked(load(flour_co, 3, 3, price: 35), detour_km: "100"))
    expect loads() == [(false, 215, -27), (false, 643, -80), (true, 142, -107)]
    expect round_trips() == ["1 Lagos Ibadan 1 258 242", "2 Lagos Kano 1 177 723"]
  })
}

test "detours that add up to more than the trip share its costs" {
  with_fleet(() => {
    _ = drive_to_kano()
    attach(marked(cement(), detour_km: "500"))
    attach(marked(flour(), detour_km: "1000"))
    attach(marked(load(flour_co, 2, 2, price: 10_000_000), detour_km: "2000"))
    expect loads().map(each => each.1) == [1, 26_666_666, 53_333_333]
    expect returns() == ["1 Kano Lagos 2 40000000 79999999 -39999999 40000000"]
    expect round_trips() == ["1 Lagos Kano 1 80000000 40000000"]
  })
}

test "a load that gets off before home is a return load only while it's marked" {
  with_fleet(() => {
    ibadan = register_city("Ibadan")
    _ = buy_fuel(admin(), drive(admin(), lagos, kano, hour: 0), 80_000_000)
    _ = drive(admin(), kano, ibadan, hour: 10, km: 870)
    _ = drive(admin(), ibadan, lagos, hour: 20, km: 130)
    attach(cement())
    attach(flour())
    expect_two_main_loads()

    correct(2, marked(flour(), "true"))
    expect loads()[1] == (true, 0, 30_000_000)
    expect returns() == ["1 Kano Ibadan 1 30000000 0 30000000 0"]

    correct(2, flour())
    expect_two_main_loads()
  })
}

fn expect_two_main_loads() {
  expect loads() == [(false, 42_780_749, 0), (false, 37_219_251, 0)]
  expect returns().is_empty()
}

test "an odd kobo of a gain or a loss goes to the earlier of two shares that rounding cost the same" {
  // The return load's own cost is 500, so the exact shares are 25.5 and 76.5.
  sign = each(1, -1)
  (weights, shares) = each(([1, 3], [26, 76]), ([3, 1], [77, 25]))
  with_fleet(() => {
    _ = drive_to_kano(fuel: 1000)
    attach(marked(load(flour_co, 2, 2, price: 500 + sign * 102), detour_km: "1000"))
    for kg in weights { attach(shipment_body(cement_co, 1, 1, 0, kg)) }
    expect loads().map(each => sign * each.2) == [102, shares[0], shares[1]]
  })
}

test "both reports are for managers, and refuse dates that are out of order" {
  path = each("/reports/returns", "/reports/round-trips")
  with_fleet(() => {
    for role in ["dispatcher", "driver"] {
      expect add_account(role, role).get(path).status() == 403
    }

    manager = add_account("ada", "manager")
    expect manager.get(path).status() == 200
    expect manager.get("{path}?from=2026-12-02&to=2026-12-01").status() == 400
  })
}

test "in both reports, lanes that tie share a rank, which paging doesn't change" {
  (name, city) = each(("returns", "from_city_id"), ("round-trips", "to_city_id"))
  with_fleet(() => {
    jos = register_city("Jos")
    for n, (to, price) in [(abuja, 200), (jos, 100), (kano, 200)] {
      for leg in [drive(admin(), lagos, to, 20 * n), drive(admin(), to, lagos, 20 * n + 10)] {
        attach(load(cement_co, leg, leg, price))
      }
    }

    var after = ""
    for (rank, id) in [(1, kano), (1, abuja), (3, jos)] {
      page = admin().get("/reports/{name}?limit=1&after={after}")
      expect page.int_at("items.0.rank") == rank and page.int_at("items.0.{city}") == id
      if id == jos { expect not page.contains(`"next":"`) } else { after = page.text_at("next") }
    }
  })
}
