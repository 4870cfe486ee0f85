import keys { KeyChecks }
import server/scenarios { Reply }
import ./scenes {
  abuja, add_account, admin, buy_fuel, cement_co, created_id, drive, flour_co, kano, lagos,
  log_haul, named, queue, register_city, set_waiting_rate, ship, shipment_body, with_fleet,
}

with scenarios
with Keys, KeyChecks = scenes.server_keys()

test break_even {
  900, 3, 1          => 300
  901, 3, 1          => 301
  0, 3, 1            => 0
  1000, 30_000, 1000 => 34
}

// Drives out of Lagos with a load of cement, and home empty. It ends 12 hours after `hour`.
fn deliver(to: Int, hour: Int, price: Int, fuel: Int) {
  out = drive(admin(), lagos, to, hour)
  _ = ship(admin(), cement_co, out, out, price)
  _ = buy_fuel(admin(), drive(admin(), to, lagos, hour + 10), fuel)
}

fn lanes(query: Str = "") -> List<Text> {
  listed = json.decode<List<LaneProfit>>(admin().get("/reports/lanes{query}").json_at("items"))
  listed.map(lane => {
    ends = lane.ends.value
    "{lane.rank} {ends.from_city}-{ends.to_city} {lane.figures.value.profit_kobo}"
  })
}

test "a lane that pays more can rank lower, once it's charged for coming home empty" {
  with_fleet(() => {
    deliver(kano, hour: 0, price: 9000, fuel: 8001)
    (out, back) = (drive(admin(), lagos, abuja, hour: 20), drive(admin(), abuja, lagos, hour: 30))
    _ = buy_fuel(admin(), out, 8000)
    _ = queue(admin(), back, minutes: 5, customer: flour_co)
    _ = ship(admin(), cement_co, out, out, price: 7000)
    _ = ship(admin(), flour_co, back, back, price: 3000)
    expect lanes() == ["1 Lagos-Abuja 3000", "2 Lagos-Kano 999", "3 Abuja-Lagos -1500"]

    report = admin().get("/reports/lanes")
    expect report.int_at("items.1.empty_kobo") == 4001 and report.int_at("items.2.gate_kobo") == 500
    expect report.int_at("items.1.break_even_kobo_per_shipment") == 8001
    expect report.int_at("items.1.break_even_kobo_per_tonne") == 801
    expect add_account("ada", "dispatcher").get("/reports/lanes").status() == 403
  })
}

test "an unfinished trip leaves the ranking as it was" {
  with_fleet(() => {
    deliver(kano, hour: 0, price: 500, fuel: 100)
    deliver(abuja, hour: 20, price: 400, fuel: 100)
    before = admin().get("/reports/lanes").body
    out = drive(admin(), lagos, abuja, hour: 40)
    _ = ship(admin(), cement_co, out, out, price: 9000)
    _ = buy_fuel(admin(), out, 50)
    expect admin().get("/reports/lanes").body == before

    back = drive(admin(), abuja, lagos, hour: 50)
    expect lanes() == ["1 Lagos-Abuja 9250", "2 Lagos-Kano 400"]
    expect admin().delete("/legs/{back}").status() == 204
    expect admin().get("/reports/lanes").body == before
  })
}

test "lanes that tie share a rank, which paging doesn't change" {
  with_fleet(() => {
    deliver(abuja, hour: 0, price: 500, fuel: 100)
    deliver(kano, hour: 20, price: 500, fuel: 100)
    deliver(lagos, hour: 40, price: 300, fuel: 100)
    expect lanes("?limit=1") == ["1 Lagos-Kano 400"]
    next = admin().get("/reports/lanes?limit=1").text_at("next")
    expect lanes("?after={next}") == ["1 Lagos-Abuja 400", "3 Lagos-Lagos 300"]
  })
}

test "a lane isn't skipped because another one fell past it between two pages" {
  with_fleet(() => {
    deliver(abuja, hour: 0, price: 900, fuel: 100)
    deliver(kano, hour: 20, price: 500, fuel: 100)
    expect lanes("?limit=1") == ["1 Lagos-Abuja 800"]
    next = admin().get("/reports/lanes?limit=1").text_at("next")
    _ = buy_fuel(admin(), leg: 1, kobo: 700)
    expect lanes("?after={next}") == ["1 Lagos-Kano 400", "2 Lagos-Abuja 100"]
  })
}

// Each row's destination or customer.
fn ids_in(page: Reply, field: Str) -> List<Int> {
  List.filled_by(page.int_at("items.size"), i => page.int_at("items.{i}.{field}"))
}

// Shipment n rides on leg 2n - 1, for customer n.
fn set_price(n: Int, price: Int) {
  out = 2 * n - 1
  expect admin().put("/shipments/{n}", shipment_body(n, out, out, price)).status() == 200
}

test "whichever row changes between two pages, each of the others is listed once, in order" {
  (report, field) = each(("/reports/lanes", "to_city_id"), ("/reports/customers", "customer_id"))
  with_fleet(() => {
    // Shipment n is a trip of its own, for customer n to city n + 1.
    prices = [200, 400, 100, 200]
    for city in ["Jos", "Aba"] { _ = register_city(city) }
    for name in ["Rice Co", "Salt Co"] { _ = created_id(admin().post("/customers", named(name))) }
    for i, price in prices {
      out = drive(admin(), lagos, i + 2, hour: 10 * i)
      _ = drive(admin(), i + 2, lagos, hour: 10 * i + 5)
      _ = ship(admin(), i + 1, out, out, price)
    }

    ranked = ids_in(admin().get(report), field)
    for i, price in prices {
      changed = if field == "customer_id" { i + 1 } else { i + 2 }
      for limit in 1..prices.size {
        for new_price in [0, 200, 300, 500] {
          first = admin().get("{report}?limit={limit}")
          set_price(i + 1, new_price)
          rest = admin().get("{report}?after={first.text_at("next")}")
          expect (ids_in(first, field) + ids_in(rest, field)).filter(id => id != changed)
            == ranked.filter(id => id != changed)
          set_price(i + 1, price)
        }
      }
    }
  })
}

test "a trip counts on the day that it ended in Nigeria" {
  with_fleet(() => {
    deliver(kano, hour: 11, price: 500, fuel: 100)  // It ends at 23:00 UTC on 1 February.
    expect lanes("?to=2027-02-01").is_empty() and lanes("?from=2027-02-03").is_empty()
    expect lanes("?from=2027-02-02&to=2027-02-02").size == 1
    expect lanes("?from=0000-01-01&to=9999-12-31").size == 1
    expect admin().get("/reports/lanes?from=2027-02-02&to=2027-02-01").status() == 400
  })
}

test "a customer who keeps a truck waiting for nothing pays, and the totals add up" {
  with_fleet(() => {
    expect admin().get("/reports/totals").int_at("cost_kobo") == 0
    deliver(kano, hour: 0, price: 9000, fuel: 8000)
    wasted = drive(admin(), lagos, abuja, hour: 20)
    _ = queue(admin(), wasted, minutes: 5, customer: flour_co)
    _ = buy_fuel(admin(), drive(admin(), abuja, lagos, hour: 30), 300)

    expect lanes() == ["1 Lagos-Kano 1000"]
    customers = admin().get("/reports/customers")
    expect customers.text_at("items.0.name") == "Cement Co"
    expect customers.int_at("items.0.profit_kobo") == 1000
    expect customers.int_at("items.1.rank") == 2 and customers.int_at("items.1.shipments") == 0
    expect customers.int_at("items.1.profit_kobo") == -500
    expect admin().get("/reports/customers?to=2027-02-01").int_at("items.size") == 1

    totals = admin().get("/reports/totals")
    expect totals.int_at("trips") == 2 and totals.int_at("cost_kobo") == 8800
    expect totals.int_at("overhead_kobo") == 300 and totals.int_at("unshipped_gate_kobo") == 500
    expect totals.int_at("profit_kobo") == 200
  })
}

fn expect_top_lane(shipments: Int, profit: Int, price: Int) {
  report = admin().get("/reports/lanes")
  expect report.int_at("items.0.shipments") == shipments
  expect report.int_at("items.0.profit_kobo") == profit
  expect report.int_at("items.0.break_even_kobo_per_shipment") == price
}

test "a trip with no receipts costs nothing, and a wait may be longer than its trip" {
  with_fleet(() => {
    set_waiting_rate(500_000)
    (out, _) = log_haul(admin())
    expect_top_lane(shipments: 1, profit: 120_000_000, price: 0)
    _ = queue(admin(), out, minutes: 86_400, customer: cement_co)
    expect_top_lane(shipments: 1, profit: -600_000_000, price: 720_000_000)
  })
}

test "a shipment that's sent twice counts twice, unless both requests share an idempotency key" {
  with_fleet(() => {
    out = drive(admin(), lagos, kano, hour: 0)
    _ = buy_fuel(admin(), out, 80_000_000)
    _ = drive(admin(), kano, lagos, hour: 96)
    load = shipment_body(cement_co, out, out, price: 120_000_000, kg: 30_000)
    keyed = admin().with_header("idempotency-key", "k")
    (first, again) = (keyed.post("/shipments", load), keyed.post("/shipments", load))
    expect first.status() == 201 and again.status() == 201 and again.body == first.body
    expect_top_lane(shipments: 1, profit: 40_000_000, price: 80_000_000)

    expect admin().post("/shipments", load).status() == 201
    expect_top_lane(shipments: 2, profit: 160_000_000, price: 40_000_000)
  })
}
