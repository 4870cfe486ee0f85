// The server as a whole: entries that race or fail partway, and searches that try every route.
import sim
import tasks
import server/access_test { Customer }
import server/request_search
import server/scenarios
import server/test_db
import ./scenes {
  abuja, add_account, admin, buy_fuel, cement_co, created_id, drive, flour_co, kano, lagos,
  leg_body, queue, ship, truck_body, with_fleet,
}

with scenarios
with Keys, KeyChecks = scenes.server_keys()

test "when two drivers log the same hours at once, only one leg is kept" {
  with_fleet(() => {
    drivers = [add_account("musa", "driver"), add_account("emeka", "driver")]
    statuses =
      tasks.map_index(2, i => drivers[i].post("/legs", leg_body(lagos, kano, hour: i)).status())
    expect statuses.has(201) and statuses.has(409)
  })
}

test "entries that are made as a trip finishes are all charged" {
  with_fleet(() => {
    (musa, ada) = (add_account("musa", "driver"), add_account("ada", "dispatcher"))
    out = drive(musa, lagos, kano, hour: 0)
    _ = tasks.map_index(6, i => match i {
      0 => drive(musa, kano, lagos, hour: 10)
      1 => drive(ada, lagos, kano, hour: 20)
      2 => buy_fuel(musa, out, 800)
      3 => queue(musa, out, minutes: 1, customer: flour_co)
      4 => ship(ada, cement_co, out, out, price: 2000, kg: 30_000)
      else => ship(ada, flour_co, out, out, price: 1000, kg: 10_000)
    })

    customers = admin().get("/reports/customers")
    expect customers.int_at("items.0.cost_kobo") == 600
      and customers.int_at("items.1.cost_kobo") == 300
    expect admin().get("/trips").int_at("items.size") == 2
  })
}

test "whatever fails as a trip finishes, a retry charges it exactly once" {
  with_fleet(() => {
    _ = buy_fuel(admin(), drive(admin(), lagos, kano, hour: 0), 800)
    phone = admin().with_header("idempotency-key", "k")
    _ = simulate(() => phone.post("/legs", leg_body(kano, lagos, hour: 10)))
    _ = drive(phone, kano, lagos, hour: 10)
    expect admin().get("/reports/totals").int_at("overhead_kobo") == 800
  })
}

// Gives a driver a truck with one finished trip, and one that's still out and has a gap.
fn set_up_driver(name: Str) -> Customer {
  (driver, dispatcher) = (add_account(name, "driver"), add_account("desk", "dispatcher"))
  truck = created_id(
    admin()
      .post("/trucks", truck_body("truck {admin().get("/trucks").int_at("items.size")}", lagos))
  )
  out = drive(driver, lagos, kano, hour: 0, truck: truck)
  back = drive(driver, kano, lagos, hour: 10, truck: truck)
  _ = drive(driver, lagos, kano, hour: 20, truck: truck)
  _ = drive(driver, abuja, kano, hour: 30, truck: truck)
  _ = driver.put("/legs/{back}", leg_body(kano, lagos, hour: 11, truck: truck))
  _ = buy_fuel(driver, out, 800)
  _ = queue(driver, out, minutes: 5, customer: cement_co)
  _ = ship(dispatcher, cement_co, out, out, price: 87_654_321)
  _ = driver.get("/legs?after={driver.get("/legs?limit=1").text_at("next")}")
  Customer {
    people: [driver],
    staff: [admin(), dispatcher],
    staff_only: ["/accounts/*", "/shipments/*", "/trips/*", "/reports/*"],
    never_sees: [([driver], "select price_kobo from shipment")],
    never_changes: [([driver], "select * from shipment")],
    refused: [
      (driver, "POST PUT /cities/*"),
      (driver, "POST PUT /customers/*"),
      (driver, "POST PUT /trucks/*"),
      (dispatcher, "/accounts/*"),
      (dispatcher, "/reports/*"),
      (dispatcher, "POST PUT /trucks/*"),
    ],
  }
}

// This finds each route by itself, including any that are added later.
test "each route keeps drivers apart, and refuses the roles that it isn't for" {
  set_time_limit(5m)
  access_test.run(
    with_fleet,
    set_up_driver,
    [
      :shared("/cities/*"),
      :shared("/customers/*"),
      :shared("/trucks/*"),
      :shared_input("POST /legs", "truck_id"),  // Any driver may drive any truck.
      // It would sign the drivers out. accounts.tests covers it.
      :untested("POST /accounts/:id/token"),
    ],
    read_rows: test_db.rows,
  )
}

test "no generated request gets a 500 or breaks a rule of the database" (seed: sim.Seed) {
  set_time_limit(5m)
  request_search.run(with_fleet, seed, set_up_driver)
}
