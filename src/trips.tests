import keys { KeyChecks }
import server/scenarios
import server/test_db
import ./scenes {
  abuja, add_account, admin, buy_fuel, cement_co, drive, flour_co, kano, lagos, leg_body, queue,
  ship, shipment_body, trips, with_fleet,
}

with scenarios
with Keys, KeyChecks = scenes.server_keys()

test "a trip is finished once its missing leg is logged, and keeps its id" {
  with_fleet(() => {
    musa = add_account("musa", "driver")
    out = drive(musa, lagos, abuja, hour: 0, km: 1)
    _ = buy_fuel(musa, drive(musa, kano, lagos, hour: 20, km: 4), 500)
    _ = drive(musa, lagos, kano, hour: 30, km: 8)
    expect trips() == "5/5? 8/8?"

    _ = drive(musa, abuja, kano, hour: 10, km: 2)
    expect trips() == "7/7 8/8?"
      and trips("?is_finished=false") == "8/8?"
      and trips("?truck_id=2") == ""
    trips = admin().get("/trips?is_finished=true")
    expect trips.int_at("items.0.id") == out and trips.int_at("items.0.cost_kobo") == 500
    expect musa.get("/trips").status() == 403
  })
}

test "correcting or deleting a leg regroups the trips around it" {
  with_fleet(() => {
    _ = drive(admin(), lagos, kano, hour: 0, km: 1)
    back = drive(admin(), kano, lagos, hour: 10, km: 2)
    out = drive(admin(), lagos, kano, hour: 20, km: 4)
    _ = drive(admin(), kano, lagos, hour: 30, km: 8)
    expect trips() == "3/3 12/12"
    expect admin().put("/legs/{back}", leg_body(kano, abuja, hour: 10, km: 2)).status() == 200
    expect trips() == "3/3? 12/12"
    expect admin().delete("/legs/{out}").status() == 204
    expect trips() == "11/11?"
  })
}

test "a shipment that passes through home joins two trips, until it's corrected" {
  with_fleet(() => {
    _ = drive(admin(), lagos, kano, hour: 0, km: 1)
    back = drive(admin(), kano, lagos, hour: 10, km: 2)
    out = drive(admin(), lagos, abuja, hour: 20, km: 4)
    id = ship(admin(), cement_co, back, out, price: 900)
    expect trips() == "7/1?"
    expect admin().put("/shipments/{id}", shipment_body(cement_co, back, back, 900)).status() == 200
    expect trips() == "3/1 4/4?"
  })
}

// Each charge's road and gate kobo.
fn charged(trip_id: Int) -> List<(Int, Int)> {
  statement = json.decode<Statement>(admin().get("/trips/{trip_id}").body)
  statement.charges.map(charge => (charge.road_kobo, charge.gate_kobo))
}

test "a trip is charged once it's finished, and again after each late entry" {
  with_fleet(() => {
    out = drive(admin(), lagos, kano, hour: 0)
    _ = buy_fuel(admin(), out, 800)
    expect charged(out).is_empty()

    back = drive(admin(), kano, lagos, hour: 10)
    expect charged(out) == [(800, 0)]
    cement = ship(admin(), cement_co, out, out, price: 900, kg: 30_000)
    _ = ship(admin(), flour_co, back, back, price: 100, kg: 10_000)
    expect charged(out) == [(600, 0), (200, 0)]

    _ = queue(admin(), back, minutes: 4)
    gate = queue(admin(), back, minutes: 7, customer: flour_co)
    expect charged(out) == [(900, 0), (300, 700)]
    expect admin().delete("/expenses/{gate}").status() == 204
    expect admin().delete("/shipments/{cement}").status() == 204
    expect charged(out) == [(1200, 0)]
  })
}

fn is_refused(statement: sql.Statement) -> Bool {
  with db.Pool = db.new_pool(), db.Db = test_db.of_scene() {
    _ = db.execute(statement) catch _ { return true }
    false
  }
}

test "the database refuses books that don't balance" {
  with_fleet(() => {
    _ = buy_fuel(admin(), drive(admin(), lagos, kano, hour: 0), 800)
    _ = drive(admin(), kano, lagos, hour: 10)
    expect not is_refused("update charge set empty_kobo = 0")
    expect is_refused("update charge set road_kobo = 799")
    expect is_refused("delete from charge")
    expect is_refused("update expense set kobo = 801")
    expect is_refused("update trip set is_finished = false")
  })
}

// One trip carries shipment 1 for Cement Co and 2 for Flour Co, which pay 400 kobo each for fuel.
// Cement Co's gate cost 100. Another trip carries nothing, and costs 50 and a wait of 200 for Flour
// Co.
fn with_books(scene: fn()) {
  with_fleet(() => {
    (out, back) = (drive(admin(), lagos, kano, hour: 0), drive(admin(), kano, lagos, hour: 10))
    _ = buy_fuel(admin(), out, 800)
    _ = queue(admin(), out, minutes: 1, customer: cement_co)
    _ = ship(admin(), cement_co, out, out, price: 900)
    _ = ship(admin(), flour_co, back, back, price: 900)
    _ = buy_fuel(admin(), drive(admin(), lagos, kano, hour: 20), 50)
    _ = queue(admin(), drive(admin(), kano, lagos, hour: 30), minutes: 2, customer: flour_co)
    scene()
  })
}

test "the database refuses a shipment without its own charge, though the sums are right" {
  with_books(() => {
    expect not is_refused("update shipment set price_kobo = 1")
    expect is_refused("""
      insert into shipment (customer_id, first_leg_id, last_leg_id, weight_kg, price_kobo)
      values (1, 1, 1, 1, 1)
      """)
    expect is_refused("""
      with gone as (delete from charge where shipment_id = 2)
      update charge set road_kobo = 800 where shipment_id = 1
      """)
    expect is_refused("update shipment set first_leg_id = 3, last_leg_id = 3 where id = 2")
    expect is_refused("update shipment set customer_id = 1 where id = 2")
    expect is_refused("update charge set customer_id = null where shipment_id = 2")
  })
}

test "the database refuses a wait that the wrong party pays for, though the sums are right" {
  with_books(() => {
    expect is_refused("update charge set gate_kobo = 100 - gate_kobo where trip_id = 1")
    expect is_refused("update charge set gate_kobo = 0, road_kobo = 450 where trip_id = 1")
    expect is_refused("update expense set customer_id = 2 where leg_id = 1 and kind = 'wait'")
    expect is_refused("update expense set customer_id = null where leg_id = 1")
    expect is_refused("update charge set customer_id = 1 where trip_id = 3 and gate_kobo > 0")
  })
}
