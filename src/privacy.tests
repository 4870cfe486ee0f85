// Each scene is played twice, with one secret changed, and every reply to a driver has to be the
// same in both. After the scene, the driver also tries each route, including any that's added
// later.
import keys { KeyChecks }
import server/scenarios { TestClient }
import server/two_worlds
import ./scenes {
  abuja, add_account, admin, buy_fuel, cement_co, drive, flour_co, kano, lagos, leg_body, marked,
  queue, ship, shipment_body, with_fleet,
}

with scenarios
with Keys, KeyChecks = scenes.server_keys()

// Made-up requests seldom get as far as settling a trip, or as the later refusals. These do.
fn correct_log(musa: TestClient, out: Int, back: Int) {
  fuel = buy_fuel(musa, out, 500)
  _ = queue(musa, out, minutes: 3, customer: cement_co)
  _ = queue(musa, back, minutes: 3, customer: flour_co)
  expect musa.delete("/expenses/{fuel}").status() == 204
  expect musa.delete("/legs/{out}").text_at("code") == "leg_in_use"
  expect musa.post("/legs", leg_body(lagos, kano, hour: 1)).text_at("code") == "overlap"
  expect musa.put("/legs/{back}", leg_body(kano, lagos, hour: 0)).text_at("code") == "overlap"

  // The trip is unfinished for a while, and then has a yard move after it.
  expect musa.put("/legs/{back}", leg_body(kano, abuja, hour: 10)).status() == 200
  expect musa.put("/legs/{back}", leg_body(kano, lagos, hour: 11, km: 7)).status() == 200
  expect musa.delete("/legs/{drive(musa, lagos, lagos, hour: 20)}").status() == 204
}

test "no reply to a driver depends on a price" {
  set_time_limit(5m)
  two_worlds.run(with_fleet, worlds => {
    (musa, ada) = (add_account("musa", "driver"), add_account("ada", "dispatcher"))
    (out, back) = (drive(musa, lagos, kano, hour: 0), drive(musa, kano, lagos, hour: 10))
    _ = buy_fuel(musa, out, 800)

    // The trip makes a loss in one world, and the largest profit in the other.
    _ = worlds.secretly_either(
      owner: ada,
      outsiders: [musa],
      () => ada.post("/shipments", shipment_body(cement_co, out, back, price: 0)),
      () => ada.post("/shipments", shipment_body(cement_co, out, back, price: 100_000_000_000)),
    )

    // Only the shipment keeps this leg from being deleted.
    expect musa.delete("/legs/{back}").text_at("code") == "leg_in_use"
    correct_log(musa, out, back)
  })
}

test "no reply to a driver depends on a shipment's is_return or detour_km" {
  set_time_limit(5m)
  two_worlds.run(with_fleet, worlds => {
    (musa, ada) = (add_account("musa", "driver"), add_account("ada", "dispatcher"))
    (out, back) = (drive(musa, lagos, kano, hour: 0), drive(musa, kano, lagos, hour: 10))
    _ = buy_fuel(musa, out, 800)
    _ = ship(ada, cement_co, out, out, price: 900)
    flour = shipment_body(flour_co, back, back, price: 300)
    _ = worlds.secretly_either(
      owner: ada,
      outsiders: [musa],
      () => ada.post("/shipments", marked(flour, "false", "0")),
      () => ada.post("/shipments", marked(flour, "true", "10000")),
    )

    correct_log(musa, out, back)
  })
}

// A driver can tell when a truck was busy, since their own legs can't overlap those times.
test "no reply to a driver depends on where another drove, or on what they spent" {
  set_time_limit(5m)
  two_worlds.run(with_fleet, worlds => {
    (musa, emeka) = (add_account("musa", "driver"), add_account("emeka", "driver"))
    (out, back) = (drive(musa, lagos, kano, hour: 0), drive(musa, kano, lagos, hour: 10))
    _ = ship(admin(), cement_co, out, back, price: 900)

    // His leg is in the middle of Musa's trip, and leaves a gap in it in one world.
    theirs = drive(emeka, kano, kano, hour: 5)
    _ = worlds.secretly_either(
      owner: emeka,
      outsiders: [musa],
      () => {
        _ = buy_fuel(emeka, theirs, 100)
        emeka.put("/legs/{theirs}", leg_body(kano, kano, hour: 5, km: 1))
      },
      () => {
        _ = queue(emeka, theirs, minutes: 600, customer: flour_co)
        emeka.put("/legs/{theirs}", leg_body(kano, abuja, hour: 5, km: 500))
      },
    )

    expect musa.get("/gaps").int_at("items.size") == 0
    expect musa.post("/legs", leg_body(kano, kano, hour: 6)).text_at("code") == "overlap"
    correct_log(musa, out, back)
  })
}
