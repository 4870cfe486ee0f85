import keys { KeyChecks }
import server/scenarios { Reply }
import ./scenes {
  add_account, admin, cement_co, drive, flour_co, kano, lagos, marked, ship, shipment_body,
  with_fleet,
}

with scenarios
with Keys, KeyChecks = scenes.server_keys()

test "a dispatcher attaches, corrects and deletes shipments, which a driver can't see" {
  with_fleet(() => {
    (musa, ada) = (add_account("musa", "driver"), add_account("ada", "dispatcher"))
    leg = drive(musa, lagos, kano, hour: 0)
    id = ship(ada, cement_co, leg, leg, price: 900)
    corrected = shipment_body(flour_co, leg, leg, price: 950)
    expect musa.get("/shipments").status() == 403
    expect musa.post("/shipments", corrected).status() == 403

    expect ada.put("/shipments/{id}", corrected).status() == 200
    expect ada.get("/shipments?customer_id={cement_co}").int_at("items.size") == 0
    expect ada.get("/shipments?customer_id={flour_co}").int_at("items.0.price_kobo") == 950
    expect musa.delete("/legs/{leg}").text_at("code") == "leg_in_use"
    expect ada.delete("/shipments/{id}").status() == 204
    expect musa.delete("/legs/{leg}").status() == 204
  })
}

test "a shipment has some weight, and rides forward on one truck" {
  with_fleet(() => {
    (out, back) = (drive(admin(), lagos, kano, hour: 0), drive(admin(), kano, lagos, hour: 10))
    other = drive(admin(), kano, lagos, hour: 10, truck: 2)
    for (first, last) in [(back, out), (out, other), (out, 99), (99, back)] {
      expect admin().post("/shipments", shipment_body(cement_co, first, last, 1)).status() == 400
    }

    expect admin().post("/shipments", shipment_body(cement_co, out, out, 1, kg: 0)).status() == 400
    expect admin().post("/shipments", shipment_body(99, out, out, 1)).status() == 400
  })
}

// Returns the `is_return` and `detour_km` of the only shipment, given the reply that saved it.
fn shown(saved: Reply) -> Text {
  expect admin().get("/shipments").json_at("items") == "[{saved.body}]"
  expect admin().get("/trips/1").json_at("shipments") == "[{saved.body}]"
  "{saved.json_at("is_return")} {saved.json_at("detour_km")}"
}

test "a shipment shows is_return and detour_km, which a correction that leaves them out clears" {
  with_fleet(() => {
    leg = drive(admin(), lagos, kano, hour: 0)
    plain = shipment_body(cement_co, leg, leg, price: 900)
    expect shown(admin().post("/shipments", plain)) == "null 0"
    for cleared in [plain, marked(plain, "null", "null")] {
      expect shown(admin().put("/shipments/1", marked(plain, "false", "7"))) == "false 7"
      expect shown(admin().put("/shipments/1", cleared)) == "null 0"
    }

    expect admin().delete("/shipments/1").status() == 204
    expect shown(admin().post("/shipments", marked(plain, "true", "10000"))) == "true 10000"
  })
}

test "any other is_return or detour_km is refused, and changes nothing" {
  with_fleet(() => {
    leg = drive(admin(), lagos, kano, hour: 0)
    plain = shipment_body(cement_co, leg, leg, price: 900)
    saved = admin().post("/shipments", marked(plain, "true", "0"))
    bodies = ["-1", "1.5", "10001", `"5"`, "true"].map(km => marked(plain, detour_km: km))
      + [`"yes"`, `"true"`, "1"].map(flag => marked(plain, is_return: flag))
    for body in bodies {
      expect admin().post("/shipments", body).status() == 400
      expect admin().put("/shipments/1", body).status() == 400
    }

    expect shown(saved) == "true 0"
  })
}
