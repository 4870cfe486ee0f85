import keys { KeyChecks }
import server/scenarios
import ./scenes {
  add_account, admin, cement_co, drive, flour_co, kano, lagos, ship, shipment_body, with_fleet,
}

with scenarios
with Keys, KeyChecks = scenes.server_keys()

test "a dispatcher attaches, corrects and deletes shipments, which a driver can't see" {
  with_fleet(() => {
    (musa, ada) = (add_account("musa", "driver"), add_account("ada", "dispatcher"))
    leg = drive(musa, lagos, kano, hour: 0)
    id = ship(ada, cement_co, leg, leg, price: 900)
    corrected = shipment_body(flour_co, leg, leg, price: 950)
    expect musa.get("/shipments").status() == 403
    expect musa.post("/shipments", corrected).status() == 403

    expect ada.put("/shipments/{id}", corrected).status() == 200
    expect ada.get("/shipments?customer_id={cement_co}").int_at("items.size") == 0
    expect ada.get("/shipments?customer_id={flour_co}").int_at("items.0.price_kobo") == 950
    expect musa.delete("/legs/{leg}").text_at("code") == "leg_in_use"
    expect ada.delete("/shipments/{id}").status() == 204
    expect musa.delete("/legs/{leg}").status() == 204
  })
}

test "a shipment has some weight, and rides forward on one truck" {
  with_fleet(() => {
    (out, back) = (drive(admin(), lagos, kano, hour: 0), drive(admin(), kano, lagos, hour: 10))
    other = drive(admin(), kano, lagos, hour: 10, truck: 2)
    for (first, last) in [(back, out), (out, other), (out, 99), (99, back)] {
      expect admin().post("/shipments", shipment_body(cement_co, first, last, 1)).status() == 400
    }

    expect admin().post("/shipments", shipment_body(cement_co, out, out, 1, kg: 0)).status() == 400
    expect admin().post("/shipments", shipment_body(99, out, out, 1)).status() == 400
  })
}
