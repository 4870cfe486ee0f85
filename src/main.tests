import server/scenarios { anonymous }
import ./scenes {
  add_account, admin, created_id, drive, kano, lagos, named, truck_body, with_fleet, with_server,
}

with scenarios
with Keys, KeyChecks = scenes.server_keys()

test "only managers hand out tokens, and a new token ends the last one" {
  with_server(() => {
    ada = add_account("ada", "dispatcher")
    expect anonymous().post("/cities", named("Lagos")).status() == 401
    expect ada.post("/cities", named("Lagos")).status() == 201
    expect admin().get("/accounts").text_at("items.1.role") == "dispatcher"
    expect ada.post("/accounts/2/token", "").status() == 403
    expect admin().post("/accounts/2/token", "").status() == 201
    expect ada.post("/cities", named("Kano")).status() == 401
  })
}

test "a city or a customer is registered once, however it's spelled" {
  with_server(() => {
    musa = add_account("musa", "driver")
    for path in ["/cities", "/customers"] {
      expect admin().post(path, named(" Lagos ")).text_at("name") == "Lagos"
      expect admin().post(path, named("LAGOS")).text_at("code") == "name_taken"
      expect admin().post(path, named("  ")).status() == 400
      expect musa.post(path, named("Kano")).status() == 403
      expect musa.get(path).int_at("items.size") == 1
    }
  })
}

test "a manager registers each truck once, and sets its waiting rate" {
  with_server(() => {
    ada = add_account("ada", "dispatcher")
    home = created_id(ada.post("/cities", named("Lagos")))
    expect ada.post("/trucks", truck_body("KJA-123-XA", home)).status() == 403
    expect admin().post("/trucks", truck_body("KJA-123-XA", 99)).text_at("field") == "home_city_id"
    id = created_id(admin().post("/trucks", truck_body("KJA-123-XA", home)))
    expect admin().post("/trucks", truck_body("kja 123xa", home)).text_at("code") == "plate_taken"

    rate = truck_body("KJA-123-XA", home, rate: 9000)
    expect ada.put("/trucks/{id}", rate).status() == 403
    expect admin().put("/trucks/{id}", rate).status() == 200
    expect ada.get("/trucks").int_at("items.0.waiting_kobo_per_hour") == 9000
  })
}

test "a misspelled name can be corrected, but not to one that's taken" {
  with_fleet(() => {
    for (path, taken) in [("/cities", "kano"), ("/customers", "FLOUR CO")] {
      expect admin().put("{path}/1", named("Eko")).text_at("name") == "Eko"
      expect admin().post(path, named("eko")).status() == 409
      expect admin().put("{path}/1", named(taken)).status() == 409
    }
  })
}

test "a truck's home can be corrected until it has a leg" {
  with_fleet(() => {
    expect admin().put("/trucks/1", truck_body("T1", kano)).int_at("home_city_id") == kano
    _ = drive(admin(), kano, lagos, hour: 0)
    expect admin().put("/trucks/1", truck_body("T1", lagos)).status() == 409
    expect admin().put("/trucks/1", truck_body("T2", kano)).status() == 409
  })
}
