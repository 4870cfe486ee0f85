import keys { KeyChecks }
import server/scenarios { TestClient }
import ./scenes {
  add_account, admin, buy_fuel, cement_co, created_id, drive, issue_token, kano, lagos, lane_profit,
  log_haul, pay_toll, queue, set_waiting_rate, with_fleet,
}

with scenarios
with Keys, KeyChecks = scenes.server_keys()

test waiting_cost {
  60, 6000           => 6000
  1, 29              => 0
  1, 30              => 1
  86_400, 50_000_000 => 72_000_000_000
}

test "a wait costs what its truck's rate was when it was logged" {
  with_fleet(() => {
    leg = drive(admin(), lagos, kano, hour: 0)
    _ = queue(admin(), leg, minutes: 90, customer: cement_co)
    set_waiting_rate(60)
    _ = queue(admin(), leg, minutes: 90)
    listed = admin().get("/legs/{leg}/expenses")
    expect listed.int_at("items.0.kobo") == 9000 and listed.int_at("items.1.kobo") == 90
    expect listed.int_at("items.0.customer_id") == cement_co
  })
}

test "an expense has to make sense" {
  with_fleet(() => {
    leg = drive(admin(), lagos, kano, hour: 0)
    expect admin().post("/legs/{leg}/tolls", `{"kobo":500}`).text_at("kind") == "toll"
    expect admin().post("/legs/{leg}/tolls", `{"kobo":-1}`).status() == 400
    expect admin().post("/legs/{leg}/fuel", `{"kobo":5,"customer_id":1}`).status() == 400
    expect admin().post("/legs/{leg}/waits", `{"minutes":5,"customer_id":99}`).status() == 400
    expect admin().post("/legs/99/fuel", `{"kobo":5}`).status() == 404
  })
}

test "a driver reaches only the expenses of their own legs" {
  with_fleet(() => {
    (musa, emeka) = (add_account("musa", "driver"), add_account("emeka", "driver"))
    leg = drive(musa, lagos, kano, hour: 0)
    fuel = buy_fuel(musa, leg, 500)
    expect emeka.get("/legs/{leg}/expenses").status() == 404
    expect emeka.post("/legs/{leg}/fuel", `{"kobo":5}`).status() == 404
    expect emeka.delete("/expenses/{fuel}").status() == 404
    expect musa.delete("/expenses/{fuel}").status() == 204
  })
}

test "a leg can't be deleted from under its expenses" {
  with_fleet(() => {
    leg = drive(admin(), lagos, kano, hour: 0)
    fuel = buy_fuel(admin(), leg, 500)
    expect admin().delete("/legs/{leg}").text_at("code") == "leg_in_use"
    expect admin().delete("/expenses/{fuel}").status() == 204
    expect admin().delete("/legs/{leg}").status() == 204
  })
}

test "a retry doesn't log a receipt twice, even if a reply is lost" {
  with_fleet(() => {
    leg = drive(admin(), lagos, kano, hour: 0)
    phone = admin().with_header("idempotency-key", "k")
    _ = simulate(only: [:lost_reply], () => phone.post("/legs/{leg}/fuel", `{"kobo":500}`))
    _ = buy_fuel(phone, leg, 500)
    expect admin().get("/legs/{leg}/expenses").int_at("items.size") == 1
  })
}

test "a driver sees the office's receipts on their leg, but deletes only their own" {
  with_fleet(() => {
    (musa, emeka) = (add_account("musa", "driver"), add_account("emeka", "driver"))
    (ada, bola) = (add_account("ada", "dispatcher"), add_account("bola", "manager"))
    (out, _) = log_haul(musa)
    offices = [buy_fuel(bola, out, 80_000_000), pay_toll(ada, out, 1_000_000)]
    own = pay_toll(musa, out, 2_000_000)
    for id in offices { expect musa.delete("/expenses/{id}").status() == 403 }
    for id in [offices[0], offices[1], own] {
      expect emeka.delete("/expenses/{id}").status() == 404
    }

    expect lane_profit() == 37_000_000
    listed = musa.get("/legs/{out}/expenses")
    expect listed.int_at("items.size") == 3
    expect listed.json_at("items.0") == `{"id":1,"leg_id":1,"kind":"fuel","kobo":80000000}`

    expect issue_token(admin(), 2).delete("/expenses/{own}").status() == 204  // Musa's new token
    expect lane_profit() == 39_000_000
    expect ada.delete("/expenses/{offices[0]}").status() == 204
    expect lane_profit() == 119_000_000
  })
}

test "a driver deletes just what they entered, and the office anything" {
  (path, body) = each(("fuel", `{"kobo":1}`), ("tolls", `{"kobo":1}`), ("waits", `{"minutes":1}`))
  with_fleet(() => {
    drivers = ["musa", "emeka"].map(name => add_account(name, "driver"))
    people = drivers + [add_account("ada", "dispatcher"), add_account("bola", "manager"), admin()]
    for owner in 0..people.size {
      leg = drive(people[owner], lagos, kano, hour: 10 * owner)
      for author in 0..people.size {
        if author < drivers.size and author != owner { continue }

        for deleter in 0..people.size {
          id = created_id(people[author].post("/legs/{leg}/{path}", body))
          may_delete = deleter >= drivers.size or deleter == author
          refusal = if deleter == owner { 403 } else { 404 }
          expect people[deleter].delete("/expenses/{id}").status()
            == if may_delete { 204 } else { refusal }

          // It's still there just if that was refused.
          expect admin().delete("/expenses/{id}").status() == if may_delete { 404 } else { 204 }
        }
      }
    }
  })
}
