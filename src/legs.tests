import keys { KeyChecks }
import server/scenarios { wait }
import ./scenes {
  add_account, admin, at_hour, created_id, drive, kano, lagos, leg_body, log_haul, timed_body,
  with_fleet,
}

with scenarios
with Keys, KeyChecks = scenes.server_keys()

test "legs may be logged in any order, but may not overlap" {
  with_fleet(() => {
    musa = add_account("musa", "driver")
    home = drive(musa, kano, lagos, hour: 20)
    out = drive(musa, lagos, kano, hour: 10)
    listed = musa.get("/legs?truck_id=1")
    expect listed.int_at("items.0.id") == home and listed.int_at("items.1.id") == out

    for hour in [9, 10, 11, 19] {
      expect admin().post("/legs", leg_body(kano, kano, hour)).text_at("code") == "overlap"
    }

    // One leg may begin just as another ends, and another truck has its own log.
    _ = drive(musa, kano, kano, hour: 12)
    _ = created_id(musa.post("/legs", leg_body(lagos, kano, hour: 10, truck: 2)))
  })
}

test "a leg has to be one that could have been driven" {
  with_fleet(() => {
    expect admin().post("/legs", leg_body(lagos, 99, hour: 0)).text_at("field") == "to_city_id"
    expect admin().post("/legs", leg_body(lagos, kano, 0, truck: 99)).text_at("field") == "truck_id"
    expect admin().post("/legs", leg_body(lagos, kano, 0, km: 0)).status() == 400
    expect admin().post("/legs", leg_body(lagos, kano, 0, hours: 0)).status() == 400
    expect admin().post("/legs", leg_body(lagos, kano, -1_000_000)).status() == 400

    // This arrives an hour from now.
    planned = leg_body(lagos, kano, hour: 28 * 24 + 8)
    expect admin().post("/legs", planned).status() == 400
    wait(1h)
    expect admin().post("/legs", planned).status() == 201
  })
}

fn log_times(departed_at: Str, arrived_at: Str) -> Int {
  admin().post("/legs", timed_body(lagos, kano, departed_at, arrived_at)).status()
}

test "a leg's times are taken up to their limits, in any zone and however fine" {
  with_fleet(() => {
    expect log_times("1970-01-01T00:59:59+01:00", "1970-01-01T02:00:00+01:00") == 400
    expect log_times("1970-01-01T01:00:00+01:00", "1970-01-01T02:00:00+01:00") == 201
    expect log_times("2027-03-01T08:00:00Z", "{Clock.now() + 10m + 5s}") == 400
    expect log_times("2027-03-01T08:00:00Z", "{Clock.now() + 10m - 5s}") == 201

    // Times are kept to the microsecond, so the first of these takes no time.
    expect log_times("2027-01-01T00:00:00.0000001Z", "2027-01-01T00:00:00.0000002Z") == 400
    expect log_times("2027-01-01T00:00:00.000001Z", "2027-01-01T00:00:00.000002Z") == 201
    expect log_times("2027-01-01T00:00:00.000002Z", "2027-01-01T00:00:00.000003Z") == 201
    expect admin().get("/trips").int_at("items.size") == 4
  })
}

test "a leg with a mistyped year is refused, as is any of over 60 days" {
  with_fleet(() => {
    expect log_times("2025-12-01T06:00:00+01:00", "2026-12-02T18:00:00+01:00") == 400
    too_long = timed_body(lagos, kano, "2026-01-01T06:00:00+01:00", "2026-03-02T05:00:01Z")
    expect admin().post("/legs", too_long).status() == 400
    expect log_times("2026-01-01T06:00:00+01:00", "2026-03-02T05:00:00Z") == 201

    saved = admin().get("/legs")
    expect admin().put("/legs/{saved.int_at("items.0.id")}", too_long).status() == 400
    expect admin().get("/legs").body == saved.body
  })
}

test "an entry or a correction is saved just when the leg lasts up to 60 days" {
  length = 24h * each(1, 59, 60, 61, 365, 36_500) + 1us * each(-1, 0, 1)
  with_fleet(() => {
    // Either time may be the mistyped one, even if that puts it before 1970 or in the future.
    right = at_hour(-24 * 100)
    for (departed_at, arrived_at) in [(right - length, right), (right, right + length)] {
      body = timed_body(lagos, kano, "{departed_at}", "{arrived_at}")
      id = drive(admin(), lagos, kano, hour: -24 * 100)
      corrected = admin().put("/legs/{id}", body)
      expect admin().delete("/legs/{id}").status() == 204
      logged = admin().post("/legs", body)
      if length <= 1440h {
        expect corrected.status() == 200
        expect admin().delete("/legs/{created_id(logged)}").status() == 204
      } else {
        expect [corrected, logged].all(reply => reply.status() == 400 and reply.contains("60 days"))
      }
    }
  })
}

test "a leg can be corrected, but keeps its place in its truck's log" {
  with_fleet(() => {
    id = drive(admin(), lagos, kano, hour: 10)
    _ = drive(admin(), kano, lagos, hour: 20)
    expect admin().put("/legs/{id}", leg_body(lagos, kano, hour: 11, km: 7)).int_at("km") == 7
    expect admin().put("/legs/{id}", leg_body(lagos, kano, hour: 19)).text_at("code") == "overlap"
    expect admin().put("/legs/{id}", leg_body(lagos, kano, hour: 30)).text_at("code") == "overlap"
    expect admin().put("/legs/{id}", leg_body(lagos, kano, 11, truck: 2)).status() == 409
  })
}

test "an overlap has its own words for a correction, whose other faults are refused first" {
  with_fleet(() => {
    (_, home) = log_haul(admin())
    logged = admin().post("/legs", leg_body(kano, lagos, hour: 0))
    expect logged.status() == 409 and logged.text_at("code") == "overlap"
    expect logged.text_at("error") == "The truck has another leg at that time."

    moved = admin().put("/legs/{home}", leg_body(kano, lagos, hour: 0))
    expect moved.status() == 409 and moved.text_at("code") == "overlap"
    expect moved.text_at("error") == "That would overlap or pass another of the truck's legs."

    other_truck = admin().put("/legs/{home}", leg_body(kano, lagos, hour: 0, truck: 2))
    expect other_truck.status() == 409 and other_truck.text_at("code") == "other_truck"
    nowhere = admin().put("/legs/{home}", leg_body(kano, 99, hour: 0))
    expect nowhere.status() == 400 and nowhere.text_at("field") == "to_city_id"
  })
}

test "a driver reaches only their own legs, and a dispatcher everyone's" {
  with_fleet(() => {
    (musa, emeka) = (add_account("musa", "driver"), add_account("emeka", "driver"))
    ada = add_account("ada", "dispatcher")
    id = drive(musa, lagos, kano, hour: 10)
    expect emeka.get("/legs").int_at("items.size") == 0
    expect emeka.put("/legs/{id}", leg_body(lagos, kano, hour: 11)).status() == 404
    expect emeka.delete("/legs/{id}").status() == 404
    expect ada.put("/legs/{id}", leg_body(lagos, kano, hour: 11)).status() == 200
    expect musa.delete("/legs/{id}").status() == 204
    expect ada.get("/legs").int_at("items.size") == 0
  })
}
