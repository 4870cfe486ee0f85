import keys { KeyChecks }
import server/scenarios { anonymous }
import ./scenes { add_account, admin, log_haul, with_fleet }

with scenarios
with Keys, KeyChecks = scenes.server_keys()

fn expect_refused(target: Str, name: Str) {
  reply = admin().get(target)
  expect reply.status() == 400
  expect reply.text_at("code") == "unknown_name" and reply.text_at("error").starts_with(name)
}

test "a report refuses a misspelled filter, and names it" {
  with_fleet(() => {
    musa = add_account("musa", "driver")
    _ = log_haul(musa)
    for (query, lanes) in [("from=2028-01-01", 0), ("from=", 1), ("to=2027-12-31&limit=1", 1)] {
      expect admin().get("/reports/lanes?{query}").int_at("items.size") == lanes
    }

    for report in ["lanes", "returns", "round-trips", "customers", "totals"] {
      path = "/reports/{report}"
      expect_refused("{path}?form=2028-01-01", "form")
      expect_refused("{path}?form=", "form")
      expect_refused("{path}?From=2028-01-01", "From")
      expect_refused("{path}?from=2020-01-01&truck_id=1", "truck_id")
      expect_refused("{path}?from=soon&form=2028-01-01", "form")
      expect musa.get("{path}?form=2028-01-01").status() == 403
      expect anonymous().get("{path}?form=2028-01-01").status() == 401
    }
  })
}

test "a list refuses a name that it doesn't take, and other routes ignore one" {
  with_fleet(() => {
    (out, _) = log_haul(admin())
    expect_refused("/legs?truck=1", "truck")
    expect_refused("/gaps?truck=1", "truck")
    expect_refused("/trips?finished=false", "finished")
    expect_refused("/shipments?customer=1", "customer")
    expect_refused("/cities?name=Lagos", "name")
    expect_refused("/reports/totals?limit=1", "limit")
    expect admin().get("/trips?truck_id=1&is_finished=true&limit=1").int_at("items.size") == 1
    expect admin().get("/trips?&truck%5Fid=2&").int_at("items.size") == 0
    expect admin().get("/healthz?x=1").status() == 200
    expect admin().get("/trips/{out}?x=1").status() == 200
    expect admin().post("/legs/{out}/fuel?x=1", `{"kobo":1}`).status() == 201
  })
}

test "a ranking refuses a bad limit, a bad cursor or a repeated filter" {
  with_fleet(() => {
    for report in ["lanes", "returns", "round-trips", "customers"] {
      for query in [
        "limit=", "limit=0", "limit=101", "after=x", "from=2026-12-01&from=2026-12-02",
      ] {
        expect admin().get("/reports/{report}?{query}").status() == 400
      }

      expect admin().get("/reports/{report}?limit=100&after=").status() == 200
    }
  })
}

// This follows README.md's table. A route that's added later counts as a list with no filter.
table names_taken(pattern: Str) -> List<Text> {
  "/legs" or "/gaps"                           => ["truck_id", "after", "limit"]
  "/shipments"                                 => ["customer_id", "after", "limit"]
  "/trips"                                     => ["truck_id", "is_finished", "after", "limit"]
  "/reports/lanes" or "/reports/customers"     => ["from", "to", "after", "limit"]
  "/reports/returns" or "/reports/round-trips" => ["from", "to", "after", "limit"]
  "/reports/totals"                            => ["from", "to"]
  else                                         => ["after", "limit"]
}

const known_names: List<Text> = [
  "truck_id", "customer_id", "is_finished", "from", "to", "after", "limit",
]

test "every list and report takes just its own query names" (drawn: Text) {
  with_fleet(() => {
    _ = log_haul(admin())
    lists = scenarios.served_routes().filter(((method, pattern)) => {
      method == "GET" and pattern is not "/healthz" | "/trips/:id"
    })

    expect not lists.is_empty()
    for (_, pattern) in lists {
      for name in known_names + [drawn] {
        value = if name == "limit" { "1" } else { "" }  // A limit can't be empty.
        target = "{pattern.replace(":id", "1")}?{name.percent_encode()}={value}"
        if names_taken(pattern).has(name) {
          expect admin().get(target).status() == 200
        } else {
          expect_refused(target, name)
        }
      }
    }
  })
}
