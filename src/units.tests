// The limits that NOTES.md puts on an entry, tried from both sides through the routes.
import keys { KeyChecks }
import server/scenarios
import ./scenes {
  admin, cement_co, drive, kano, lagos, leg_body, receipt, shipment_body, truck_body, with_fleet,
}

with scenarios
with Keys, KeyChecks = scenes.server_keys()

fn expect_range(path: Str, least: Int, most: Int, body: fn(Int) -> Text) {
  statuses = [least - 1, least, most, most + 1].map(n => admin().post(path, body(n)).status())
  expect statuses == [400, 201, 201, 400]
}

test "each amount is taken up to its limits, and refused past them" {
  with_fleet(() => {
    leg = drive(admin(), lagos, kano, hour: 0)
    billion_naira = 100_000_000_000
    expect_range("/legs", 1, 10_000, km => leg_body(kano, kano, hour: -10 * (km + 1), km: km))
    expect_range("/legs/{leg}/fuel", 0, billion_naira, receipt)
    expect_range("/legs/{leg}/tolls", 0, billion_naira, receipt)
    expect_range("/legs/{leg}/waits", 1, 60 * 24 * 60, minutes => "\{\"minutes\":{minutes}}")
    expect_range("/shipments", 0, billion_naira, price => shipment_body(cement_co, leg, leg, price))
    expect_range("/shipments", 1, 200_000, kg => shipment_body(cement_co, leg, leg, 1, kg))
    expect_range("/trucks", 0, 50_000_000, rate => truck_body("rate {rate}", lagos, rate))
  })
}
