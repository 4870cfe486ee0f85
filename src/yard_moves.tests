// An empty drive within the home city goes with the trip that follows it.
import keys { KeyChecks }
import server/scenarios
import ./scenes {
  admin, buy_fuel, cement_co, drive, flour_co, kano, lagos, pay_toll, queue, register_city,
  set_waiting_rate, ship, shipment_body, trips, with_fleet,
}

with scenarios
with Keys, KeyChecks = scenes.server_keys()

fn with_truck(scene: fn()) {
  with_fleet(() => {
    set_waiting_rate(500_000)
    scene()
  })
}

fn reports() -> List<Text> {
  ["lanes", "customers", "totals"].map(name => admin().get("/reports/{name}").body)
}

// The cost, empty, gate and profit kobo of a row of the lane report.
fn lane(row: Int, from: Int, to: Int) -> List<Int> {
  report = admin().get("/reports/lanes")
  expect report.int_at("items.{row}.rank") == row + 1
  expect report.int_at("items.{row}.from_city_id") == from
  expect report.int_at("items.{row}.to_city_id") == to
  ["cost", "empty", "gate", "profit"].map(name => report.int_at("items.{row}.{name}_kobo"))
}

// ## A haul from Lagos to Kano

fn drive_to_gate() {
  leg = drive(admin(), lagos, lagos, hour: 0, km: 25)
  _ = buy_fuel(admin(), leg, 80_000_000)
  _ = queue(admin(), leg, minutes: 2880, customer: cement_co)
}

fn haul_to_kano() {
  leg = drive(admin(), lagos, kano, hour: 10)
  _ = ship(admin(), cement_co, leg, leg, price: 120_000_000, kg: 30_000)
}

fn return_empty() { _ = drive(admin(), kano, lagos, hour: 20) }

pub fn expect_haul_is_charged() {
  expect lane(0, lagos, kano) == [104_000_000, 40_493_827, 24_000_000, 16_000_000]
  lanes = admin().get("/reports/lanes")
  expect lanes.int_at("items.size") == 1
  expect lanes.int_at("items.0.break_even_kobo_per_shipment") == 104_000_000
  expect lanes.int_at("items.0.break_even_kobo_per_tonne") == 3_466_667
  expect admin().get("/reports/customers").int_at("items.0.profit_kobo") == 16_000_000

  totals = admin().get("/reports/totals")
  expect totals.int_at("trips") == 1 and totals.int_at("cost_kobo") == 104_000_000
  expect totals.int_at("overhead_kobo") == 0 and totals.int_at("unshipped_gate_kobo") == 0
}

test "a haul pays for the drive across town to load it, in any order of entry" {
  order = each("ABC", "ACB", "BAC", "BCA", "CAB", "CBA")
  with_truck(() => {
    for leg in order.bytes {
      match leg {
        'A' => drive_to_gate()
        'B' => haul_to_kano()
        else => return_empty()
      }
    }

    expect trips() == "2025/1025"
    expect_haul_is_charged()
  })
}

test "a yard move is in no report until the trip that follows it is finished" {
  with_truck(() => {
    empty = reports()
    drive_to_gate()
    expect trips() == "25/25?" and reports() == empty
    haul_to_kano()
    expect trips() == "1025/25?" and reports() == empty
  })
}

test "a yard move after a trip waits for the next, which may be a load across town" {
  with_truck(() => {
    drive_to_gate()
    haul_to_kano()
    return_empty()
    before = reports()

    to_yard = drive(admin(), lagos, lagos, hour: 30, km: 10)
    _ = pay_toll(admin(), to_yard, 50_000)
    expect trips() == "2025/1025 10/10?" and reports() == before

    across = drive(admin(), lagos, lagos, hour: 40, km: 30)
    _ = buy_fuel(admin(), across, 750_000)
    flour = ship(admin(), flour_co, across, across, price: 2_000_000, kg: 10_000)
    expect trips() == "2025/1025 40/10"
    expect lane(1, lagos, lagos) == [800_000, 200_000, 0, 1_200_000]

    expect admin().delete("/shipments/{flour}").status() == 204
    expect trips() == "2025/1025 40/40?" and reports() == before
  })
}

// ## Other logs

test "yard moves before a trip that carries nothing are its overhead" {
  with_truck(() => {
    ibadan = register_city("Ibadan")
    for hour in [0, 10] {
      _ = buy_fuel(admin(), drive(admin(), lagos, lagos, hour, km: 5), 100_000)
    }

    _ = buy_fuel(admin(), drive(admin(), lagos, ibadan, hour: 20, km: 130), 5_000_000)
    _ = drive(admin(), ibadan, lagos, hour: 30, km: 130)
    expect trips() == "270/270"
    expect admin().get("/reports/totals").int_at("overhead_kobo") == 5_200_000
  })
}

test "a load that rides on across the home city ends its trip there" {
  with_truck(() => {
    _ = buy_fuel(admin(), drive(admin(), lagos, kano, hour: 0), 80_000_000)
    back = drive(admin(), kano, lagos, hour: 10)
    across = drive(admin(), lagos, lagos, hour: 20, km: 20)
    _ = queue(admin(), across, minutes: 60, customer: flour_co)
    _ = ship(admin(), flour_co, back, across, price: 90_000_000, kg: 20_000)
    expect trips() == "2020/1000"
    expect lane(0, kano, lagos) == [80_500_000, 39_603_960, 500_000, 9_500_000]
  })
}

test "moving a shipment off a leg across town makes that a yard move, however far it goes" {
  with_truck(() => {
    first = drive(admin(), lagos, lagos, hour: 0, km: 1)
    id = ship(admin(), flour_co, first, first, price: 900)
    for hour in [10, 30, 50] {
      _ = drive(admin(), lagos, kano, hour, km: 10)
      _ = drive(admin(), kano, lagos, hour + 10, km: 10)
    }

    last = drive(admin(), lagos, lagos, hour: 70, km: 2)
    expect admin().put("/shipments/{id}", shipment_body(flour_co, last, last, 900)).status() == 200
    expect trips() == "21/21 20/20 20/20 2/0"
    expect admin().put("/shipments/{id}", shipment_body(flour_co, first, first, 900)).status()
      == 200
    expect trips() == "1/0 20/20 20/20 20/20 2/2?"
  })
}

test "a wait to unload on a yard move misses its lane, until the shipment ends on that leg" {
  with_truck(() => {
    _ = buy_fuel(admin(), drive(admin(), lagos, kano, hour: 0), 80_000_000)
    back = drive(admin(), kano, lagos, hour: 96)
    id = ship(admin(), cement_co, back, back, price: 120_000_000, kg: 30_000)
    across = drive(admin(), lagos, lagos, hour: 120, km: 10)
    _ = queue(admin(), across, minutes: 600, customer: cement_co)
    _ = drive(admin(), lagos, kano, hour: 144)
    _ = drive(admin(), kano, lagos, hour: 168)
    expect lane(0, kano, lagos) == [80_000_000, 40_000_000, 0, 40_000_000]
    expect admin().get("/reports/totals").int_at("unshipped_gate_kobo") == 5_000_000

    to_gate = shipment_body(cement_co, back, across, price: 120_000_000, kg: 30_000)
    expect admin().put("/shipments/{id}", to_gate).status() == 200
    expect lane(0, kano, lagos) == [85_000_000, 39_800_995, 5_000_000, 35_000_000]
    expect admin().get("/reports/totals").int_at("unshipped_gate_kobo") == 0
  })
}
