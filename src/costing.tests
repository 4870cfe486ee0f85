const lagos = 1
const kano = 2
const abuja = 3

// Lagos to Abuja to Kano, and then home.
fn northern_trip(loads: [Load], expenses: [Expense]) -> Trip {
  legs = [
    Leg { from: lagos, to: abuja, km: 600 },
    Leg { from: abuja, to: kano, km: 400 },
    Leg { from: kano, to: lagos, km: 1000 },
  ]

  Trip { home: lagos, legs: copy legs, loads: copy loads, expenses: copy expenses }
}

fn load(customer_id: Int, kg: Kg, first: Size, last: Size) -> Load {
  Load { shipment_id: 100 + customer_id, customer_id, kg, ride: Span { first, last } }
}

fn spent(kobo: Kobo) -> Expense { Expense { leg: 2, kobo } }

fn road_shares(trip: Trip) -> List<Int> { trip.charges().map(charge => charge.road_kobo) }

test "a load pays for the empty drive home" {
  expect northern_trip([load(7, 30_000, 0, 1)], [spent(500), spent(300)]).charges()
    == [Charge { shipment_id: 107, customer_id: 7, road_kobo: 800, empty_kobo: 400 }]
}

test "loads share by weight times distance" {
  // These are 6,000, 2,000 and 2,000 tonne-km.
  loads = [load(7, 10_000, 0, 0), load(8, 5_000, 1, 1), load(9, 2_000, 2, 2)]
  expect road_shares(northern_trip(loads, [spent(1000)])) == [600, 200, 200]
  expect northern_trip(loads, []).empty_km() == 0
}

test "odd kobo go to the earliest of equal loads" {
  loads = [load(7, 1, 0, 0), load(8, 1, 0, 0), load(9, 1, 0, 0)]
  expect road_shares(northern_trip(loads, [spent(101)])) == [34, 34, 33]
}

test "an odd kobo goes to the earlier of two unequal shares that rounding cost the same" {
  // The exact shares are 25.5 and 76.5.
  (light, heavy) = (load(7, 1, 0, 0), load(8, 3, 0, 0))
  expect road_shares(northern_trip([light, heavy], [spent(102)])) == [26, 76]
  expect road_shares(northern_trip([heavy, light], [spent(102)])) == [77, 25]
}

test "a trip that carried nothing is overhead" {
  expect northern_trip([], [spent(800)]).charges()
    == [Charge { shipment_id: none, customer_id: none, road_kobo: 800, empty_kobo: 800 }]
}

test "an unfinished trip is charged to nobody" {
  var trip = northern_trip([load(7, 30_000, 0, 1)], [spent(800)])
  trip.home = kano
  expect trip.charges().is_empty()
}

test "the largest amounts don't overflow" {
  loads = [load(7, 200_000, 0, 2), load(8, 200_000, 0, 2)]
  expenses = List.filled(1000, spent(100_000_000_000))
  expect road_shares(northern_trip(loads, expenses)) == [50_000_000_000_000, 50_000_000_000_000]
}

fn waited(customer_id: Int, leg: Size, kobo: Kobo) -> Expense { Expense { leg, kobo, customer_id } }

fn gate_shares(trip: Trip) -> List<Int> { trip.charges().map(charge => charge.gate_kobo) }

test "a wait at a gate is charged to that customer alone" {
  trip = northern_trip([load(7, 1000, 0, 1), load(8, 1000, 0, 1)], [spent(800), waited(8, 0, 90)])
  expect road_shares(trip) == [400, 400] and gate_shares(trip) == [0, 90]
}

test "a wait goes to the customer's loads that were aboard, or else to all of theirs" {
  loads = [load(7, 1000, 0, 0), load(8, 1000, 1, 1), load(7, 1200, 2, 2)]
  expect gate_shares(northern_trip(loads, [waited(7, 2, 90)])) == [0, 0, 90]
  expect gate_shares(northern_trip(loads, [waited(7, 1, 90)])) == [30, 0, 60]
}

test "a customer pays for a wait even if their load never came" {
  theirs = Charge { shipment_id: none, customer_id: 8, road_kobo: 0, empty_kobo: 0, gate_kobo: 90 }
  for loads in [List<Load>(), [load(7, 1000, 0, 1)]] {
    [others, wait] = northern_trip(loads, [waited(8, 0, 90), spent(800)]).charges()
      else panic("there are two payers")
    expect others.road_kobo == 800 and others.gate_kobo == 0 and wait == theirs
  }
}
