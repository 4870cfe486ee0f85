import ./costing { Expense }
import ./grouping { Leg, Span }
import ./units { DetourKm, Kg, Kobo }

// A city is a letter, and L is home. Each leg is 100 km.
fn trip_of(route: Str, loads: [Load], fuel: Kobo = 0) -> Trip {
  Trip {
    home: 'L',
    legs: route.words().map(hop => Leg { from: hop[0], to: hop[1], km: 100 }),
    loads: copy loads,
    expenses: [Expense { leg: 0, kobo: fuel }],
  }
}

fn load(
  first: Size,
  last: Size,
  is_return: Bool? = none,
  detour_km: DetourKm = 0,
  kg: Kg = 1,
) -> Load {
  Load { shipment_id: 1, customer_id: 1, kg, ride: Span { first, last }, is_return, detour_km }
}

fn kinds(route: Str, loads: [Load]) -> Text {
  own_shares(trip_of(route, loads))
    .map(share => if share.is_return { "return" } else { "main" })
    .join(" ")
}

fn paid(trip: Trip) -> List<Int> { own_shares(trip).map(share => share.own_road_kobo) }

test "an unmarked load is a return load if it goes from another city to home" {
  loads = [load(0, 0), load(1, 1), load(2, 2), load(1, 3), load(2, 3), load(3, 3)]
  expect kinds("LL LK KA AL", loads) == "main main main main return return"
}

test "a mark overrides the lane, unless it leaves no main load" {
  expect kinds("LK KL", [load(0, 0, is_return: true), load(1, 1, is_return: false)])
    == "return main"
  expect kinds("LK KL", [load(0, 0, is_return: true), load(1, 1)]) == "main main"
  expect kinds("LK KL", [load(1, 1)]) == "main"
  expect kinds("LK KL", []) == ""
}

test "a return load pays only for its detour, rounded down, and a main load's is ignored" {
  expect paid(trip_of("LK KL", [load(0, 0), load(1, 1)], fuel: 999)) == [999, 0]
  loads = [load(0, 0, detour_km: 900), load(0, 0, kg: 2), load(1, 1, detour_km: 20)]
  expect paid(trip_of("LK KL", loads, fuel: 999)) == [300, 600, 99]
  expect paid(trip_of("LK KL", [load(1, 1, detour_km: 20), load(1, 1)], fuel: 999)) == [500, 499]
}

test "detours that are longer than the trip share its costs, and no more" {
  loads = [load(0, 0), load(1, 1, detour_km: 100), load(1, 1, detour_km: 200)]
  expect paid(trip_of("LK KL", loads, fuel: 800)) == [1, 266, 533]
}

test "a detour's cost leaves out gate waits" {
  var trip = trip_of("LK KL", [load(0, 0), load(1, 1, detour_km: 50)], fuel: 800)
  trip.expenses.push(Expense { leg: 0, kobo: 400, customer_id: 1 })
  expect paid(trip) == [600, 200]
}
