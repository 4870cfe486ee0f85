// A second way to share a trip's road costs, in which a return load pays only for its detour, and
// the main loads pay the rest.
import sql { Row }
import ./costing { Load, Trip, distance, haul, is_fair, road_costs, split }

// A load's own cost is `own_road_kobo`, plus the gate waits in its charge.
pub data OwnShare is Row {
  is_return: Bool,
  own_road_kobo: Int,
  main_kg_km: Int,  // its weight times distance if it's a main load, and otherwise 0
}

// Returns a share for each load, in order.
pub fn own_shares(trip: Trip) -> List<OwnShare> {
  claim result.size == trip.loads.size

  // The loads pay the road costs in full, and none is paid for them.
  claim result.is_empty() or result.sum(share => share.own_road_kobo) == road_costs(trip.expenses)
  claim every share in result { share.own_road_kobo >= 0 }

  // There's always a main load to credit the gains to.
  claim result.is_empty() or any share in result { not share.is_return and share.main_kg_km > 0 }

  claim every i, load in trip.loads {
    result[i].is_return == is_return_load(trip, load)
      and result[i].main_kg_km == main_haul(trip, load)
  }

  // A return load pays for its detour, rounded down.
  claim every i, load in trip.loads {
    if result[i].is_return { result[i].own_road_kobo == detour_cost(trip, load) }
  }

  // It never pays more for a km than the trip did, and so nothing if it caused no detour.
  claim every i, load in trip.loads {
    if result[i].is_return {
      result[i].own_road_kobo * distance(trip.legs) <= road_costs(trip.expenses) * load.detour_km
    }
  }

  // The main loads share what's left by weight and distance, to within a kobo.
  claim every i, load in trip.loads {
    result[i].is_return
      or is_fair(
        result[i].own_road_kobo,
        road_costs(trip.expenses) - trip.loads.sum(each => detour_cost(trip, each)),
        haul(trip.legs, load),
        trip.loads.sum(each => main_haul(trip, each)),
      )
  }

  if trip.loads.is_empty() { return [] }

  count = trip.loads.size
  is_return = find_return_loads(trip)
  detours = List.filled_by(count, i => if is_return[i] { Int(trip.loads[i].detour_km) } else { 0 })
  hauls = List.filled_by(count, i => if is_return[i] { 0 } else { trip.kg_km(trip.loads[i]) })
  road_kobo = trip.road_kobo()
  prove detours == trip.loads.map(load => detour(trip, load))
  prove detours.sum() == trip.loads.sum(load => detour(trip, load))
  prove hauls == trip.loads.map(load => main_haul(trip, load))
  prove hauls.sum() == trip.loads.sum(load => main_haul(trip, load))
  for_detours = price_detours(road_kobo, trip.km(), detours)
  prove for_detours == trip.loads.map(load => detour_cost(trip, load))
  prove for_detours.sum() == trip.loads.sum(load => detour_cost(trip, load))
  rest = split(road_kobo - for_detours.sum(), hauls) else panic("some load is a main load")
  List.filled_by(count, i => OwnShare {
    is_return: is_return[i],
    own_road_kobo: for_detours[i] + rest[i],
    main_kg_km: hauls[i],
  })
}

fn find_return_loads(trip: Trip) -> List<Bool> {
  claim result == trip.loads.map(load => is_return_load(trip, load))

  has_main_load = trip.loads.any(load => not seems_return(trip, load))
  trip.loads.map(load => has_main_load and seems_return(trip, load))
}

fn seems_return(trip: Trip, load: Load) -> Bool {
  require load.ride.last < trip.legs.size

  (from, to) = (trip.legs[load.ride.first].from, trip.legs[load.ride.last].to)
  load.is_return else (from != trip.home and to == trip.home)
}

// Detours are typed in, so they may add up to more than was driven.
fn price_detours(kobo: Int, km: Int, detours: [Int]) -> List<Int> {
  proved require kobo >= 0 and km > 0 and every each in detours { each >= 0 }
  claim result == detours.map(each => (kobo * each).floor_div(max(km, detours.sum())))
  claim result.sum() <= kobo and every price in result { price >= 0 }

  whole = max(km, detours.sum())
  proof rounding_down_never_adds(kobo, detours, whole)
  detours.map(each => kobo.mul_div(each, whole, :floor) else panic("it's a part of the whole"))
}

proof fn rounding_down_never_adds(kobo: Int, parts: [Int], whole: Int) {
  require whole > 0
  claim parts.sum(each => (kobo * each).floor_div(whole)) * whole <= kobo * parts.sum()

  if not parts.is_empty() {
    rounding_down_never_adds(kobo, parts[..parts.size - 1], whole)
  }
}

// ## Terms for the claims
// These are worded from README.md, and mustn't call the code that they check.

spec fn is_return_load(trip: Trip, load: Load) -> Bool {
  is_marked_or_homeward(trip, load)
    and any other in trip.loads { not is_marked_or_homeward(trip, other) }
}

spec fn is_marked_or_homeward(trip: Trip, load: Load) -> Bool {
  first = trip.legs.get(load.ride.first) else return false
  last = trip.legs.get(load.ride.last) else return false
  load.is_return == some(true)
    or (load.is_return is none and first.from != trip.home and last.to == trip.home)
}

spec fn main_haul(trip: Trip, load: Load) -> Int {
  if is_return_load(trip, load) { 0 } else { haul(trip.legs, load) }
}

// A main load's detour is ignored.
spec fn detour(trip: Trip, load: Load) -> Int {
  if is_return_load(trip, load) { load.detour_km } else { 0 }
}

spec fn detour_cost(trip: Trip, load: Load) -> Int {
  km = max(distance(trip.legs), trip.loads.sum(each => detour(trip, each)))
  if km > 0 {
    (road_costs(trip.expenses) * detour(trip, load)).floor_div(km)
  } else {
    0
  }
}
