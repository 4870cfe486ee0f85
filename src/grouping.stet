// Groups one truck's legs into round trips. Legs are always given in the order they were driven.
import ./units { Km }

// `from` and `to` are cities' ids.
pub data Leg { from: Int, to: Int, km: Km }

// Some legs in a row, by their positions. It includes both ends.
pub data Span { first: Size, last: Size } where first <= last

pub fn Span.has(self, leg: Int) -> Bool { @first <= leg <= @last }

// Returns the legs of each trip, given those that each shipment rode on.
pub fn into_trips(home: Int, legs: [Leg], rides: [Span]) -> List<Span> {
  // Every leg is in exactly one trip.
  claim result.is_empty() == legs.is_empty()
  claim result.is_empty()
    or (result[0].first == 0 and result[result.size - 1].last == legs.size - 1)
  claim every i in 1..result.size { result[i].first == result[i - 1].last + 1 }

  // No shipment is split between two trips.
  claim every trip in result {
    every ride in rides {
      if ride.last < legs.size and trip.has(ride.first) { trip.has(ride.last) }
    }
  }

  // A yard move is in the same trip as the next leg.
  claim every trip in result {
    if trip.last < legs.size - 1 { not is_yard_move(home, legs, rides, trip.last) }
  }

  // It's never added to the trip of any other kind of leg that came before it.
  claim every trip in result {
    every at in trip.first..trip.last {
      if is_yard_move(home, legs, rides, at + 1) { is_yard_move(home, legs, rides, at) }
    }
  }

  // A trip ends at the first chance, and no sooner.
  claim every trip in result {
    trip.last < legs.size
      and ends_trip(home, legs, rides, trip.last)
      and every at in trip.first..trip.last { not ends_trip(home, legs, rides, at) }
  }

  var trips = List<Span>(), first = 0
  for last in 0..legs.size {
    if ends_trip(home, legs, rides, last) {
      trips.push(Span { first, last })
      first = last + 1
    }
  }

  trips
}

// A trip ends when the truck is home with nothing left aboard. Setting out from home shows that
// too, so a return that nobody logged spoils only its own trip. A yard move belongs with what the
// truck does next.
fn ends_trip(home: Int, legs: [Leg], rides: [Span], at: Size) -> Bool {
  require at < legs.size

  next = legs.get(at + 1) else return true
  if is_yard_move(home, legs, rides, at) { return false }

  is_home = legs[at].to == home or next.from == home
  is_home and not rides.any(ride => ride.first <= at < ride.last)
}

// An empty drive within the home city, as from the yard to a customer's gate.
fn is_yard_move(home: Int, legs: [Leg], rides: [Span], at: Size) -> Bool {
  require at < legs.size
  claim result
    == (legs[at].from == home
      and legs[at].to == home
      and every ride in rides { at < ride.first or ride.last < at })

  legs[at].from == home and legs[at].to == home and not rides.any(ride => ride.has(at))
}

// A trip is finished once its legs lead from home back to home, with none missing, and the last
// isn't a yard move.
pub fn is_finished(home: Int, legs: [Leg], rides: [Span]) -> Bool {
  claim result
    == (legs.size > 0
      and legs[0].from == home
      and legs[legs.size - 1].to == home
      and not is_yard_move(home, legs, rides, legs.size - 1)
      and every i in 1..legs.size { legs[i].from == legs[i - 1].to })

  first = legs.first() else return false
  for i in 1..legs.size {
    if legs[i].from != legs[i - 1].to { return false }
  }

  last = legs.size - 1
  first.from == home and legs[last].to == home and not is_yard_move(home, legs, rides, last)
}
