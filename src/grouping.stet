// Groups one truck's legs into round trips. Legs are always given in the order they were driven.
import ./units { Km }

// `from` and `to` are cities' ids.
pub data Leg { from: Int, to: Int, km: Km }

// Some legs in a row, by their positions. It includes both ends.
pub data Span { first: Size, last: Size } where first <= last

pub fn Span.has(self, leg: Int) -> Bool {
  // Other claims call this, so a slip here would change them too.
  claim result == not (leg < @first or @last < leg)

  @first <= leg <= @last
}

// Returns the legs of each trip, given those that each shipment rode on.
pub fn into_trips(home: Int, legs: [Leg], rides: [Span]) -> List<Span> {
  // Every leg is in exactly one trip.
  claim result.is_empty() == legs.is_empty()
  claim result.is_empty()
    or (result[0].first == 0 and result[result.size - 1].last == legs.size - 1)
  claim every i in 1..result.size { result[i].first == result[i - 1].last + 1 }

  // No shipment is split between two trips.
  claim every trip in result {
    every ride in rides {
      if ride.last < legs.size and trip.has(ride.first) { trip.has(ride.last) }
    }
  }

  // A yard move is in the same trip as the next leg.
  claim every trip in result {
    if trip.last < legs.size - 1 { not is_yard_move(home, legs, rides, trip.last) }
  }

  // It's never added to the trip of any other kind of leg that came before it.
  claim every trip in result {
    every at in trip.first..trip.last {
      if is_yard_move(home, legs, rides, at + 1) { is_yard_move(home, legs, rides, at) }
    }
  }

  // A trip ends at the first chance, and no sooner.
  claim every trip in result {
    trip.last < legs.size
      and (trip.last == legs.size - 1 or is_break(home, legs, rides, trip.last))
      and every at in trip.first..trip.last { not is_break(home, legs, rides, at) }
  }

  // Once a truck is back in town with nothing aboard, no later leg is added to that trip.
  claim every trip in result {
    every at in trip.first..trip.last {
      if legs[at].from != home and legs[at].to == home { stays_aboard(rides, at) }
    }
  }

  // A trip isn't cut short while the truck is out of town.
  claim every i in 1..result.size {
    legs[result[i - 1].last].to == home or legs[result[i].first].from == home
  }

  var trips = List<Span>(), first = 0
  for last in 0..legs.size {
    if ends_trip(home, legs, rides, last) {
      trips.push(Span { first, last })
      first = last + 1
    }
  }

  trips
}

// A trip ends when the truck is home with nothing left aboard. Setting out from home shows that
// too, so a return that nobody logged spoils only its own trip. A yard move belongs with what the
// truck does next.
fn ends_trip(home: Int, legs: [Leg], rides: [Span], at: Size) -> Bool {
  require at < legs.size
  claim result == (at == legs.size - 1 or is_break(home, legs, rides, at))

  next = legs.get(at + 1) else return true
  if is_yard_move(home, legs, rides, at) { return false }

  is_home = legs[at].to == home or next.from == home
  is_home and not rides.any(ride => ride.first <= at < ride.last)
}

// An empty drive within the home city, as from the yard to a customer's gate.
fn is_yard_move(home: Int, legs: [Leg], rides: [Span], at: Size) -> Bool {
  require at < legs.size
  claim result
    == (legs[at].from == home
      and legs[at].to == home
      and every ride in rides { at < ride.first or ride.last < at })

  legs[at].from == home and legs[at].to == home and not rides.any(ride => ride.has(at))
}

// A trip is finished once its legs lead from home back to home, with none missing, and the last
// isn't a yard move.
pub fn is_finished(home: Int, legs: [Leg], rides: [Span]) -> Bool {
  claim result
    == (legs.size > 0
      and legs[0].from == home
      and legs[legs.size - 1].to == home
      and not is_yard_move(home, legs, rides, legs.size - 1)
      and every i in 1..legs.size { legs[i].from == legs[i - 1].to })

  first = legs.first() else return false
  for i in 1..legs.size {
    if legs[i].from != legs[i - 1].to { return false }
  }

  last = legs.size - 1
  first.from == home and legs[last].to == home and not is_yard_move(home, legs, rides, last)
}

// ## Terms for the claims
// These are worded from README.md, and mustn't call the code that they check.

// A trip ends when the truck reaches home, or is next seen leaving it, unless that leg is a yard
// move or a shipment stays aboard. This is false of the last leg, which nothing follows.
pub spec fn is_break(home: Int, legs: [Leg], rides: [Span], at: Int) -> Bool {
  0 <= at < legs.size - 1
    and (legs[at].to == home or legs[at + 1].from == home)
    and (legs[at].from != home or legs[at].to != home or is_loaded(rides, at))
    and not stays_aboard(rides, at)
}

pub spec fn is_loaded(rides: [Span], at: Int) -> Bool {
  any ride in rides { ride.first <= at <= ride.last }
}

// Some shipment rides on both this leg and the next.
pub spec fn stays_aboard(rides: [Span], at: Int) -> Bool {
  any ride in rides { ride.first <= at and at + 1 <= ride.last }
}
