// A city is a letter, and L is home. So "LK KL" is from Lagos to Kano and back.
const lagos: Int = 'L'

fn legs_of(route: Str) -> List<Leg> {
  route.words().map(hop => Leg { from: hop[0], to: hop[1], km: 100 })
}

// Shows the trips with bars between them, and a question mark after each that's unfinished.
fn grouped(route: Str, rides: [Span] = []) -> Text {
  (hops, legs) = (route.words().list(), legs_of(route))
  shown = into_trips(lagos, legs, rides).map(trip => {
    aboard = rides
      .filter(ride => trip.has(ride.first))
      .map(ride => Span { first: ride.first - trip.first, last: ride.last - trip.first })
    mark = if is_finished(lagos, legs[trip.first..trip.last + 1], aboard) { "" } else { "?" }
    hops[trip.first..trip.last + 1].join(" ") + mark
  })

  shown.join(" | ")
}

test grouped {
  ""               => ""
  "LK"             => "LK?"
  "LK KL"          => "LK KL"
  "LL LK KA AL LI" => "LL LK KA AL | LI?"
  "KL LK KL"       => "KL? | LK KL"
  "LK LI IL"       => "LK? | LI IL"
  "LK AL LI IL"    => "LK AL? | LI IL"
  "LK KL KL"       => "LK KL | KL?"
  "LL LL"          => "LL LL?"
  "LK KL LL"       => "LK KL | LL?"
  "LK KK KL"       => "LK KK KL"
  "LK LL LI IL"    => "LK? | LL LI IL"
  "LL KL"          => "LL KL?"
}

test "a load that passes through home keeps its trip going" {
  through = [Span { first: 1, last: 2 }]
  expect grouped("LI IL LB", through) == "LI IL LB?"
  expect grouped("LI IL LB BL LK", through) == "LI IL LB BL | LK?"
  expect grouped("LI IL LB BL", [Span { first: 1, last: 1 }]) == "LI IL | LB BL"
}

test "a leg within the home city isn't a yard move if a load is aboard" {
  expect grouped("LL LL LL LK", [Span { first: 1, last: 1 }]) == "LL LL | LL LK?"
  expect grouped("LK KL LL LL", [Span { first: 1, last: 2 }]) == "LK KL LL | LL?"
  expect grouped("LK KL LL LI IL", [Span { first: 1, last: 3 }]) == "LK KL LL LI IL"
}
