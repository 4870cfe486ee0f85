// A city is a letter, and L is home. So "LK KL" is from Lagos to Kano and back.
const lagos: Int = 'L'

fn legs_of(route: Str) -> List<Leg> {
  route.words().map(hop => Leg { from: hop[0], to: hop[1], km: 100 })
}

// Shows the trips with bars between them, and a question mark after each that's unfinished.
fn grouped(route: Str, rides: [Span] = []) -> Text {
  (hops, legs) = (route.words().list(), legs_of(route))
  shown = into_trips(lagos, legs, rides).map(trip => {
    mark = if is_finished(lagos, legs[trip.first..trip.last + 1]) { "" } else { "?" }
    hops[trip.first..trip.last + 1].join(" ") + mark
  })

  shown.join(" | ")
}

test grouped {
  ""               => ""
  "LK"             => "LK?"
  "LK KL"          => "LK KL"
  "LL LK KA AL LI" => "LL | LK KA AL | LI?"
  "KL LK KL"       => "KL? | LK KL"
  "LK LI IL"       => "LK? | LI IL"
  "LK AL LI IL"    => "LK AL? | LI IL"
  "LK KL KL"       => "LK KL | KL?"
}

test "a load that passes through home keeps its trip going" {
  through = [Span { first: 1, last: 2 }]
  expect grouped("LI IL LB", through) == "LI IL LB?"
  expect grouped("LI IL LB BL LK", through) == "LI IL LB BL | LK?"
  expect grouped("LI IL LB BL", [Span { first: 1, last: 1 }]) == "LI IL | LB BL"
}
