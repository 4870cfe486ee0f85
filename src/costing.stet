// Decides who pays for each kobo of a round trip.
import ./grouping { Leg, Span }
import ./units { Kg, Kobo }

// A shipment, and the legs that it rode on.
pub data Load { shipment_id: Int, customer_id: Int, kg: Kg, ride: Span }

// Fuel, a toll or a wait.
pub data Expense { leg: Size, kobo: Kobo }

pub data Trip { home: Int, legs: List<Leg>, loads: List<Load>, expenses: List<Expense> }
  where loads.all(load => load.ride.last < legs.size)

// What one payer owes. A charge with no shipment and no customer is overhead.
pub data Charge {
  shipment_id: Int?,
  customer_id: Int?,
  road_kobo: Int,   // its share of fuel, tolls, and waiting that wasn't at a gate
  empty_kobo: Int,  // how much of road_kobo was for driving empty
}

// Returns a charge for each load, in order, or else one for overhead.
pub fn Trip.charges(self) -> List<Charge> {
  // An unfinished trip is charged to nobody, and a finished one is charged in full.
  claim if not grouping.is_finished(@home, @legs) { result.is_empty() }
  claim if grouping.is_finished(@home, @legs) {
    result.sum(charge => charge.road_kobo) == @expenses.sum(expense => expense.kobo)
  }

  if not grouping.is_finished(@home, @legs) { return [] }

  @road_charges(@expenses.sum(expense => Int(expense.kobo)))
}

// The whole trip's road costs are pooled, since fuel that's bought on one leg is burned on others.
// That's also what makes the loads pay for the empty legs.
fn Trip.road_charges(self, kobo: Int) -> List<Charge> {
  if @loads.is_empty() {
    return [Charge { shipment_id: none, customer_id: none, road_kobo: kobo, empty_kobo: kobo }]
  }

  (empty_km, km) = (@empty_km(), @km())
  shares = split(kobo, @loads.map(load => @kg_km(load))) else panic("every load has some weight")
  List.filled_by(@loads.size, i => Charge {
    shipment_id: @loads[i].shipment_id,
    customer_id: @loads[i].customer_id,
    road_kobo: shares[i],
    empty_kobo: shares[i].mul_div(empty_km, km, :half_up) else panic("it's a part of the share"),
  })
}

fn Trip.kg_km(self, load: Load) -> Int {
  load.kg * @legs[load.ride.first..load.ride.last + 1].sum(leg => Int(leg.km))
}

pub fn Trip.km(self) -> Int { @legs.sum(leg => Int(leg.km)) }

pub fn Trip.empty_km(self) -> Int {
  var km = 0
  for at, leg in @legs {
    if not @loads.any(load => load.ride.has(at)) { km += leg.km }
  }

  km
}

type Naira = Decimal(2)

// Returns shares in proportion to the weights, or none if those are all 0. Odd kobo go to the
// shares that rounding down cost the most, and then to the earliest.
fn split(kobo: Int, weights: [Int]) -> List<Int>? {
  claim if result is some(shares) { shares.size == weights.size and shares.sum() == kobo }
  claim if result is some(shares) {
    every i in 0..weights.size { is_fair(shares[i], kobo, weights[i], weights.sum()) }
  }

  shares = try Naira.units(kobo).split_by_weights(weights)
  shares.map(share => share.units)
}

// The share is less than a kobo away from `kobo * weight / whole`.
spec fn is_fair(share: Int, kobo: Int, weight: Int, whole: Int) -> Bool {
  (share - 1) * whole < kobo * weight < (share + 1) * whole
}
