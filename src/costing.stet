// Decides who pays for each kobo of a round trip.
import json { Json }
import sql { Row }
import ./grouping { Leg, Span }
import ./units { DetourKm, Kg, Kobo }

// A shipment, and the legs that it rode on. Only return_loads.stet reads the last two fields.
pub data Load {
  shipment_id: Int,
  customer_id: Int,
  kg: Kg,
  ride: Span,
  is_return: Bool? = none,
  detour_km: DetourKm = 0,
}

// Fuel, a toll or a wait. Only a wait at a customer's gate has a customer.
pub data Expense { leg: Size, kobo: Kobo, customer_id: Int? = none }

pub data Trip { home: Int, legs: List<Leg>, loads: List<Load>, expenses: List<Expense> }
  where loads.all(load => load.ride.last < legs.size)

// What one payer owes. A charge with no shipment and no customer is overhead.
pub data Charge is Json, Row {
  shipment_id: Int?,
  customer_id: Int?,
  road_kobo: Int,      // its share of fuel, tolls, and waiting that wasn't at a gate
  empty_kobo: Int,     // how much of road_kobo was for driving empty
  gate_kobo: Int = 0,  // waiting at this customer's gate
}

// Returns a charge for each load, in order, or else one for overhead. After those comes one for
// each wait at the gate of a customer who had no load on the trip.
pub fn Trip.charges(self) -> List<Charge> {
  // An unfinished trip is charged to nobody, and a finished one is charged in full.
  claim result.is_empty() == not @is_finished()
  claim result.is_empty() or total(result) == @expenses.sum(expense => expense.kobo)

  // Nobody is charged for a trip until it has carried a load or left town.
  claim if @loads.is_empty() and @legs.all(leg => leg.from == @home and leg.to == @home) {
    result.is_empty()
  }

  // Each customer pays for just the waiting at their own gate.
  claim result.is_empty() or every customer: Int {
    gate_charges(result, customer) == gate_waits(@expenses, customer)
  }

  // Each load pays its share of each wait that falls to it, rounded up or down.
  claim result.is_empty()
    or (result.size >= @loads.size
      and every i, load in @loads { pays_its_waits(result[i].gate_kobo, self, load, @expenses) })

  // A lane isn't blamed for a wait that another of the customer's loads was there for.
  claim result.is_empty()
    or (result.size >= @loads.size and every i, load in @loads {
      if every wait in @expenses { is_blameless(self, load, wait) } { result[i].gate_kobo == 0 }
    })

  // Each load pays its share of the rest by weight and distance, to within a kobo.
  claim result.is_empty()
    or (result.size >= @loads.size and every i, load in @loads {
      result[i].shipment_id == some(load.shipment_id)
        and result[i].customer_id == some(load.customer_id)
        and is_fair(
          result[i].road_kobo,
          road_costs(@expenses),
          haul(@legs, load),
          @loads.sum(each => haul(@legs, each)),
        )
    })

  // The empty part of each share is the part of the trip's distance that was driven empty.
  claim every charge in result {
    has_empty_part(charge, distance_empty(self), distance(@legs))
  }

  // It's never more than the share, and nobody pays for empty driving if there was none.
  claim every charge in result { 0 <= charge.empty_kobo <= charge.road_kobo }
  claim if distance_empty(self) == 0 {
    every charge in result { charge.empty_kobo == 0 }
  }

  // Only what no load could be charged for is left without a shipment.
  claim every i in @loads.size..result.size { is_unshipped(result[i], @loads) }

  // Nobody is paid for a trip's costs.
  claim every charge in result { charge.road_kobo >= 0 and charge.gate_kobo >= 0 }

  if not @is_finished() { return [] }

  road_kobo = @road_kobo()
  hauls = @loads.map(load => @kg_km(load))
  var charges = @road_charges(hauls, road_kobo)
  spec shared = charges
  for at, expense in @expenses {
    invariant charges.size >= shared.size
    invariant every i, load in @loads {
      charges[i].road_kobo == shared[i].road_kobo
        and charges[i].shipment_id == some(load.shipment_id)
    }

    invariant every i in @loads.size..charges.size { is_unshipped(charges[i], @loads) }
    invariant every charge in charges { charge.road_kobo >= 0 and charge.gate_kobo >= 0 }
    invariant every charge in charges {
      has_empty_part(charge, distance_empty(self), distance(@legs))
    }

    invariant every charge in charges { 0 <= charge.empty_kobo <= charge.road_kobo }
    invariant every i, load in @loads { charges[i].customer_id == some(load.customer_id) }
    invariant every i, load in @loads {
      pays_its_waits(charges[i].gate_kobo, self, load, @expenses[..at])
    }

    invariant total(charges)
      == road_kobo
        + @expenses[..at].sum(each => if each.customer_id is none { 0 } else { each.kobo })
    invariant every customer: Int {
      gate_charges(charges, customer) == gate_waits(@expenses[..at], customer)
    }

    if expense.customer_id is some(customer_id) {
      @charge_wait(edit charges, hauls, customer_id, expense.leg, expense.kobo)
    }
  }

  charges
}

// The whole trip's road costs are pooled, since fuel that's bought on one leg is burned on others.
// That's also what makes the loads pay for the empty legs.
fn Trip.road_charges(self, hauls: [Int], kobo: Int) -> List<Charge> {
  proved require are_hauls(hauls, self)
  proved require @legs.size > 0
  claim result.size == max(@loads.size, 1)
  claim total(result) == kobo
  claim if kobo >= 0 {
    every charge in result { 0 <= charge.empty_kobo <= charge.road_kobo }
  }

  claim if kobo >= 0 {
    every charge in result {
      has_empty_part(charge, distance_empty(self), distance(@legs))
    }
  }

  claim every i, load in @loads {
    is_fair(result[i].road_kobo, kobo, haul(@legs, load), @loads.sum(each => haul(@legs, each)))
  }

  if @loads.is_empty() {
    return [Charge { shipment_id: none, customer_id: none, road_kobo: kobo, empty_kobo: kobo }]
  }

  (empty_km, km) = (@empty_km(), @km())
  shares = split(kobo, hauls) else panic("every load has some weight")
  List.filled_by(@loads.size, i => Charge {
    shipment_id: @loads[i].shipment_id,
    customer_id: @loads[i].customer_id,
    road_kobo: shares[i],
    empty_kobo: shares[i].mul_div(empty_km, km, :half_up) else panic("it's a part of the share"),
  })
}

// A wait is shared by the customer's loads that were aboard on its leg, so that it lands on the
// lane that caused it. If none was, it's shared by all of theirs.
fn Trip.charge_wait(
  self,
  edit charges: List<Charge>,
  hauls: [Int],
  customer_id: Int,
  leg: Size,
  kobo: Kobo,
) {
  proved require are_hauls(hauls, self)
  proved require charges.size >= @loads.size
  proved require every i, load in @loads { charges[i].customer_id == some(load.customer_id) }
  claim total(charges) == total(old charges) + kobo
  claim charges.size >= (old charges).size
  claim every i, charge in old charges {
    charges[i] == Charge { ..charge, gate_kobo: charges[i].gate_kobo }
      and charges[i].gate_kobo >= charge.gate_kobo
  }

  claim every i in @loads.size..(old charges).size { charges[i] == (old charges)[i] }
  claim every i in (old charges).size..charges.size {
    is_unshipped(charges[i], @loads)
      and charges[i].road_kobo == 0
      and charges[i].empty_kobo == 0
      and charges[i].gate_kobo >= 0
  }

  claim every customer: Int {
    gate_charges(charges, customer)
      == gate_charges(old charges, customer) + if customer == customer_id { kobo } else { 0 }
  }

  claim every i, load in @loads {
    share_down(self, load, Expense { leg, kobo, customer_id })
      <= charges[i].gate_kobo - (old charges)[i].gate_kobo
      <= share_up(self, load, Expense { leg, kobo, customer_id })
  }

  was_aboard = @loads.any(load => load.customer_id == customer_id and load.ride.has(leg))
  weights = List.filled_by(@loads.size, i => {
    load = @loads[i]
    pays = load.customer_id == customer_id and (load.ride.has(leg) or not was_aboard)
    if pays { hauls[i] } else { 0 }
  })

  spec wait = Expense { leg, kobo, customer_id }
  prove weights == @loads.map(load => wait_weight(self, load, wait))
  prove weights.sum() == @loads.sum(load => wait_weight(self, load, wait))
  shares = split(kobo, weights) else {
    charges.push(Charge {
      shipment_id: none,
      customer_id,
      road_kobo: 0,
      empty_kobo: 0,
      gate_kobo: kobo,
    })

    return
  }

  prove every i, load in @loads {
    share_down(self, load, wait) <= shares[i] <= share_up(self, load, wait)
  }

  spec before = charges
  for i, share in shares {
    invariant every customer: Int {
      gate_charges(charges, customer)
        == gate_charges(before, customer)
          + if customer == customer_id { shares[..i].sum() } else { 0 }
    }

    charges[i].gate_kobo += share
  }
}

// The costs that are shared, which are all but the gate waits.
pub fn Trip.road_kobo(self) -> Int {
  claim result == road_costs(@expenses)

  @expenses.sum(expense => if expense.customer_id is none { expense.kobo } else { 0 })
}

pub fn Trip.kg_km(self, load: Load) -> Int {
  claim result == haul(@legs, load) and result > 0

  load.kg * @legs[load.ride.first..load.ride.last + 1].sum(leg => Int(leg.km))
}

pub fn Trip.is_finished(self) -> Bool {
  // It led from home to home with no gap, and ended by coming back to town or delivering a load.
  claim result
    == (@legs.size > 0
      and @legs[0].from == @home
      and @legs[@legs.size - 1].to == @home
      and (@legs[@legs.size - 1].from != @home
        or @loads.any(load => load.ride.last == @legs.size - 1))
      and every i in 1..@legs.size { @legs[i].from == @legs[i - 1].to })

  grouping.is_finished(@home, @legs, @loads.map(load => load.ride))
}

pub fn Trip.km(self) -> Int {
  claim result == distance(@legs)

  @legs.sum(leg => Int(leg.km))
}

pub fn Trip.empty_km(self) -> Int {
  claim result == distance_empty(self)

  var km = 0
  for at, leg in @legs {
    if not @loads.any(load => load.ride.has(at)) { km += leg.km }
  }

  km
}

type Naira = Decimal(2)

// Returns shares in proportion to the weights, or none if those are all 0. Odd kobo go to the
// shares that rounding down cost the most, and then to the earliest.
pub fn split(kobo: Int, weights: [Int]) -> List<Int>? {
  claim (result is not none) == (weights.all(weight => weight >= 0) and weights.sum() > 0)
  claim if result is some(shares) { shares.size == weights.size and shares.sum() == kobo }
  claim if result is some(shares) and kobo >= 0 {
    every share in shares { share >= 0 }
  }

  claim if result is some(shares) {
    every i in 0..weights.size { is_fair(shares[i], kobo, weights[i], weights.sum()) }
  }

  shares = try Naira.units(kobo).split_by_weights(weights)
  shares.map(share => share.units)
}

// ## Terms for the claims

spec fn total(charges: [Charge]) -> Int {
  charges.sum(charge => charge.road_kobo + charge.gate_kobo)
}

spec fn gate_charges(charges: [Charge], customer: Int) -> Int {
  charges.sum(charge => if charge.customer_id == some(customer) { charge.gate_kobo } else { 0 })
}

spec fn gate_waits(expenses: [Expense], customer: Int) -> Int {
  expenses.sum(expense => if expense.customer_id == some(customer) { expense.kobo } else { 0 })
}

pub spec fn road_costs(expenses: [Expense]) -> Int {
  expenses.sum(expense => if expense.customer_id is none { expense.kobo } else { 0 })
}

pub spec fn distance(legs: [Leg]) -> Int {
  claim result >= legs.size

  legs.sum(leg => leg.km)
}

spec fn distance_empty(trip: Trip) -> Int {
  claim 0 <= result <= distance(trip.legs)
  claim if trip.loads.is_empty() { result == distance(trip.legs) }

  range_list(0, trip.legs.size).sum(at => km_if_empty(trip, at))
}

spec fn km_if_empty(trip: Trip, at: Int) -> Int {
  leg = trip.legs.get(at) else return 0
  is_empty = every load in trip.loads { at < load.ride.first or load.ride.last < at }
  if is_empty { leg.km } else { 0 }
}

// `empty_kobo` is `road_kobo * empty_km / km` to the nearest kobo, and a half goes up.
spec fn has_empty_part(charge: Charge, empty_km: Int, km: Int) -> Bool {
  -km < 2 * (charge.empty_kobo * km - charge.road_kobo * empty_km) <= km
}

// A load's weight times the distance that it was carried.
pub spec fn haul(legs: [Leg], load: Load) -> Int {
  if load.ride.last >= legs.size { return 0 }
  load.kg * legs[load.ride.first..load.ride.last + 1].sum(leg => leg.km)
}

spec fn are_hauls(hauls: [Int], trip: Trip) -> Bool {
  hauls == trip.loads.map(load => haul(trip.legs, load)) and every each in hauls { each > 0 }
}

// A wait falls to that customer's loads that were aboard on its leg, or to all of theirs if none
// was.
spec fn wait_weight(trip: Trip, load: Load, wait: Expense) -> Int {
  is_unattended = every other in trip.loads { not was_waiting(other, wait) }
  is_payer =
    was_waiting(load, wait) or (wait.customer_id == some(load.customer_id) and is_unattended)
  if is_payer { haul(trip.legs, load) } else { 0 }
}

// The load was aboard for a wait at its own customer's gate.
spec fn was_waiting(load: Load, wait: Expense) -> Bool {
  wait.customer_id == some(load.customer_id) and load.ride.first <= wait.leg <= load.ride.last
}

spec fn is_blameless(trip: Trip, load: Load, wait: Expense) -> Bool {
  wait.customer_id != some(load.customer_id)
    or (not was_waiting(load, wait) and any other in trip.loads { was_waiting(other, wait) })
}

spec fn share_down(trip: Trip, load: Load, wait: Expense) -> Int {
  whole = trip.loads.sum(each => wait_weight(trip, each, wait))
  if whole > 0 { (wait.kobo * wait_weight(trip, load, wait)).floor_div(whole) } else { 0 }
}

spec fn share_up(trip: Trip, load: Load, wait: Expense) -> Int {
  whole = trip.loads.sum(each => wait_weight(trip, each, wait))
  if whole > 0 { (wait.kobo * wait_weight(trip, load, wait)).ceil_div(whole) } else { 0 }
}

spec fn pays_its_waits(kobo: Int, trip: Trip, load: Load, expenses: [Expense]) -> Bool {
  expenses.sum(wait => share_down(trip, load, wait))
    <= kobo
    <= expenses.sum(wait => share_up(trip, load, wait))
}

// It's the overhead of a trip with no loads, or a wait for a customer who had none.
spec fn is_unshipped(charge: Charge, loads: [Load]) -> Bool {
  charge.shipment_id is none and match charge.customer_id {
    none => loads.is_empty() and charge.gate_kobo == 0
    some(customer) => charge.road_kobo == 0 and every load in loads { load.customer_id != customer }
  }
}

// The share is less than a kobo away from `kobo * weight / whole`.
pub spec fn is_fair(share: Int, kobo: Int, weight: Int, whole: Int) -> Bool {
  (share - 1) * whole < kobo * weight < (share + 1) * whole
}
