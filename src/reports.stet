// Profit, for managers. Every figure is added up from charges, which only finished trips have.
import error
import format
import json { Json }
import sql { Named, Row }
import time { Date }
import server/db { Page }
import server/http
import server/row
import server/verbs { Verbs }
import ./access { Ledger, Manager }
import ./costing { Charge }
import ./gains
import ./inputs { OnlyQuery, Paging }
import ./tokens { Bearer }

pub fn add_routes(edit router: http.Router<Bearer>) {
  router.read("GET /reports/lanes", rank_lanes)
  router.read("GET /reports/returns", rank_returns)
  router.read("GET /reports/round-trips", rank_round_trips)
  router.read("GET /reports/customers", rank_customers)
  router.read("GET /reports/totals", show_totals)
}

// The first and last days on which a trip may have ended, in Nigeria's time.
data Period is http.Query { from: Date? = none, to: Date? = none }

const nigeria_offset: Duration = 1h

// Returns the ledger with just this period's trips. Its other rows have to be joined to those.
fn Period.ledger(self, manager: Manager) -> Ledger {
  if @from is some(from) and @to is some(to) { error.check(from <= to, "`to` is before `from`.") }

  var ledger = access.ledger(manager)
  if @from is some(day) {
    ledger.trips = ledger.trips.where("ended_at >= {day.start_of_day() - nigeria_offset}")
  }

  if @to is some(day) {
    ledger.trips = ledger.trips.where("ended_at < {day.start_of_day() - nigeria_offset + 24h}")
  }

  ledger
}

// ## Adding up charges

// Overhead has no customer. It has no shipment either, and nor does the gate wait of a customer who
// had none on the trip.
data PricedCharge is Row {
  trip_id: Int,
  charge: Charge,
  first_leg_id: Int?,
  last_leg_id: Int?,
  weight_kg: Int?,
  price_kobo: Int?,
}

fn priced_charges(ledger: Ledger) -> sql.Rows<PricedCharge> {
  """
    select charge.*, first_leg_id, last_leg_id, weight_kg, price_kobo
    from {ledger.charges}
      join {ledger.trips} on trip.id = charge.trip_id
      left join {ledger.shipments} on shipment.id = charge.shipment_id
    """
}

// The empty and gate amounts are parts of the cost.
data Figures is Json, Row {
  shipments: Size,
  weight_kg: Size,
  revenue_kobo: Int,
  cost_kobo: Int,
  empty_kobo: Int,
  gate_kobo: Int,
  profit_kobo: Int,
}

// The columns of Figures, for a group of priced charges.
const figures: Sql = """
  count(shipment_id) as shipments,
  coalesce(sum(weight_kg), 0)::bigint as weight_kg,
  coalesce(sum(price_kobo), 0)::bigint as revenue_kobo,
  coalesce(sum(road_kobo + gate_kobo), 0)::bigint as cost_kobo,
  coalesce(sum(empty_kobo), 0)::bigint as empty_kobo,
  coalesce(sum(gate_kobo), 0)::bigint as gate_kobo,
  coalesce(sum(coalesce(price_kobo, 0) - road_kobo - gate_kobo), 0)::bigint as profit_kobo
  """

// ## Grouping and ranking

data Ends is Json, Row { from_city_id: Int, from_city: Text, to_city_id: Int, to_city: Text }
data Lane<Sums> { ends: Ends, sums: Sums }
Lane<Sums: Row> is Row

// Groups rows by the lane from their `first_leg_id` to their `last_leg_id`, and leaves out any that
// have no legs. `sums` selects each group's figures.
fn by_lane<Load: Row + Named, Sums: Row + Named>(
  ledger: Ledger,
  loads: sql.Rows<Load>,
  sums: sql.Fragment<Sums>,
) -> sql.Rows<Lane<Sums>> {
  """
    select lane.*, origin.name as from_city, destination.name as to_city
    from (
      select first_leg.from_city_id, last_leg.to_city_id, {sums}
      from {loads} carried
        join {ledger.legs} first_leg on first_leg.id = carried.first_leg_id
        join {ledger.legs} last_leg on last_leg.id = carried.last_leg_id
      group by first_leg.from_city_id, last_leg.to_city_id
    ) lane
      join {access.cities()} origin on origin.id = lane.from_city_id
      join {access.cities()} destination on destination.id = lane.to_city_id
    """
}

// Pages go by `sort_key`, which is the score negated, since a rank shifts when other rows change.
data Ranked<T> { rank: Int, score: Int, sort_key: Int, item: T }

// A page's `next` is tied to this column's name, so under another, those that clients hold get 400.
Ranked<T: Row> is Row { sort_key as "loss_kobo" }

// The highest score comes first, and equal ones share a rank.
fn ranked<T: Row + Named>(rows: sql.Rows<T>, score: sql.Fragment<T>) -> sql.Rows<Ranked<T>> {
  """
    select rank() over (order by score desc) as rank, -score as loss_kobo, *
    from (select *, {score} as score from {rows} item) scored
    """
}

fn page_of_lanes<Sums: Row + Owned>(
  lanes: sql.Rows<Lane<Sums>>,
  paging: Paging,
  score: sql.Fragment<Lane<Sums>>,
) -> Page<Ranked<Lane<Sums>>> {
  rows = ranked(lanes, score)
  db.page<Ranked<Lane<Sums>>>(rows, "loss_kobo, from_city_id, to_city_id", paging.page())
}

// ## Lanes

data LaneProfit is Json {
  rank: Int,
  ends: format.Flat<Ends>,
  figures: format.Flat<Figures>,
  break_even_kobo_per_shipment: Int,
  break_even_kobo_per_tonne: Int,
}

fn rank_lanes(
  manager: Manager,
  _: OnlyQuery<Period, Paging>,
  period: Period,
  paging: Paging,
) -> Page<LaneProfit> {
  ledger = period.ledger(manager)
  lanes = by_lane<PricedCharge, Figures>(ledger, priced_charges(ledger), "{figures}")
  page = page_of_lanes(lanes, paging, score: "profit_kobo")
  Page { items: page.items.map(lane => with_break_even(lane.rank, lane.item)), next: page.next }
}

fn with_break_even(rank: Int, lane: Lane<Figures>) -> LaneProfit {
  claim result.figures.value == lane.sums

  // The lane doesn't lose money at either price, and would at one kobo less.
  spec each = result.break_even_kobo_per_shipment
  claim (each - 1) * lane.sums.shipments < lane.sums.cost_kobo <= each * lane.sums.shipments
  spec per_tonne = result.break_even_kobo_per_tonne
  claim (per_tonne - 1) * lane.sums.weight_kg
    < lane.sums.cost_kobo * 1000
    <= per_tonne * lane.sums.weight_kg

  LaneProfit {
    rank,
    ends: format.Flat(lane.ends),
    figures: format.Flat(lane.sums),
    break_even_kobo_per_shipment: break_even(lane.sums.cost_kobo, lane.sums.shipments, per: 1),
    break_even_kobo_per_tonne: break_even(lane.sums.cost_kobo, lane.sums.weight_kg, per: 1000),
  }
}

// Returns the lowest price for each `per` units at which selling `quantity` units covers the cost.
fn break_even(cost_kobo: Int, quantity: Int, per: Int) -> Int {
  require quantity > 0
  claim result * quantity >= cost_kobo * per
  claim (result - 1) * quantity < cost_kobo * per

  cost_kobo.mul_div(per, quantity, :ceiling)
    else panic("a trip's limits bound what a shipment costs")
}

// ## Return loads and round trips

data OwnFigures is Json, Row {
  shipments: Size,
  revenue_kobo: Int,
  own_cost_kobo: Int,
  gain_kobo: Int,
}

// The sums for a lane's return loads, or for its main loads.
data OwnSums is Row { figures: OwnFigures, with_return: Int }

fn own_lanes(ledger: Ledger, is_return: Bool) -> sql.Rows<Lane<OwnSums>> {
  loads = gains.on_trips(ledger.trips, ledger.charges, ledger.shipments)
  sums: sql.Fragment<OwnSums> = """
    count(*) as shipments,
    count(*) filter (where has_return) as with_return,
    sum(price_kobo)::bigint as revenue_kobo,
    sum(own_cost_kobo)::bigint as own_cost_kobo,
    sum(gain_kobo)::bigint as gain_kobo
    """
  by_lane(ledger, loads.where("is_return = {is_return}"), sums)
}

data ReturnLane is Json {
  rank: Int,
  ends: format.Flat<Ends>,
  figures: format.Flat<OwnFigures>,
  floor_kobo_per_shipment: Int,
}

fn rank_returns(
  manager: Manager,
  _: OnlyQuery<Period, Paging>,
  period: Period,
  paging: Paging,
) -> Page<ReturnLane> {
  lanes = own_lanes(period.ledger(manager), is_return: true)
  page = page_of_lanes(lanes, paging, score: "gain_kobo")
  Page { items: page.items.map(lane => with_floor(lane.rank, lane.item)), next: page.next }
}

fn with_floor(rank: Int, lane: Lane<OwnSums>) -> ReturnLane {
  claim result.figures.value == lane.sums.figures
  claim is_floor(result.floor_kobo_per_shipment, lane.sums.figures)

  own = lane.sums.figures
  ReturnLane {
    rank,
    ends: format.Flat(lane.ends),
    figures: format.Flat(own),
    floor_kobo_per_shipment: break_even(own.own_cost_kobo, own.shipments, per: 1),
  }
}

// The price covers the lane's own cost, and one kobo less wouldn't.
spec fn is_floor(price: Int, sums: OwnFigures) -> Bool {
  (price - 1) * sums.shipments < sums.own_cost_kobo <= price * sums.shipments
}

data RoundTripLane is Json {
  rank: Int,
  ends: format.Flat<Ends>,
  figures: format.Flat<OwnFigures>,
  with_return: Int,
  profit_kobo: Int,
  floor_kobo_per_shipment: Int,
  break_even_kobo_per_shipment: Int,
}

fn rank_round_trips(
  manager: Manager,
  _: OnlyQuery<Period, Paging>,
  period: Period,
  paging: Paging,
) -> Page<RoundTripLane> {
  lanes = own_lanes(period.ledger(manager), is_return: false)
  page = page_of_lanes(lanes, paging, score: "revenue_kobo - own_cost_kobo + gain_kobo")
  Page {
    items: page.items.map(lane => with_prices(lane.rank, lane.item, lane.score)),
    next: page.next,
  }
}

fn with_prices(rank: Int, lane: Lane<OwnSums>, profit_kobo: Int) -> RoundTripLane {
  claim result.figures.value == lane.sums.figures
  claim is_floor(result.floor_kobo_per_shipment, lane.sums.figures)

  // It's the lowest price of 0 or more at which the round trips don't lose money.
  spec price = result.break_even_kobo_per_shipment
  claim price >= 0 and profit_at(price, lane.sums.figures) >= 0
  claim price == 0 or profit_at(price - 1, lane.sums.figures) < 0

  own = lane.sums.figures
  uncovered_kobo = max(own.own_cost_kobo - own.gain_kobo, 0)
  RoundTripLane {
    rank,
    ends: format.Flat(lane.ends),
    figures: format.Flat(own),
    with_return: lane.sums.with_return,
    profit_kobo,
    floor_kobo_per_shipment: break_even(own.own_cost_kobo, own.shipments, per: 1),
    break_even_kobo_per_shipment: break_even(uncovered_kobo, own.shipments, per: 1),
  }
}

spec fn profit_at(price: Int, sums: OwnFigures) -> Int {
  price * sums.shipments - sums.own_cost_kobo + sums.gain_kobo
}

// ## Customers

data Customer is Json, Row { customer_id: Int, name: Text, figures: format.Flat<Figures> }
data CustomerProfit is Json { rank: Int, customer: format.Flat<Customer> }

// This includes waits at the gate of a customer who had no shipment on that trip.
fn rank_customers(
  manager: Manager,
  _: OnlyQuery<Period, Paging>,
  period: Period,
  paging: Paging,
) -> Page<CustomerProfit> {
  charges = priced_charges(period.ledger(manager))
  customers: sql.Rows<Customer> = """
    select payer.*, customer.name
    from (select customer_id, {figures} from {charges} charge group by customer_id) payer
      join {access.customers()} on customer.id = payer.customer_id
    """
  rows = ranked(customers, score: "profit_kobo")
  page = db.page<Ranked<Customer>>(rows, "loss_kobo, customer_id", paging.page())
  Page {
    items: page.items.map(payer => CustomerProfit {
      rank: payer.rank,
      customer: format.Flat(payer.item),
    }),
    next: page.next,
  }
}

// ## Totals

// The cost is that of all the lanes, plus the last two amounts, which are in none.
data Totals is Json, Row {
  trips: Int,
  figures: format.Flat<Figures>,
  overhead_kobo: Int,
  unshipped_gate_kobo: Int,
}

fn show_totals(manager: Manager, _: OnlyQuery<Period>, period: Period) -> Totals {
  row.required(db.one<Totals>("""
    select count(distinct trip_id) as trips, {figures},
      coalesce(sum(road_kobo) filter (where shipment_id is null), 0)::bigint as overhead_kobo,
      coalesce(sum(gate_kobo) filter (where shipment_id is null), 0)::bigint as unshipped_gate_kobo
    from {priced_charges(period.ledger(manager))} charge
    """))
}
