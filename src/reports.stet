// Profit, for managers. Every figure is added up from charges, which only finished trips have.
import error
import format
import json { Json }
import sql { Row }
import time { Date }
import server/db { Page }
import server/http
import server/row
import server/verbs { Verbs }
import ./access { Bearer, Manager }
import ./gains
import ./inputs { OnlyQuery, Paging }

pub fn add_routes(edit router: http.Router<Bearer>) {
  router.read("GET /reports/lanes", rank_lanes)
  router.read("GET /reports/returns", rank_returns)
  router.read("GET /reports/round-trips", rank_round_trips)
  router.read("GET /reports/customers", rank_customers)
  router.read("GET /reports/totals", show_totals)
}

// The first and last days on which a trip may have ended, in Nigeria's time.
data Period is http.Query { from: Date? = none, to: Date? = none }

const nigeria_offset: Duration = 1h

fn Period.trips(self, manager: Manager) -> sql.Rows<access.Trips> {
  if @from is some(from) and @to is some(to) { error.check(from <= to, "`to` is before `from`.") }

  var trips = access.books_for_reports(manager).trips.read_only()
  if @from is some(day) {
    trips = trips.where("ended_at >= {day.start_of_day() - nigeria_offset}")
  }

  if @to is some(day) {
    trips = trips.where("ended_at < {day.start_of_day() - nigeria_offset + 24h}")
  }

  trips
}

// The empty and gate amounts are parts of the cost.
data Figures is Json, Row {
  shipments: Size,
  weight_kg: Size,
  revenue_kobo: Int,
  cost_kobo: Int,
  empty_kobo: Int,
  gate_kobo: Int,
  profit_kobo: Int,
}

// The columns of Figures, for a group of charges that are joined to their shipments.
const figures: Sql = """
  count(shipment.id) as shipments,
  coalesce(sum(weight_kg), 0)::bigint as weight_kg,
  coalesce(sum(price_kobo), 0)::bigint as revenue_kobo,
  coalesce(sum(road_kobo + gate_kobo), 0)::bigint as cost_kobo,
  coalesce(sum(empty_kobo), 0)::bigint as empty_kobo,
  coalesce(sum(gate_kobo), 0)::bigint as gate_kobo,
  coalesce(sum(coalesce(price_kobo, 0) - road_kobo - gate_kobo), 0)::bigint as profit_kobo
  """

// A row's place in a ranking. Pages go by `loss_kobo`, since a rank shifts when other rows change.
const place: Sql = "rank() over (order by profit_kobo desc) as rank, -profit_kobo as loss_kobo"

// ## Lanes

data LaneRow is Row {
  rank: Int,
  loss_kobo: Int,
  from_city_id: Int,
  from_city: Text,
  to_city_id: Int,
  to_city: Text,
  figures: Figures,
}

data Lane is Json {
  rank: Int,
  from_city_id: Int,
  from_city: Text,
  to_city_id: Int,
  to_city: Text,
  figures: format.Flat<Figures>,
  break_even_kobo_per_shipment: Int,
  break_even_kobo_per_tonne: Int,
}

fn rank_lanes(
  manager: Manager,
  _: OnlyQuery<Period, Paging>,
  period: Period,
  paging: Paging,
) -> Page<Lane> {
  (books, shipments) = (access.books_for_reports(manager), access.shipments_for_reports(manager))
  rows: sql.Rows<LaneRow> = """
    select {place}, lane.*, origin.name as from_city, destination.name as to_city
    from (
      select first_leg.from_city_id, last_leg.to_city_id, {figures}
      from {books.charges}
        join {period.trips(manager)} on trip.id = charge.trip_id
        join {shipments} on shipment.id = charge.shipment_id
        join {books.legs} first_leg on first_leg.id = shipment.first_leg_id
        join {books.legs} last_leg on last_leg.id = shipment.last_leg_id
      group by first_leg.from_city_id, last_leg.to_city_id
    ) lane
      join {access.cities()} origin on origin.id = lane.from_city_id
      join {access.cities()} destination on destination.id = lane.to_city_id
    """
  page = db.page<LaneRow>(rows, "loss_kobo, from_city_id, to_city_id", paging.page())
  Page { items: page.items.map(lane => lane.with_break_even()), next: page.next }
}

fn LaneRow.with_break_even(self) -> Lane {
  claim result.figures.value == @figures

  // The lane doesn't lose money at either price, and would at one kobo less.
  spec each = result.break_even_kobo_per_shipment
  claim (each - 1) * @figures.shipments < @figures.cost_kobo <= each * @figures.shipments
  spec per_tonne = result.break_even_kobo_per_tonne
  claim (per_tonne - 1) * @figures.weight_kg
    < @figures.cost_kobo * 1000
    <= per_tonne * @figures.weight_kg

  Lane {
    rank: @rank,
    from_city_id: @from_city_id,
    from_city: @from_city,
    to_city_id: @to_city_id,
    to_city: @to_city,
    figures: format.Flat(@figures),
    break_even_kobo_per_shipment: break_even(@figures.cost_kobo, @figures.shipments, per: 1),
    break_even_kobo_per_tonne: break_even(@figures.cost_kobo, @figures.weight_kg, per: 1000),
  }
}

// Returns the lowest price for each `per` units at which selling `quantity` units covers the cost.
fn break_even(cost_kobo: Int, quantity: Int, per: Int) -> Int {
  require quantity > 0
  claim result * quantity >= cost_kobo * per
  claim (result - 1) * quantity < cost_kobo * per

  cost_kobo.mul_div(per, quantity, :ceiling)
    else panic("a trip's limits bound what a shipment costs")
}

// ## Return loads and round trips

data Ends is Json, Row { from_city_id: Int, from_city: Text, to_city_id: Int, to_city: Text }

data OwnFigures is Json, Row {
  shipments: Size,
  revenue_kobo: Int,
  own_cost_kobo: Int,
  gain_kobo: Int,
}

// The sums for a lane's return loads, or for its main loads.
data OwnLane is Row { ends: Ends, figures: OwnFigures, with_return: Int }

fn own_lanes(manager: Manager, period: Period, is_return: Bool) -> sql.Rows<OwnLane> {
  (books, shipments) = (access.books_for_reports(manager), access.shipments_for_reports(manager))
  loads = gains.on_trips(period.trips(manager), books.charges.read_only(), shipments)
  """
    select lane.*, origin.name as from_city, destination.name as to_city
    from (
      select first_leg.from_city_id, last_leg.to_city_id, count(*) as shipments,
        count(*) filter (where has_return) as with_return,
        sum(price_kobo)::bigint as revenue_kobo,
        sum(own_cost_kobo)::bigint as own_cost_kobo,
        sum(gain_kobo)::bigint as gain_kobo
      from {loads} gain
        join {books.legs} first_leg on first_leg.id = gain.first_leg_id
        join {books.legs} last_leg on last_leg.id = gain.last_leg_id
      where is_return = {is_return}
      group by first_leg.from_city_id, last_leg.to_city_id
    ) lane
      join {access.cities()} origin on origin.id = lane.from_city_id
      join {access.cities()} destination on destination.id = lane.to_city_id
    """
}

data ReturnRow is Row { rank: Int, loss_kobo: Int, lane: OwnLane }

data ReturnLane is Json {
  rank: Int,
  ends: format.Flat<Ends>,
  figures: format.Flat<OwnFigures>,
  floor_kobo_per_shipment: Int,
}

fn rank_returns(
  manager: Manager,
  _: OnlyQuery<Period, Paging>,
  period: Period,
  paging: Paging,
) -> Page<ReturnLane> {
  sums = own_lanes(manager, period, is_return: true)
  rows: sql.Rows<ReturnRow> =
    "select {place}, * from (select *, gain_kobo as profit_kobo from {sums} lane) lane"
  page = db.page<ReturnRow>(rows, "loss_kobo, from_city_id, to_city_id", paging.page())
  Page { items: page.items.map(lane => lane.with_floor()), next: page.next }
}

fn ReturnRow.with_floor(self) -> ReturnLane {
  claim result.figures.value == @lane.figures
  claim is_floor(result.floor_kobo_per_shipment, @lane.figures)

  sums = @lane.figures
  ReturnLane {
    rank: @rank,
    ends: format.Flat(@lane.ends),
    figures: format.Flat(sums),
    floor_kobo_per_shipment: break_even(sums.own_cost_kobo, sums.shipments, per: 1),
  }
}

// The price covers the lane's own cost, and one kobo less wouldn't.
spec fn is_floor(price: Int, sums: OwnFigures) -> Bool {
  (price - 1) * sums.shipments < sums.own_cost_kobo <= price * sums.shipments
}

data RoundTripRow is Row { rank: Int, loss_kobo: Int, lane: OwnLane, profit_kobo: Int }

data RoundTripLane is Json {
  rank: Int,
  ends: format.Flat<Ends>,
  figures: format.Flat<OwnFigures>,
  with_return: Int,
  profit_kobo: Int,
  floor_kobo_per_shipment: Int,
  break_even_kobo_per_shipment: Int,
}

fn rank_round_trips(
  manager: Manager,
  _: OnlyQuery<Period, Paging>,
  period: Period,
  paging: Paging,
) -> Page<RoundTripLane> {
  sums = own_lanes(manager, period, is_return: false)
  rows: sql.Rows<RoundTripRow> = """
    select {place}, *
    from (select *, revenue_kobo - own_cost_kobo + gain_kobo as profit_kobo from {sums} lane) lane
    """
  page = db.page<RoundTripRow>(rows, "loss_kobo, from_city_id, to_city_id", paging.page())
  Page { items: page.items.map(lane => lane.with_prices()), next: page.next }
}

fn RoundTripRow.with_prices(self) -> RoundTripLane {
  claim result.figures.value == @lane.figures
  claim is_floor(result.floor_kobo_per_shipment, @lane.figures)

  // It's the lowest price of 0 or more at which the round trips don't lose money.
  spec price = result.break_even_kobo_per_shipment
  claim price >= 0 and profit_at(price, @lane.figures) >= 0
  claim price == 0 or profit_at(price - 1, @lane.figures) < 0

  sums = @lane.figures
  uncovered_kobo = max(sums.own_cost_kobo - sums.gain_kobo, 0)
  RoundTripLane {
    rank: @rank,
    ends: format.Flat(@lane.ends),
    figures: format.Flat(sums),
    with_return: @lane.with_return,
    profit_kobo: @profit_kobo,
    floor_kobo_per_shipment: break_even(sums.own_cost_kobo, sums.shipments, per: 1),
    break_even_kobo_per_shipment: break_even(uncovered_kobo, sums.shipments, per: 1),
  }
}

spec fn profit_at(price: Int, sums: OwnFigures) -> Int {
  price * sums.shipments - sums.own_cost_kobo + sums.gain_kobo
}

// ## Customers

data Customer is Row {
  rank: Int,
  loss_kobo: Int = 0,
  customer_id: Int,
  name: Text,
  figures: format.Flat<Figures>,
}

Customer is Json { skip loss_kobo }

// This includes waits at the gate of a customer who had no shipment on that trip.
fn rank_customers(
  manager: Manager,
  _: OnlyQuery<Period, Paging>,
  period: Period,
  paging: Paging,
) -> Page<Customer> {
  (books, shipments) = (access.books_for_reports(manager), access.shipments_for_reports(manager))
  rows: sql.Rows<Customer> = """
    select {place}, payer.*, customer.name
    from (
      select charge.customer_id, {figures}
      from {books.charges}
        join {period.trips(manager)} on trip.id = charge.trip_id
        left join {shipments} on shipment.id = charge.shipment_id
      group by charge.customer_id
    ) payer
      join {access.customers()} on customer.id = payer.customer_id
    """
  db.page<Customer>(rows, "loss_kobo, customer_id", paging.page())
}

// ## Totals

// The cost is that of all the lanes, plus the last two amounts, which are in none.
data Totals is Json, Row {
  trips: Int,
  figures: format.Flat<Figures>,
  overhead_kobo: Int,
  unshipped_gate_kobo: Int,
}

fn show_totals(manager: Manager, _: OnlyQuery<Period>, period: Period) -> Totals {
  (books, shipments) = (access.books_for_reports(manager), access.shipments_for_reports(manager))
  row.required(db.one<Totals>("""
    select count(distinct trip.id) as trips, {figures},
      coalesce(sum(road_kobo) filter (where shipment.id is null), 0)::bigint as overhead_kobo,
      coalesce(sum(gate_kobo) filter (where shipment.id is null), 0)::bigint as unshipped_gate_kobo
    from {books.charges}
      join {period.trips(manager)} on trip.id = charge.trip_id
      left join {shipments} on shipment.id = charge.shipment_id
    """))
}
