// Shows the round trips that settling.stet has worked out.
import error
import json { Json }
import sql { Row }
import server/db { Page, Tx }
import server/http
import server/verbs { Verbs }
import ./access { Dispatcher }
import ./costing { Charge }
import ./expenses { Expense }
import ./gains { Gain }
import ./inputs { OnlyQuery, Paging }
import ./legs { Leg }
import ./shipments { Shipment }
import ./tokens { Bearer }

pub fn add_routes(edit router: http.Router<Bearer>) {
  router.read("GET /trips", list_trips)
  router.query("GET /trips/:id", show_trip)
}

// An unfinished trip shows what has been logged so far.
data Trip is Json, Row {
  id: Int,
  truck_id: Int,
  started_at: Moment,
  ended_at: Moment,
  is_finished: Bool,
  km: Int,
  empty_km: Int,
  cost_kobo: Int,
}

data Filter is http.Query { truck_id: Int? = none, is_finished: Bool? = none }

fn list_trips(
  dispatcher: Dispatcher,
  _: OnlyQuery<Filter, Paging>,
  filter: Filter,
  paging: Paging,
) -> Page<Trip> {
  var rows = access.trips(dispatcher)
  if filter.truck_id is some(truck_id) { rows = rows.where("truck_id = {truck_id}") }
  if filter.is_finished is some(is_finished) { rows = rows.where("is_finished = {is_finished}") }
  db.page<Trip>(rows, "started_at desc, id desc", paging.page())
}

// All that was logged on a trip, and who pays for it. An unfinished trip has no charges or loads.
data Statement is Json {
  trip: Trip,
  legs: List<Leg>,
  expenses: List<Expense>,
  shipments: List<Shipment>,
  charges: List<Charge>,
  loads: List<Gain>,
}

fn show_trip(dispatcher: Dispatcher, edit tx: Tx, id: Int) -> Statement {
  trip = error.found(tx.find<Trip>(access.trips(dispatcher), id))
  legs = tx.all<Leg>(
    "select * from {access.legs(dispatcher.as_driver)} where trip_id = {id} order by departed_at"
  )
  ids = legs.map(leg => leg.id)
  loads = gains.on_trips(
    access.trips(dispatcher).where("id = {id}"),
    access.charges(dispatcher),
    access.shipments(dispatcher).read_only(),
  )
  Statement {
    trip,
    legs,
    expenses: tx.all<Expense>(
      "select * from {access.expenses(dispatcher.as_driver)} where leg_id = any({ids}) order by id"
    ),
    shipments: tx.all<Shipment>(
      "select * from {access.shipments(dispatcher)} where first_leg_id = any({ids}) order by id"
    ),
    charges: tx.all<Charge>(
      "select * from {access.charges(dispatcher)} where trip_id = {id} order by id"
    ),
    loads: tx.all<Gain>("select * from {loads} gain order by shipment_id"),
  }
}
