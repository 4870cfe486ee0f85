// Dispatchers attach shipments to the legs that carried them. A shipment rides on all of a truck's
// legs from its first to its last, and its lane runs from the start of one to the end of the other.
import error
import json { Json }
import sql { Row }
import server/db { Page, Tx }
import server/http { Created }
import server/row
import server/verbs { Verbs }
import ./access { Dispatcher }
import ./directory
import ./inputs { OnlyQuery, Paging }
import ./legs { Leg }
import ./settling { Stretch }
import ./tokens { Bearer }
import ./units { DetourKm, Kg, Kobo }

pub fn add_routes(edit router: http.Router<Bearer>) {
  router.read("GET /shipments", list_shipments)
  router.change("POST /shipments", attach_shipment)
  router.change("PUT /shipments/:id", correct_shipment)
  router.change("DELETE /shipments/:id", delete_shipment)
}

pub data Shipment is Row {
  id: Int,
  customer_id: Int,
  first_leg_id: Int,
  last_leg_id: Int,
  weight_kg: Kg,
  price_kobo: Kobo,
  is_return: Bool?,     // If it's unset, the shipment's lane decides.
  detour_km: DetourKm,  // the extra distance that was driven because of it
}

pub Shipment is Json { writes_null = true }

fn Shipment.ride(self, dispatcher: Dispatcher, edit tx: Tx) -> Stretch {
  first = row.required(tx.find<Leg>(access.legs(dispatcher.as_driver), @first_leg_id))
  last = row.required(tx.find<Leg>(access.legs(dispatcher.as_driver), @last_leg_id))
  ride_on(first, last)
}

fn ride_on(first: Leg, last: Leg) -> Stretch {
  Stretch { truck_id: first.truck_id, from: first.departed_at, until: last.arrived_at }
}

data Filter is http.Query { customer_id: Int? = none }

fn list_shipments(
  dispatcher: Dispatcher,
  _: OnlyQuery<Filter, Paging>,
  filter: Filter,
  paging: Paging,
) -> Page<Shipment> {
  var rows = access.shipments(dispatcher).read_only()
  if filter.customer_id is some(customer_id) { rows = rows.where("customer_id = {customer_id}") }
  db.page<Shipment>(rows, "id desc", paging.page())
}

data Entry is Json {
  customer_id: Int,
  first_leg_id: Int,
  last_leg_id: Int,
  weight_kg: Kg,
  price_kobo: Kobo,
  is_return: Bool? = none,
  detour_km: DetourKm? = none,
}

// Returns the stretch that the shipment rides on, or fails with 400 if the entry makes no sense.
fn Entry.checked_ride(self, dispatcher: Dispatcher, edit tx: Tx) -> Stretch {
  directory.check_customer(edit tx, @customer_id)
  first = find_leg(dispatcher, edit tx, "first_leg_id", @first_leg_id)
  last = find_leg(dispatcher, edit tx, "last_leg_id", @last_leg_id)
  error.check(first.truck_id == last.truck_id, "A shipment's legs have to be one truck's.")
  error.check(first.departed_at <= last.departed_at, "The last leg was driven before the first.")
  ride_on(first, last)
}

fn find_leg(dispatcher: Dispatcher, edit tx: Tx, field: Str, id: Int) -> Leg {
  error.check_field(
    field,
    tx.find<Leg>(access.legs(dispatcher.as_driver), id),
    "isn't a logged leg",
  )
}

fn attach_shipment(dispatcher: Dispatcher, edit tx: Tx, entry: Entry) -> Created<Shipment> {
  ride = entry.checked_ride(dispatcher, edit tx)
  shipment = settling.change_log(edit tx, ride, locked => locked.execute_one<Shipment>("""
    insert into {access.shipments(dispatcher)}
      (customer_id, first_leg_id, last_leg_id, weight_kg, price_kobo, is_return, detour_km)
    values ({entry.customer_id}, {entry.first_leg_id}, {entry.last_leg_id}, {entry.weight_kg},
      {entry.price_kobo}, {entry.is_return}, {entry.detour_km else 0})
    returning *
    """))
  Created(row.required(shipment))
}

// The shipment may move to any other trip.
fn correct_shipment(dispatcher: Dispatcher, edit tx: Tx, id: Int, entry: Entry) -> Shipment {
  was = error.found(tx.find<Shipment>(access.shipments(dispatcher), id))
  ride = entry.checked_ride(dispatcher, edit tx)
  Entry { customer_id, first_leg_id, last_leg_id, weight_kg, price_kobo, is_return, detour_km } =
    entry
  shipment = Shipment {
    id,
    customer_id,
    first_leg_id,
    last_leg_id,
    weight_kg,
    price_kobo,
    is_return,
    detour_km: detour_km else 0,
  }

  old_ride = was.ride(dispatcher, edit tx)
  settling.move_shipment(edit tx, old_ride, ride, locked => {
    locked.save(access.shipments(dispatcher), was, shipment)
  })

  shipment
}

fn delete_shipment(dispatcher: Dispatcher, edit tx: Tx, id: Int) {
  shipment = error.found(tx.find<Shipment>(access.shipments(dispatcher), id))
  ride = shipment.ride(dispatcher, edit tx)
  settling.change_log(edit tx, ride, locked => {
    locked.delete(access.shipments(dispatcher), shipment)
  })
}
