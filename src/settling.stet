// Keeps trips and their charges in step with the log. Every write to a leg, an expense or a
// shipment goes through `change_log` or `move_shipment`, which do two things for it in its
// transaction:
// - Before it, they lock its truck's log, so that changes to that log take turns.
// - After it, they settle the nearby trips, by working those out from scratch.
import error
import sql { Row }
import server/db { Tx }
import server/row
import ./access { Books, Cargo }
import ./costing { Charge, Expense, Load, Trip }
import ./cutting { Log }
import ./grouping { Leg, Span }
import ./return_loads { OwnShare }
import ./units { Km, Kobo }

// A trip is read whole at each change, so these bound the work of a request.
const max_legs = 1000
const max_shipments = 500
const max_expenses = 2000

// Trips that were logged before there were yard moves may have grown past the limits when theirs
// were added. Their truck's limits stretch to fit, so that its log can still be changed.
data Truck is Row { id: Int, home_city_id: Int, old_trip_legs: Int, old_trip_expenses: Int }

fn Truck.max_legs(self) -> Int { max(max_legs, @old_trip_legs) }
fn Truck.max_expenses(self) -> Int { max(max_expenses, @old_trip_expenses) }

// A part of one truck's log.
pub data Stretch { truck_id: Int, from: Moment, until: Moment }

Stretch is Row {
  from as "started_at"
  until as "ended_at"
}

// Runs `write`, which changes what the truck did in this stretch, and returns its result. It has to
// be the handler's first write.
pub fn change_log<R: Owned>(
  edit tx: Tx,
  changed: Stretch,
  write: fn(edit Tx) -> R fails error.Error,
) -> R {
  lock_logs(edit tx, [changed.truck_id])
  written = write(edit tx)
  settle(edit tx, changed)
  written
}

// Like `change_log`, for a write that moves a shipment from one stretch to another. Settling the
// log without it first wouldn't do, since its legs might then pass for yard moves, and make a trip
// too large.
pub fn move_shipment(edit tx: Tx, was: Stretch, now: Stretch, write: fn(edit Tx)) {
  lock_logs(edit tx, [was.truck_id, now.truck_id])
  write(edit tx)

  books = access.books()
  (left, joined) = (affected_window(edit tx, books, was), affected_window(edit tx, books, now))
  if left.truck_id == joined.truck_id and left.from < joined.until and joined.from < left.until {
    (from, until) = (min(left.from, joined.from), max(left.until, joined.until))
    regroup(edit tx, books, Stretch { ..left, from, until })
  } else {
    regroup(edit tx, books, left)
    regroup(edit tx, books, joined)
  }
}

// Without this, two changes could each wait for a row of the other's, and deadlock.
fn lock_logs(edit tx: Tx, truck_ids: [Int]) {
  trucks = access.books().trucks
  tx.execute("select id from {trucks} where id in ({truck_ids}) order by id for no key update")
}

fn settle(edit tx: Tx, changed: Stretch) {
  books = access.books()
  regroup(edit tx, books, affected_window(edit tx, books, changed))
}

// Settles the stretches that a migration has listed because the rules changed. Each leaves the list
// in the transaction that settles it, so this can be stopped, or run by several copies at once.
pub fn catch_up() {
  while db.transaction(tx => settle_next_stale(edit tx)) {}
}

// Returns false if there's none left.
fn settle_next_stale(edit tx: Tx) -> Bool {
  stale = access.books().stale_stretches
  next = tx.execute_one<Stretch>(
    "delete from {stale} where id = (select min(id) from {stale}) returning *"
  )
  settle(edit tx, next else return false)
  true
}

fn regroup(edit tx: Tx, books: Books, window: Stretch) {
  truck = row.required(tx.find<Truck>(books.trucks, window.truck_id))
  (log, rows) = read_log(edit tx, books, truck, window)

  // Their charges go with them.
  tx.execute("""
    delete from {books.trips}
    where truck_id = {window.truck_id} and started_at >= {window.from} and started_at < {window.until}
    """)

  var first = 0
  for trip in cutting.into_trips(log) {
    if trip.legs.size > truck.max_legs()
        or trip.loads.size > max_shipments
        or trip.expenses.size > truck.max_expenses() {
      fail too_large()
    }

    save(edit tx, books, window.truck_id, rows[first..first + trip.legs.size], trip)
    first += trip.legs.size
  }
}

fn too_large() -> error.Error {
  error.conflict(
    "A round trip may have up to {max_legs} legs, {max_shipments} shipments and {max_expenses} expenses.",
    code: "trip_too_large",
  )
}

// Returns a window, which is a stretch that holds only whole trips, before and after the change.
// Whether a trip ends between two legs depends only on those two and on what's aboard. So a change
// can't reach past the trip of the leg before it, or that of the leg after it. That's proved by
// cutting.window_is_enough, which needs `<` and `>` here: each edge has an unchanged leg inside it.
fn affected_window(edit tx: Tx, books: Books, changed: Stretch) -> Stretch {
  Stretch { truck_id, from, until } = changed
  earlier = tx.one<Moment>("""
    select started_at from {books.trips} where truck_id = {truck_id} and started_at < {from}
    order by started_at desc limit 1
    """)
  later = tx.one<Moment>("""
    select ended_at from {books.trips} where truck_id = {truck_id} and ended_at > {until}
    order by ended_at limit 1
    """)
  Stretch { truck_id, from: earlier else from, until: later else until }
}

// ## Reading the log

data LegRow is Row {
  id: Int,
  from_city_id: Int,
  to_city_id: Int,
  km: Km,
  departed_at: Moment,
  arrived_at: Moment,
}

data ExpenseRow is Row { leg_id: Int, kobo: Kobo, customer_id: Int? }

// Returns the log, and the row of each of its legs.
fn read_log(edit tx: Tx, books: Books, truck: Truck, window: Stretch) -> (Log, List<LegRow>) {
  // A window is no longer than two changed trips and their neighbors. So one that's longer than
  // this has a shipment that joins too many legs, and there's no need to read them all.
  most = 6 * truck.max_legs()
  rows = tx.all<LegRow>("""
    select * from {books.legs}
    where truck_id = {window.truck_id} and departed_at >= {window.from} and departed_at < {window.until}
    order by departed_at limit {most + 1}
    """)
  if rows.size > most { fail too_large() }

  ids = rows.map(leg => leg.id)
  shipments =
    tx.all<Cargo>("select * from {books.cargo} cargo where first_leg_id = any({ids}) order by id")
  expenses =
    tx.all<ExpenseRow>("select * from {books.expenses} where leg_id = any({ids}) order by id")

  var positions = Map<Int, Size>()
  for at, id in ids { positions[id] = at }
  log = Log {
    home: truck.home_city_id,
    legs: rows.map(leg => Leg { from: leg.from_city_id, to: leg.to_city_id, km: leg.km }),
    loads: shipments.map(shipment => Load {
      shipment_id: shipment.id,
      customer_id: shipment.customer_id,
      kg: shipment.weight_kg,
      ride: Span {
        first: position(positions, shipment.first_leg_id),
        last: position(positions, shipment.last_leg_id),
      },
      is_return: shipment.is_return,
      detour_km: shipment.detour_km,
    }),
    expenses: expenses.map(expense => Expense {
      leg: position(positions, expense.leg_id),
      kobo: expense.kobo,
      customer_id: expense.customer_id,
    }),
  }

  (log, rows)
}

fn position(positions: Map<Int, Size>, leg_id: Int) -> Size {
  positions.get(leg_id) else panic("a window holds whole trips, and a trip holds whole shipments")
}

// ## Saving a trip

data ChargeRow is Row { trip_id: Int, charge: Charge, own: OwnShare }

// For a charge that has no shipment.
const no_share = OwnShare { is_return: false, own_road_kobo: 0, main_kg_km: 0 }

fn save(edit tx: Tx, books: Books, truck_id: Int, rows: [LegRow], trip: Trip) {
  // A trip takes the id of its earliest logged leg, so it keeps it as more legs are logged.
  leg_ids = rows.map(leg => leg.id)
  id = leg_ids.min() else panic("a trip has a leg")
  cost_kobo = trip.expenses.sum(expense => Int(expense.kobo))
  tx.execute("""
    insert into {books.trips} (id, truck_id, started_at, ended_at, is_finished, km, empty_km, cost_kobo)
    values ({id}, {truck_id}, {rows[0].departed_at}, {rows[rows.size - 1].arrived_at},
      {trip.is_finished()}, {trip.km()}, {trip.empty_km()}, {cost_kobo})
    """)
  tx.execute(
    "update {books.legs} set trip_id = {id} where id = any({leg_ids}) and trip_id is distinct from {id}"
  )
  _ = tx.insert_all(books.charges, charge_rows(id, trip))
}

fn charge_rows(trip_id: Int, trip: Trip) -> List<ChargeRow> {
  charges = trip.charges()
  if charges.is_empty() { return [] }

  // The loads' charges come first, in the same order as their shares.
  shares = return_loads.own_shares(trip)
  List.filled_by(charges.size, i => ChargeRow {
    trip_id,
    charge: charges[i],
    own: if charges[i].shipment_id is none { no_share } else { shares[i] },
  })
}
