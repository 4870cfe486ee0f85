// Drivers log each leg once they've driven it. Legs may arrive in any order, as from a phone that
// had no signal, and are put in order by their times.
import error
import json { Json }
import sql { Row }
import server/db { Page, Tx }
import server/http { Created }
import server/row
import server/verbs { Verbs }
import ./access { Driver }
import ./directory
import ./inputs { OnlyQuery, Paging }
import ./settling { Stretch }
import ./tokens { Bearer }
import ./units { Km }

pub fn add_routes(edit router: http.Router<Bearer>) {
  router.read("GET /legs", list_legs)
  router.change("POST /legs", log_leg)
  router.change("PUT /legs/:id", correct_leg)
  router.change("DELETE /legs/:id", delete_leg)
}

pub data Leg is Json, Row {
  id: Int,
  truck_id: Int,
  logged_by: Int,
  from_city_id: Int,
  to_city_id: Int,
  km: Km,
  departed_at: Moment,
  arrived_at: Moment,
}

pub fn Leg.stretch(self) -> Stretch {
  Stretch { truck_id: @truck_id, from: @departed_at, until: @arrived_at }
}

data Filter is http.Query { truck_id: Int? = none }

fn list_legs(
  driver: Driver,
  _: OnlyQuery<Filter, Paging>,
  filter: Filter,
  paging: Paging,
) -> Page<Leg> {
  var rows = access.legs(driver).read_only()
  if filter.truck_id is some(truck_id) { rows = rows.where("truck_id = {truck_id}") }
  db.page<Leg>(rows, "departed_at desc, id desc", paging.page())
}

data Entry is Json {
  truck_id: Int,
  from_city_id: Int,
  to_city_id: Int,
  km: Km,
  departed_at: Moment,
  arrived_at: Moment,
}

// How far ahead of ours a phone's clock may be.
const clock_skew: Duration = 10m

// Without a limit, a mistyped year would block the truck's other legs. It's not a constraint,
// because older legs may be longer, and settling has to update them.
const max_days = 60

fn Entry.check(self, edit tx: Tx) {
  error.check(@departed_at < @arrived_at, "A leg has to arrive after it departs.")
  error.check(@arrived_at - @departed_at <= 24h * max_days, "A leg may last up to {max_days} days.")
  error.check(@departed_at >= Moment.epoch(), "A leg can't depart before 1970.")

  // Otherwise a planned return could finish a trip that's still on the road.
  error.check(@arrived_at <= Clock.now() + clock_skew, "Log a leg once it has been driven.")
  directory.check_truck(edit tx, @truck_id)
  directory.check_city(edit tx, "from_city_id", @from_city_id)
  directory.check_city(edit tx, "to_city_id", @to_city_id)
}

// Runs `write`, which saves a leg in this stretch and returns it. Fails with `overlap` instead if
// any leg but `except` is there.
fn save_if_free(
  edit tx: Tx,
  stretch: Stretch,
  overlap: error.Error,
  except: Int? = none,
  write: fn(edit Tx) -> Leg? fails error.Error,
) -> Leg {
  if access.is_driving(edit tx, stretch.truck_id, stretch.from, stretch.until, except) {
    fail overlap
  }

  // `is_driving` can't see a leg that was saved since this transaction began, but the constraint
  // can.
  settling.change_log(edit tx, stretch, locked => row.required(write(edit locked)) catch e {
    fail if e.cause is :duplicate("one_leg_at_a_time") { overlap } else { e }
  })
}

fn log_leg(driver: Driver, edit tx: Tx, entry: Entry) -> Created<Leg> {
  entry.check(edit tx)
  stretch = Stretch { truck_id: entry.truck_id, from: entry.departed_at, until: entry.arrived_at }
  overlap = error.conflict("The truck has another leg at that time.", code: "overlap")
  Created(save_if_free(edit tx, stretch, overlap, locked => locked.execute_one<Leg>("""
    insert into {access.legs(driver)}
      (truck_id, logged_by, from_city_id, to_city_id, km, departed_at, arrived_at)
    values ({entry.truck_id}, {access.account_id(driver)}, {entry.from_city_id}, {entry.to_city_id},
      {entry.km}, {entry.departed_at}, {entry.arrived_at})
    returning *
    """)))
}

// A leg keeps its truck and its place in that truck's log, since shipments depend on both.
fn correct_leg(driver: Driver, edit tx: Tx, id: Int, entry: Entry) -> Leg {
  was = error.found(tx.find<Leg>(access.legs(driver), id))
  entry.check(edit tx)
  if entry.truck_id != was.truck_id {
    fail error.conflict(
      "To move a leg to another truck, delete it and log it again.",
      code: "other_truck",
    )
  }

  (from, until) = (min(was.departed_at, entry.departed_at), max(was.arrived_at, entry.arrived_at))
  stretch = Stretch { truck_id: was.truck_id, from, until }
  overlap =
    error.conflict("That would overlap or pass another of the truck's legs.", code: "overlap")
  save_if_free(edit tx, stretch, overlap, except: id, locked => locked.execute_one<Leg>("""
    update {access.legs(driver)}
    set from_city_id = {entry.from_city_id}, to_city_id = {entry.to_city_id}, km = {entry.km},
      departed_at = {entry.departed_at}, arrived_at = {entry.arrived_at}
    where id = {id} returning *
    """))
}

fn delete_leg(driver: Driver, edit tx: Tx, id: Int) {
  leg = error.found(tx.find<Leg>(access.legs(driver), id))
  if access.is_leg_in_use(edit tx, id) {
    fail error.conflict(
      "The leg has expenses, or a shipment begins or ends on it.",
      code: "leg_in_use",
    )
  }

  settling.change_log(edit tx, leg.stretch(), locked => locked.delete(access.legs(driver), leg))
}
