// Shows the round trips that settling.stet has worked out.
import json { Json }
import sql { Row }
import server/db { Page }
import server/http
import server/verbs { Verbs }
import ./access { Dispatcher }
import ./inputs { Paging }

pub fn add_routes(edit router: http.Router<Text>) { router.read("GET /trips", list_trips) }

// An unfinished trip shows what has been logged so far.
data Trip is Json, Row {
  id: Int,
  truck_id: Int,
  started_at: Moment,
  ended_at: Moment,
  is_finished: Bool,
  km: Int,
  empty_km: Int,
  cost_kobo: Int,
}

data Filter is http.Query { truck_id: Int? = none, is_finished: Bool? = none }

fn list_trips(dispatcher: Dispatcher, filter: Filter, paging: Paging) -> Page<Trip> {
  var rows = access.trips(dispatcher)
  if filter.truck_id is some(truck_id) { rows = rows.where("truck_id = {truck_id}") }
  if filter.is_finished is some(is_finished) { rows = rows.where("is_finished = {is_finished}") }
  db.page<Trip>(rows, "started_at desc, id desc", paging.page())
}
