// Finds the drives that nobody logged, since each keeps a whole trip out of the reports.
import json { Json }
import sql { Row }
import server/db { Page }
import server/http
import server/verbs { Verbs }
import ./access { Driver }
import ./inputs { OnlyQuery, Paging }
import ./tokens { Bearer }

pub fn add_routes(edit router: http.Router<Bearer>) { router.read("GET /gaps", list_gaps) }

// A drive that's missing from a truck's log. Before its first leg, there's no previous one.
data Gap is Row {
  truck_id: Int,
  from_city_id: Int,
  to_city_id: Int,
  earliest_departure: Moment?,
  latest_arrival: Moment,
  previous_leg_id: Int?,
  next_leg_id: Int,
}

Gap is Json { writes_null = true }

// Gaps are found in the whole log, or another driver's leg would seem to be missing. The caller has
// only those whose legs are all within their reach, since even that there is a gap tells where the
// legs beside it went.
fn seen_by(driver: Driver) -> sql.Rows<Gap> {
  in_reach = access.legs(driver)
  """
    select next.truck_id, coalesce(previous.to_city_id, home_city_id) as from_city_id,
      next.from_city_id as to_city_id, previous.arrived_at as earliest_departure,
      next.departed_at as latest_arrival, previous.id as previous_leg_id, next.id as next_leg_id
    from {in_reach} next
      join {access.trucks()} on truck.id = next.truck_id
      left join lateral (
        select id, to_city_id, arrived_at from {access.all_legs()}
        where leg.truck_id = next.truck_id and leg.departed_at < next.departed_at
        order by leg.departed_at desc limit 1
      ) previous on true
    where next.from_city_id <> coalesce(previous.to_city_id, home_city_id)
      and (previous.id is null or exists (select 1 from {in_reach} where leg.id = previous.id))
    """
}

data Filter is http.Query { truck_id: Int? = none }

fn list_gaps(
  driver: Driver,
  _: OnlyQuery<Filter, Paging>,
  filter: Filter,
  paging: Paging,
) -> Page<Gap> {
  var rows = seen_by(driver)
  if filter.truck_id is some(truck_id) { rows = rows.where("truck_id = {truck_id}") }
  db.page<Gap>(rows, "latest_arrival desc, next_leg_id desc", paging.page())
}
