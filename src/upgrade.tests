// Starts the server on a database that an earlier version left. Each test names that version, and
// gives rows as it saved them.
import keys { KeyChecks }
import sql
import tasks
import server/db { Schema }
import server/scenarios { checkpoint, program_is_running, start, wait_for }
import server/test_db
import ./database
import ./directory { Listing, spellings }
import ./gains { expect_plain_return }
import ./gaps { expect_forgotten_leg }
import ./main
import ./settling
import ./scenes {
  add_account, admin, buy_fuel, cement_co, created_id, drive, issue_token, kano, lagos, lane_profit,
  leg_body, named, pay_toll, receipt, ship, shipment_body, timed_body, trips, with_token,
}
import ./yard_moves { expect_haul_is_charged }

with scenarios
with Keys, KeyChecks = scenes.server_keys()

// How many of the steps in database.stet each version ran. The comment names the last of them.
table Version            | steps: Size {
  first                  | 16  // home_is_fixed_once_driven
  before_return_loads    | 30  // truck_changes_to_a_free_plate
  before_expense_authors | 32  // add_own_shares
}

// Every test starts with these.
const old_fleet: Sql = """
  insert into city (name, name_key) values ('Lagos', 'lagos'), ('Kano', 'kano');
  insert into customer (name, name_key) values ('Cement Co', 'cement co');
  insert into truck (plate, plate_key, home_city_id, waiting_kobo_per_hour)
  values ('T1', 't1', 1, 500000), ('T2', 't2', 1, 500000)
  """

// Gives a truck some rounds of yard moves, each followed by an empty drive to Kano and back. The
// legs are 1 km each and start an hour apart, and each has that many tolls of 1 kobo.
const add_old_log: Sql = """
  create function add_old_log(truck int, rounds int, yard_moves int, tolls int) returns void as $$
    insert into leg (truck_id, logged_by, from_city_id, to_city_id, km, departed_at, arrived_at)
    select truck, 1, 1 + (place = yard_moves + 1)::int, 1 + (place = yard_moves)::int, 1,
      '2026-01-01 00:00Z'::timestamptz + hour * interval '1h',
      '2026-01-01 00:30Z'::timestamptz + hour * interval '1h'
    from generate_series(0, rounds * (yard_moves + 2) - 1) hour, mod(hour, yard_moves + 2) place;
    insert into expense (leg_id, kind, kobo)
    select id, 'toll', 1 from leg, generate_series(1, tolls) where truck_id = truck;
    update leg set trip_id = id - (from_city_id = 2)::int where truck_id = truck;
    insert into trip (id, truck_id, started_at, ended_at, is_finished, km, empty_km, cost_kobo)
    select trip_id, truck, min(departed_at), max(arrived_at), true, sum(km), sum(km), sum(tolls)
    from leg where truck_id = truck group by trip_id;
    insert into charge (trip_id, road_kobo, empty_kobo, gate_kobo)
    select id, cost_kobo, cost_kobo, 0 from trip where truck_id = truck
  $$ language sql
  """

// The scene has to start the server.
fn with_old_database(version: Version, rows: [Sql], scene: fn()) {
  steps = database.Migrations.steps[..version.steps]
  inserts = [old_fleet, add_old_log] + rows
  test_db.run(main.main, steps, autostart: false, inserts: inserts, scene: scene)
}

// The scene begins once the server has upgraded the database.
fn with_upgraded(version: Version, rows: [Sql], scene: fn()) {
  with_old_database(version, rows, () => {
    start_serving()
    scene()
  })
}

fn is_serving() -> Bool { admin().get("/healthz").end is :status(200) }

fn start_serving() {
  start([])
  wait_for(1m, is_serving)
}

// A server that loses its database as it starts exits. If that's just as `simulate` returns,
// `simulate` doesn't start it again.
fn start_through_faults() {
  since = checkpoint()
  simulate(() => start([]))
  wait_for(1m, () => is_serving() or not program_is_running())
  if not program_is_running() {
    expect since.exit_codes() == [1] and since.was_logged("postgres can't be used")
    start_serving()
  }
}

// Runs the new migrations, but not the work that main does after them.
fn migrate() {
  var opened = test_db.of_scene()
  opened.migrate<database.Migrations>()
}

// ## Yard moves
// The first version saved each as a finished trip.

// A yard move, a haul to Kano and back, and another yard move.
const old_haul: Sql = """
  do $$ begin
  insert into leg (truck_id, logged_by, from_city_id, to_city_id, km, departed_at, arrived_at, trip_id)
  values (1, 1, 1, 1, 25, '2027-02-01 00:00Z', '2027-02-01 02:00Z', 1),
    (1, 1, 1, 2, 1000, '2027-02-01 10:00Z', '2027-02-01 12:00Z', 2),
    (1, 1, 2, 1, 1000, '2027-02-01 20:00Z', '2027-02-01 22:00Z', 2),
    (1, 1, 1, 1, 10, '2027-02-02 06:00Z', '2027-02-02 08:00Z', 4);
  insert into expense (leg_id, kind, kobo, minutes, customer_id)
  values (1, 'fuel', 80000000, null, null), (1, 'wait', 24000000, 2880, 1),
    (4, 'toll', 50000, null, null);
  insert into shipment (customer_id, first_leg_id, last_leg_id, weight_kg, price_kobo)
  values (1, 2, 2, 30000, 120000000);
  insert into trip (id, truck_id, started_at, ended_at, is_finished, km, empty_km, cost_kobo)
  values (1, 1, '2027-02-01 00:00Z', '2027-02-01 02:00Z', true, 25, 25, 104000000),
    (2, 1, '2027-02-01 10:00Z', '2027-02-01 22:00Z', true, 2000, 1000, 0),
    (4, 1, '2027-02-02 06:00Z', '2027-02-02 08:00Z', true, 10, 10, 50000);
  insert into charge (trip_id, shipment_id, customer_id, road_kobo, empty_kobo, gate_kobo)
  values (1, null, null, 80000000, 80000000, 0), (1, null, 1, 0, 0, 24000000),
    (2, 1, 1, 0, 0, 0), (4, null, null, 50000, 50000, 0);
  end $$
  """

test "an old log gives the new figures, with nothing entered again" {
  with_upgraded(:first, [old_haul], () => {
    expect trips() == "2025/1025 10/10?"
    expect_haul_is_charged()
  })
}

test "whatever fails during the upgrade, the next start finishes it" {
  with_old_database(:first, [old_haul], () => {
    start_through_faults()
    expect trips() == "2025/1025 10/10?"
    expect_haul_is_charged()
  })
}

// Between them, these logs cross from one batch of legs to the next at each point in a trip.
const long_logs: Sql = "select add_old_log(1, 210, 1, 1), add_old_log(2, 90, 5, 1)"

fn expect_long_logs_are_regrouped() {
  sizes = test_db.rows("""
    select concat_ws(' ', count(*), 'of', km, 'km cost', sum(road_kobo))
    from trip left join charge on charge.trip_id = trip.id group by km order by km
    """)
  expect sizes == [[some("210 of 3 km cost 630")], [some("90 of 7 km cost 630")]]
}

test "a long log is regrouped from end to end" {
  with_upgraded(:first, [long_logs], () => { expect_long_logs_are_regrouped() })
}

test "several copies may upgrade at once" {
  with_old_database(:first, [long_logs], () => {
    for listing in Listing.all { expect listing.insert("On\u{200b}ne") is not none }
    migrate()
    _ = tasks.map_index(3, _ => with db.Pool = db.new_pool(), db.Db = test_db.of_scene() {
      directory.refresh_keys()
      settling.catch_up()
    })

    expect_long_logs_are_regrouped()
  })
}

test "an old trip that its yard moves take past the limits can be corrected, but can't grow" {
  // This is one trip of 1,001 legs and 2,002 tolls.
  with_upgraded(:first, ["select add_old_log(1, 1, 999, 2)"], () => {
    expect trips() == "1001/1001"
    expect admin().get("/reports/totals").int_at("overhead_kobo") == 2002

    expect admin().post("/legs/1/tolls", receipt(1)).status() == 409
    expect admin().delete("/expenses/1").status() == 204
    _ = pay_toll(admin(), leg: 1, kobo: 1)

    sooner = leg_body(lagos, lagos, hour: -20_000)
    expect admin().post("/legs", sooner).text_at("code") == "trip_too_large"

    _ = drive(admin(), lagos, kano, hour: 0, km: 7)
    expect trips() == "1001/1001 7/7?"
  })
}

// This is the widest window that a change can have. An old log is the quick way to get its legs.
test "a shipment can move between two of the longest trips, when their neighbors are as long" {
  set_time_limit(2m)
  with_upgraded(:first, ["select add_old_log(1, 5, 998, 0)"], () => {
    id = ship(admin(), cement_co, 1001, 2000, price: 1)
    expect admin().put("/shipments/{id}", shipment_body(cement_co, 3001, 4000, 1)).status() == 200
    expect trips() == "1000/1000 1000/1000 1000/1000 1000/0 1000/1000"
  })
}

// ## Tokens
// The first version could issue the admin a stored one.

const old_tokens: Sql = """
  insert into account (name, role, token_hash) values ('ada', 'manager', sha256('token for ada'));
  update account set token_hash = sha256('token for the admin') where id = 1
  """

test "a token that was issued to the admin ends, and other accounts keep theirs" {
  with_upgraded(:first, [old_tokens], () => {
    expect with_token("ada", "token for ada").get("/accounts").status() == 200
    expect with_token("spare", "token for the admin").get("/accounts").status() == 401
  })
}

// ## Names and plates
// The first version told apart some spellings that now match.

fn add_old_truck(plate: Str) { expect Listing.trucks.insert(plate) is not none }

fn register(plate: Str) -> Int { Listing.trucks.send(plate).status() }

test "an old truck can't be registered again, whichever ignored character its plate has" {
  with_old_database(:first, [], () => {
    ignored = directory.ignored_in_plates()
    for n, c in ignored { add_old_truck("P{c}{n}") }

    // These trucks were registered twice, and both records are kept.
    for plate in ["T\u{a0}1", "Q\u{a0}1", "Q\u{2011}1"] { add_old_truck(plate) }
    start_serving()
    for n, c in ignored {
      expect register("P{n}") == 409 and register("P{c}{n}") == 409
    }

    expect register("T\u{a0}1") == 409 and register("Q1") == 409
    expect test_db.rows("select count(*) from truck") == [[some("{2 + ignored.size + 3}")]]
  })
}

// Each city has a round trip from Lagos, with one outward load.
const old_city_twice: Sql = """
  do $$ begin
  insert into city (name, name_key)
  values ('Port Harcourt', 'port harcourt'), ('Port  Harcourt', 'port  harcourt');
  insert into leg (truck_id, logged_by, from_city_id, to_city_id, km, departed_at, arrived_at, trip_id)
  values (1, 1, 1, 3, 600, '2027-02-01 00:00Z', '2027-02-01 10:00Z', 1),
    (1, 1, 3, 1, 600, '2027-02-02 00:00Z', '2027-02-02 10:00Z', 1),
    (1, 1, 1, 4, 600, '2027-02-03 00:00Z', '2027-02-03 10:00Z', 3),
    (1, 1, 4, 1, 600, '2027-02-04 00:00Z', '2027-02-04 10:00Z', 3);
  insert into expense (leg_id, kind, kobo) values (1, 'fuel', 30000000), (3, 'fuel', 30000000);
  insert into shipment (customer_id, first_leg_id, last_leg_id, weight_kg, price_kobo)
  values (1, 1, 1, 30000, 50000000), (1, 3, 3, 30000, 50000000);
  insert into trip (id, truck_id, started_at, ended_at, is_finished, km, empty_km, cost_kobo)
  values (1, 1, '2027-02-01 00:00Z', '2027-02-02 10:00Z', true, 1200, 600, 30000000),
    (3, 1, '2027-02-03 00:00Z', '2027-02-04 10:00Z', true, 1200, 600, 30000000);
  insert into charge (trip_id, shipment_id, customer_id, road_kobo, empty_kobo, gate_kobo)
  values (1, 1, 1, 30000000, 15000000, 0), (3, 2, 1, 30000000, 15000000, 0);
  end $$
  """

test "an old city that was registered twice keeps both lanes, and its name until both are renamed" {
  (first, second) = each((3, 4), (4, 3))
  with_upgraded(:first, [old_city_twice], () => {
    lanes = admin().get("/reports/lanes")
    for n, name in ["Port Harcourt", "Port  Harcourt"] {
      expect lanes.text_at("items.{n}.to_city") == name and lanes.int_at("items.{n}.rank") == 1
      expect lanes.int_at("items.{n}.profit_kobo") == 20_000_000
    }

    expect admin().put("/cities/{first}", named("Onne")).status() == 200
    expect admin().post("/cities", named("Port Harcourt")).status() == 409
    expect admin().put("/cities/{second}", named("Eleme")).status() == 200
    expect admin().post("/cities", named("Port Harcourt")).status() == 201
  })
}

test "whatever fails while old keys are mended, the next start mends the rest" {
  with_old_database(:first, [], () => {
    for listing in Listing.all { expect listing.insert("On\u{200b}ne") is not none }
    migrate()
    start_through_faults()
    for listing in Listing.all { expect listing.send("Onne").status() == 409 }
  })
}

type Family = Int where 0 <= it < 2
type Form = Int where 0 <= it < 5
data Spelling { family: Family, form: Form }

fn Spelling.name(self) -> Text { spellings[@family][@form] }

// Each number picks one of the records so far. To free a name, its record is given an unused one.
type Request = add(Spelling) | rename(u8, Spelling) | resend(u8) | free(u8)

data Record { id: Int, name: Text, family: Family? }

test "a name is taken just while another record has it, whatever the old version let in" (
  listing: Listing,
  saved: [Spelling; 4],
  requests: [Request; 12],
) {
  with_old_database(:first, [], () => {
    var records = List<Record>()
    for spelling in saved {
      id = listing.insert(spelling.name()) else continue
      records.push(Record { id, name: spelling.name(), family: spelling.family })
    }

    start_serving()
    for n, request in requests {
      match request {
        :add(new) => {
          reply = listing.send(new.name())
          if records.any(record => record.family == new.family) {
            expect reply.status() == 409
          } else {
            records.push(Record { id: created_id(reply), name: new.name(), family: new.family })
          }
        }
        :rename(pick, new) => try_renaming(listing, edit records, pick, new.name(), new.family)
        :resend(pick) => {
          same = copy records[Int(pick) % records.size]
          try_renaming(listing, edit records, pick, same.name, same.family)
        }
        :free(pick) => try_renaming(listing, edit records, pick, "Unused {n}", family: none)
      }
    }

    listed = admin().get(listing.path)
    first = listed.int_at("items.size") - records.size
    for n, record in records {
      expect listed.int_at("items.{first + n}.id") == record.id
      expect listed.text_at("items.{first + n}.{listing.field}") == record.name
    }
  })
}

fn try_renaming(
  listing: Listing,
  edit records: List<Record>,
  pick: Int,
  name: Str,
  family: Family?,
) {
  at = pick % records.size
  id = records[at].id
  is_taken = family is not none and records.any(other => other.id != id and other.family == family)
  is_refused = is_taken and name != records[at].name
  expect listing.send(name, id).status() == if is_refused { 409 } else { 200 }
  if not is_refused { records[at] = Record { id, name, family } }
}

// ## Long legs
// The first version had no limit on how long a leg lasts.

// A loaded leg to Kano whose year is mistyped, and the empty leg home.
const old_long_leg: Sql = """
  do $$ begin
  insert into leg (truck_id, logged_by, from_city_id, to_city_id, km, departed_at, arrived_at, trip_id)
  values (1, 1, 1, 2, 1000, '2025-12-01 06:00+01', '2026-12-02 18:00+01', 1),
    (1, 1, 2, 1, 1000, '2026-12-03 06:00+01', '2026-12-03 22:00+01', 1);
  insert into shipment (customer_id, first_leg_id, last_leg_id, weight_kg, price_kobo)
  values (1, 1, 1, 30000, 120000000);
  insert into trip (id, truck_id, started_at, ended_at, is_finished, km, empty_km, cost_kobo)
  values (1, 1, '2025-12-01 06:00+01', '2026-12-03 22:00+01', true, 2000, 1000, 0);
  insert into charge (trip_id, shipment_id, customer_id, road_kobo, empty_kobo, gate_kobo)
  values (1, 1, 1, 0, 0, 0);
  end $$
  """

test "an old leg of over 60 days takes expenses, and a correction has to shorten it" {
  with_upgraded(:first, [old_long_leg], () => {
    _ = buy_fuel(admin(), 1, 80_000_000)
    expect lane_profit() == 40_000_000

    arrived_at = "2026-12-02T18:00:00+01:00"
    further = timed_body(lagos, kano, "2025-12-01T06:00:00+01:00", arrived_at, km: 1100)
    expect admin().put("/legs/1", further).status() == 400
    shorter = timed_body(lagos, kano, "2026-12-01T06:00:00+01:00", arrived_at, km: 1000)
    expect admin().put("/legs/1", shorter).status() == 200
    expect lane_profit() == 40_000_000
  })
}

test "an old leg of over 60 days takes shipments, and can be deleted" {
  with_upgraded(:first, [old_long_leg], () => {
    added = ship(admin(), cement_co, 1, 1, price: 5)
    expect lane_profit() == 120_000_005
    for id in [1, added] { expect admin().delete("/shipments/{id}").status() == 204 }
    expect admin().delete("/legs/1").status() == 204
  })
}

// ## Return loads

// Cement to Kano, and a load home, as every version before return loads saved them.
const old_return: Sql = """
  do $$ begin
  insert into leg (truck_id, logged_by, from_city_id, to_city_id, km, departed_at, arrived_at, trip_id)
  values (1, 1, 1, 2, 1000, '2027-02-01 00:00Z', '2027-02-01 02:00Z', 1),
    (1, 1, 2, 1, 1000, '2027-02-01 10:00Z', '2027-02-01 12:00Z', 1);
  insert into expense (leg_id, kind, kobo) values (1, 'fuel', 80000000);
  insert into shipment (customer_id, first_leg_id, last_leg_id, weight_kg, price_kobo)
  values (1, 1, 1, 30000, 120000000), (1, 2, 2, 30000, 30000000);
  insert into trip (id, truck_id, started_at, ended_at, is_finished, km, empty_km, cost_kobo)
  values (1, 1, '2027-02-01 00:00Z', '2027-02-01 12:00Z', true, 2000, 0, 80000000);
  insert into charge (trip_id, shipment_id, customer_id, road_kobo, empty_kobo, gate_kobo)
  values (1, 1, 1, 40000000, 0, 0), (1, 2, 1, 40000000, 0, 0);
  end $$
  """

test "a trip from before return loads gets their figures, whatever fails during the upgrade" {
  with_old_database(:before_return_loads, [old_return], () => {
    start_through_faults()
    expect_plain_return()
    shipments = admin().get("/shipments")
    expect shipments.json_at("items.0.is_return") == "null"
    expect shipments.int_at("items.0.detour_km") == 0
  })
}

// Each trip is a yard move, a loaded leg out and a loaded leg home, at 1 kobo each.
const long_loaded_logs: Sql = """
  do $$ begin
  perform add_old_log(1, 210, 1, 1), add_old_log(2, 5, 1, 1);
  insert into shipment (customer_id, first_leg_id, last_leg_id, weight_kg, price_kobo)
  select 1, id, id, 1, 10 from leg where from_city_id <> to_city_id order by id;
  delete from charge where road_kobo = 2;
  insert into charge (trip_id, shipment_id, customer_id, road_kobo, empty_kobo, gate_kobo)
  select trip_id, shipment.id, 1, 1, 0, 0 from shipment join leg on leg.id = first_leg_id;
  end $$
  """

test "each load of a long log gets its own share, even if its trip also gains a yard move" {
  with_upgraded(:first, [long_loaded_logs], () => {
    shares = test_db.rows("""
      select concat_ws(' ', count(*), is_return::text, 'pay', own_road_kobo) from charge
      group by is_return, own_road_kobo order by is_return
      """)
    expect shares == [[some("215 false pay 3")], [some("215 true pay 0")]]
  })
}

// ## Gaps

// A driver's haul to Kano and their drive home from Abuja, with nothing logged in between.
const old_gap: Sql = """
  do $$ begin
  insert into city (name, name_key) values ('Abuja', 'abuja');
  insert into account (name, role) values ('musa', 'driver');
  insert into leg (truck_id, logged_by, from_city_id, to_city_id, km, departed_at, arrived_at, trip_id)
  values (1, 2, 1, 2, 1000, '2027-02-01 10:00Z', '2027-02-01 12:00Z', 1),
    (1, 2, 3, 1, 1000, '2027-02-03 02:00Z', '2027-02-03 04:00Z', 1);
  insert into shipment (customer_id, first_leg_id, last_leg_id, weight_kg, price_kobo)
  values (1, 1, 1, 30000, 120000000);
  insert into trip (id, truck_id, started_at, ended_at, is_finished, km, empty_km, cost_kobo)
  values (1, 1, '2027-02-01 10:00Z', '2027-02-03 04:00Z', false, 2000, 1000, 0);
  end $$
  """

test "a gap between legs that an earlier version saved is listed" {
  with_upgraded(each(Version.first, :before_expense_authors), [old_gap], () => {
    expect_forgotten_leg(issue_token(admin(), 2))
    expect_forgotten_leg(add_account("ada", "dispatcher"))
  })
}

// ## Who entered an expense

// A driver's haul, with fuel that a manager entered. Nothing records who that was.
const old_receipt: Sql = """
  do $$ begin
  insert into account (name, role) values ('musa', 'driver');
  insert into leg (truck_id, logged_by, from_city_id, to_city_id, km, departed_at, arrived_at, trip_id)
  values (1, 2, 1, 2, 1000, '2026-12-01 06:00Z', '2026-12-01 18:00Z', 1),
    (1, 2, 2, 1, 1000, '2026-12-05 06:00Z', '2026-12-05 18:00Z', 1);
  insert into expense (leg_id, kind, kobo) values (1, 'fuel', 80000000);
  insert into shipment (customer_id, first_leg_id, last_leg_id, weight_kg, price_kobo)
  values (1, 1, 1, 30000, 120000000);
  insert into trip (id, truck_id, started_at, ended_at, is_finished, km, empty_km, cost_kobo)
  values (1, 1, '2026-12-01 06:00Z', '2026-12-05 18:00Z', true, 2000, 1000, 80000000);
  insert into charge (trip_id, shipment_id, customer_id, road_kobo, empty_kobo, gate_kobo,
    is_return, own_road_kobo, main_kg_km)
  values (1, 1, 1, 80000000, 40000000, 0, false, 80000000, 30000000);
  end $$
  """

test "an old expense counts as entered by whoever logged its leg" {
  with_upgraded(:before_expense_authors, [old_receipt], () => {
    expect lane_profit() == 40_000_000

    (musa, bola) = (issue_token(admin(), 2), add_account("bola", "manager"))
    toll = pay_toll(bola, leg: 1, kobo: 1_000_000)
    expect musa.delete("/expenses/{toll}").status() == 403
    expect add_account("emeka", "driver").delete("/expenses/1").status() == 404
    expect musa.delete("/expenses/1").status() == 204
    expect lane_profit() == 119_000_000
  })
}
