// The things that logs and shipments refer to. They're registered once and then named by id, so
// that a second spelling can't split a lane's figures in two.
import error
import json { Json }
import sql { Row }
import unicode
import server/db { Page, Tx }
import server/http { Created, SignedIn }
import server/row
import server/row_ids { Id, Table }
import server/verbs { Verbs }
import ./access { Cities, Customers, Directory, Dispatcher, Manager, Trucks }
import ./inputs { Name, OnlyQuery, Paging }
import ./tokens { Bearer }
import ./units { KoboPerHour }

pub fn add_routes(edit router: http.Router<Bearer>) {
  router.read("GET /cities", list_cities)
  router.change("POST /cities", add_city)
  router.change("PUT /cities/:id", rename_city)
  router.read("GET /customers", list_customers)
  router.change("POST /customers", add_customer)
  router.change("PUT /customers/:id", rename_customer)
  router.read("GET /trucks", list_trucks)
  router.change("POST /trucks", add_truck)
  router.change("PUT /trucks/:id", correct_truck)
}

// ## Names and plates
// Two are the same if they have the same key. The database refuses with 409 to give a record a name
// or a plate whose key another has, and a correction relies on that. But that refusal has no code,
// so a new record's key is looked up first, to answer with `name_taken` or `plate_taken`.

fn name_key(name: Str) -> Text {
  // These go first, since one could hide an outer space, or part a letter from its accent.
  visible = unicode.split_where(name, c => unicode.category(c) == :format).join("")
  unicode.words(unicode.name_key(visible)).join(" ")
}

// People write one plate as "KJA-123-XA", "KJA 123XA" and "kja123xa".
fn plate_key(plate: Str) -> Text {
  key = name_key(plate)
  unicode.split_where(key, c => c.is_space() or unicode.category(c) == :dash_punctuation).join("")
}

type VisibleName = Name
  where not name_key(it).is_empty(), "must have more than spaces and invisible characters"

type Plate = Name
  where not plate_key(it).is_empty(), "must have more than spaces, dashes and invisible characters"

data Keyed is Row { id: Int, name: Text, key: Text }

// Mends any key that another version worked out differently. A migration can't, since Postgres has
// its own version of Unicode. This can be stopped, or run while other copies rename records.
pub fn refresh_keys() {
  Directory { cities, customers, trucks } = access.directory()
  refresh_name_keys(cities)
  refresh_name_keys(customers)
  refresh_plate_keys(trucks)
}

fn refresh_name_keys(list: sql.Writable<any sql.Named, sql.Everyone>) {
  saved = db.all<Keyed>("select id, name, name_key as key from {list}")
  for Keyed { id, name, key } in rekeyed(saved, name_key) {
    _ = db.execute("update {list} set name_key = {key} where id = {id} and name = {name}")
  }
}

fn refresh_plate_keys(trucks: sql.Writable<Trucks, sql.Everyone>) {
  saved = db.all<Keyed>("select id, plate as name, plate_key as key from {trucks}")
  for Keyed { id, name, key } in rekeyed(saved, plate_key) {
    _ = db.execute("update {trucks} set plate_key = {key} where id = {id} and plate = {name}")
  }
}

// Returns the records whose key is out of date, each with its new one.
fn rekeyed(saved: [Keyed], key_of: fn(Str) -> Text) -> List<Keyed> {
  saved.filter_map(record => {
    key = key_of(record.name)
    if key == record.key { none } else { some(Keyed { ..record, key }) }
  })
}

// ## What cities and customers share
// Each is just a name, in the table T.

data Registered<T: Table> { id: Id<T>, name: Text }
Registered<T: Table of Int> is Json
Registered<T: Table of Int> is Row

data NameEntry is Json { name: VisibleName }

// `taken` words the refusal of a name that's already there.
fn register<T: sql.Named + Table of Int>(
  edit tx: Tx,
  list: sql.Writable<T, sql.Everyone>,
  name: VisibleName,
  taken: error.Sentence,
) -> Created<Registered<T>> {
  key = name_key(name)
  if tx.one<Int>("select id from {list} where name_key = {key} limit 1") is not none {
    fail error.conflict(taken, code: "name_taken")
  }

  Created(row.required(tx.execute_one<Registered<T>>("""
    insert into {list} (name, name_key) values ({unicode.trim(name)}, {key}) returning *
    """)))
}

fn rename<T: sql.Named + Table of Int>(
  edit tx: Tx,
  list: sql.Writable<T, sql.Everyone>,
  id: Int,
  name: VisibleName,
) -> Registered<T> {
  error.found(tx.execute_one<Registered<T>>("""
    update {list} set name = {unicode.trim(name)}, name_key = {name_key(name)}
    where id = {id} returning *
    """))
}

// ## Cities

type City = Registered<Cities>

fn list_cities(_: SignedIn<Bearer>, _: OnlyQuery<Paging>, paging: Paging) -> Page<City> {
  db.page<City>(access.cities(), "id", paging.page())
}

fn add_city(dispatcher: Dispatcher, edit tx: Tx, new: NameEntry) -> Created<City> {
  cities = access.cities_to_edit(dispatcher)
  register(edit tx, cities, new.name, taken: "That city is already registered.")
}

fn rename_city(dispatcher: Dispatcher, edit tx: Tx, id: Int, new: NameEntry) -> City {
  rename(edit tx, access.cities_to_edit(dispatcher), id, new.name)
}

// Fails with 400 unless `id`, which was sent as `field`, is a city's.
pub fn check_city(edit tx: Tx, field: Str, id: Int) {
  _ = error.check_field(field, tx.find<City>(access.cities(), id), "isn't a registered city")
}

// ## Customers

type Customer = Registered<Customers>

fn list_customers(_: SignedIn<Bearer>, _: OnlyQuery<Paging>, paging: Paging) -> Page<Customer> {
  db.page<Customer>(access.customers(), "id", paging.page())
}

fn add_customer(dispatcher: Dispatcher, edit tx: Tx, new: NameEntry) -> Created<Customer> {
  customers = access.customers_to_edit(dispatcher)
  register(edit tx, customers, new.name, taken: "That name is already registered.")
}

fn rename_customer(dispatcher: Dispatcher, edit tx: Tx, id: Int, new: NameEntry) -> Customer {
  rename(edit tx, access.customers_to_edit(dispatcher), id, new.name)
}

pub fn check_customer(edit tx: Tx, id: Int) {
  customer = tx.find<Customer>(access.customers(), id)
  _ = error.check_field("customer_id", customer, "isn't a registered customer")
}

// ## Trucks

pub data Truck is Json, Row {
  id: Id<Trucks>,
  plate: Text,
  home_city_id: Int,
  waiting_kobo_per_hour: KoboPerHour,
}

fn list_trucks(_: SignedIn<Bearer>, _: OnlyQuery<Paging>, paging: Paging) -> Page<Truck> {
  db.page<Truck>(access.trucks(), "id", paging.page())
}

pub fn check_truck(edit tx: Tx, id: Int) {
  _ = error.check_field("truck_id", tx.find<Truck>(access.trucks(), id), "isn't a registered truck")
}

data TruckEntry is Json { plate: Plate, home_city_id: Int, waiting_kobo_per_hour: KoboPerHour }

fn add_truck(manager: Manager, edit tx: Tx, new: TruckEntry) -> Created<Truck> {
  check_city(edit tx, "home_city_id", new.home_city_id)
  key = plate_key(new.plate)
  if tx.one<Int>("select id from {access.trucks()} where plate_key = {key} limit 1") is not none {
    fail error.conflict("That truck is already registered.", code: "plate_taken")
  }

  Created(row.required(tx.execute_one<Truck>("""
    insert into {access.trucks_to_edit(manager)}
      (plate, plate_key, home_city_id, waiting_kobo_per_hour)
    values ({unicode.trim(new.plate)}, {key}, {new.home_city_id}, {new.waiting_kobo_per_hour})
    returning *
    """)))
}

// Waits that are already logged keep their cost. The database refuses a new home once there are
// legs.
fn correct_truck(manager: Manager, edit tx: Tx, id: Int, new: TruckEntry) -> Truck {
  check_city(edit tx, "home_city_id", new.home_city_id)
  error.found(tx.execute_one<Truck>("""
    update {access.trucks_to_edit(manager)}
    set plate = {unicode.trim(new.plate)}, plate_key = {plate_key(new.plate)},
      home_city_id = {new.home_city_id}, waiting_kobo_per_hour = {new.waiting_kobo_per_hour}
    where id = {id} returning *
    """))
}
