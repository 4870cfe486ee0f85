// Which rows each kind of caller may reach. A statement takes each table from one of these
// functions, whose parameter says which role it's for.

import error
import json { Json }
import sql { Row }
import server/db { Tx }
import server/http { SignedIn, Staff }
import server/row
import server/row_ids
import server/tables
import server/verbs
import ./tokens { Bearer }
import ./units { DetourKm, Kg }

// ## Callers

// In order of rank, since the library knows a role by its number. Each may do all that those before
// it may.
pub type Role = driver | dispatcher | manager
pub Role is Json
pub Role is Row

// A handler takes one of these. A plain SignedIn admits the same roles as a Driver, but its token
// isn't tested again, so it reaches nobody's log.
pub check Driver { caller: SignedIn<Bearer> }
pub check Dispatcher { pub as_driver: Driver }
pub check Manager { caller: Staff<Bearer> }

pub Driver is verbs.Caller<Bearer> {
  checks = ["current token"]

  fn admit(take by: SignedIn<Bearer>, _: (), edit tx: Tx) -> Driver {
    tokens.check_current(by, edit tx)
    Driver { caller: by }
  }
}

pub Dispatcher is verbs.Caller<Bearer> {
  checks = ["current token"]
  role = Int(Role.dispatcher)

  fn admit(take by: SignedIn<Bearer>, _: (), edit tx: Tx) -> Dispatcher {
    tokens.check_current(by, edit tx)
    Dispatcher { as_driver: Driver { caller: by } }
  }
}

pub Manager is verbs.Caller<Bearer> {
  checks = ["current token"]

  fn admit(take by: Staff<Bearer>, _: (), edit tx: Tx) -> Manager {
    tokens.check_current(http.caller_of_staff(by), edit tx)
    Manager { caller: by }
  }
}

pub fn account_id(driver: Driver) -> Int { driver.caller.id.account_id }

// ## Accounts

pub type Accounts {}

Accounts is tables.OfMember {
  name = "account"
  member_column = "id"
}

// The first migration adds this account, which is a manager's.
pub const admin_id = 1

pub data TokenOwner is Row { id: Int, role: Role }

// For a request that has no caller yet. package.stet lets only tokens.stet ask.
pub fn token_owner(hash: [u8; 32]) -> TokenOwner? {
  Accounts.whole().find_by_token<TokenOwner>("token_hash", hash)
}

pub fn own_account(user: SignedIn<Bearer>) -> sql.Rows<Accounts> { Accounts.readable(user.owner()) }

pub fn accounts(manager: Manager) -> sql.Rows<Accounts> {
  Accounts.whole().for_staff(manager.caller).read_only()
}

// For a write to an account with this role, and this id unless it's new. Any manager but the admin
// is kept to drivers' accounts and their own, so that only one of their tokens can see a price.
pub fn accounts_to_edit(
  manager: Manager,
  role: Role,
  id: Int?,
) -> sql.Writable<Accounts, sql.Everyone> {
  own_id = manager.caller.id.account_id
  if own_id != admin_id and role != :driver and id != own_id {
    fail error.forbidden(
      "Only the admin may add a manager or a dispatcher, or issue one's token.",
      code: "admin_only",
    )
  }

  Accounts.whole().for_staff(manager.caller)
}

// ## The directory
// Everyone reads these, since a driver's log refers to them.

pub type Cities {}
Cities is tables.Shared { name = "city" }

pub Cities is row_ids.Table {
  Key = Int
  fn column() -> row_ids.Column { Cities.whole().ids_in("id") }
}

pub fn cities() -> sql.Rows<Cities> { Cities.rows().read_only() }
pub fn cities_to_edit(_: Dispatcher) -> sql.Writable<Cities, sql.Everyone> { Cities.rows() }

pub type Customers {}
Customers is tables.Shared { name = "customer" }

pub Customers is row_ids.Table {
  Key = Int
  fn column() -> row_ids.Column { Customers.whole().ids_in("id") }
}

pub fn customers() -> sql.Rows<Customers> { Customers.rows().read_only() }

pub fn customers_to_edit(_: Dispatcher) -> sql.Writable<Customers, sql.Everyone> {
  Customers.rows()
}

pub type Trucks {}
Trucks is tables.Shared { name = "truck" }

pub Trucks is row_ids.Table {
  Key = Int
  fn column() -> row_ids.Column { Trucks.whole().ids_in("id") }
}

pub fn trucks() -> sql.Rows<Trucks> { Trucks.rows().read_only() }
pub fn trucks_to_edit(_: Manager) -> sql.Writable<Trucks, sql.Everyone> { Trucks.rows() }

// For work that has no caller. package.stet lets only directory.stet have these.
pub data Directory {
  cities: sql.Writable<Cities, sql.Everyone>,
  customers: sql.Writable<Customers, sql.Everyone>,
  trucks: sql.Writable<Trucks, sql.Everyone>,
}

pub fn directory() -> Directory {
  Directory { cities: Cities.rows(), customers: Customers.rows(), trucks: Trucks.rows() }
}

// ## Drivers' logs

pub type Legs {}

Legs is tables.Shared {
  name = "leg"
  fixed = ["truck_id", "logged_by"]
}

fn Driver.is_office(self) -> Bool { @caller.role >= Int(Role.dispatcher) }

// A driver has the legs that they logged, and dispatchers and managers have everyone's.
pub fn legs(driver: Driver) -> sql.Writable<Legs, sql.Everyone> {
  if driver.is_office() { return Legs.rows() }
  Legs.rows().restrict_to("logged_by = {account_id(driver)}")
}

// Everyone's, whoever is calling. package.stet lets only gaps.stet have these.
pub fn all_legs() -> sql.Rows<Legs> { Legs.rows().read_only() }

// Whether anyone has logged a leg of this truck's that overlaps these times. A truck's legs never
// overlap each other, so only the latest that departed in time has to be read.
pub fn is_driving(edit tx: Tx, truck_id: Int, from: Moment, until: Moment, except: Int?) -> Bool {
  latest = tx.one<Moment>("""
    select arrived_at from {Legs.rows()}
    where truck_id = {truck_id} and departed_at < {until} and id is distinct from {except}
    order by departed_at desc limit 1
    """)
  latest is some(arrived_at) and arrived_at > from
}

pub type Expenses {}

Expenses is tables.Shared {
  name = "expense"
  fixed = ["entered_by"]
}

// An expense is seen with its leg.
pub fn expenses(driver: Driver) -> sql.Rows<Expenses> { expenses_on_legs(driver).read_only() }

// A driver has only those that they entered, and a new one has to be in the caller's name. One that
// was saved before `entered_by` existed has none, and counts as entered by whoever logged its leg.
pub fn expenses_to_edit(driver: Driver) -> sql.Writable<Expenses, sql.Everyone> {
  me = account_id(driver)
  expenses_on_legs(driver).restrict_to(
    "{driver.is_office()} or entered_by = {me} or entered_by is null",
    after_write: "entered_by = {me}",
  )
}

fn expenses_on_legs(driver: Driver) -> sql.Writable<Expenses, sql.Everyone> {
  Expenses.rows().restrict_to("exists (select 1 from {legs(driver)} where leg.id = expense.leg_id)")
}

// ## Shipments

pub type Shipments {}
Shipments is tables.Shared { name = "shipment" }

pub fn shipments(_: Dispatcher) -> sql.Writable<Shipments, sql.Everyone> { Shipments.rows() }

// A shipment without its price.
pub data Cargo is Row {
  id: Int,
  customer_id: Int,
  weight_kg: Kg,
  first_leg_id: Int,
  last_leg_id: Int,
  is_return: Bool?,
  detour_km: DetourKm,
}

// All that a driver's request can read of shipments, so that no reply can depend on a price.
fn cargo() -> sql.Rows<Cargo> {
  """
    select id, customer_id, weight_kg, first_leg_id, last_leg_id, is_return, detour_km
    from {Shipments.rows()}
    """
}

pub fn is_leg_in_use(edit tx: Tx, leg_id: Int) -> Bool {
  row.required(tx.one<Bool>("""
    select exists (select 1 from {Expenses.rows()} where leg_id = {leg_id})
      or exists (select 1 from {cargo()} cargo where {leg_id} in (first_leg_id, last_leg_id))
    """))
}

// ## Trips

pub type Trips {}
Trips is tables.Shared { name = "trip" }

pub fn trips(_: Dispatcher) -> sql.Rows<Trips> { Trips.rows().read_only() }

pub type Charges {}
Charges is tables.Shared { name = "charge" }

pub fn charges(_: Dispatcher) -> sql.Rows<Charges> { Charges.rows().read_only() }

pub type StaleStretches {}
StaleStretches is tables.Shared { name = "stale_stretch" }

// Everyone's rows, whoever is calling. package.stet lets only settling.stet have these.
pub data Books {
  trucks: sql.Writable<Trucks, sql.Everyone>,  // Only writable rows can be locked.
  legs: sql.Writable<Legs, sql.Everyone>,
  expenses: sql.Rows<Expenses>,
  cargo: sql.Rows<Cargo>,
  trips: sql.Writable<Trips, sql.Everyone>,
  charges: sql.Writable<Charges, sql.Everyone>,
  stale_stretches: sql.Writable<StaleStretches, sql.Everyone>,
}

pub fn books() -> Books {
  Books {
    trucks: Trucks.rows(),
    legs: Legs.rows(),
    expenses: Expenses.rows().read_only(),
    cargo: cargo(),
    trips: Trips.rows(),
    charges: Charges.rows(),
    stale_stretches: StaleStretches.rows(),
  }
}

// Everyone's rows, with their prices, for the reports to read.
pub data Ledger {
  legs: sql.Rows<Legs>,
  shipments: sql.Rows<Shipments>,
  trips: sql.Rows<Trips>,
  charges: sql.Rows<Charges>,
}

pub fn ledger(_: Manager) -> Ledger {
  Ledger {
    legs: Legs.rows().read_only(),
    shipments: Shipments.rows().read_only(),
    trips: Trips.rows().read_only(),
    charges: Charges.rows().read_only(),
  }
}
